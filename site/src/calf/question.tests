import ../rules/dice { Dice }
import ../rules/floe { Floe }
import ../rules/game { Game, replay }
import ../rules/samples { glacier_floe, reef_floe, thick_floe, thin_floe }
import ../rules/water { Water }

fn yeses(floe: Floe, dice: Dice, rerolls: Int) -> Text {
  now = Situation { floe, dice, rerolls }
  Question.all.filter(question => question.answer(now)).map(question => question.name).join(" ")
}

test "each question is answered from what's on the table" {
  expect yeses(thick_floe, [1, 2, 3, 4, 5, 6], 0) == "is_safe"
  expect yeses(thick_floe, [5, 5, 3, 4, 1, 2], 1) == "has_any_fish has_high_pair"
  expect yeses(thick_floe, [6, 6, 6, 4, 1, 2], 1)
    == "has_any_fish match_adds_four has_three_alike has_high_pair"
  expect yeses(thick_floe, [1, 1, 1, 4, 3, 2], 2) == "has_three_alike"
  expect yeses(thin_floe, [1, 1, 1, 4, 3, 2], 2)
    == "match_adds_four match_tips_floe has_three_alike is_ice_thin"
  expect yeses(thin_floe, [1, 1, 1, 1, 3, 2], 2)
    == "has_every_fish has_any_fish has_four_fish has_half_the_fish has_three_alike is_ice_thin"
}

test "exactly four fish count as 4+, and exactly half as half" {
  var floe = thick_floe
  floe.ledges[0].fish = 2
  now = Situation { floe, dice: [5, 5, 5, 1, 2, 3], rerolls: 1 }
  expect Question.has_four_fish.answer(now) and Question.has_half_the_fish.answer(now)
}

test "a glacier is neither thin nor ever one match from tipping" {
  expect yeses(glacier_floe, each([1, 1, 1, 4, 3, 2], [1, 1, 1, 1, 3, 2], [1, 1, 1, 1, 1, 2]), 2)
    == "has_three_alike"
}

test "at a reef, a match counts only if the wave would get over" {
  expect yeses(reef_floe, [5, 5, 5, 1, 2, 3], 2)
    == "has_any_fish has_three_alike has_high_pair is_ice_thin has_reef"
  expect yeses(reef_floe, [6, 6, 6, 1, 1, 1], 2)
    == "match_adds_four match_tips_floe has_three_alike has_high_pair is_ice_thin has_reef"

  // Four 3s have tipped it already, although five would too.
  expect not yeses(reef_floe, [3, 3, 3, 3, 1, 2], 2).contains("match_tips_floe")
}

test "the same three 6s on sea 3's first floe get each water's own answers" {
  seen = [Water.open_sea, Water.glacier, Water.reef].map(
    water => replay(3, water, [:choose(:keep(6))]).hunt.now
  )
  expect seen.all(now => now.dice == [6, 1, 6, 1, 6, 5])
  expect seen.map(now => now.fish_in_reach()) == [6, 6, 0]
  expect seen.map(now => Question.match_tips_floe.answer(now)) == [true, false, false]
  expect seen.map(now => Question.is_ice_thin.answer(now)) == [true, false, true]
}

test "three 4s are one match from tipping thin ice at a reef" {
  now = Game(28, :reef).hunt.now
  expect now.dice == [6, 5, 5, 4, 4, 4] and Question.match_tips_floe.answer(now)
}
