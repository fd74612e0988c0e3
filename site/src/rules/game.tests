import ./dice { Wave }
import ./samples {
  misled_in_hunt_7, played_out, taught_by_whim, taught_carefully, taught_in_the_crossing,
}
import ./sea { sea_count }

test "a game has ten hunts in each half, and the score counts each once" (sea: Sea, water: Water) {
  game = played_out(taught_carefully(sea, water: water))
  expect game.hunts_by(:player).size == 10 and game.hunts_by(:calf).size == 10
  hunts = game.hunts_by(:player) + game.hunts_by(:calf)
  for index, hunt in hunts { expect hunt.now.floe == hunt_in(sea, water, index).now.floe }
  expect game.score() == hunts.sum(hunt => hunt.caught())
  expect game.lessons == hunts[..10].flat_map(hunt => hunt.moves)
}

// A hunt that opens with six alike has no choice in it, and ten of those would teach nothing.
test "in every sea, the calf gets a lesson before it has to hunt" {
  for number in 1..=sea_count {
    expect [0, 1, 2].any(index => not hunt_in(number, :open_sea, index).is_over())
  }
}

test "each hunter has to wait for their own half" {
  var game = Game(1, :open_sea)
  expect game.apply(:choose(:keep(game.hunt.now.dice[0])))
  expect not game.apply(:let_calf_choose)
  game = taught_carefully(1)
  expect not game.apply(:choose(:send))
}

test "a hunt can't be skipped, and a finished game takes no more steps" {
  var game = Game(1, :open_sea)
  expect not game.apply(:swim_on)
  game = played_out(taught_carefully(1))
  expect not game.apply(each(:swim_on, :let_calf_choose, :choose(:send)))
}

test "a game's steps play back to the same game" (sea: Sea, water: Water, steps: List<Step>) {
  game = replay(sea, water, steps)
  expect replay(sea, water, game.steps) == game
}

test "a whole game plays back the same, from wherever it was saved" {
  whole = played_out(taught_by_whim(each(1..=3)))
  var game = Game(whole.sea, :open_sea)
  for step in whole.steps {
    expect game.apply(step)
    expect replay(game.sea, :open_sea, game.steps) == game
  }

  expect game == whole
}

// Only a game's steps are saved. So if these totals change, then so do the floes, dice, trees or
// scores of games that people have saved and shared.
test "a hundred games come out as they were recorded" {
  games = List.filled_by(100, i => played_out(taught_by_whim(i + 1)))
  expect games.sum(game => game.caught_by(:player)) == 2089
  expect games.sum(game => game.caught_by(:calf)) == 2151
  expect games.sum(game => game.sea * game.score()) == 218_586

  // In the first version, five of them had a rule that isn't allowed. This is its total for the
  // rest.
  unchanged = games.filter(game => game.sea is not 11 | 14 | 25 | 53 | 98)
  expect unchanged.sum(game => game.sea * game.score()) == 208_610
}

test "six 2s go by themselves in every water, and tip any ice but a glacier's" {
  hunts = Water.all.map(water => replay(35, water, [:choose(:keep(2))]).hunt)
  expect hunts.all(hunt => hunt.outcome == :sent(Wave { face: 2, size: 6 }))
  expect hunts.map(hunt => hunt.caught()) == [9, 2, 9, 2]
}

test "each half of the Crossing starts at a glacier, and takes turns with a reef" {
  hunts = played_out(taught_in_the_crossing()).hunts_by(each(:player, :calf))
  expect hunts.map(hunt => hunt.now.floe.ice == :glacier)
    == List.filled_by(10, i => i is 0 | 2 | 4 | 6 | 8)
  expect hunts.all(hunt => hunt.now.floe.has_reef != (hunt.now.floe.ice == :glacier))
}

type HuntIndex = Int where 0 <= it < 10

test "a new try is the very game that the player had at that hunt's first roll" (
  sea: Sea,
  water: Water,
  index: HuntIndex,
  later_steps: u8,
) {
  steps = played_out(taught_by_whim(sea, water: water)).steps
  var then = Game(sea, water)
  while then.hunt_number() <= index { expect then.apply(steps[then.steps.size]) }

  var later = copy then
  for step in steps[then.steps.size..min(then.steps.size + later_steps, steps.size)] {
    expect later.apply(step)
  }

  expect later.taught_again_from(index) == then
}

test "a new try ends as a fresh game with the same choices does" {
  misled = played_out(misled_in_hunt_7())
  fresh = taught_in_the_crossing()
  var again = misled.taught_again_from(6)
  for step in fresh.steps[again.steps.size..] { expect again.apply(step) }
  expect played_out(again) == played_out(fresh)
  expect (misled.score(), played_out(again).score()) == (90, 127)
}
