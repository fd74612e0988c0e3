import test_tabs { BrowserTab, css }
import ../driving { dice, keep, open_game, open_sea, open_water, push, send, text_of }
import ../rules/game { replay }
import ../rules/hunt { Choice }
import ../rules/samples { taught_carefully, taught_never_to_send }

with test_tabs

fn expect_no_roll_offered(tab: BrowserTab) {
  expect text_of(tab, ".rolls small") == "Hunt over"
  expect tab.count(css(".rolls .next, .rolls li:not(.used)")) == 0
}

test "once the wave is sent, no roll is left or outlined until the next floe" {
  tab = open_sea(3)
  keep(tab, 6)
  expect text_of(tab, ".rolls small") == "2 rolls left" and text_of(tab, ".rolls .next") == "risky"
  send(tab)
  expect text_of(tab, "#news") == "A wave of 18 washes off 6 of 11 fish."
  expect_no_roll_offered(tab)
  push(tab, "Next floe")
  expect text_of(tab, ".rolls small") == "3 rolls left" and text_of(tab, ".rolls .next") == "safe"
  expect tab.count(css(".rolls .used")) == 0
}

test "no roll is offered after a collapse, the last roll, six alike or the calf's wave" {
  game = each(
    replay(3, :open_sea, [:choose(:keep(5)), :choose(:keep(5))]),
    replay(3, :open_sea, [:choose(:keep(5)), :choose(:keep(6)), :choose(:keep(6))]),
    replay(1064, :open_sea, []),
    replay(
      3,
      :open_sea,
      taught_carefully(3).steps + [:let_calf_choose, :let_calf_choose, :let_calf_choose],
    ),
  )
  expect_no_roll_offered(open_game(game))
}

const best_wave_note = "Sending takes the best wave, whatever is picked."

test "picking a lesser set says that sending takes the best wave, and it does" {
  tab = open_sea(3)
  tab.click("Die 2: 2")
  expect text_of(tab, "#news")
    == "Keeping one 2: a 60% chance of another. A miss is safe. {best_wave_note}"
  push(tab, "Send two 6s for 2 fish")
  expect text_of(tab, "#news") == "A wave of 12 washes off 2 of 11 fish."
}

test "the note on the best wave shows just when the picked set isn't the one that Send names" {
  tab = open_sea(3)
  expect not tab.has_text(css("#news"), best_wave_note)
  for face in [2, 4, 5, 6] {
    tab.press("{face}")
    expect tab.has_text(css("#news"), best_wave_note) == (face != 6)
  }

  // The 5s stay picked after the roll, and have now become the best wave.
  keep(tab, 5)
  expect tab.is_visible("Send three 5s for 6 fish")
    and not tab.has_text(css("#news"), best_wave_note)
}

test "the calf's pick gets no note on the best wave, since there's no Send to press" {
  game = taught_never_to_send(3)
  expect game.tree.map(tree => tree.decide(game.hunt.now).choice)
    != Choice.keep(game.hunt.now.best_wave().face)
  tab = open_game(game)
  expect tab.has_text(css("#news"), "Keeping") and not tab.has_text(css("#news"), best_wave_note)
}

test "four 4s just get over a reef, and tip thin ice" {
  tab = open_water(28, :reef)
  tab.press("4")
  expect text_of(tab, "#news") == "Keeping three 4s: a 42% chance of another. A miss is safe."
  keep(tab, 4)
  expect text_of(tab, "#news b") == "One more 4 would break on the reef."
  push(tab, "Send four 4s for 9 fish")
  expect text_of(tab, "#news") == "The floe tips over! All 9 fish slide off."
}

test "a hunt's ending tells a broken wave from a low one" {
  tab = open_water(1, :reef)
  expect dice(tab) == "6 4 6 6 6 5"
  expect tab.count(css("#send.catches")) == 0
  push(tab, "Send four 6s for 0 fish")
  expect text_of(tab, "#news") == "A wave of 24 broke on the reef, and caught nothing."
  tab.visit("/?sea=33&water=reef")
  send(tab)
  push(tab, "Replace it")
  expect text_of(tab, "#news") == "A wave of 6 is too low to reach any fish."
}

test "at a reef, the page warns that one more match would break, and then that the set is too tall" {
  tab = open_water(33, :reef)
  expect dice(tab) == "1 3 1 5 3 6"
  keep(tab, 6)
  expect dice(tab) == "6 4 2 1 5 6"
  expect text_of(tab, "#news")
    == "One more 6 would break on the reef."
      + " Keeping two 6s: a 52% chance of another. A miss loses the whole floe."
  push(tab, "Risk the other 4")
  expect dice(tab) == "6 4 6 2 4 6" and tab.is_visible("1 roll left")
  expect text_of(tab, "#news b") == "At 18, three 6s are too tall for the reef."
  expect tab.is_visible("Send two 4s for 2 fish")
  tab.press("4")
  expect tab.count(css("#news b")) == 0
}

test "without a reef, the page doesn't warn that a set is too tall" {
  tab = open_water(3, each(:open_sea, :glacier, :crossing))
  keep(tab, 6)
  expect text_of(tab, "#news")
    == "Keeping three 6s: a 42% chance of another. A miss loses the whole floe."
}

test "at a reef, the page warns that one more match would break the calf's wave" {
  var game = taught_carefully(3, water: :reef)
  while game.hunt_number() < 2 { expect game.apply(:let_calf_choose) or game.apply(:swim_on) }
  expect text_of(open_game(game), "#news")
    == "One more 5 would break on the reef. Keeping three 5s: a 42% chance of another. A miss is safe."
}
