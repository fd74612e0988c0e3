import test_tabs { BrowserTab, css }
import ../driving { keep, open_game, open_sea, push, send, text_of }
import ../rules/game { replay }
import ../rules/hunt { Choice }
import ../rules/samples { taught_at_random, taught_carefully }

with test_tabs

fn expect_no_roll_offered(tab: BrowserTab) {
  expect text_of(tab, ".rolls small") == "Hunt over"
  expect tab.count(css(".rolls .next, .rolls li:not(.used)")) == 0
}

test "once the wave is sent, no roll is left or outlined until the next floe" {
  tab = open_sea(3)
  keep(tab, 6)
  expect text_of(tab, ".rolls small") == "2 rolls left" and text_of(tab, ".rolls .next") == "risky"
  send(tab)
  expect text_of(tab, "#news") == "A wave of 18 washes off 6 of 11 fish."
  expect_no_roll_offered(tab)
  push(tab, "Next floe")
  expect text_of(tab, ".rolls small") == "3 rolls left" and text_of(tab, ".rolls .next") == "safe"
  expect tab.count(css(".rolls .used")) == 0
}

test "nor is a roll offered after a collapse, the last roll, six alike or the calf's wave" {
  game = each(
    replay(3, :open_sea, [:choose(:keep(5)), :choose(:keep(5))]),
    replay(3, :open_sea, [:choose(:keep(5)), :choose(:keep(6)), :choose(:keep(6))]),
    replay(1064, :open_sea, []),
    replay(
      3,
      :open_sea,
      taught_carefully(3).steps + [:let_calf_choose, :let_calf_choose, :let_calf_choose],
    ),
  )
  expect_no_roll_offered(open_game(game))
}

const best_wave_note = "Sending takes the best wave, whatever is picked."

test "picking a lesser set says that sending takes the best wave, and it does" {
  tab = open_sea(3)
  tab.click("Die 2: 2")
  expect text_of(tab, "#news")
    == "Keeping one 2: a 60% chance of another. A miss is safe. {best_wave_note}"
  push(tab, "Send two 6s for 2 fish")
  expect text_of(tab, "#news") == "A wave of 12 washes off 2 of 11 fish."
}

test "that's said just when the picked set isn't the one that Send names" {
  tab = open_sea(3)
  expect not tab.has_text(css("#news"), best_wave_note)
  for face in [2, 4, 5, 6] {
    tab.press("{face}")
    expect tab.has_text(css("#news"), best_wave_note) == (face != 6)
  }

  // The 5s stay picked after the roll, and have now become the best wave.
  keep(tab, 5)
  expect tab.is_visible("Send three 5s for 6 fish")
    and not tab.has_text(css("#news"), best_wave_note)
}

test "it isn't said of the calf's pick, since there's no Send to press" {
  game = taught_at_random(3)
  expect game.tree.map(tree => tree.decide(game.hunt.now).choice)
    != Choice.keep(game.hunt.now.best_wave().face)
  tab = open_game(game)
  expect tab.has_text(css("#news"), "Keeping") and not tab.has_text(css("#news"), best_wave_note)
}
