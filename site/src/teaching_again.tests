// What a new try keeps and clears. Its question is tested in prompts.tests.
import test_tabs { css, wait }
import ./driving {
  crossing_best, dice, expect_hunt_7_again, expect_saved, keep, open_game, open_sea, open_water,
  play, push, send, teach_again_from, text_of,
}
import ./rules/game { Game }
import ./rules/samples {
  mended_from_hunt_7, misleading_script, misled_in_hunt_7, played_out, taught_carefully,
  taught_in_the_crossing,
}
import ./saving { Saved }

with test_tabs

test "one game is taught again three times, and the best of its scores stays" {
  set_time_limit(480s)
  tab = open_water(9, :crossing)
  play(tab, misleading_script)
  tab.click("Skip to end")
  teach_again_from(tab, 7)
  expect_hunt_7_again(tab)
  tab.reload()
  expect_hunt_7_again(tab)
  expect crossing_best(tab) == "Your best: 90"

  play(tab, mended_from_hunt_7)
  wait(5s)
  expect text_of(tab, "#caption, #play") == "The calf's hunt 1 of 10 | Let the calf hunt"
  expect_saved(tab, Saved.of(taught_in_the_crossing()))
  tab.click("Skip to end")
  expect text_of(tab, ".subtotal") == "68 | 59"
  expect text_of(tab, ".results h2") == "Together you caught 127 fish. Your best yet!"
  expect text_of(tab, "#report b, .ranks [aria-current=true] b") == "39 fish | Floe tipper"

  teach_again_from(tab, 7)
  play(tab, "S 333 6S 333")
  tab.click("Skip to end")
  expect text_of(tab, ".subtotal") == "54 | 59"
  expect text_of(tab, ".results h2") == "Together you caught 113 fish. Your best is 127."

  tab.reload()
  teach_again_from(tab, 1)
  expect text_of(tab, "#water, .sea, #caption") == "The Crossing | Sea 9 | Your hunt 1 of 10"
  expect dice(tab) == Game(9, :crossing).hunt.now.dice.map(die => "{die}").join(" ")
  expect text_of(tab, "#score") == "0 fish in all" and tab.count(css(".node")) == 0
  expect crossing_best(tab) == "Your best: 127"
}

test "a hunt that went by itself is kept with no lesson, or goes by itself again" {
  set_time_limit(480s)
  tab = open_sea(1064)
  push(tab, "Next floe")
  play(tab, "S ".repeat(9))
  tab.click("Skip to end")
  expect text_of(tab, ".results h2 b") == "39 fish"
  teach_again_from(tab, 2)
  expect text_of(tab, "button.slot") == "12/12" and dice(tab) == "4 6 2 3 3 4"
  expect tab.count(css(".node")) == 0

  play(tab, "S ".repeat(9))
  tab.click("Skip to end")
  teach_again_from(tab, 1)
  expect dice(tab) == "4 4 4 4 4 4" and text_of(tab, "#score") == "12 fish in all"
  expect tab.is_visible("Next floe") and tab.count(css(".node")) == 0
}

test "a try from a game that was finished earlier can be the best" {
  set_time_limit(120s)
  tab = open_game(played_out(misled_in_hunt_7()))
  teach_again_from(tab, 7)
  play(tab, mended_from_hunt_7)
  tab.click("Skip to end")
  expect tab.stored(:local, "best-crossing") == "127"
}

test "the hunt that has just ended can be taught again, and the keys then play it" {
  tab = open_sea(3)
  keep(tab, 6)
  send(tab)
  teach_again_from(tab, 1)
  push(tab, "Teach again")
  expect dice(tab) == "6 2 6 5 4 5" and tab.is_disabled("Roll the others")
  expect text_of(tab, "#speech") == "I don't know anything yet. Show me!"
  for key in ["5", "r"] { tab.press(key) }
  expect dice(tab) == "5 1 1 5 6 5"
}

test "a calf that was hunting waits for its cue in a new try" {
  tab = open_game(taught_carefully(3))
  tab.click("Let the calf hunt")
  wait(3s)
  teach_again_from(tab, 10)
  push(tab, "Teach again")
  play(tab, "S")
  wait(5s)
  expect dice(tab) == "2 6 2 2 1 4" and tab.is_visible("Let the calf hunt")
}

test "a new try goes on when nothing can be saved" {
  tab = open_game(misled_in_hunt_7())
  tab.set_storage_full(true)
  teach_again_from(tab, 7)
  push(tab, "Teach again")
  play(tab, "S S")
  expect text_of(tab, "#caption") == "Your hunt 9 of 10" and tab.count(css("#other-game")) == 0
}

test "the help says how to teach again" {
  tab = open_sea(3)
  tab.click("How to play")
  expect text_of(tab, "#teaching-again")
    .starts_with("Open one of your hunts on the scorecard to teach again from there.")
}
