import test_tabs { css, wait }
import ./driving { dice, open_game, push, save_elsewhere, text_of }
import ./rules/game { replay }
import ./rules/samples { taught_carefully }
import ./saving { Saved }

with test_tabs

test "after the tenth hunt the calf waits for its cue, and the player can't touch its dice" {
  steps = taught_carefully(3).steps
  tab = open_game(replay(3, :open_sea, steps[..steps.size - 1]))
  expect text_of(tab, "#caption") == "Your hunt 10 of 10"
  push(tab, "Hand over to the calf")
  wait(5s)
  expect text_of(tab, "#caption") == "The calf's hunt 1 of 10" and dice(tab) == "2 6 2 2 1 4"
  expect tab.is_disabled("Die 2: 6") and tab.count(css("#roll, #send")) == 0
}

test "each of the calf's decisions shows its branch, and is then carried out" {
  tab = open_game(taught_carefully(3))
  expect text_of(tab, "#speech") == "Is the next roll safe? Yes. So I'll keep three 2s."
  expect text_of(tab, ".node.lit") == "Is the next roll safe? | yes Keep the biggest set"
  expect tab.count(css(".dice [aria-pressed=true]")) == 3
  expect text_of(tab, ".rolls li") == "safe | safe | risky"
  expect List.filled_by(6, i => tab.count(css(".dice button:nth-child({i + 1}) circle")))
    == [2, 6, 2, 2, 1, 4]
  tab.click("Step")
  expect dice(tab) == "2 4 2 2 4 6"
  tab.click("Step")
  expect text_of(tab, "#speech") == "Is the next roll safe? No. So I'll send the wave."
  expect text_of(tab, ".node.lit") == "Is the next roll safe? | no Send the wave"
  expect text_of(tab, "#news") == "The calf is sending three 2s for 0 fish."
  tab.click("Step")
  expect text_of(tab, "#news") == "A wave of 6 is too low to reach any fish."
  expect text_of(tab, "#speech") == "Is the next roll safe? No. So I chose to send the wave."
}

test "the calf plays by itself until it's paused" {
  tab = open_game(taught_carefully(3))
  tab.click("Let the calf hunt")
  wait(5s)
  expect dice(tab) == "2 3 2 2 3 6"
  tab.click("Pause")
  wait(10s)
  expect text_of(tab, "#caption") == "The calf's hunt 1 of 10"
  tab.click("Fast")
  tab.click("Let the calf hunt")
  wait(2s)
  expect text_of(tab, "#caption") == "The calf's hunt 2 of 10"
}

test "a calf waits for its cue, even if the one before it was left playing" {
  game = taught_carefully(3)
  tab = open_game(game)
  tab.click("Let the calf hunt")

  // Another tab starts this sea again, and teaches a new calf.
  save_elsewhere(tab, Saved { sea: 3 })
  save_elsewhere(tab, Saved { sea: 3, steps: game.steps })
  wait(5s)
  expect dice(tab) == "2 6 2 2 1 4" and tab.is_visible("Let the calf hunt")
}

// In sea 9793, the calf's first hunt opens with six alike.
test "a wave that goes by itself is no decision, so it lights no branch" {
  tab = open_game(taught_carefully(9793))
  expect text_of(tab, "#speech") == "Six alike! There was nothing to decide."
  expect tab.count(css(".node.lit")) == 0
  tab.click("Step")
  expect text_of(tab, "#caption") == "The calf's hunt 2 of 10" and tab.count(css(".node.lit")) > 0
}

test "the saved game's calf waits for its cue, even if the one that's left was playing" {
  tab = open_game(taught_carefully(1))
  save_elsewhere(tab, Saved.of(taught_carefully(3)))
  tab.click("Let the calf hunt")
  tab.click("Go back to it")
  tab.click("Leave it")
  wait(3s)
  expect dice(tab) == "2 6 2 2 1 4"
}
