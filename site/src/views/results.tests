import test_tabs { css, wait }
import ../driving {
  catches, choose, open_game, open_sea, play, play_steps, save_elsewhere, teach_again_from, text_of,
}
import ../rules/samples {
  played_out, taught_by_whim, taught_carefully, taught_in_the_crossing, taught_never_to_send,
  taught_to_send,
}
import ../rules/water { Water }
import ../saving { Saved }

with test_tabs

test "a whole game is taught by hand, played out by the calf, and reported" {
  set_time_limit(120s)
  tab = open_sea(3)
  play_steps(tab, taught_carefully(3).steps)
  tab.click("Fast")
  tab.click("Let the calf hunt")
  wait(35s)
  expect text_of(tab, ".results h2") == "Together you caught 91 fish. Your best yet!"
  expect text_of(tab, "#report")
    == "With your floes and dice, the calf would have caught 46 to your 46."
      + " Over 1,000 practice floes, it averages 47 fish in ten hunts."
  expect text_of(tab, ".ranks [aria-current=true]") == "Wave maker 44+"
  expect text_of(tab, "#speech b") == "I caught 45 fish by myself!"
  tab.click("Teach a new calf")
  choose(tab, :open_sea)
  expect text_of(tab, "#caption") == "Your hunt 1 of 10"
    and text_of(tab, "#score") == "0 fish in all"
}

test "a muddled calf's catch on the player's floes isn't the player's own" {
  game = played_out(taught_never_to_send(3))
  alone = catch_alone(game.tree else panic("there were lessons"), 3, :open_sea, 10)
  expect alone != game.caught_by(:player)
  expect open_game(game)
    .has_text(css("#report"), "caught {alone} to your {game.caught_by(:player)}.")
}

test "the best score is kept, and a lower one doesn't replace it" {
  tab = open_game(played_out(taught_carefully(3)))
  expect tab.stored(:local, "best") == "91"
  tab.store(:local, "best", "120")
  tab.reload()
  expect text_of(tab, ".results h2 small") == "Your best is 120."
}

test "a higher score replaces the best" {
  tab = open_game(taught_carefully(3))
  tab.store(:local, "best", "90")
  tab.click("Skip to end")
  expect tab.stored(:local, "best") == "91"
}

test "a calf that only sends is a Bubble blower, and a tie with the best is still the best yet" {
  set_time_limit(240s)
  tab = open_sea(1)
  play(tab, "S ".repeat(10))
  tab.click("Skip to end")
  expect text_of(tab, ".results h2") == "Together you caught 42 fish. Your best yet!"
  expect text_of(tab, "#report b, .ranks [aria-current=true] b") == "20 fish | Bubble blower"
  teach_again_from(tab, 10)
  play(tab, "S")
  tab.click("Skip to end")
  expect text_of(tab, ".results h2") == "Together you caught 42 fish. Your best yet!"
}

// The first version's calf brought this game to 10 fish.
test "opening a finished game leaves the best score as it was, even if its calf now does better" {
  tab = open_game(played_out(taught_by_whim(14)))
  tab.store(:local, "best", "10")
  tab.reload()
  expect text_of(tab, ".results h2 b") == "18 fish" and tab.stored(:local, "best") == "10"

  // The next game that's played to its end still counts.
  save_elsewhere(tab, Saved.of(taught_carefully(14)))
  tab.click("Skip to end")
  expect tab.stored(:local, "best") == "{played_out(taught_carefully(14)).score()}"
}

// In the order of the waters.
const best_keys = ["best", "best-glacier", "best-reef", "best-crossing"]

test "a game changes the best score of its own water, and of no other" {
  set_time_limit(120s)
  (water, bests) = each(
    (Water.open_sea, "42 2 3 4"),
    (Water.glacier, "1 42 3 4"),
    (Water.reef, "1 2 21 4"),
    (Water.crossing, "1 2 3 37"),
  )
  tab = open_game(taught_to_send(1, water))
  for i, key in best_keys { tab.store(:local, key, "{i + 1}") }
  tab.click("Skip to end")
  expect best_keys.map(key => tab.stored(:local, key) else "").join(" ") == bests
}

test "a finished game is compared with its own water's best, and opening it doesn't raise that" {
  tab = open_game(played_out(taught_to_send(1, :reef)))
  tab.store(:local, "best", "90")
  tab.store(:local, "best-reef", "10")
  tab.reload()
  expect text_of(tab, ".results h2 b") == "21 fish" and tab.stored(:local, "best-reef") == "10"
  tab.store(:local, "best-reef", "30")
  expect text_of(tab, ".results h2 small") == "Your best is 30."
}

test "a challenge has the score and a link to the same sea" {
  tab = open_game(taught_carefully(3))
  tab.click("Skip to end")
  expect tab.is_disabled("Teach a new calf")
  wait(1s)
  tab.click("Challenge a friend")
  copied = tab.copied() else ""
  expect copied.starts_with("My calf (Wave maker) and I caught 91 fish in the Open Sea.")
    and copied.ends_with("/?sea=3")
}

test "a calf in the Crossing learns to ask about the reef, and is reported and shared there" {
  tab = open_game(taught_in_the_crossing())
  expect catches(tab, ".player") == "12 0 8 14 7 7 14 1 5 0"
  expect tab.texts(css(".node")) == [
    "Are 4+ fish in reach?",
    "yes Send the wave",
    "no Is there a reef?",
    "yes Keep 3s, or the nearest",
    "no Keep the highest number",
  ]
  expect text_of(tab, ".legend li") == "24 choices fit | 0 exceptions | 2 of 4 questions used"

  tab.click("Skip to end")
  expect catches(tab, ".calf") == "6 6 5 0 13 10 0 13 6 0"
  expect text_of(tab, ".results h2 b") == "127 fish"

  // Every choice fits, so on the player's floes the calf would have made the same ones.
  expect text_of(tab, "#report")
    == "With your floes and dice, the calf would have caught 68 to your 68."
      + " Over 1,000 practice floes, it averages 39 fish in ten hunts."
  expect text_of(tab, ".ranks small") == "0+ | 22+ | 33+ | 38+ | 42+"
  expect text_of(tab, ".ranks [aria-current=true] b") == "Floe tipper"

  wait(1s)
  tab.click("Challenge a friend")
  copied = tab.copied() else ""
  expect copied.starts_with("My calf (Floe tipper) and I caught 127 fish in the Crossing.")
  expect copied.ends_with("/?sea=9&water=crossing")
}
