// How a tab follows another, or keeps out of its way. What becomes of a yes meanwhile is tested in
// prompts.tests.
import test_tabs { css, wait }
import ./driving {
  catches, dice, expect_hunt_7_again, expect_saved, keep, look_back, new_game, open_game,
  open_hunting_pair, open_link, open_sea, open_unsaved_try, open_water, push, save_elsewhere, send,
  sixes_kept_in_sea_3, teach_again_from, text_of, whereabouts,
}
import ./rules/game { replay }
import ./rules/samples { misled_in_hunt_7, played_out, taught_carefully }
import ./saving { Saved }

with test_tabs

test "two tabs in one sea play one game" {
  (first, second) = (open_sea(3), open_sea(3))
  second.click("Die 2: 2")
  keep(first, 6)
  expect dice(second) == "6 1 6 1 6 5" and second.is_disabled("Roll the others")
  send(second)
  expect text_of(first, "#news") == "A wave of 18 washes off 6 of 11 fish."
}

test "two tabs in one sea and one water play one game" {
  (first, second) = (open_water(3, :reef), open_water(3, :reef))
  keep(first, 6)
  expect second.is_visible("Send three 6s for 0 fish") and text_of(second, "#water") == "The Reef"
}

test "the same sea in another water is another game, in another tab too" {
  set_time_limit(120s)
  first = open_water(3, :reef)
  keep(first, 6)
  second = open_sea(3)
  expect dice(second) == "6 2 6 5 4 5"
  expect second.has_text(
    css("#other-game"),
    "isn't saved, because you have one under way in sea 3 in the Reef.",
  )
  keep(first, 1)
  expect dice(second) == "6 2 6 5 4 5" and text_of(second, "#water") == "The Open Sea"

  keep(second, 6)
  expect second.is_visible("Replace your saved game?")
  second.click("Keep it")
  second.visit("/")
  expect text_of(second, "#water") == "The Reef" and dice(second) == "4 1 4 1 6 6"
  expect dice(first) == "4 1 4 1 6 6"
}

test "a tab that missed some moves in its own sea catches up, and doesn't undo them" {
  tab = open_sea(3)
  ahead = Saved { sea: 3, steps: [:choose(:keep(6)), :choose(:send), :swim_on] }
  save_elsewhere(tab, ahead, is_heard: false)
  send(tab)
  expect_saved(tab, ahead)
  expect text_of(tab, "#caption") == "Your hunt 2 of 10"
  expect text_of(tab, "#speech") == "Here I'd keep two 6s."
}

test "two tabs that run the calf at the same time end with the score that one would" {
  set_time_limit(480s)
  tabs = [open_game(taught_carefully(3)), open_sea(3)]
  for tab in tabs { tab.click("Fast") }
  for tab in tabs { tab.click("Let the calf hunt") }
  wait(35s)
  for tab in tabs { expect text_of(tab, ".results h2 b") == "91 fish" }
}

test "a calf that's left playing doesn't save over another tab's game" {
  tab = open_game(taught_carefully(1))
  tab.click("Let the calf hunt")
  save_elsewhere(tab, sixes_kept_in_sea_3)
  wait(3s)
  tab.reload()
  expect dice(tab) == "6 1 6 1 6 5"
}

test "a new game stays saved while the old one's calf hunts on, and that tab says it isn't saved" {
  set_time_limit(240s)
  (first, second) = open_hunting_pair()
  new_game(second, :reef)
  wait(each(0s, 9s))
  push(second, "Start over")
  fresh = whereabouts(second)
  expect fresh.starts_with("The Reef") and fresh.ends_with("Your hunt 1 of 10 | 0")
  wait(5s)
  for is_skipped in [false, true] {
    if is_skipped { first.click("Skip to end") }
    expect first.has_text(css("#other-game"), "This game isn't saved")
    expect second.count(css("#other-game")) == 0
    second.reload()
    expect whereabouts(second) == fresh
  }

  push(first, "Go back to it")
  expect whereabouts(first) == fresh
}

test "another tab in the same game follows a new try, and plays on in it" {
  set_time_limit(120s)
  (first, second) = (open_game(played_out(misled_in_hunt_7())), open_water(9, :crossing))
  look_back(second, 9)
  teach_again_from(first, 7)
  expect_hunt_7_again(second)
  send(second)
  expect catches(first, ".player") == "12 0 8 14 7 7 0"
}

test "a tab that missed a new try catches up, and doesn't bring the cleared hunts back" {
  game = misled_in_hunt_7()
  (steps, key) = each((game.steps, "n"), (game.steps[..game.steps.size - 4], "s"))
  tab = open_game(replay(9, :crossing, steps))
  again = Saved.of(game.taught_again_from(6))
  save_elsewhere(tab, again, is_heard: false)
  tab.press(key)
  expect_saved(tab, again)
  expect_hunt_7_again(tab)
}

test "a try from a finished game is saved over a newer game with no lesson, unasked" {
  set_time_limit(240s)
  first = open_game(misled_in_hunt_7())
  first.click("Skip to end")
  second = open_link("/")
  new_game(second, :reef)
  sea = text_of(second, ".sea").lower_ascii()
  expect first.has_text(
    css("#other-game"),
    "This game isn't saved, because you have a newer one in {sea} in the Reef.",
  )

  teach_again_from(first, 7)
  expect_hunt_7_again(first)
  expect_saved(first, Saved.of(misled_in_hunt_7(hunts: 6)))
  expect second.has_text(css("#other-game"), "you have one under way in sea 9 in the Crossing.")
}

test "a move in another tab in the same sea doesn't drop a try that was never saved" {
  set_time_limit(120s)
  tab = open_unsaved_try()
  other = open_water(9, :crossing)
  send(other)
  push(other, "Replace it")
  expect whereabouts(tab) == "The Crossing | Sea 9 | Your hunt 7 of 10 | 48"
  expect tab.has_text(css("#other-game"), "isn't saved")

  push(tab, "Go back to it")
  push(tab, "Leave it")
  push(other, "Next floe")
  expect whereabouts(tab) == whereabouts(other) and text_of(tab, "#caption") == "Your hunt 2 of 10"
}

test "a try that was never saved follows another tab once it would lose nothing by that" {
  set_time_limit(240s)
  first = open_game(misled_in_hunt_7())
  first.click("Skip to end")
  second = open_sea(3)
  send(second)
  teach_again_from(first, 2)
  unsaved = ("The Crossing | Sea 9 | Your hunt 2 of 10 | 12", "6 3 4 4 6 6")
  expect (whereabouts(first), dice(first)) == unsaved
  expect first.has_text(css("#other-game"), "isn't saved")

  second.visit("/?sea=9&water=crossing")
  keep(second, 6)
  push(second, "Replace it")
  expect (whereabouts(first), dice(first)) == unsaved

  send(second)
  push(second, "Next floe")
  keep(second, 3)
  for tab in [first, second] {
    expect text_of(tab, "#caption") == "Your hunt 2 of 10" and dice(tab) == "6 3 5 3 3 5"
  }
}

test "a look back stays open while the calf hunts in another tab" {
  set_time_limit(120s)
  (_, second) = open_hunting_pair()
  look_back(second, 7)
  wait(3s)
  expect second.is_visible("Teach again from here")
}

test "a look back closes when another tab clears its hunt, even if the new try has as many steps" {
  tab = open_game(replay(3, :open_sea, [:choose(:send), :swim_on, :choose(:send)]))
  look_back(tab, 2)
  expect tab.is_visible("Teach again from here")
  again = Saved { sea: 3, steps: [:choose(:keep(5)), :choose(:keep(6)), :choose(:send)] }
  save_elsewhere(tab, again)
  expect text_of(tab, "#caption") == "Your hunt 1 of 10"
    and not tab.is_visible("Teach again from here")
}

test "a rule that's open closes when another tab teaches the calf more" {
  set_time_limit(120s)
  (first, second) = (open_sea(3), open_sea(3))
  keep(first, 6)
  first.click(css(".rule"))
  expect first.count(css(".moves")) == 1
  send(second)
  expect first.count(css(".moves")) == 0
}
