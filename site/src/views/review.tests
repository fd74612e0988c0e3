import test_tabs { css, wait }
import ../driving { keep, look_back, open_game, open_sea, open_water, send, text_of }
import ../rules/samples {
  misled_in_hunt_7, taught_by_whim, taught_carefully, taught_in_the_crossing,
}
import ../rules/water { Water }

with test_tabs

test "the look back at your own hunt offers to teach again, and those at the calf's or a rule don't" {
  tab = open_game(misled_in_hunt_7())
  tab.click("Skip to end")
  expect tab.is_visible("3 of 4 questions used")
  expect text_of(tab, ".subtotal, #score b") == "55 | 35 | 90"
  look_back(tab, 7)
  expect text_of(tab, "dialog button") == "Teach again from here | Close"
  tab.click("Close")
  for opener in [
    css(".calf li:nth-child(7) button"),
    css(".rule", showing: "Keep 2s, or the nearest"),
  ] {
    tab.click(opener)
    expect text_of(tab, "dialog button") == "Close"
    tab.click("Close")
  }
}

// The dice were 1 1 5 4 4 1, then 1 1 2 5 3 1, then 5 3 5 2 3 4. The tree is listed in
// saving.tests.
test "a look back at your own hunt has what you kept, what the calf would do instead, and the end" {
  tab = open_game(taught_by_whim(6))
  tab.click("Your hunt 3: 0 of 14 fish")
  expect tab.texts(css(".moves b")) == [
    "Kept three 1s for a safe roll",
    "Kept one 3 for a risky roll",
    "Kept one 4 for a risky roll",
  ]
  expect [1, 2, 3].map(row => tab.count(css(".moves li:nth-child({row}) .held circle")))
    == [3, 3, 4]
  expect tab.texts(css(".moves .why"))
    == ["An exception: the calf would keep one 5.", "An exception: the calf would send the wave."]
  expect text_of(tab, ".summary") == "No new 4. The wave collapses, and the fish get away."
  tab.click("Close")

  // Hunt 5 caught nothing either, but its wave was sent.
  expect [3, 5].map(hunt => tab.count(css(".player li:nth-child({hunt}) .lost"))) == [1, 0]
}

test "decisions that were skipped over still show their branches" {
  tab = open_game(taught_carefully(3))
  tab.click("Skip to end")
  tab.click("The calf's hunt 2: 6 of 12 fish")
  expect text_of(tab, ".moves b")
    == "Kept three 5s for a safe roll | Sent four 5s before a risky roll"
  expect tab.texts(css(".moves .why")) == [
    "Is the next roll safe? Yes. → Keep the biggest set",
    "Is the next roll safe? No. → Send the wave",
  ]
  tab.click("Close")
  expect tab.count(css(".moves")) == 0
}

test "a rule opens on just the choices that taught it" {
  tab = open_sea(3)
  keep(tab, 6)
  send(tab)
  tab.click(css(".rule", showing: "Send the wave"))
  expect text_of(tab, ".moves li")
    == "Sent three 6s before a risky roll 6 of 11 fish in reach, thin ice"
  expect tab.name_of(css(".small-dice")) == "6 1 6 1 6 5"
  expect tab.count(css(".small-dice .held circle")) == 18
}

test "the calf waits while the player looks back" {
  tab = open_game(taught_carefully(3))
  tab.click("Let the calf hunt")
  tab.click("Your hunt 1: 6 of 11 fish")
  wait(12s)
  expect text_of(tab, "#review-title") == "Your hunt 1"
  tab.press("escape")
  expect text_of(tab, "#caption") == "The calf's hunt 1 of 10"
}

// Sea 1064 opens with six alike, so its first hunt is over before the calf has a tree.
test "a hunt can be opened even if it taught nothing" {
  tab = open_sea(1064)
  expect text_of(tab, "#speech") == "Six alike! There was nothing to decide."
  tab.click(css("button.slot"))
  expect text_of(tab, "#review-title") == "Your hunt 1"
  expect text_of(tab, ".summary").starts_with("Six alike! The floe tips over!")
}

test "a look back names a glacier or a reef" {
  tab = open_game(taught_in_the_crossing())
  for (hunt, twist, ice) in [
    (1, "At a glacier, whose ice never tips.", "in reach, glacier ice"),
    (2, "At a reef, where a wave taller than 16 breaks.", " ice at a reef"),
  ] {
    tab.click(css(".player li:nth-child({hunt}) button"))
    expect text_of(tab, ".twist") == twist
    expect tab.texts(css(".moves small")).map(row => row.ends_with(ice)) == [true, true]
    tab.click("Close")
  }
}

test "a look back names a glacier even if the hunt had no choice, and no twist in the Open Sea" {
  (water, twist) =
    each((Water.glacier, "At a glacier, whose ice never tips."), (Water.open_sea, ""))
  tab = open_water(1064, water)
  tab.click(css("button.slot"))
  expect text_of(tab, ".twist") == twist and tab.count(css(".moves li")) == 0
}
