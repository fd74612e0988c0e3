import test_tabs { css }
import ../driving { dice, keep, open_game, open_sea, push, send, text_of }
import ../rules/samples { taught_one_keep }

with test_tabs

test "the tree starts empty, and picking dice without rolling teaches nothing" {
  tab = open_sea(3)
  tab.click("Die 1: 6")
  expect text_of(tab, "#speech") == "I don't know anything yet. Show me!"
  expect tab.count(css(".node")) == 0
}

test "the tree grows with each choice, and lights the branch that the calf would take" {
  tab = open_sea(3)
  keep(tab, 6)
  expect text_of(tab, ".node") == "Keep the biggest set"
  expect text_of(tab, "#speech") == "Oh! So that's how it's done. Here I'd keep three 6s."
  send(tab)
  expect text_of(tab, "#speech") == "That surprised me! I've changed my tree to fit."
  expect text_of(tab, ".node")
    == "Is the next roll safe? | yes Keep the biggest set | no Send the wave"
  expect text_of(tab, ".node.lit") == "Is the next roll safe? | no Send the wave"
  push(tab, "Next floe")
  expect text_of(tab, ".node.lit") == "Is the next roll safe? | yes Keep the biggest set"
  keep(tab, 6)
  expect tab.count(css(".tree .dot")) == 3 and tab.count(css(".lit .dot")) == 1
  expect text_of(tab, ".legend li") == "3 choices fit | 0 exceptions | 1 of 4 questions used"
}

test "a rule names the number that was kept, and not one that's near it" {
  tab = open_sea(26)
  expect dice(tab) == "3 2 6 6 6 2"
  keep(tab, 3)
  expect text_of(tab, ".node") == "Keep 3s, or the nearest" and dice(tab) == "3 1 6 5 4 4"
  keep(tab, 4)
  expect text_of(tab, ".node") == "Keep 4s, or the nearest" and tab.is_visible("2 choices fit")
}

test "the calf asks a question sooner than name a number between two that were kept" {
  tab = open_sea(6)
  expect dice(tab) == "6 6 2 2 5 5"
  keep(tab, 2)
  expect dice(tab) == "6 2 2 2 4 1"
  keep(tab, 4)
  expect text_of(tab, ".node")
    == "Is the next roll safe? | yes Keep the lowest number | no Keep 4s, or the nearest"
  expect tab.is_visible("2 choices fit")
}

test "a rule can't name a number that was kept only on another branch" {
  tab = open_sea(15)
  expect dice(tab) == "4 6 4 3 4 3"
  for face in [4, 1] { keep(tab, face) }
  expect dice(tab) == "3 1 1 1 2 6"
  keep(tab, 3)
  expect tab.texts(css(".node")) == [
    "Is the next roll safe?",
    "yes Keep the biggest set",
    "no Is any fish in reach?",
    "yes Keep the lowest number",
    "no Keep 3s, or the nearest",
  ]
}

test "the calf hunts by the number that was kept" {
  tab = open_game(taught_one_keep())
  expect tab.texts(css(".node")) == [
    "Could one more match add 4+ fish?",
    "yes Send the wave",
    "no Is the ice thin?",
    "yes Keep 2s, or the nearest",
    "no Send the wave",
  ]
  tab.click("Skip to end")
  expect tab.texts(css(".calf .slot")).map(slot => Text(slot.cut('/').0)).join(" ")
    == "1 2 3 0 2 0 0 0 4 0"
  expect text_of(tab, ".subtotal") == "25 | 12" and text_of(tab, "#score") == "37 fish in all"
}
