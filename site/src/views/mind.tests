import test_tabs { css }
import ../driving { keep, open_sea, push, send, text_of }

with test_tabs

test "the tree starts empty, and picking dice without rolling teaches nothing" {
  tab = open_sea(3)
  tab.click("Die 1: 6")
  expect text_of(tab, "#speech") == "I don't know anything yet. Show me!"
  expect tab.count(css(".node")) == 0
}

test "the tree grows with each choice, and lights the branch that the calf would take" {
  tab = open_sea(3)
  keep(tab, 6)
  expect text_of(tab, ".node") == "Keep the biggest set"
  expect text_of(tab, "#speech") == "Oh! So that's how it's done. Here I'd keep three 6s."
  send(tab)
  expect text_of(tab, "#speech") == "That surprised me! I've changed my tree to fit."
  expect text_of(tab, ".node")
    == "Is the next roll safe? | yes Keep the biggest set | no Send the wave"
  expect text_of(tab, ".node.lit") == "Is the next roll safe? | no Send the wave"
  push(tab, "Next floe")
  expect text_of(tab, ".node.lit") == "Is the next roll safe? | yes Keep the biggest set"
  keep(tab, 6)
  expect tab.count(css(".tree .dot")) == 3 and tab.count(css(".lit .dot")) == 1
  expect text_of(tab, ".legend li") == "3 choices fit | 0 exceptions | 1 of 4 questions used"
}
