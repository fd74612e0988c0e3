// The wait for a double click.
import test_tabs { css, wait }
import ./driving { dice, expect_hunt_7_again, look_back, open_game, open_sea, text_of }
import ./rules/samples { misled_in_hunt_7, played_out }

with test_tabs

test "a double click rolls only once" {
  tab = open_sea(3)
  tab.click("Die 4: 5")
  tab.double_click(css("#roll"))
  expect dice(tab) == "5 1 1 5 6 5"
}

test "just after a roll a number can be picked, but a press of Send is dropped" {
  tab = open_sea(3)
  for key in ["6", "r", "1", "s"] { tab.press(key) }
  wait(1s)
  expect dice(tab) == "6 1 6 1 6 5"
  expect tab.count(css(".dice [aria-pressed=true]")) == 2
  expect tab.count(css(".dice [aria-label$=': 1'][aria-pressed=true]")) == 2
  expect tab.is_visible("2 rolls left") and text_of(tab, "#score") == "0 fish in all"
  tab.press("s")
  expect text_of(tab, "#score") == "6 fish in all"
}

test "a double click on Teach again from here picks nothing, and teaches nothing" {
  tab = open_game(played_out(misled_in_hunt_7()))
  look_back(tab, 7)
  tab.click("Teach again from here")
  tab.click(each("Die 1: 4", css("#send")))
  expect_hunt_7_again(tab)
}
