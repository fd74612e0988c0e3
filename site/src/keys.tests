import test_tabs { css, wait }
import ./driving { dice, open_game, open_sea, text_of }
import ./rules/samples { taught_carefully }

with test_tabs

test "a hunt can be played by the keys, which do nothing out of turn" {
  tab = open_sea(3)
  for key in ["n", "1", "r", "6", "r", "s", "s", "r"] {
    tab.press(key)
    wait(450ms)
  }

  expect text_of(tab, "#score") == "6 fish in all" and tab.count(css(".tree .dot")) == 2
  tab.press("n")
  expect text_of(tab, "#caption") == "Your hunt 2 of 10"
}

test "a key that's held down rolls once" {
  tab = open_sea(3)
  tab.press("5")
  key = each("r", "enter")
  tab.focus(css("#roll"))
  tab.key_down(key)
  wait(1s)
  tab.key_repeat(key)
  expect dice(tab) == "5 1 1 5 6 5"
}

test "the keys can't choose for the calf" {
  tab = open_game(taught_carefully(3))
  for key in ["6", "r", "s", "n"] { tab.press(key) }
  expect dice(tab) == "2 4 2 2 4 6"
}

test "P starts the calf, and pauses it" {
  tab = open_game(taught_carefully(3))
  tab.press("p")
  wait(3s)
  tab.press("p")
  wait(5s)
  expect dice(tab) == "2 4 2 2 4 6"
}

test "the keys don't play while the help is open" {
  tab = open_sea(3)
  tab.click("How to play")
  expect tab.count(css(".questions li")) == 11
  tab.press("s")
  tab.press("escape")
  expect tab.is_visible("Send two 6s for 2 fish")
}
