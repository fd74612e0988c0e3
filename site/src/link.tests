import test_tabs { open_blank_tab }
import ./driving { dice, keep, new_game, open_sea, send, text_of }

with test_tabs

test "a link names its water, and any other means the Open Sea" {
  tab = open_sea(1)
  for (query, name) in [
    ("water=glacier", "The Glacier"),
    ("water=reef", "The Reef"),
    ("water=crossing", "The Crossing"),
    ("water=lava", "The Open Sea"),
    ("water=", "The Open Sea"),
    ("", "The Open Sea"),
  ] {
    tab.visit("/?sea=3&{query}")
    expect text_of(tab, "#water, .sea") == "{name} | Sea 3" and dice(tab) == "6 2 6 5 4 5"
  }
}

test "without a valid sea the water is ignored, and an old save opens in the Open Sea" {
  address = each("/?water=reef", "/?sea=0&water=reef")
  tab = open_blank_tab()
  tab.visit(address)
  expect text_of(tab, "#water") == "The Open Sea"
  tab.store(:local, "game", `{"sea":3,"steps":[{"choose":{"keep":6}}]}`)
  tab.visit(address)
  expect text_of(tab, "#water, .sea") == "The Open Sea | Sea 3" and dice(tab) == "6 1 6 1 6 5"
}

test "sea 99999 is the last, so a link to the next opens the saved game in its own water" {
  tab = open_sea(99_999)
  expect dice(tab) == "6 6 6 4 5 6"
  send(tab)
  expect text_of(tab, "#score") == "12 fish in all"
  tab.visit("/?sea=100000&water=reef")
  expect text_of(tab, "#water, .sea, #score") == "The Open Sea | Sea 99999 | 12 fish in all"
}

test "looking at a link to another sea doesn't lose the saved game" {
  tab = open_sea(3)
  keep(tab, 6)
  tab.visit("/?sea=1")
  expect dice(tab) == "6 4 6 6 6 5"
  tab.visit("/")
  expect dice(tab) == "6 1 6 1 6 5"
}

test "a new game in a linked sea doesn't lose the saved game" {
  tab = open_sea(3)
  keep(tab, 6)
  tab.visit("/?sea=1")
  new_game(tab, :open_sea)
  tab.visit("/")
  expect dice(tab) == "6 1 6 1 6 5"
}
