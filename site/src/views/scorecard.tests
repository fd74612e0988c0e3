import test_tabs
import ../driving { keep, open_game, open_sea, push, send, text_of }
import ../rules/samples { taught_carefully }

with test_tabs

test "a hunt scores only once it's over, and only once" {
  tab = open_sea(3)
  keep(tab, 6)
  expect text_of(tab, "#score") == "0 fish in all"
  send(tab)
  expect text_of(tab, "#score") == "6 fish in all"
  push(tab, "Next floe")
  expect text_of(tab, "#score") == "6 fish in all" and text_of(tab, "button.slot") == "6/11"
}

// These catches were worked out from sea 3's dice by a separate program.
test "the scorecard lists both halves, and adds them up" {
  tab = open_game(taught_carefully(3))
  tab.click("Skip to end")
  expect text_of(tab, ".player .slot")
    == "6/11 | 2/10 | 1/6 | 4/12 | 1/10 | 13/13 | 6/13 | 1/11 | 0/12 | 12/12"
  expect text_of(tab, ".calf .slot")
    == "0/11 | 6/12 | 11/11 | 4/7 | 3/11 | 6/12 | 1/6 | 1/11 | 11/11 | 2/12"
  expect text_of(tab, ".subtotal") == "46 | 45" and text_of(tab, "#score") == "91 fish in all"
}
