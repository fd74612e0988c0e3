import test_tabs { BrowserTab, css }
import ../driving { keep, open_game, open_sea, push, send, text_of }
import ../rules/game { replay }
import ../rules/samples { taught_carefully }

with test_tabs

fn expect_no_roll_offered(tab: BrowserTab) {
  expect text_of(tab, ".rolls small") == "Hunt over"
  expect tab.count(css(".rolls .next, .rolls li:not(.used)")) == 0
}

test "once the wave is sent, no roll is left or outlined until the next floe" {
  tab = open_sea(3)
  keep(tab, 6)
  expect text_of(tab, ".rolls small") == "2 rolls left" and text_of(tab, ".rolls .next") == "risky"
  send(tab)
  expect text_of(tab, "#news") == "A wave of 18 washes off 6 of 11 fish."
  expect_no_roll_offered(tab)
  push(tab, "Next floe")
  expect text_of(tab, ".rolls small") == "3 rolls left" and text_of(tab, ".rolls .next") == "safe"
  expect tab.count(css(".rolls .used")) == 0
}

test "nor is a roll offered after a collapse, the last roll, six alike or the calf's wave" {
  game = each(
    replay(3, [:choose(:keep(5)), :choose(:keep(5))]),
    replay(3, [:choose(:keep(5)), :choose(:keep(6)), :choose(:keep(6))]),
    replay(1064, []),
    replay(3, taught_carefully(3).steps + [:let_calf_choose, :let_calf_choose, :let_calf_choose]),
  )
  expect_no_roll_offered(open_game(game))
}
