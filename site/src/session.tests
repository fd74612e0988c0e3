// What a yes gives up, with one tab or two.
import json
import test_tabs { BrowserTab, css, wait }
import ./driving { dice, open_game, open_sea, push, send, teach_again_from, text_of }
import ./rules/samples { misled_in_hunt_7, played_out }

with test_tabs

// Another tab's game holds the save: sea 3, with one wave sent.
fn open_unsaved_try() -> BrowserTab {
  tab = open_game(played_out(misled_in_hunt_7()))
  other = open_sea(3)
  send(other)
  other.close()
  teach_again_from(tab, 7)
  expect tab.has_text(css("#other-game"), "isn't saved")
  tab
}

fn place(tab: BrowserTab) -> Text { text_of(tab, "#water, .sea, #caption, #score b") }

const sea_3_sent = "The Open Sea | Sea 3 | Your hunt 1 of 10 | 2"

test "going back to the saved game asks before it drops a try, but not a game with no lesson" {
  set_time_limit(120s)
  tab = open_unsaved_try()
  push(tab, "Go back to it")
  expect tab.is_visible("Leave this game?")
  push(tab, "Keep playing")
  expect place(tab) == "The Crossing | Sea 9 | Your hunt 7 of 10 | 48"
  expect dice(tab) == "4 1 1 2 3 6"

  push(tab, "Go back to it")
  push(tab, "Leave it")
  expect place(tab) == sea_3_sent

  tab.visit("/?sea=9&water=reef")
  push(tab, "Go back to it")
  expect place(tab) == sea_3_sent and tab.count(css("dialog")) == 0
}

test "backing out of that changes nothing, though a calf that was hunting stays paused" {
  tab = open_game(misled_in_hunt_7())
  tab.store(:local, "game", json.encode(Saved { sea: 3, steps: [:choose(:send)] }))
  (screen, stored) = (tab.screen(), tab.stored(:local, "game"))
  tab.click("Let the calf hunt")
  tab.click("Go back to it")
  if each(true, false) { tab.press("escape") } else { tab.click("Keep playing") }
  wait(3s)
  expect tab.screen() == screen and tab.stored(:local, "game") == stored
}

test "going back asks nothing about a finished game" {
  tab = open_game(played_out(misled_in_hunt_7()))
  tab.store(:local, "game", json.encode(Saved { sea: 3, steps: [:choose(:send)] }))
  push(tab, "Go back to it")
  expect place(tab) == sea_3_sent and tab.count(css("dialog")) == 0
}

test "a yes to teach an unsaved try again leaves the saved game alone" {
  set_time_limit(120s)
  tab = open_unsaved_try()
  teach_again_from(tab, 4)
  push(tab, "Teach again")
  expect place(tab) == "The Crossing | Sea 9 | Your hunt 4 of 10 | 20"
  expect dice(tab) == "1 6 4 3 2 2" and tab.has_text(css("#other-game"), "isn't saved")
  expect tab.stored(:local, "game") == `{"sea":3,"water":"open_sea","steps":[{"choose":"send"}]}`
}
