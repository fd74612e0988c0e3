// Steps that the page tests share.
import json
import test_tabs { BrowserTab, css, open_blank_tab, open_tab, wait }
import ./rules/game { Game, Step }
import ./rules/samples { misled_in_hunt_7, played_out, steps_in }
import ./rules/sea { Sea }
import ./rules/water { Water }
import ./saving { Saved }

// Sea 3 opens with 6 2 6 5 4 5, and its rerolls land as 5 1 1 1 6 5, 4 4 4 1 6 6 and 4 6 2 3 1 6.
// Its floe is thin, with 2 fish at height 9, 4 at 14 and 5 at 22. One reroll is safe.
pub fn open_sea(number: Int) -> BrowserTab { open_link("/?sea={number}") }

pub fn open_water(number: Int, water: Water) -> BrowserTab {
  open_link("/?sea={number}&water={water.name}")
}

pub fn open_link(address: Str) -> BrowserTab {
  tab = open_tab(address)
  tab.set_frame_rate(2)
  tab
}

pub fn open_game(game: Game) -> BrowserTab { open_save(json.encode(Saved.of(game))) }

// Opens the page in a browser that has this very text as its saved game.
pub fn open_save(text: Str, address: Str = "/") -> BrowserTab {
  tab = open_blank_tab()
  tab.store(:local, "game", text)
  tab.visit(address)
  tab.set_frame_rate(2)
  tab
}

// Saves a game as another tab would. A tab that's frozen doesn't hear of that.
pub fn save_elsewhere(tab: BrowserTab, saved: Saved, is_heard: Bool = true) {
  tab.store(:local, "game", json.encode(saved), is_heard: is_heard)
}

pub fn saved_text(tab: BrowserTab) -> Text? { tab.stored(:local, "game") }

pub fn expect_saved(tab: BrowserTab, saved: Saved) { expect saved_text(tab) == json.encode(saved) }

// Two saves of games that are under way, each with one lesson.
pub fn one_wave_sent(sea: Sea) -> Saved { Saved { sea, steps: [:choose(:send)] } }
pub const sixes_kept_in_sea_3 = Saved { sea: 3, steps: [:choose(:keep(6))] }

// Clicks, and waits until the page will take another step.
pub fn push(tab: BrowserTab, target: Str) {
  tab.click(target)
  wait(450ms)
}

pub fn dice(tab: BrowserTab) -> Text {
  names = List.filled_by(6, i => tab.name_of(css(".tray .dice button:nth-child({i + 1})")))
  names.map(name => Text(name[name.size - 1..])).join(" ")
}

pub fn keep(tab: BrowserTab, face: Int) {
  place = dice(tab).replace(" ", "").find_bytes("{face}") else panic("no die shows {face}")
  tab.click("Die {place + 1}: {face}")
  push(tab, css("#roll"))
}

pub fn send(tab: BrowserTab) { push(tab, css("#send")) }

// Takes the player's steps, by the page's buttons.
pub fn play_steps(tab: BrowserTab, steps: [Step]) {
  for step in steps {
    match step {
      :choose(:keep(face)) => keep(tab, face)
      :choose(:send) => send(tab)
      :swim_on => push(tab, css("#swim-on"))
      :let_calf_choose => panic("that step is the calf's")
    }
  }
}

pub fn play(tab: BrowserTab, script: Str) { play_steps(tab, steps_in(script)) }

// Picks a water from the ones that are on offer.
pub fn choose(tab: BrowserTab, water: Water) { tab.click(css(".waters .{water.name}")) }

pub fn new_game(tab: BrowserTab, water: Water) {
  tab.click("New game")
  choose(tab, water)
}

pub fn look_back(tab: BrowserTab, hunt: Int) {
  tab.click(css(".player li:nth-child({hunt}) button"))
}

pub fn teach_again_from(tab: BrowserTab, hunt: Int) {
  look_back(tab, hunt)
  push(tab, "Teach again from here")
}

pub fn crossing_best(tab: BrowserTab) -> Text {
  tab.click("New game")
  best = text_of(tab, ".crossing .best")
  tab.click("Cancel")
  best
}

pub fn text_of(tab: BrowserTab, selector: Str) -> Text { tab.texts(css(selector)).join(" | ") }

pub fn catches(tab: BrowserTab, half: Str) -> Text {
  tab.texts(css("{half} button.slot")).map(slot => Text(slot.cut('/').0)).join(" ")
}

// The page shows a saved new try of `misled_in_hunt_7`, at the start of that hunt.
pub fn expect_hunt_7_again(tab: BrowserTab) {
  expect tab.count(css("dialog, #other-game")) == 0
  expect text_of(tab, "#water, .sea, #caption") == "The Crossing | Sea 9 | Your hunt 7 of 10"
  expect dice(tab) == "4 1 1 2 3 6" and tab.count(css(".dice [aria-pressed=true]")) == 0
  expect catches(tab, ".player") == "12 0 8 14 7 7" and catches(tab, ".calf") == ""
  expect text_of(tab, "#score") == "48 fish in all"
  expect tab.texts(css(".node")) == [
    "Are 4+ fish in reach?",
    "yes Send the wave",
    "no Is there a reef?",
    "yes Keep 3s, or the nearest",
    "no Keep the highest number",
  ]
  expect text_of(tab, ".legend li") == "13 choices fit | 0 exceptions | 2 of 4 questions used"
  expect text_of(tab, "#speech") == "Here I'd keep one 6."
}

// The color at a point of the drawing, which is 800 by 420. `color_at` spreads all of it over the
// canvas's box, even when the window crops it.
pub fn paint_at(tab: BrowserTab, x: F64, y: F64) -> (Int, Int, Int) {
  box = tab.bounding_box(css("canvas"))
  color = tab.color_at(css("canvas"), x * box.width / 800.0, y * box.height / 420.0)
  (color.r, color.g, color.b)
}

// Which game the page shows, and how far it has got.
pub fn whereabouts(tab: BrowserTab) -> Text { text_of(tab, "#water, .sea, #caption, #score b") }

// Opens a new try that isn't saved, since another tab's game holds the save: sea 3, with one wave
// sent.
pub fn open_unsaved_try() -> BrowserTab {
  tab = open_game(played_out(misled_in_hunt_7()))
  other = open_sea(3)
  send(other)
  other.close()
  teach_again_from(tab, 7)
  expect tab.has_text(css("#other-game"), "isn't saved")
  tab
}

// Two tabs in one game, whose calf is hunting in the first.
pub fn open_hunting_pair() -> (BrowserTab, BrowserTab) {
  (first, second) = (open_game(misled_in_hunt_7()), open_water(9, :crossing))
  first.click("Let the calf hunt")
  (first, second)
}
