// Steps that the page tests share.
import json
import test_tabs { BrowserTab, css, open_blank_tab, open_tab, wait }
import ./rules/game { Game }
import ./rules/water { Water }
import ./saving { Saved }

// Sea 3 opens with 6 2 6 5 4 5, and its rerolls land as 5 1 1 1 6 5, 4 4 4 1 6 6 and 4 6 2 3 1 6.
// Its floe is thin, with 2 fish at height 9, 4 at 14 and 5 at 22. One reroll is safe.
pub fn open_sea(number: Int) -> BrowserTab { open_link("/?sea={number}") }

pub fn open_water(number: Int, water: Water) -> BrowserTab {
  open_link("/?sea={number}&water={water.name}")
}

fn open_link(address: Str) -> BrowserTab {
  tab = open_tab(address)
  tab.set_frame_rate(2)
  tab
}

pub fn open_game(game: Game) -> BrowserTab {
  tab = open_blank_tab()
  tab.store(:local, "game", json.encode(Saved.of(game)))
  tab.visit("/")
  tab.set_frame_rate(2)
  tab
}

// Clicks, and waits until the page will take another step.
pub fn push(tab: BrowserTab, target: Str) {
  tab.click(target)
  wait(450ms)
}

pub fn dice(tab: BrowserTab) -> Text {
  names = List.filled_by(6, i => tab.name_of(css(".tray .dice button:nth-child({i + 1})")))
  names.map(name => Text(name[name.size - 1..])).join(" ")
}

pub fn keep(tab: BrowserTab, face: Int) {
  place = dice(tab).replace(" ", "").find_bytes("{face}") else panic("no die shows {face}")
  tab.click("Die {place + 1}: {face}")
  push(tab, css("#roll"))
}

pub fn send(tab: BrowserTab) { push(tab, css("#send")) }

// Picks a water from the ones that are on offer.
pub fn choose(tab: BrowserTab, water: Water) { tab.click(css(".waters .{water.name}")) }

pub fn new_game(tab: BrowserTab, water: Water) {
  tab.click("New game")
  choose(tab, water)
}

pub fn text_of(tab: BrowserTab, selector: Str) -> Text { tab.texts(css(selector)).join(" | ") }

pub fn catches(tab: BrowserTab, half: Str) -> Text {
  tab.texts(css("{half} button.slot")).map(slot => Text(slot.cut('/').0)).join(" ")
}

pub fn bottom_of(tab: BrowserTab, selector: Str) -> F64 {
  box = tab.bounding_box(css(selector))
  box.y + box.height
}

// The color at a point of the drawing, which is 800 by 420. `color_at` spreads all of it over the
// canvas's box, even when the window crops it.
pub fn paint_at(tab: BrowserTab, x: F64, y: F64) -> (Int, Int, Int) {
  box = tab.bounding_box(css("canvas"))
  color = tab.color_at(css("canvas"), x * box.width / 800.0, y * box.height / 420.0)
  (color.r, color.g, color.b)
}
