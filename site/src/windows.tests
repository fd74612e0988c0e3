// How the page fits windows of each size, and where it scrolls to.
import test_tabs { BrowserTab, css, wait }
import ./driving {
  choose, look_back, new_game, one_wave_sent, open_game, open_sea, open_water, paint_at, push,
  save_elsewhere, send, teach_again_from, text_of,
}
import ./rules/game { Game, replay }
import ./rules/samples {
  misled_in_hunt_7, played_out, taught_by_whim, taught_carefully, taught_never_to_send,
}
import ./rules/water { Water }
import ./saving { Saved }

with test_tabs

fn bottom_of(tab: BrowserTab, selector: Str) -> F64 {
  box = tab.bounding_box(css(selector))
  box.y + box.height
}

// The lowest words in the picture are the ice's label, whose letters end this far down its 420.
const foot_of_label = 303.0

fn expect_whole(tab: BrowserTab) {
  picture = tab.bounding_box(css("canvas"))
  expect 800.0 * picture.height / picture.width >= foot_of_label
  panel = tab.bounding_box(css(".panel:has(canvas)"))
  for box in tab.bounding_boxes(css("canvas, .dice button, .buttons button")) {
    expect panel.x <= box.x and box.x + box.width <= panel.x + panel.width
    expect panel.y <= box.y and box.y + box.height <= panel.y + panel.height
  }

  expect not panel.overlaps(tab.bounding_box(css(".scorecard")))
  expect bottom_of(tab, "#score") <= bottom_of(tab, ".scorecard")
  expect not tab.overflows_horizontally(css("html, .panel, button"))
}

// These are on either side of where the styles change. 285 is what a scroll bar leaves of 300.
const windows = [285, 300, 320, 340, 341, 360, 600, 601, 960].map(width => (width, 640))
  + [961, 1000, 1024, 1100, 1366, 1920].flat_map(
    width => [699, 700, 768, 860].map(height => (width, height))
  )

test "the picture's words, the dice and the buttons are whole in every window and on every screen" {
  set_time_limit(480s)
  taught = taught_never_to_send(3)
  tab = open_game(
    each(replay(33, :reef, [:choose(:keep(6))]), misled_in_hunt_7(), taught, played_out(taught))
  )
  tab.set_reduced_motion(true)
  for has_notice in [false, true] {
    if has_notice { save_elsewhere(tab, one_wave_sent(1)) }
    expect tab.is_visible("Go back to it") == has_notice
    for (width, height) in windows {
      tab.resize(width, height)
      expect_whole(tab)
    }
  }
}

test "at 961 by 700, the notice leaves the ledges' heights and the ice's label whole" {
  tab = open_sea(3)
  send(tab)
  tab.visit("/?sea=9&water=reef")
  tab.resize(961, 700)
  expect tab.is_visible("Go back to it")
  expect_whole(tab)
  expect bottom_of(tab, ".buttons") <= 700.0
}

test "at 305 wide, the calf's dice and buttons are whole" {
  tab = open_game(misled_in_hunt_7())
  tab.resize(305, 640)
  wait(1s)
  expect tab.count(css(".dice button")) == 6
  expect text_of(tab, ".buttons button") == "Let the calf hunt | Step | Fast | Skip to end"
  expect_whole(tab)
}

test "no dialog scrolls sideways in the narrowest window" {
  tab = open_game(misled_in_hunt_7())
  tab.resize(285, 640)
  for opener in ["How to play", "Your hunt 7: 1 of 14 fish", css(".lit .rule"), "New game"] {
    tab.click(opener)
    expect tab.count(css("dialog")) == 1 and not tab.overflows_horizontally(css("dialog, button"))
    tab.press("escape")
  }

  new_game(tab, :reef)
  expect tab.is_visible("Start over") and not tab.overflows_horizontally(css("dialog, button"))
}

test "a full tree fits a phone, and owns up to its exceptions" {
  game = taught_never_to_send(3)
  tree = game.tree else panic("there were lessons")
  exceptions = game.lessons.count(lesson => not tree.fits(lesson))
  tab = open_game(game)
  tab.resize(360, 740)
  expect tab.count(css(".rule")) == 5 and not tab.overflows_horizontally(css("html, .rule, .tray"))
  expect exceptions > 1 and tab.count(css(".tree .odd")) == exceptions
  expect tab.is_visible("{exceptions} exceptions")
  tab.click(css(".node:nth-child(1 of :has(.odd)) .rule"))
  expect tab.has_text(css(".exception"), "An exception: the calf would")
}

test "the water's name shows on a phone, in both halves and at the end" {
  taught = taught_carefully(3, water: :crossing)
  tab = open_game(each(Game(3, :crossing), taught, played_out(taught)))
  tab.resize(360, 740)
  expect tab.is_visible("The Crossing") and not tab.overflows_horizontally(css("html"))
  expect tab.bounding_box(css("header")).height < 60.0
}

test "on a phone, a reef's warning doesn't move the buttons" {
  tab = open_game(replay(33, :reef, [:choose(:keep(6)), :choose(:keep(6))]))
  tab.resize(360, 740)
  place = bottom_of(tab, ".buttons")
  tab.press("6")
  expect tab.has_text(css("#news"), "too tall") and bottom_of(tab, ".buttons") == place
}

// In sea 33, these keys bring two lines of news in every water, and both warnings at a reef.
test "at 1366 by 768 the buttons stay put and the scorecard shows whole, whatever the news" {
  set_time_limit(120s)
  tab = open_water(33, each(Water.all))
  tab.resize(1366, 768)
  place = bottom_of(tab, ".buttons")
  for key in ["6", "r", "1", "6", "r", "2", "4", "s", "n"] {
    tab.press(key)
    wait(450ms)
    expect bottom_of(tab, ".buttons") == place and bottom_of(tab, ".scorecard") <= 768.0
    expect place < bottom_of(tab, ".panel:has(.tray)")
  }
}

test "at 1366 by 768 the buttons stay put with a tall tree, or the notice that a game isn't saved" {
  set_time_limit(120s)
  tab = open_sea(3)
  tab.resize(1366, 768)
  place = bottom_of(tab, ".buttons")
  save_elsewhere(tab, Saved.of(each(taught_never_to_send(71), taught_by_whim(47))))
  expect tab.is_visible("Go back to it")
  expect bottom_of(tab, ".buttons") == place and bottom_of(tab, ".scorecard") <= 768.0
  tab.click("Go back to it")
  wait(1s)
  expect bottom_of(tab, ".buttons") == place and bottom_of(tab, ".scorecard") <= 768.0
  expect bottom_of(tab, ".hint") <= bottom_of(tab, ".mind")
}

// Seas 71 and 47 give two of the tallest trees that were found in 5,000 games.
test "the whole final screen shows in a window of 1366 by 768, even with a tall tree" {
  set_time_limit(120s)
  tab = open_game(
    played_out(each(taught_carefully(3), taught_never_to_send(71), taught_by_whim(47)))
  )
  tab.resize(1366, 768)
  wait(1s)
  expect tab.bounding_box(css("h1")).y >= 0.0 and bottom_of(tab, ".scorecard") <= 768.0
  expect bottom_of(tab, ".results") <= bottom_of(tab, ".panel:has(.results)")
  expect text_of(tab, "#again") == "Or open one of your hunts below, to teach again from there."
  expect bottom_of(tab, "#again") <= bottom_of(tab, ".results")
  expect bottom_of(tab, ".hint") <= bottom_of(tab, ".mind")

  // A notice that the game isn't saved takes up another line.
  save_elsewhere(tab, one_wave_sent(1))
  expect tab.is_visible("Go back to it") and bottom_of(tab, ".scorecard") <= 768.0
}

// How much of a line, this far above the picture's bottom edge, has an orca on it. Nothing else
// under water has so little blue.
fn orca_spots(tab: BrowserTab, above_edge: F64) -> Int {
  box = tab.bounding_box(css("canvas"))
  y = 800.0 * box.height / box.width - above_edge
  List.filled_by(95, i => paint_at(tab, 8.0 * F64(i), y)).count(((_, _, blue)) => blue < 75)
}

fn fit_to_laptop(tab: BrowserTab, has_notice: Bool) {
  tab.resize(1366, 768)
  if has_notice { save_elsewhere(tab, one_wave_sent(1)) }
}

// Sea 1064 opens with six alike, so every orca is in the wave.
test "the whole pod stays in view at 1366 by 768, as a wave goes and once it has gone" {
  set_time_limit(120s)
  tab = open_sea(1064)
  fit_to_laptop(tab, each(false, true))
  for _ in 0..4 {
    wait(1s)
    expect orca_spots(tab, 1.5) == 0
  }

  expect orca_spots(tab, 45.0) > 10
}

test "the calf stays in view at 1366 by 768, all the way round its leap on the final screen" {
  set_time_limit(120s)
  tab = open_game(played_out(taught_carefully(3)))
  fit_to_laptop(tab, each(false, true))
  for _ in 0..7 {
    wait(500ms)
    expect orca_spots(tab, 1.5) == 0
  }
}

fn expect_hunt_in_view(tab: BrowserTab, height: F64) {
  boxes = tab.bounding_boxes(css("canvas, .dice button, #roll, #send"))
  expect boxes.size == 9 and boxes.all(box => box.y >= 0.0 and box.y + box.height <= height)
}

fn scroll_to_scorecard(tab: BrowserTab) {
  tab.scroll_by(css(".scorecard"), 0.0, 2000.0)
  wait(500ms)
  expect tab.bounding_box(css("canvas")).y < 0.0
}

test "on a phone, a new try starts with the floe, the dice and their buttons in view" {
  set_time_limit(120s)
  tab = open_game(played_out(misled_in_hunt_7()))
  tab.resize(390, 664)
  scroll_to_scorecard(tab)
  teach_again_from(tab, 7)
  expect_hunt_in_view(tab, 664.0)

  scroll_to_scorecard(tab)
  teach_again_from(tab, 4)
  push(tab, "Teach again")
  expect_hunt_in_view(tab, 664.0)
}

test "any game that's started from further down the page starts in view, if the window has room" {
  set_time_limit(240s)
  (width, height) = each((320, 480), (800, 640), (1280, 600))
  start = each("try", "try after a yes", "new calf")
  game = misled_in_hunt_7()
  tab = open_game(if start == "try after a yes" { game } else { played_out(game) })
  tab.resize(width, height)
  wait(1s)
  scroll_to_scorecard(tab)
  if start == "new calf" {
    tab.click("Teach a new calf")
    choose(tab, :reef)
    wait(450ms)
  } else {
    teach_again_from(tab, 2)
    if start == "try after a yes" { push(tab, "Teach again") }
  }

  expect_hunt_in_view(tab, F64(height))
}

test "closing a look back, or backing out of teaching again, doesn't scroll" {
  tab = open_game(misled_in_hunt_7())
  tab.resize(390, 664)
  scroll_to_scorecard(tab)
  place = tab.bounding_box(css("canvas")).y
  look_back(tab, 7)
  push(tab, "Close")
  expect tab.bounding_box(css("canvas")).y == place
  teach_again_from(tab, 7)
  push(tab, "Keep playing")
  expect tab.bounding_box(css("canvas")).y == place
}
