import test_tabs { BrowserTab, css, open_tab, wait }
import ./driving {
  bottom_of, dice, keep, new_game, one_wave_sent, open_game, open_sea, open_water, paint_at, push,
  save_elsewhere, send, text_of,
}
import ./rules/game { replay }
import ./rules/samples { misled_in_hunt_7, played_out, taught_carefully, taught_never_to_send }

with test_tabs

test "the page opens on a floe, even from a link that names no sea" {
  tab = open_tab(each("/", "/?sea=0", "/?sea=krill"))
  expect tab.name_of(css("canvas")).starts_with("A floe with")
}

test "a first hunt goes as README.md shows" {
  tab = open_sea(3)
  expect dice(tab) == "6 2 6 5 4 5"
  keep(tab, 6)
  expect dice(tab) == "6 1 6 1 6 5"
  expect text_of(tab, "#speech") == "Oh! So that's how it's done. Here I'd keep three 6s."
  push(tab, "Send three 6s for 6 fish")
  expect text_of(tab, "#news") == "A wave of 18 washes off 6 of 11 fish."
  expect tab.texts(css(".node"))
    == ["Is the next roll safe?", "yes Keep the biggest set", "no Send the wave"]
  push(tab, "Next floe")
  keep(tab, 6)
  expect dice(tab) == "2 5 2 6 5 6"
  expect text_of(tab, "#speech") == "Just what I'd have done. Here I'd send the wave."
}

test "nothing can be rolled until a number is picked, and a pick takes its whole set" {
  tab = open_sea(3)
  expect tab.name_of(css("canvas"))
    == "A floe with 2 fish at height 9, 4 fish at height 14, 5 fish at height 22."
      + " Its ice is thin, so 4 alike tip it."
  expect dice(tab) == "6 2 6 5 4 5" and tab.is_disabled("Roll the others")
  tab.click("Die 4: 5")
  expect tab.count(css(".dice [aria-pressed=true]")) == 2
  expect text_of(tab, "#news")
    == "Keeping two 5s: a 52% chance of another. A miss is safe."
      + " Sending takes the best wave, whatever is picked."
  expect text_of(tab, ".buttons button") == "Roll the other 4 | Send two 6s for 2 fish"
}

test "the wave catches what its button promised" {
  tab = open_sea(3)
  keep(tab, 6)
  expect dice(tab) == "6 1 6 1 6 5" and tab.is_visible("2 rolls left")
  push(tab, "Send three 6s for 6 fish")
  expect text_of(tab, "#news") == "A wave of 18 washes off 6 of 11 fish."
  push(tab, "Next floe")
  expect dice(tab) == "2 5 1 6 4 6" and tab.is_disabled("Roll the others")
}

test "a risky roll says so, and loses the floe if it misses" {
  tab = open_sea(3)
  expect text_of(tab, ".rolls li") == "safe | risky | risky"
  expect text_of(tab, ".rolls .next") == "safe"
  keep(tab, 5)
  expect text_of(tab, ".rolls .next") == "risky"
  expect text_of(tab, "#news")
    == "Keeping three 5s: a 42% chance of another. A miss loses the whole floe."
  push(tab, "Risk the other 3")
  expect text_of(tab, "#news") == "No new 5. The wave collapses, and the fish get away."
}

test "the last roll sends the wave, and enough alike tip the floe" {
  tab = open_sea(3)
  for face in [5, 6, 6] { keep(tab, face) }
  expect text_of(tab, "#news") == "That was the last roll. A wave of 18 washes off 6 of 11 fish."
  other = open_sea(1)
  send(other)
  push(other, "Replace it")
  expect text_of(other, "#news") == "The floe tips over! All 8 fish slide off."
}

test "a double click rolls only once" {
  tab = open_sea(3)
  tab.click("Die 4: 5")
  tab.double_click(css("#roll"))
  expect dice(tab) == "5 1 1 5 6 5"
}

// The first fish on each of sea 3's ledges.
fn fish_colors(tab: BrowserTab) -> List<Str> {
  [(463.0, 190.0), (567.0, 149.0), (671.0, 85.0)].map(((x, y)) => match paint_at(tab, x, y) {
    (255, 185, 46) => "gold"
    (157, 185, 214) => "gray"
    else => "gone"
  })
}

test "the picture gilds the fish in reach, and the wave takes just those" {
  tab = open_sea(3)
  wait(1s)
  expect fish_colors(tab) == ["gold", "gray", "gray"]
  keep(tab, 6)
  wait(2s)
  expect fish_colors(tab) == ["gold", "gold", "gray"]

  // A wave of 18 has its foam 144 above the waterline, which is at 270.
  expect paint_at(tab, 290.0, 130.0) == (255, 255, 255)
  send(tab)
  wait(5s)
  expect fish_colors(tab) == ["gone", "gone", "gray"]
}

test "at a reef, a wave that's too tall is red and gilds no fish, and leaves only foam" {
  tab = open_water(3, :reef)
  wait(2s)
  (red, _, blue) = paint_at(tab, 280.0, 200.0)
  expect fish_colors(tab) == ["gold", "gray", "gray"] and blue > red

  // The limit's line is as high as a wave of 16.
  expect paint_at(tab, 200.0, 142.0) == (194, 47, 69)
  keep(tab, 6)
  wait(2s)
  (tall_red, _, tall_blue) = paint_at(tab, 280.0, 165.0)
  expect fish_colors(tab) == ["gray", "gray", "gray"] and tall_red > tall_blue + 60
  send(tab)
  wait(5s)
  expect fish_colors(tab) == ["gray", "gray", "gray"]
    and paint_at(tab, 370.0, 262.0) == (255, 255, 255)
}

test "the Crossing shows a glacier's wall and then a reef's coral, and describes each" {
  snow = (242, 250, 255)
  coral = (255, 111, 125)
  tab = open_water(3, :crossing)
  wait(2s)
  expect paint_at(tab, 780.0, 8.0) == snow and paint_at(tab, 412.0, 250.0) != coral
  expect tab.name_of(css("canvas")).ends_with("at height 22. Glacier ice never tips.")
  send(tab)
  push(tab, "Next floe")
  wait(3s)
  expect paint_at(tab, 780.0, 8.0) != snow and paint_at(tab, 412.0, 250.0) == coral
  expect tab.name_of(css("canvas")).ends_with("A wave taller than 16 breaks on its reef.")
}

test "a full tree fits a phone, and owns up to its exceptions" {
  game = taught_never_to_send(3)
  tree = game.tree else panic("there were lessons")
  exceptions = game.lessons.count(lesson => not tree.fits(lesson))
  tab = open_game(game)
  tab.resize(360, 740)
  expect tab.count(css(".rule")) == 5 and not tab.overflows_horizontally(css("html, .rule, .tray"))
  expect exceptions > 1 and tab.count(css(".tree .odd")) == exceptions
  expect tab.is_visible("{exceptions} exceptions")
  tab.click(css(".node:nth-child(1 of :has(.odd)) .rule"))
  expect tab.has_text(css(".exception"), "An exception: the calf would")
}

test "clicking at random breaks nothing" {
  set_time_limit(120s)
  open_sea(3).run_random_steps(40)
}

test "the water's name shows on a phone, in both halves and at the end" {
  taught = taught_carefully(3, water: :crossing)
  tab = open_game(each(Game(3, :crossing), taught, played_out(taught)))
  tab.resize(360, 740)
  expect tab.is_visible("The Crossing") and not tab.overflows_horizontally(css("html"))
  expect tab.bounding_box(css("header")).height < 60.0
}

// The lowest words in the picture are the ice's label, whose letters end this far down its 420.
const foot_of_label = 303.0

fn expect_whole(tab: BrowserTab) {
  picture = tab.bounding_box(css("canvas"))
  expect 800.0 * picture.height / picture.width >= foot_of_label
  panel = tab.bounding_box(css(".panel:has(canvas)"))
  for box in tab.bounding_boxes(css("canvas, .dice button, .buttons button")) {
    expect panel.x <= box.x and box.x + box.width <= panel.x + panel.width
    expect panel.y <= box.y and box.y + box.height <= panel.y + panel.height
  }

  expect not panel.overlaps(tab.bounding_box(css(".scorecard")))
  expect bottom_of(tab, "#score") <= bottom_of(tab, ".scorecard")
  expect not tab.overflows_horizontally(css("html, .panel, button"))
}

test "at 961 by 700, the notice leaves the ledges' heights and the ice's label whole" {
  tab = open_sea(3)
  send(tab)
  tab.visit("/?sea=9&water=reef")
  tab.resize(961, 700)
  expect tab.is_visible("Go back to it")
  expect_whole(tab)
  expect bottom_of(tab, ".buttons") <= 700.0
}

test "at 305 wide, the calf's dice and buttons are whole" {
  tab = open_game(misled_in_hunt_7())
  tab.resize(305, 640)
  wait(1s)
  expect tab.count(css(".dice button")) == 6
  expect text_of(tab, ".buttons button") == "Let the calf hunt | Step | Fast | Skip to end"
  expect_whole(tab)
}

// These are on either side of where the styles change. 285 is what a scroll bar leaves of 300.
const windows = [285, 300, 320, 340, 341, 360, 600, 601, 960].map(width => (width, 640))
  + [961, 1000, 1024, 1100, 1366, 1920].flat_map(
    width => [699, 700, 768, 860].map(height => (width, height))
  )

test "the picture's words, the dice and the buttons are whole in every window and on every screen" {
  set_time_limit(480s)
  taught = taught_never_to_send(3)
  tab = open_game(
    each(replay(33, :reef, [:choose(:keep(6))]), misled_in_hunt_7(), taught, played_out(taught))
  )
  tab.set_reduced_motion(true)
  for has_notice in [false, true] {
    if has_notice { save_elsewhere(tab, one_wave_sent(1)) }
    expect tab.is_visible("Go back to it") == has_notice
    for (width, height) in windows {
      tab.resize(width, height)
      expect_whole(tab)
    }
  }
}

test "no dialog scrolls sideways in the narrowest window" {
  tab = open_game(misled_in_hunt_7())
  tab.resize(285, 640)
  for opener in ["How to play", "Your hunt 7: 1 of 14 fish", css(".lit .rule"), "New game"] {
    tab.click(opener)
    expect tab.count(css("dialog")) == 1 and not tab.overflows_horizontally(css("dialog, button"))
    tab.press("escape")
  }

  new_game(tab, :reef)
  expect tab.is_visible("Start over") and not tab.overflows_horizontally(css("dialog, button"))
}
