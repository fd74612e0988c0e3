import test_tabs { BrowserTab, css, wait }
import ../driving { keep, open_sea, open_water, paint_at, push, send }

with test_tabs

// The first fish on each of sea 3's ledges.
fn fish_colors(tab: BrowserTab) -> List<Str> {
  [(463.0, 190.0), (567.0, 149.0), (671.0, 85.0)].map(((x, y)) => match paint_at(tab, x, y) {
    (255, 185, 46) => "gold"
    (157, 185, 214) => "gray"
    else => "gone"
  })
}

test "the picture gilds the fish in reach, and the wave takes just those" {
  tab = open_sea(3)
  wait(1s)
  expect fish_colors(tab) == ["gold", "gray", "gray"]
  keep(tab, 6)
  wait(2s)
  expect fish_colors(tab) == ["gold", "gold", "gray"]

  // A wave of 18 has its foam 144 above the waterline, which is at 270.
  expect paint_at(tab, 290.0, 130.0) == (255, 255, 255)
  send(tab)
  wait(5s)
  expect fish_colors(tab) == ["gone", "gone", "gray"]
}

test "at a reef, a wave that's too tall is red and gilds no fish, and leaves only foam" {
  tab = open_water(3, :reef)
  wait(2s)
  (red, _, blue) = paint_at(tab, 280.0, 200.0)
  expect fish_colors(tab) == ["gold", "gray", "gray"] and blue > red

  // The limit's line is as high as a wave of 16.
  expect paint_at(tab, 200.0, 142.0) == (194, 47, 69)
  keep(tab, 6)
  wait(2s)
  (tall_red, _, tall_blue) = paint_at(tab, 280.0, 165.0)
  expect fish_colors(tab) == ["gray", "gray", "gray"] and tall_red > tall_blue + 60
  send(tab)
  wait(5s)
  expect fish_colors(tab) == ["gray", "gray", "gray"]
    and paint_at(tab, 370.0, 262.0) == (255, 255, 255)
}

test "the Crossing shows a glacier's wall and then a reef's coral, and describes each" {
  snow = (242, 250, 255)
  coral = (255, 111, 125)
  tab = open_water(3, :crossing)
  wait(2s)
  expect paint_at(tab, 780.0, 8.0) == snow and paint_at(tab, 412.0, 250.0) != coral
  expect tab.name_of(css("canvas")).ends_with("at height 22. Glacier ice never tips.")
  send(tab)
  push(tab, "Next floe")
  wait(3s)
  expect paint_at(tab, 780.0, 8.0) != snow and paint_at(tab, 412.0, 250.0) == coral
  expect tab.name_of(css("canvas")).ends_with("A wave taller than 16 breaks on its reef.")
}
