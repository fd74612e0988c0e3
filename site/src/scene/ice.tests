import test_tabs { wait }
import ../driving { open_sea, open_water, paint_at, send }
import ../rules/water { Water }
import ./pen { Lettering }

data NoLettering {}

NoLettering is Lettering {
  fn fill(self, _pen: Pen, _text: Str, _x: F64, _y: F64) {}
}

// A frame has the ledges from right to left, then the ice and any reef, and then the wave's height.
fn words_on_first_floe(sea: Int, water: Water = :open_sea, count: Int = 5) -> List<Text> {
  _ = open_water(sea, water)
  wait(1s)
  written = Lettering.fill.calls.map(call => Text(call.args.text))
  frame = written[..count]
  expect written.chunks(count).all(later => later == frame)
  frame
}

test "each ledge shows its height, and thin ice how many alike tip it"
    with test_tabs, Lettering = NoLettering {} {
  expect words_on_first_floe(3) == ["22", "14", "9", "thin ice: 4 alike tip it", "12"]
}

test "thick ice says that five alike tip it" with test_tabs, Lettering = NoLettering {} {
  expect words_on_first_floe(26) == ["20", "14", "7", "thick ice: 5 alike tip it", "18"]
}

test "glacier ice says that it never tips" with test_tabs, Lettering = NoLettering {} {
  expect words_on_first_floe(3, water: :glacier)
    == ["22", "14", "9", "glacier ice: never tips", "12"]
}

test "a reef shows its limit" with test_tabs, Lettering = NoLettering {} {
  expect words_on_first_floe(3, water: :reef, count: 6)
    == ["22", "14", "9", "thin ice: 4 alike tip it", "over 16 breaks", "12"]
}

test "a wave that's too tall says so, and then that it broke"
    with test_tabs, Lettering = NoLettering {} {
  expect words_on_first_floe(1, water: :reef, count: 7)[5..] == ["24", "too tall"]
  send(open_water(1, :reef))
  wait(2s)
  expect Lettering.fill.calls.any(call => call.args.text == "It broke!")
  expect not Lettering.fill.calls.any(call => call.args.text == "Too low")
}

test "the ledges' heights and the ice's label are painted in their places, and nothing covers them"
    with test_tabs {
  tab = open_sea(3)
  wait(2s)
  ledge_ink = (27, 79, 124)
  ice_ink = (12, 53, 88)
  for (x, y, ink) in [
    (494.0, 231.0, ledge_ink),
    (598.0, 191.0, ledge_ink),
    (702.0, 127.0, ledge_ink),
    (600.0, 290.0, ice_ink),
  ] {
    expect List.filled_by(31, i => x - 15.0 + F64(i)).any(across => paint_at(tab, across, y) == ink)
  }
}
