import test_tabs { wait }
import ../driving { open_sea, paint_at }
import ./pen { Lettering }

data NoLettering {}

NoLettering is Lettering {
  fn fill(self, _pen: Pen, _text: Str, _x: F64, _y: F64) {}
}

// A frame has the ledges from right to left, then the ice, and then the wave's height.
fn words_on_first_floe(sea: Int) -> List<Text> {
  _ = open_sea(sea)
  wait(1s)
  written = Lettering.fill.calls.map(call => Text(call.args.text))
  frame = written[..5]
  expect written.chunks(5).all(later => later == frame)
  frame
}

test "each ledge shows its height, and thin ice how many alike tip it"
    with test_tabs, Lettering = NoLettering {} {
  expect words_on_first_floe(3) == ["22", "14", "9", "thin ice: 4 alike tip it", "12"]
}

test "thick ice takes one more" with test_tabs, Lettering = NoLettering {} {
  expect words_on_first_floe(26) == ["20", "14", "7", "thick ice: 5 alike tip it", "18"]
}

test "those words are painted on their ledges and on the ice, and nothing covers them"
    with test_tabs {
  tab = open_sea(3)
  wait(2s)
  ledge_ink = (27, 79, 124)
  ice_ink = (12, 53, 88)
  for (x, y, ink) in [
    (494.0, 231.0, ledge_ink),
    (598.0, 191.0, ledge_ink),
    (702.0, 127.0, ledge_ink),
    (600.0, 290.0, ice_ink),
  ] {
    expect List.filled_by(31, i => x - 15.0 + F64(i)).any(across => paint_at(tab, across, y) == ink)
  }
}
