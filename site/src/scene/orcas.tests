import test_tabs { BrowserTab, css, wait }
import ../driving { one_wave_sent, open_game, open_sea, paint_at, save_elsewhere }
import ../rules/samples { played_out, taught_carefully }

with test_tabs

// How much of a line, this far above the picture's bottom edge, has an orca on it. Nothing else
// under water has so little blue.
fn orca_spots(tab: BrowserTab, above_edge: F64) -> Int {
  box = tab.bounding_box(css("canvas"))
  y = 800.0 * box.height / box.width - above_edge
  List.filled_by(95, i => paint_at(tab, 8.0 * F64(i), y)).count(((_, _, blue)) => blue < 75)
}

fn fit_to_laptop(tab: BrowserTab, has_notice: Bool) {
  tab.resize(1366, 768)
  if has_notice { save_elsewhere(tab, one_wave_sent(1)) }
}

// Sea 1064 opens with six alike, so every orca is in the wave.
test "the whole pod stays in view at 1366 by 768, as a wave goes and once it has gone" {
  set_time_limit(120s)
  tab = open_sea(1064)
  fit_to_laptop(tab, each(false, true))
  for _ in 0..4 {
    wait(1s)
    expect orca_spots(tab, 1.5) == 0
  }

  expect orca_spots(tab, 45.0) > 10
}

test "the calf stays in view at 1366 by 768, all the way round its leap on the final screen" {
  set_time_limit(120s)
  tab = open_game(played_out(taught_carefully(3)))
  fit_to_laptop(tab, each(false, true))
  for _ in 0..7 {
    wait(500ms)
    expect orca_spots(tab, 1.5) == 0
  }
}
