import test_tabs
import ./driving { open_sea }

with test_tabs

test "the sound stays off once it's muted" {
  tab = open_sea(3)
  tab.click("Mute")
  tab.reload()
  expect tab.is_visible("Unmute")
}
