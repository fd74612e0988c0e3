import test_tabs { css, open_tab }

with test_tabs

test "the page opens on a floe" {
  tab = open_tab("/")
  expect tab.name_of(css("canvas")).starts_with("A floe with")
}
