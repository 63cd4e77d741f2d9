import test_tabs { css, open_tab, wait }

test "the valley is painted" with test_tabs {
  tab = open_tab("/")
  wait(100ms)
  expect tab.color_at(css("#valley"), 10.0, 10.0).a == 255
}
