import test_tabs { css, open_tab, wait }

with test_tabs

test "a red carpet runs across the floor" {
  tab = open_tab("/")
  wait(100ms)
  color = tab.color_at(css("canvas"), 940.0, 715.0)
  expect color.r > color.g + 60 and color.r > color.b + 40
}
