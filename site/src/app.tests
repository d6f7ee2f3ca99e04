import test_tabs { css, open_tab, wait }

with test_tabs

test "a red carpet runs across the floor" {
  tab = open_tab("/")
  wait(100ms)
  color = tab.color_at(css("canvas"), 940.0, 715.0)
  expect color.r > color.g + 60 and color.r > color.b + 40
}

test "the flower begins as a green bud" {
  tab = open_tab("/")
  wait(100ms)
  color = tab.color_at(css("canvas"), 530.0, 420.0)
  expect color.g > color.r + 15 and color.g > color.b + 15
}
