import test_tabs { css, open_tab, wait }

with test_tabs

test "a red carpet runs across the floor" {
  tab = open_tab("/")
  wait(100ms)
  color = tab.color_at(css("canvas"), 940.0, 715.0)
  expect color.r > color.g + 60 and color.r > color.b + 40
}

test "the flower begins as a green bud" {
  tab = open_tab("/")
  wait(100ms)
  color = tab.color_at(css("canvas"), 520.0, 590.0)
  expect color.g > color.r + 15 and color.g > color.b + 15
}

test "the flower opens, and the stink comes out" {
  tab = open_tab("/")
  tab.set_frame_rate(4)
  wait(5s)
  color = tab.color_at(css("canvas"), 350.0, 480.0)
  expect color.g > 180 and color.b < 120
}
