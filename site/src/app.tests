import test_tabs { css, open_tab, wait }
import ./playing { gauges, number_in, start_first_night }

with test_tabs

test "a red carpet runs across the floor" {
  tab = open_tab("/")
  wait(100ms)
  color = tab.color_at(css("canvas"), 940.0, 715.0)
  expect color.r > color.g + 60 and color.r > color.b + 40
}

test "the flower begins as a green bud" {
  tab = open_tab("/")
  wait(100ms)
  color = tab.color_at(css("canvas"), 520.0, 590.0)
  expect color.g > color.r + 15 and color.g > color.b + 15
}

test "the flower opens, and the stink comes out" {
  tab = open_tab("/")
  tab.set_frame_rate(4)
  wait(5s)
  color = tab.color_at(css("canvas"), 350.0, 480.0)
  expect color.g > 180 and color.b < 120
}

test "the first nose shows on the gauges and on the map" {
  tab = start_first_night()
  expect gauges(tab) == ["55 s", "96 cm", "0 goal 10"]
  expect tab.count(css(".standing")) == 18
  wait(6500ms)

  // Each of the 18 noses takes a 54th of the lump, and 96 × 53 / 54 is 94.2.
  expect gauges(tab) == ["51 s", "94 cm", "1 goal 10"]
  expect tab.count(css(".standing")) == 17 and tab.count(css(".fallen")) == 1
  expect number_in(tab, ".fallen", "cy") == 0.0
}
