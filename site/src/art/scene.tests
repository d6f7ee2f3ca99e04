import test_tabs { BrowserTab, becomes_true, css, wait }
import ../playing { large_window, lay_straight, player_place, start_night, victim_place }
import ../rules/night { Night }

with test_tabs

test "a red carpet runs across the floor" {
  set_time_limit(120s)
  tab = start_night(:first, window: large_window)
  wait(300ms)
  color = tab.color_at(css("canvas"), 940.0, 715.0)
  expect color.r > color.g + 60 and color.r > color.b + 40
}

test "the flower begins as a green bud" {
  set_time_limit(120s)
  tab = start_night(:first, window: large_window)
  wait(300ms)
  color = tab.color_at(css("canvas"), 520.0, 590.0)
  expect color.g > color.r + 15 and color.g > color.b + 15
}

test "the flower opens, and the stink comes out" {
  set_time_limit(120s)
  tab = start_night(:first, window: large_window)
  wait(5s)
  color = tab.color_at(css("canvas"), 350.0, 480.0)
  expect color.g > 180 and color.b < 120
}

test "Lady Ptarmigan's purple coat is painted on the road, where she fell" {
  set_time_limit(120s)
  tab = start_night(:first, window: large_window)
  wait(7s)

  // The middle of the window is about 130 cm ahead of the stink, and a centimeter is 0.9 pixels.
  x = 640.0 + 0.9 * (victim_place(tab).x - player_place(tab).x - 130.0)
  color = tab.color_at(css("canvas"), x, 454.0)
  expect color.r > 150 and color.b > color.g + 60
}

test "a victim's face is shown in close-up, for a moment" {
  set_time_limit(120s)
  tab = start_night(:first, window: large_window)
  wait(5750ms)
  locket = tab.color_at(css("canvas"), 115.0, 150.0)
  expect locket.g > locket.r + 30
  wait(2s)
  floor = tab.color_at(css("canvas"), 115.0, 150.0)
  expect floor.g < floor.r
}

// Holds the right arrow until the stink is this far down the hall. The set is kept from wobbling.
fn night_as_far_as(night: Night, x: F64) -> BrowserTab {
  tab = start_night(night)
  tab.set_reduced_motion(true)
  tab.key_down("right")
  expect becomes_true(60s, () => player_place(tab).x > x)
  tab
}

// Whether that pixel is of this clay, allowing for its shading.
fn is_painted(tab: BrowserTab, x: F64, y: F64, clay: Int) -> Bool {
  color = tab.color_at(css("canvas"), x, y)
  [color.r - (clay >> 16), color.g - ((clay >> 8) & 0xff), color.b - (clay & 0xff)].all(
    difference => difference.abs() <= 30
  )
}

test "a fan is painted over its draught, among the queue and a parked pram" {
  set_time_limit(120s)

  // The first fan hangs at 1,143 cm, about 3 m ahead.
  tab = night_as_far_as(:sixth, 850.0)
  expect is_painted(tab, 443.0, 256.0, 0xe0b040)  // Its brass hub.
  expect is_painted(tab, 505.0, 255.0, 0xe8d3a8)  // A blade.
  expect is_painted(tab, 555.0, 270.0, 0xb47c93)  // A wisp of its draught, over the carpet.
  expect is_painted(tab, 317.0, 338.0, 0x4c78c2)  // The pram's hood.
  expect is_painted(tab, 229.0, 392.0, 0xf590ad)  // Aunt Maud's coat.
}

// Whether a fan's hub is at that pixel, with its blades at three, seven and eleven o'clock.
fn is_fan_at(tab: BrowserTab, x: F64, y: F64) -> Bool {
  blades = [(62.0, 0.0), (-31.0, 54.0), (-31.0, -54.0)]
  is_painted(tab, x, y, 0xe0b040)
    and blades.all(((right, down)) => is_painted(tab, x + right, y + down, 0xe8d3a8))
}

// The arrowhead that's lying level around that pixel points toward its narrower end.
fn way_of_arrowhead(tab: BrowserTab, x: F64, y: F64) -> Text {
  heights = [x - 4.0, x + 4.0].map(column => {
    List
      .filled_by(21, row => y + F64(row - 10))
      .count(row => is_painted(tab, column, row, 0xe1f2ff))
  })

  if heights[0] > heights[1] + 2 { return "right" }
  if heights[1] > heights[0] + 2 { "left" } else { "neither" }
}

test "with reduced motion a fan holds still, and its arrowheads show which way it blows" {
  set_time_limit(120s)
  tab = night_as_far_as(:third, 1150.0)
  expect is_fan_at(tab, 403.0, 256.0)
  expect way_of_arrowhead(tab, 413.0, 179.0) == "right"  // Above the first fan.
  expect way_of_arrowhead(tab, 397.0, 357.0) == "left"   // Below it.
  wait(1s)
  expect is_fan_at(tab, 283.0, 283.0)

  expect becomes_true(60s, () => player_place(tab).x > 2700.0)
  expect is_fan_at(tab, 327.0, 294.0)
  expect way_of_arrowhead(tab, 334.0, 182.0) == "left"   // Above the second.
  expect way_of_arrowhead(tab, 312.0, 371.0) == "right"  // Below it.
}

test "the gardener is painted, and sneezes" {
  set_time_limit(120s)
  tab = night_as_far_as(:sixth, 2850.0)
  expect is_painted(tab, 406.0, 268.0, 0xf0443e)  // His nose, which the sneeze has thrown forward.
  expect is_painted(tab, 443.0, 324.0, 0xf2c230)  // A boot.
}

test "all five beetles are painted on the road, with the player at the back" {
  set_time_limit(120s)
  tab = start_night(:second)
  tab.set_reduced_motion(true)
  lay_straight(tab)

  // The shells are striped, so a few pixels of each are tried.
  shells = [
    (456.0, 278.0, 0xff8a1e), (422.0, 291.0, 0x3b3350), (389.0, 267.0, 0x3f7fe0),
    (358.0, 291.0, 0xd04fc0), (326.0, 267.0, 0x9a938f),
  ]

  for (x, y, clay) in shells {
    expect [-4.0, -2.0, 0.0, 2.0].any(aside => is_painted(tab, x + aside, y - 4.0, clay))
  }
}
