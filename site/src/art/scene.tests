import test_tabs { BrowserTab, becomes_true, css, wait }
import ../playing { player_place, start_later_night }

with test_tabs

// Holds the right arrow until the stink is this far down the hall. The set is kept from wobbling.
fn sixth_night_as_far_as(x: F64) -> BrowserTab {
  tab = start_later_night(:sixth)
  tab.set_reduced_motion(true)
  tab.key_down("right")
  expect becomes_true(60s, () => player_place(tab).x > x)
  tab
}

// Whether that pixel is of this clay, allowing for its shading.
fn is_painted(tab: BrowserTab, x: F64, y: F64, clay: Int) -> Bool {
  color = tab.color_at(css("canvas"), x, y)
  [color.r - (clay >> 16), color.g - ((clay >> 8) & 0xff), color.b - (clay & 0xff)].all(
    difference => difference.abs() <= 30
  )
}

test "a fan is painted over its draught, among the queue and a parked pram" {
  set_time_limit(120s)

  // The first fan hangs at 1,143 cm, about 3 m ahead.
  tab = sixth_night_as_far_as(850.0)
  expect is_painted(tab, 443.0, 256.0, 0xe0b040)  // Its brass hub.
  expect is_painted(tab, 505.0, 255.0, 0xe8d3a8)  // A blade.
  expect is_painted(tab, 555.0, 270.0, 0xb47c93)  // A wisp of its draught, over the red carpet.
  expect is_painted(tab, 317.0, 338.0, 0x4c78c2)  // The pram's hood.
  expect is_painted(tab, 229.0, 392.0, 0xf590ad)  // Aunt Maud's coat.
}

test "the gardener is painted, and sneezes" {
  set_time_limit(120s)
  tab = sixth_night_as_far_as(2850.0)
  expect is_painted(tab, 406.0, 268.0, 0xf0443e)  // His nose, which the sneeze has thrown forward.
  expect is_painted(tab, 443.0, 324.0, 0xf2c230)  // A boot.
}

test "all five beetles are painted on the road, with the player at the back" {
  set_time_limit(120s)
  tab = start_later_night(:second)
  tab.set_reduced_motion(true)
  tab.key_down("right")
  wait(20s)
  expect becomes_true(30s, () => tab.is_visible("You’re a beetle! 1"))

  // The shells are striped, so a few pixels of each are tried.
  shells = [
    (456.0, 278.0, 0xff8a1e), (422.0, 291.0, 0x3b3350), (389.0, 267.0, 0x3f7fe0),
    (358.0, 291.0, 0xd04fc0), (326.0, 267.0, 0x9a938f),
  ]

  for (x, y, clay) in shells {
    expect [-4.0, -2.0, 0.0, 2.0].any(aside => is_painted(tab, x + aside, y - 4.0, clay))
  }
}
