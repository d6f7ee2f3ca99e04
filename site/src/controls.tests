// How keys, a mouse and fingers steer. What counts as one dash is in flying_start.tests.
import test_tabs { BrowserTab, becomes_true, css, role, wait }
import ./playing { await_card, gauges, large_window, lay_straight, player_place, start_night }

with test_tabs

test "the arrow keys and WASD both steer the stink" {
  set_time_limit(120s)
  (key, way) = each(("up", -1.0), ("s", 1.0))
  tab = start_night(:first)
  wait(3s)
  tab.key_down(key)
  wait(1s)
  expect player_place(tab).y * way > 100.0
}

test "the stink follows the mouse, with no need to press" {
  set_time_limit(120s)
  tab = start_night(:first, window: large_window)
  wait(3s)
  tab.point_at(css("canvas"), 700.0, 100.0)
  wait(1s)
  expect player_place(tab).y < -100.0
}

test "a finger steers the way that it's dragged, wherever it is, and a second is ignored" {
  set_time_limit(120s)
  tab = start_night(:first, window: large_window)
  wait(3s)
  tab.finger_down(css("canvas"), 900.0, 120.0)
  tab.finger_move(css("canvas"), 900.0, 200.0)
  tab.finger_down(css("canvas"), 300.0, 300.0, finger: 2)
  tab.finger_move(css("canvas"), 300.0, 150.0, finger: 2)
  tab.finger_up(finger: 2)
  wait(1s)
  expect player_place(tab).y > 100.0
}

test "a touch that's interrupted stops steering" {
  set_time_limit(120s)
  tab = start_night(:first, window: large_window)
  tab.finger_down(css("canvas"), 900.0, 120.0)
  tab.finger_move(css("canvas"), 900.0, 200.0)
  tab.cancel_touch()
  wait(4s)
  expect player_place(tab).x > 200.0 and player_place(tab).y == 0.0
}

test "a key that's held through a restart still steers" {
  set_time_limit(120s)
  tab = start_night(:first)
  tab.key_down("up")
  tab.press("r")
  wait(4s)
  expect player_place(tab).y < -100.0
}

test "a second finger takes over when the first is lifted" {
  set_time_limit(120s)
  tab = start_night(:first, window: large_window)
  tab.finger_down(css("canvas"), 900.0, 120.0)
  tab.finger_down(css("canvas"), 300.0, 300.0, finger: 2)
  tab.finger_up()
  tab.finger_move(css("canvas"), 300.0, 150.0, finger: 2)
  wait(4s)
  expect player_place(tab).y < -100.0
}

// The keys for each way to break off and then play on.
const interruptions: List<List<Text>> = [
  ["r"],
  ["p", "escape"],
  ["p", "p"],
  ["p", "r"],
  ["p", "tab", "enter"],                  // Restart, on the pause card.
  ["p", "tab", "tab", "enter", "enter"],  // All nights, and then Start.
]

fn is_steered_up(tab: BrowserTab) -> Bool {
  wait(3s)
  expect player_place(tab).x > 20.0
  player_place(tab).y < 0.0
}

test "after any interruption a key steers just if it's down, whenever it went down or up" {
  set_time_limit(240s)
  keys = each(interruptions)
  (moment, ends_down) = (each(0..keys.size), each(true, false))
  tab = start_night(:first)
  if not ends_down { tab.key_down("up") }
  for i, key in keys {
    if i == moment {
      if ends_down { tab.key_down("up") } else { tab.key_up("up") }
    }

    tab.press(key)
  }

  expect is_steered_up(tab) == ends_down
}

test "a finger that stays down through any interruption can go on dragging" {
  set_time_limit(120s)
  tab = start_night(:first)
  tab.finger_down(css("canvas"), 50.0, 400.0)
  for key in each(interruptions) { tab.press(key) }
  tab.finger_move(css("canvas"), 50.0, 250.0)
  expect is_steered_up(tab)
}

test "leaving the tab lets go of every key, since the page won't hear it lifted" {
  set_time_limit(120s)
  tab = start_night(:first)
  tab.key_down("up")
  tab.hide()
  tab.show()
  tab.press("enter")
  expect not is_steered_up(tab)
}

// Whether the stink is going up the screen, once it has had time to turn.
fn is_going_up(tab: BrowserTab) -> Bool {
  wait(750ms)
  before = player_place(tab).y
  wait(250ms)
  player_place(tab).y < before - 10.0
}

test "on the way out, keys come first, and then the oldest press" {
  set_time_limit(120s)
  tab = start_night(:first)
  wait(3s)
  tab.finger_down(css("canvas"), 300.0, 300.0)
  tab.finger_move(css("canvas"), 400.0, 400.0)
  tab.point_at(css("canvas"), 600.0, 90.0)
  tab.pointer_down()
  expect not is_going_up(tab)
  tab.key_down("up")
  expect is_going_up(tab)
  tab.key_up("up")
  expect not is_going_up(tab)
  tab.finger_up()
  expect is_going_up(tab)
}

// How far the player gets toward the flower in a second.
fn pace(tab: BrowserTab) -> F64 {
  before = player_place(tab).x
  wait(1s)
  before - player_place(tab).x
}

test "a beetle dashes only while the button is down, and trots home by itself" {
  set_time_limit(180s)
  tab = start_night(:first)
  lay_straight(tab)
  tab.point_at(css("canvas"), 20.0, 280.0)
  wait(1s)
  expect pace(tab).is_near(180.0, 3.0)
  tab.pointer_down()
  expect pace(tab) > 280.0

  // A tap on a key doesn't let go of the button.
  tab.press("left")
  wait(1s)
  expect pace(tab) > 280.0
  tab.point_at(css("canvas"), 690.0, 280.0)
  expect becomes_true(3s, () => tab.has_text(role(:status), "Over the edge!"))
  tab.pointer_up()
  await_card(tab)

  // One more press on the road, beside the card, doesn't throw the score away.
  tab.pointer_down()
  tab.pointer_up()
  expect tab.is_visible("Home at last.") and gauges(tab)[2] == "5th of 5"
}
