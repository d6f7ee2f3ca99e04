import test_tabs { css, wait }
import ./playing { player_place, start_first_night }

with test_tabs

test "the arrow keys and WASD both steer the stink" {
  set_time_limit(120s)
  (key, way) = each(("up", -1.0), ("s", 1.0))
  tab = start_first_night()
  wait(3s)
  tab.key_down(key)
  wait(1s)
  expect player_place(tab).y * way > 100.0
}

test "the stink follows the mouse, with no need to press" {
  set_time_limit(120s)
  tab = start_first_night()
  wait(3s)
  tab.point_at(css("canvas"), 700.0, 100.0)
  wait(1s)
  expect player_place(tab).y < -100.0
}

test "a finger steers the way that it's dragged, wherever it is, and a second is ignored" {
  set_time_limit(120s)
  tab = start_first_night()
  wait(3s)
  tab.finger_down(css("canvas"), 900.0, 120.0)
  tab.finger_move(css("canvas"), 900.0, 200.0)
  tab.finger_down(css("canvas"), 300.0, 300.0, finger: 2)
  tab.finger_move(css("canvas"), 300.0, 150.0, finger: 2)
  tab.finger_up(finger: 2)
  wait(1s)
  expect player_place(tab).y > 100.0
}

test "a touch that's interrupted stops steering" {
  set_time_limit(120s)
  tab = start_first_night()
  tab.finger_down(css("canvas"), 900.0, 120.0)
  tab.finger_move(css("canvas"), 900.0, 200.0)
  tab.cancel_touch()
  wait(4s)
  expect player_place(tab).x > 200.0 and player_place(tab).y == 0.0
}

test "a key that's held through a restart still steers" {
  set_time_limit(120s)
  tab = start_first_night()
  tab.key_down("up")
  tab.press("r")
  wait(4s)
  expect player_place(tab).y < -100.0
}

test "a second finger takes over when the first is lifted" {
  set_time_limit(120s)
  tab = start_first_night()
  tab.finger_down(css("canvas"), 900.0, 120.0)
  tab.finger_down(css("canvas"), 300.0, 300.0, finger: 2)
  tab.finger_up()
  tab.finger_move(css("canvas"), 300.0, 150.0, finger: 2)
  wait(4s)
  expect player_place(tab).y < -100.0
}
