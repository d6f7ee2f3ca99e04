import test_tabs { css, role, wait }
import ../playing {
  check_card_fits, gauges, player_place, shows_whole_card, start_night, start_rematch,
}

with test_tabs

test "a pause stops the clock, and forgets a key that's let go meanwhile" {
  set_time_limit(120s)
  tab = start_night(:first)
  tab.key_down("up")
  tab.press("escape")
  tab.key_up("up")
  wait(4s)
  expect tab.is_visible(role(:dialog, "Paused")) and gauges(tab)[0] == "55 s"
  tab.press("escape")
  wait(3500ms)
  expect gauges(tab)[0] == "54 s" and player_place(tab).y == 0.0
  tab.key_down("down")
  wait(500ms)
  expect player_place(tab).y > 20.0
}

test "leaving the tab pauses the night" {
  set_time_limit(120s)
  tab = start_night(:first)
  tab.hide()
  tab.show()
  expect tab.is_visible(role(:dialog, "Paused"))
  tab.click("All nights")
  expect tab.is_visible("Start night 1")
}

test "Pause can't be tapped while a finger is steering" {
  set_time_limit(120s)
  tab = start_rematch()
  tab.finger_down(css("canvas"), 300.0, 300.0)
  tab.finger_move(css("canvas"), 200.0, 300.0)
  wait(4s)
  tab.finger_down("Pause", 20.0, 20.0, finger: 2)
  tab.finger_up(finger: 2)
  wait(1s)
  expect tab.count(css("dialog")) == 0 and gauges(tab)[3] == "2.00 s"
  tab.finger_up()
  tab.tap("Pause")
  expect tab.has_text(role(:dialog, "Paused"), "P or Esc pauses, and R restarts the rematch.")
}

test "the pause card fits a window of any shape" {
  set_time_limit(120s)
  tab = start_night(:first)
  tab.click("Pause")
  expect tab.has_text(css("dialog"), "Start dashing just before “Scuttle!” for a flying start.")
  check_card_fits(tab)
  for (width, height) in [(640, 360), (360, 640)] {
    tab.resize(width, height)
    expect shows_whole_card(tab)
  }
}
