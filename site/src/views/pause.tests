import test_tabs { css, role, wait }
import ../playing { check_card_fits, gauges, player_place, shows_whole_card, start_night }

with test_tabs

test "a pause stops the clock, and forgets a key that's let go meanwhile" {
  set_time_limit(120s)
  tab = start_night(:first)
  tab.key_down("up")
  tab.press("escape")
  tab.key_up("up")
  wait(4s)
  expect tab.is_visible(role(:dialog, "Paused")) and gauges(tab)[0] == "55 s"
  tab.press("escape")
  wait(3500ms)
  expect gauges(tab)[0] == "54 s" and player_place(tab).y == 0.0
  tab.key_down("down")
  wait(500ms)
  expect player_place(tab).y > 20.0
}

test "leaving the tab pauses the night" {
  set_time_limit(120s)
  tab = start_night(:first)
  tab.hide()
  tab.show()
  expect tab.is_visible(role(:dialog, "Paused"))
  tab.click("All nights")
  expect tab.is_visible("Start night 1")
}

test "the pause card fits a window of any shape" {
  set_time_limit(120s)
  tab = start_night(:first)
  tab.click("Pause")
  expect tab.has_text(css("dialog"), "Start dashing just before “Scuttle!” for a flying start.")
  check_card_fits(tab)
  for (width, height) in [(640, 360), (360, 640)] {
    tab.resize(width, height)
    expect shows_whole_card(tab)
  }
}
