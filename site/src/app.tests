import test_tabs { css, open_blank_tab, open_tab, role, wait }
import ./playing {
  check_card_fits, gauges, large_window, open_title, player_place, shows_whole_card, start_night,
  victim_place,
}

with test_tabs

test "a red carpet runs across the floor" {
  set_time_limit(120s)
  tab = start_night(:first, window: large_window)
  wait(300ms)
  color = tab.color_at(css("canvas"), 940.0, 715.0)
  expect color.r > color.g + 60 and color.r > color.b + 40
}

test "the flower begins as a green bud" {
  set_time_limit(120s)
  tab = start_night(:first, window: large_window)
  wait(300ms)
  color = tab.color_at(css("canvas"), 520.0, 590.0)
  expect color.g > color.r + 15 and color.g > color.b + 15
}

test "the flower opens, and the stink comes out" {
  set_time_limit(120s)
  tab = start_night(:first, window: large_window)
  wait(5s)
  color = tab.color_at(css("canvas"), 350.0, 480.0)
  expect color.g > 180 and color.b < 120
}

test "the first nose shows on the gauges and on the map" {
  set_time_limit(120s)
  tab = start_night(:first)
  expect gauges(tab) == ["55 s", "96 cm", "0 goal 10"]
  expect tab.count(css(".standing")) == 18
  wait(6500ms)

  // Each of the 18 noses takes a 54th of the lump, and 96 × 53 / 54 is 94.2.
  expect gauges(tab) == ["51 s", "94 cm", "1 goal 10"]
  expect tab.count(css(".standing")) == 17 and tab.count(css(".fallen")) == 1
  expect victim_place(tab).y == 0.0
  expect tab.attribute(css("polyline"), "points")?.starts_with("0,0 32,0 64,0 ") == true
}

test "Lady Ptarmigan's purple coat is painted on the road, where she fell" {
  set_time_limit(120s)
  tab = start_night(:first, window: large_window)
  wait(7s)

  // The middle of the window is about 130 cm ahead of the stink, and a centimeter is 0.9 pixels.
  x = 640.0 + 0.9 * (victim_place(tab).x - player_place(tab).x - 130.0)
  color = tab.color_at(css("canvas"), x, 454.0)
  expect color.r > 150 and color.b > color.g + 60
}

test "only the first night is open to a newcomer, or if the saved album is damaged" {
  set_time_limit(120s)
  tab = open_blank_tab()
  tab.store(:local, "album", each<Str?>(none, "\{oops"))
  tab.visit("/")
  expect tab.texts(css(".night:enabled")) == ["1. Members’ Preview"]
  tab.press("enter")
  expect tab.is_visible("Night 1: Members’ Preview")
}

test "a pause stops the clock, and forgets a key that's let go meanwhile" {
  set_time_limit(120s)
  tab = start_night(:first)
  tab.key_down("up")
  tab.press("escape")
  tab.key_up("up")
  wait(4s)
  expect tab.is_visible(role(:dialog, "Paused")) and gauges(tab)[0] == "55 s"
  tab.press("escape")
  wait(3500ms)
  expect gauges(tab)[0] == "54 s" and player_place(tab).y == 0.0
  tab.key_down("down")
  wait(500ms)
  expect player_place(tab).y > 20.0
}

test "holding Escape pauses the night, and leaves it paused" {
  set_time_limit(120s)
  tab = start_night(:first)
  tab.key_down("escape")
  tab.key_repeat("escape")
  expect tab.is_visible(role(:dialog, "Paused"))
}

test "on the pause card, a new press of P carries on, and R starts the night afresh" {
  set_time_limit(120s)
  tab = start_night(:second)
  wait(3500ms)
  tab.key_down("p")
  paused_at = player_place(tab)
  tab.key_repeat("p")
  wait(2s)
  expect tab.is_visible(role(:dialog, "Paused"))
  tab.key_up("p")
  tab.press("p")
  expect tab.count(css("dialog")) == 0 and player_place(tab) == paused_at
  wait(1s)
  expect gauges(tab)[0] == "58 s" and player_place(tab).x > paused_at.x + 100.0
  tab.press("p")
  tab.press("r")
  expect tab.count(css("dialog")) == 0 and tab.is_visible("Night 2: Word Gets Round")
  expect gauges(tab) == ["60 s", "96 cm", "0 goal 15"]
}

test "every shortcut works in play and on the pause card, wherever the card has the focus" {
  set_time_limit(120s)
  (command, clicks) = (each(commands), each(0..=2))
  tab = start_night(:first)
  wait(3500ms)
  if clicks >= 1 { tab.click("Pause") }
  if clicks >= 2 { tab.click(css("dialog h2")) }
  tab.press(command.keys)
  expect (tab.is_visible(role(:dialog, "Paused")), gauges(tab)[0]) == match command.id {
    :pause => (clicks == 0, "54 s")
    :restart => (false, "55 s")
  }
}

test "a shortcut acts once, however long it's held, in play or on the pause card" {
  set_time_limit(120s)
  (key, starts_paused) = (each(commands.map(it => it.keys)), each(false, true))
  tab = start_night(:first)
  if starts_paused { tab.click("Pause") }
  tab.key_down(key)
  wait(3500ms)
  before = (tab.count(css("dialog")), gauges(tab))
  tab.key_repeat(key)
  expect (tab.count(css("dialog")), gauges(tab)) == before
}

test "leaving the tab pauses the night" {
  set_time_limit(120s)
  tab = start_night(:first)
  tab.hide()
  tab.show()
  expect tab.is_visible(role(:dialog, "Paused"))
  tab.click("All nights")
  expect tab.is_visible("Start night 1")
}

test "a restart gives a fresh lump and stands everyone up" {
  set_time_limit(120s)
  tab = start_night(:first)
  wait(6s)
  expect tab.count(css(".fallen")) == 1
  tab.press("r")
  expect gauges(tab) == ["55 s", "96 cm", "0 goal 10"] and tab.count(css(".standing")) == 18
}

test "a restart stays on a later night, and an earlier one can be chosen again" {
  set_time_limit(120s)
  tab = start_night(:third)
  tab.press("r")
  expect tab.is_visible("Night 3: Some Fresh Air") and tab.count(css(".standing")) == 30
  tab.press("p")
  tab.click("Restart")
  expect tab.is_visible("Night 3: Some Fresh Air")
  tab.click("Pause")
  tab.click("All nights")
  tab.click(css("nav > :nth-child(2) .night"))
  expect tab.is_visible("Night 2: Word Gets Round") and tab.count(css(".standing")) == 24
}

test "it fits a phone" {
  set_time_limit(120s)
  tab = open_tab("/")
  tab.resize(360, 700)
  expect not tab.overflows_horizontally(css(".title"))
  tab.click("Start night 1")
  pause = tab.bounding_box("Pause")
  expect tab.bounding_boxes(css(".gauges > div")).all(gauge => not gauge.overlaps(pause))
}

test "the pause card fits a window of any shape" {
  set_time_limit(120s)
  tab = start_night(:first)
  tab.click("Pause")
  expect tab.has_text(css("dialog"), "Start dashing just before “Scuttle!” for a flying start.")
  check_card_fits(tab)
  for (width, height) in [(640, 360), (360, 640)] {
    tab.resize(width, height)
    expect shows_whole_card(tab)
  }
}

test "a victim's face is shown in close-up, for a moment" {
  set_time_limit(120s)
  tab = start_night(:first, window: large_window)
  wait(5750ms)
  locket = tab.color_at(css("canvas"), 115.0, 150.0)
  expect locket.g > locket.r + 30
  wait(2s)
  floor = tab.color_at(css("canvas"), 115.0, 150.0)
  expect floor.g < floor.r
}

test "muting lasts until the next visit" {
  set_time_limit(120s)
  tab = open_tab("/")
  tab.click("Mute")
  tab.reload()
  expect tab.attribute("Mute", "aria-pressed") == "true"
}

test "pressing things at random breaks nothing" {
  set_time_limit(180s)
  tab = open_title()
  tab.run_random_steps(40)
}
