// The shortcuts, and the page as a whole.
import test_tabs { css, role, wait }
import ./playing { gauges, open_title, player_place, start_night }

with test_tabs

test "holding Escape pauses the night, and leaves it paused" {
  set_time_limit(120s)
  tab = start_night(:first)
  tab.key_down("escape")
  tab.key_repeat("escape")
  expect tab.is_visible(role(:dialog, "Paused"))
}

test "on the pause card, a new press of P carries on, and R starts the night afresh" {
  set_time_limit(120s)
  tab = start_night(:second)
  wait(3500ms)
  tab.key_down("p")
  paused_at = player_place(tab)
  tab.key_repeat("p")
  wait(2s)
  expect tab.is_visible(role(:dialog, "Paused"))
  tab.key_up("p")
  tab.press("p")
  expect tab.count(css("dialog")) == 0 and player_place(tab) == paused_at
  wait(1s)
  expect gauges(tab)[0] == "58 s" and player_place(tab).x > paused_at.x + 100.0
  tab.press("p")
  tab.press("r")
  expect tab.count(css("dialog")) == 0 and tab.is_visible("Night 2: Word Gets Round")
  expect gauges(tab) == ["60 s", "96 cm", "0 goal 15"]
}

test "every shortcut works in play and on the pause card, wherever the card has the focus" {
  set_time_limit(120s)
  (command, clicks) = (each(commands), each(0..=2))
  tab = start_night(:first)
  wait(3500ms)
  if clicks >= 1 { tab.click("Pause") }
  if clicks >= 2 { tab.click(css("dialog h2")) }
  tab.press(command.keys)
  expect (tab.is_visible(role(:dialog, "Paused")), gauges(tab)[0]) == match command.id {
    :pause => (clicks == 0, "54 s")
    :restart => (false, "55 s")
  }
}

test "a shortcut acts once, however long it's held, in play or on the pause card" {
  set_time_limit(120s)
  (key, starts_paused) = (each(commands.map(it => it.keys)), each(false, true))
  tab = start_night(:first)
  if starts_paused { tab.click("Pause") }
  tab.key_down(key)
  wait(3500ms)
  before = (tab.count(css("dialog")), gauges(tab))
  tab.key_repeat(key)
  expect (tab.count(css("dialog")), gauges(tab)) == before
}

test "pressing things at random breaks nothing" {
  set_time_limit(180s)
  tab = open_title()
  tab.run_random_steps(40)
}
