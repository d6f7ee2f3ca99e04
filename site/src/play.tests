import test_tabs { BrowserTab, css, wait }
import ./playing {
  await_card, check_card_fits, choices, dash_home, gauges, lay_straight, small_tab,
}

with test_tabs

// The card after a trot home on the straight course, in an empty browser.
fn straight_trot() -> BrowserTab {
  tab = small_tab()
  tab.click("Start night 1")
  lay_straight(tab)
  await_card(tab)
  tab
}

test "a rematch starts at the countdown, restarts there, and earns nothing" {
  set_time_limit(240s)
  tab = straight_trot()
  album = tab.stored(:local, "album")
  tab.tap("Race it again")
  for keys in ["r", "p r", "p tab enter"] {
    wait(6s)
    expect gauges(tab)[0] == "34 s"
    for key in keys.split(' ') { tab.press(key) }
    expect tab.is_visible("You’re a beetle! 3") and tab.count(css(".fallen")) == 7
    expect gauges(tab)[..3] == ["37 s", "83 cm", "5th of 5"]
  }

  dash_home(tab)
  expect tab.is_visible("First to the feast!") and tab.count(css(".tally, .prizes")) == 0
  expect tab.is_visible("A rematch earns no score or rosette, and opens no night.")
  expect album is not none and tab.stored(:local, "album") == album
  expect choices(tab) == ["Race it again", "Lay a new course", "All nights"]
  expect tab.is_focused("Race it again")
  check_card_fits(tab)
  tab.click("Lay a new course")
  expect gauges(tab) == ["55 s", "96 cm", "0 goal 10"]
}
