import test_tabs { BrowserTab, becomes_true, css, wait }
import ../playing { check_card_fits, gauges, start_later_night }

with test_tabs

// Holds left for the first 12 seconds of the way out, and then right until the countdown.
fn late_countdown() -> BrowserTab {
  tab = start_later_night(:first)
  tab.key_down("left")
  wait(14s)
  tab.key_up("left")
  tab.key_down("right")
  expect becomes_true(30s, () => tab.is_visible("You’re a beetle! 1"))
  tab.key_up("right")
  tab
}

fn is_told_to_dash(tab: BrowserTab) -> Bool { tab.is_visible("A trot won’t get you home. Dash!") }
fn alarms(tab: BrowserTab) -> List<Text> { tab.texts(css(".alarming dt")) }

test "a late stink that trots home is only alarmed by the bloom's last ten seconds" {
  set_time_limit(180s)
  tab = late_countdown()
  expect gauges(tab)[0] == "38 s"
  while gauges(tab)[0] != "10 s" {
    expect alarms(tab) == [] and not is_told_to_dash(tab)
    wait(500ms)
  }

  expect alarms(tab) == ["Bloom"] and not is_told_to_dash(tab)
  expect becomes_true(12s, () => tab.is_visible("Home at last."))
  expect tab.is_visible("You raced it in 33.30 s.")
  expect tab.texts(css(".tally div"))[2..]
    == ["5th beetle home 100", "0 s to spare (extra time doesn’t count) 0", "Score best 100 100"]
  check_card_fits(tab)
}

test "the hint and the Bloom gauge warn of a doomed trot, until a dash or the collapse" {
  set_time_limit(180s)
  tab = late_countdown()
  album = tab.stored(:local, "album")
  tab.key_down("up")
  wait(9s)
  tab.key_up("up")
  expect is_told_to_dash(tab) and alarms(tab) == ["Bloom"] and gauges(tab)[0] == "30 s"
  if each(true, false) {
    tab.key_down("left")
    expect becomes_true(5s, () => not is_told_to_dash(tab))
    tab.key_up("left")
    expect alarms(tab) == []
    expect becomes_true(35s, () => tab.is_visible("Home at last."))
  } else {
    expect becomes_true(35s, () => tab.is_visible("The bloom collapsed."))
    expect not is_told_to_dash(tab) and tab.stored(:local, "album") == album
    expect tab.is_visible("You were 2 m from home. Dash when the hint says so.")
    check_card_fits(tab)
  }
}
