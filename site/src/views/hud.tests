import test_tabs { BrowserTab, becomes_true, css, wait }
import ../playing {
  big_words, check_card_fits, follow, gauges, is_inside, lay_late, start_night, start_rematch,
  victim_place,
}
import ../rules/night { Night }

with test_tabs

test "the first nose shows on the gauges and on the map" {
  set_time_limit(120s)
  tab = start_night(:first)
  expect gauges(tab) == ["55 s", "96 cm", "0 goal 10"]
  expect tab.count(css(".standing")) == 18
  wait(6500ms)

  // Each of the 18 noses takes a 54th of the lump, and 96 × 53 / 54 is 94.2.
  expect gauges(tab) == ["51 s", "94 cm", "1 goal 10"]
  expect tab.count(css(".standing")) == 17 and tab.count(css(".fallen")) == 1
  expect victim_place(tab).y == 0.0
  expect tab.attribute(css("polyline"), "points")?.starts_with("0,0 32,0 64,0 ") == true
}

test "a night begins with a hint on steering, then has five seconds of its own, and then none" {
  set_time_limit(120s)
  (night, own_hint) = each(
    (Night.first, "Graze noses for speed. The beetles are at the far end →"),
    (Night.third, "They’ve switched the ceiling fans on. Mind the draught."),
    (Night.fourth, "The gardener can’t smell a thing, but mind his sneezes and his boots."),
  )

  tab = start_night(night)
  tab.key_down("right")
  for (seconds, hint) in [
    (2, "Steer with the mouse, the arrow keys or a dragged finger."),
    (5, own_hint),
    (2, ""),
  ] {
    for _ in 0..seconds * 4 {
      expect tab.texts(css(".hint")).join("") == hint
      wait(250ms)
    }
  }
}

fn is_told_to_dash(tab: BrowserTab) -> Bool { tab.is_visible("A trot won’t get you home. Dash!") }
fn alarms(tab: BrowserTab) -> List<Text> { tab.texts(css(".alarming dt")) }

test "a late stink that trots home is only alarmed by the bloom's last ten seconds" {
  set_time_limit(180s)
  tab = start_night(:first)
  lay_late(tab)
  expect gauges(tab)[0] == "38 s"
  while gauges(tab)[0] != "10 s" {
    expect alarms(tab) == [] and not is_told_to_dash(tab)
    wait(500ms)
  }

  expect alarms(tab) == ["Bloom"] and not is_told_to_dash(tab)
  expect becomes_true(12s, () => tab.is_visible("Home at last."))
  expect tab.is_visible("You raced it in 33.30 s.")
  expect tab.texts(css(".tally div"))[2..]
    == ["5th beetle home 100", "0 s to spare (extra time doesn’t count) 0", "Score best 100 100"]
  check_card_fits(tab)
}

test "the hint and the Bloom gauge warn of a doomed trot, until a dash or the collapse" {
  set_time_limit(180s)
  tab = start_night(:first)
  lay_late(tab)
  album = tab.stored(:local, "album")
  tab.key_down("up")
  wait(9s)
  tab.key_up("up")
  expect is_told_to_dash(tab) and alarms(tab) == ["Bloom"] and gauges(tab)[0] == "30 s"
  if each(true, false) {
    tab.key_down("left")
    expect becomes_true(5s, () => not is_told_to_dash(tab))
    tab.key_up("left")
    expect alarms(tab) == []
    expect becomes_true(35s, () => tab.is_visible("Home at last."))
  } else {
    expect becomes_true(35s, () => tab.is_visible("The bloom collapsed."))
    expect not is_told_to_dash(tab) and tab.stored(:local, "album") == album
    expect tab.is_visible("You were 2 m from home. Dash when the hint says so.")
    check_card_fits(tab)
  }
}

test "the countdown's hint tells of a flying start and how to dash, and it all fits a phone" {
  set_time_limit(120s)
  (width, height) = each((360, 700), (667, 375), (844, 390))
  how = "Hold the mouse button, hold the arrows or drag to dash that way. Let go to trot safely."
  tab = start_rematch()
  tab.set_reduced_motion(true)
  tab.resize(width, height)
  for (steps, words, hint) in [
    (
      "2750",
      "You’re a beetle! 1",
      "Start dashing just before “Scuttle!” for a flying start. {how}",
    ),
    ("+left 250", "Flying start!", "{how}"),
  ] {
    follow(tab, steps)
    expect big_words(tab) == words and tab.texts(css(".hint")) == [hint]
    (window, hint_box) = (tab.bounding_box(css("main")), tab.bounding_box(css(".hint")))
    expect is_inside(hint_box, window) and is_inside(tab.bounding_box(css(".headline")), window)

    // The beetle is about halfway down the window.
    expect hint_box.y > 0.7 * window.height
  }
}

test "on a phone, the gauges keep clear of Pause" {
  set_time_limit(120s)
  tab = start_night(:first, window: (360, 700))
  pause = tab.bounding_box("Pause")
  expect tab.bounding_boxes(css(".gauges > div")).all(gauge => not gauge.overlaps(pause))
}
