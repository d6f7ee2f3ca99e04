import test_tabs { BrowserTab, css, open_tab, wait }
import ./playing {
  await_card, check_card_fits, choices, dash_home, gauges, keeping, lay_straight, open_title,
  start_night, straight_trot,
}
import ./rules/attempt { rematch_on }
import ./rules/replay { replay }

with test_tabs

fn kept_time(tab: BrowserTab) -> Int? {
  packing.unpack(try tab.stored(:local, "course/first"), :first)?.time()
}

test "a night's first course is kept at once, and another only when it's chosen" {
  set_time_limit(240s)
  tab = straight_trot(:first)
  expect keeping(tab) == "This course is kept." and kept_time(tab) == 2177
  expect choices(tab) == ["Next night", "Try again", "Race it again", "All nights"]

  // It's another course, though it's steered just the same.
  tab.click("Try again")
  lay_straight(tab)
  dash_home(tab)
  offer = "Keeping this one replaces night 1’s course, and its record of 21.77 s."
  expect keeping(tab) == offer and kept_time(tab) == 2177 and tab.is_focused("Next night")
  check_card_fits(tab)

  // A refusal makes the fullest cards, for a night and for a rematch.
  tab.set_storage_full(true)
  for is_rematch in [false, true] {
    if is_rematch {
      tab.click("Race it again")
      dash_home(tab)
    }

    wait(1s)
    tab.tap("Keep this course")
    expect keeping(tab) == "This course couldn’t be saved, and lasts until you leave it. " + offer
    check_card_fits(tab)
  }

  tab.set_storage_full(false)

  // A lost rematch has the offer too.
  tab.click("Race it again")
  tab.key_down("down")
  await_card(tab)
  expect tab.is_visible("The bloom collapsed.") and tab.count(css(".standings")) == 0
  expect keeping(tab) == offer and kept_time(tab) == 2177
  check_card_fits(tab)
  wait(1s)
  tab.press("shift+tab")
  tab.press("enter")
  expect keeping(tab) == "This course is kept." and kept_time(tab) == 994
  expect choices(tab) == ["Race it again", "Lay a new course", "All nights"]
  tab.press("tab")
  expect tab.is_focused("Race it again")
  expect tab.stored_keys(:local) == ["album", "course/first"]
}

test "a course or a record that can't be saved says so, and can still be raced" {
  set_time_limit(240s)
  tab = open_title()
  tab.set_storage_full(true)
  tab.click("Start night 1")
  lay_straight(tab)
  await_card(tab)
  expect keeping(tab) == "This course couldn’t be saved, and lasts until you leave it."
  expect kept_time(tab) is none
  tab.click("Dismiss")  // The album has its own notice.
  check_card_fits(tab)

  tab.set_storage_full(false)
  tab.click("Race it again")
  expect gauges(tab)[4] == "21.77 s" and tab.count(css(".ghost")) == 1
  await_card(tab)
  expect keeping(tab) == "This course is kept." and kept_time(tab) == 2177

  tab.set_storage_full(true)
  tab.click("Race it again")
  dash_home(tab)
  expect keeping(tab) == "This record couldn’t be saved, and lasts until you leave the course."
  expect tab.is_visible("New record!") and kept_time(tab) == 2177
  check_card_fits(tab)
  tab.click("Race it again")
  expect gauges(tab)[4] == "9.94 s"
}

// What another tab would save, after a race in that time on the course that's kept.
fn saved_with_time(tab: BrowserTab, time: Int) -> Text {
  text = tab.stored(:local, "course/first") else panic("no course is kept")
  var course = packing.unpack(text, :first) else panic("it can't be read")
  if edit course.record is some(best) { best.time = time }
  packing.pack(course)
}

test "another tab's record stays unless it's beaten, whether or not this tab heard of it" {
  set_time_limit(240s)
  (time, is_heard) = each((900, true), (900, false), (994, false))
  tab = straight_trot(:first)
  tab.click("Race it again")
  theirs = saved_with_time(tab, time)
  tab.store(:local, "course/first", theirs, is_heard: is_heard)
  expect gauges(tab)[4] == (if is_heard { "9.00 s" } else { "21.77 s" })
  dash_home(tab)
  expect tab.is_visible("First to the feast!") and tab.stored(:local, "course/first") == theirs
  expect tab.is_visible("This course’s record is 9.{(time - 900).zero_pad(2)} s.")

  // A slower time that crossed with it is put right.
  tab.store(:local, "course/first", saved_with_time(tab, 1500))
  expect kept_time(tab) == time
}

test "a course isn't given the last of the room, which later bests will need" {
  set_time_limit(240s)
  (spare, is_kept) = each((600, false), (2000, true))
  tab = open_title()

  // Chromium gives a site 5 × 1,024 × 1,024 letters.
  tab.store(:local, "junk", "x".repeat(5_242_880 - spare))
  tab.click("Start night 1")
  lay_straight(tab)
  dash_home(tab)
  expect tab.stored(:local, "album") is not none
  expect (kept_time(tab) == 994) == is_kept and keeping(tab).contains("couldn’t") != is_kept
}

test "a night that's steered with a restless mouse is saved so that it replays to the same time" {
  set_time_limit(240s)
  tab = start_night(:first)
  tab.point_at(css("canvas"), 650.0, 280.0)
  tab.pointer_down()
  var frame = 0
  while not tab.is_visible(css(".verdict")) {
    x = if tab.count(css(".rival")) == 0 { 650.0 } else { 50.0 }
    tab.point_at(css("canvas"), x, 280.0 + 70.0 * F64(frame).sin())
    wait(250ms)
    frame += 1
  }

  text = tab.stored(:local, "course/first") else panic("no course is kept")
  course = packing.unpack(text, :first) else panic("it can't be read")
  start = rematch_on(course) else panic("it doesn't lead to the beetles")
  best = course.record else panic("it has no record")
  expect text.size > 2000 and replay(start.game, best.steering).race_time() == best.time
  expect tab.is_visible("You raced it in {(F64(best.time) / 100.0).to_fixed(2)} s.")
}

test "muting lasts until the next visit" {
  set_time_limit(120s)
  tab = open_tab("/")
  tab.click("Mute")
  tab.reload()
  expect tab.attribute("Mute", "aria-pressed") == "true"
}
