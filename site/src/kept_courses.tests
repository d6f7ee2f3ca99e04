// Keeping a course: when it's saved, how it opens again, two tabs, and "Keep this course".
import test_tabs { BoundingBox, BrowserTab, css, wait }
import ./playing {
  album_of, await_card, check_card_fits, choices, dash_home, gauges, ghost_place, is_inside,
  keeping, lay_late, lay_straight, open_title, score, standings, start_night, start_rematch,
  store_course, straight_trot, trot_standings,
}
import ./rules/players { dithering, entered, homeward, laid, roundabout, straight_course }
import ./rules/replay { replay }
import ./views/words { race_time }

with test_tabs

fn kept_time(tab: BrowserTab) -> Int? {
  packing.unpack(try tab.stored(:local, "course/first"), :first)?.time()
}

fn offer_over(record: Str) -> Text {
  "Keeping this one replaces night 1’s course, and its record of {record}."
}

fn rematch_button(night: Night) -> Text { css("nav > :nth-child({night.number()}) .rematch") }

fn nights(tab: BrowserTab) -> List<Text> { tab.texts(css("nav > div")) }

test "a night's first course is kept at once, and another only when it's chosen" {
  set_time_limit(240s)
  tab = straight_trot(:first)
  expect keeping(tab) == "This course is kept." and kept_time(tab) == 2177
  expect choices(tab) == ["Next night", "Try again", "Race it again", "All nights"]

  // It's another course, though it's steered just the same.
  tab.click("Try again")
  lay_straight(tab)
  dash_home(tab)
  offer = offer_over("21.77 s")
  expect keeping(tab) == offer and kept_time(tab) == 2177 and tab.is_focused("Next night")
  check_card_fits(tab)

  // A refusal makes the fullest cards, for a night and for a rematch.
  tab.set_storage_full(true)
  for is_rematch in [false, true] {
    if is_rematch {
      tab.click("Race it again")
      dash_home(tab)
    }

    wait(1s)
    tab.tap("Keep this course")
    expect keeping(tab) == "This course couldn’t be saved, and lasts until you leave it. " + offer
    check_card_fits(tab)
  }

  tab.set_storage_full(false)

  // A lost rematch has the offer too.
  tab.click("Race it again")
  tab.key_down("down")
  await_card(tab)
  expect tab.is_visible("The bloom collapsed.") and tab.count(css(".standings")) == 0
  expect keeping(tab) == offer and kept_time(tab) == 2177
  check_card_fits(tab)
  wait(1s)
  tab.press("shift+tab")
  tab.press("enter")
  expect keeping(tab) == "This course is kept." and kept_time(tab) == 994
  expect choices(tab) == ["Race it again", "Lay a new course", "All nights"]
  tab.press("tab")
  expect tab.is_focused("Race it again")
  expect tab.stored_keys(:local) == ["album", "course/first"]
}

test "Esc leaves the end card for the title, with the score entered and the kept course unchanged" {
  set_time_limit(120s)
  tab = start_night(:first)
  store_course(tab, straight_course(:first, homeward))
  lay_straight(tab)
  await_card(tab)
  tab.press("escape")
  expect tab.texts(css("nav button:enabled"))
    == ["1. Members’ Preview 1,300", "Rematch Record 9.94 s", "2. Word Gets Round"]
}

test "a course or a record that can't be saved says so, and can still be raced" {
  set_time_limit(240s)
  tab = open_title()
  tab.set_storage_full(true)
  tab.click("Start night 1")
  lay_straight(tab)
  await_card(tab)
  expect keeping(tab) == "This course couldn’t be saved, and lasts until you leave it."
  expect kept_time(tab) is none
  tab.click("Dismiss")  // The album has its own notice.
  check_card_fits(tab)

  tab.set_storage_full(false)
  tab.click("Race it again")
  expect gauges(tab)[4] == "21.77 s" and tab.count(css(".ghost")) == 1
  await_card(tab)
  expect keeping(tab) == "This course is kept." and kept_time(tab) == 2177

  tab.set_storage_full(true)
  tab.click("Race it again")
  dash_home(tab)
  expect keeping(tab) == "This record couldn’t be saved, and lasts until you leave the course."
  expect tab.is_visible("New record!") and kept_time(tab) == 2177
  check_card_fits(tab)
  tab.click("Race it again")
  expect gauges(tab)[4] == "9.94 s"
}

test "a course isn't given the last of the room, which later bests will need" {
  set_time_limit(240s)
  (spare, is_kept) = each((600, false), (2000, true))
  tab = open_title()

  // Chromium gives a site 5 × 1,024 × 1,024 letters.
  tab.store(:local, "junk", "x".repeat(5_242_880 - spare))
  tab.click("Start night 1")
  lay_straight(tab)
  dash_home(tab)
  expect tab.stored(:local, "album") is not none
  expect (kept_time(tab) == 994) == is_kept and keeping(tab).contains("couldn’t") != is_kept
}

test "a night that's steered with a restless mouse is saved so that it replays to the same time" {
  set_time_limit(240s)
  tab = start_night(:first)
  tab.point_at(css("canvas"), 650.0, 280.0)
  tab.pointer_down()
  var frame = 0
  while not tab.is_visible(css(".verdict")) {
    x = if tab.count(css(".rival")) == 0 { 650.0 } else { 50.0 }
    tab.point_at(css("canvas"), x, 280.0 + 70.0 * F64(frame).sin())
    wait(250ms)
    frame += 1
  }

  text = tab.stored(:local, "course/first") else panic("no course is kept")
  course = packing.unpack(text, :first) else panic("it can't be read")
  start = rematch_on(course) else panic("it doesn't lead to the beetles")
  best = course.record else panic("it has no record")
  expect text.size > 2000 and replay(start.game, best.steering).race_time() == best.time
  expect tab.is_visible("You raced it in {(F64(best.time) / 100.0).to_fixed(2)} s.")
}

test "after a reload, a kept course has its record, its ghost and the same race" {
  set_time_limit(240s)
  tab = straight_trot(:first)
  tab.click("Race it again")
  dash_home(tab)
  tab.reload()
  expect nights(tab)[..2]
    == ["1. Members’ Preview 1,300 Rematch Record 9.94 s", "2. Word Gets Round"]
  for key in ["tab", "tab", "enter"] { tab.press(key) }
  wait(6s)
  tab.press("r")
  expect tab.is_visible("You’re a beetle! 3") and gauges(tab)[0] == "37 s"
  wait(12750ms)
  expect ghost_place(tab).x > 50.0
  wait(250ms)
  expect ghost_place(tab).x == 0.0
  await_card(tab)
  expect gauges(tab)[2] == "5th of 5" and standings(tab) == trot_standings
}

test "old bests carry over, and the fans and the gardener give the same race after a reload" {
  set_time_limit(300s)
  tab = open_title(album: album_of(5, 1000))
  expect nights(tab)[..5] == Night.all[..5].map(it => "{it.number()}. {it.title} 1,000")
  tab.click("Start night 6")
  lay_straight(tab)
  dash_home(tab)
  expect tab.is_visible("You raced it in 23.50 s.") and gauges(tab)[2] == "1st of 5"
  expect score(tab) == "3,960"
  tab.reload()
  tab.click(rematch_button(:sixth))
  dash_home(tab)
  expect standings(tab) == [
    "You 23.50 s",
    "Sexton 2 m behind",
    "Mortimer 5 m behind",
    "Rancida 11 m behind",
    "Old Giblet 16 m behind",
  ]
}

fn check_title_fits(tab: BrowserTab) {
  window = tab.bounding_box(css("main"))
  parts = tab.bounding_boxes(css(".title :is(h1, p, button)"))
  for i, part in parts {
    expect is_inside(part, window) and not parts[..i].any(other => other.overlaps(part))
  }

  rosettes = tab.bounding_boxes(css(".rosette svg"))
  buttons = tab.bounding_boxes(css(".night"))
  expect rosettes.size == 18
  for i, rosette in rosettes {
    expect rosette.y == rosettes[i / 3 * 3].y and is_inside(rosette, buttons[i / 3])
  }

  rematches = tab.bounding_boxes(css(".rematch"))
  for i, record in tab.bounding_boxes(css(".rematch small")) {
    expect is_inside(record, rematches[i])
  }
}

test "six of the longest courses are kept and fit a phone, and a spoiled one harms nothing" {
  set_time_limit(400s)
  tab = open_title(album: album_of(6, 10_480))
  var shown = List<Text>(), letters = 0
  for night in Night.all {
    course = entered(laid(night, roundabout), dithering).course
    time = course.time() else panic("it didn't get home")
    expect course.way_out.size > night.seconds * 108 and time > night.seconds * 80
    letters += packing.pack(course).size
    store_course(tab, course)
    shown.push("{night.number()}. {night.title} 10,480 Rematch Record {race_time(time)}")
  }

  // A browser has room for five million.
  expect 2_000_000 < letters < 3_500_000
  tab.reload()
  for (width, height) in [(360, 700), (667, 375), (640, 360), (1280, 800)] {
    tab.resize(width, height)
    expect nights(tab) == shown
    check_title_fits(tab)
  }

  shown[2] = "3. Some Fresh Air 10,480"
  text = tab.stored(:local, "course/third") else panic("it has gone")
  for spoiled in ["\{oops", text[..4000] + "AAAAAAAA" + text[4008..]] {
    tab.store(:local, "course/third", spoiled)
    tab.reload()
    expect nights(tab) == shown
  }
}

test "a course that outlasts the album can be raced, but opens no night" {
  set_time_limit(240s)
  tab = open_title()
  store_course(tab, straight_course(:second, homeward))
  tab.click(rematch_button(:second))
  dash_home(tab)
  expect tab.is_disabled("Lay a new course") and tab.stored(:local, "album") is none
}

test "a course that doesn't lead to the beetles counts as none" {
  set_time_limit(120s)
  tab = open_title()
  store_course(tab, Course { ..straight_course(:first, homeward), way_out: [] })
  tab.click(rematch_button(:first))
  expect nights(tab)[0] == "1. Members’ Preview" and tab.stored(:local, "course/first") is none
}

// What another tab would save, after a race in that time on the course that's kept.
fn saved_with_time(tab: BrowserTab, time: Int) -> Text {
  text = tab.stored(:local, "course/first") else panic("no course is kept")
  var course = packing.unpack(text, :first) else panic("it can't be read")
  if edit course.record is some(best) { best.time = time }
  packing.pack(course)
}

test "another tab's record stays unless it's beaten, whether or not this tab heard of it" {
  set_time_limit(240s)
  (time, is_heard) = each((900, true), (900, false), (994, false))
  tab = straight_trot(:first)
  tab.click("Race it again")
  theirs = saved_with_time(tab, time)
  tab.store(:local, "course/first", theirs, is_heard: is_heard)
  expect gauges(tab)[4] == (if is_heard { "9.00 s" } else { "21.77 s" })
  dash_home(tab)
  expect tab.is_visible("First to the feast!") and tab.stored(:local, "course/first") == theirs
  expect tab.is_visible("This course’s record is 9.{(time - 900).zero_pad(2)} s.")

  // A slower time that crossed with it is put right.
  tab.store(:local, "course/first", saved_with_time(tab, 1500))
  expect kept_time(tab) == time
}

test "with two tabs open, a time counts only for the course that it was run on" {
  set_time_limit(240s)
  first = open_title(album: album_of(1, 1300))
  store_course(first, straight_course(:first, homeward))
  first.click(rematch_button(:first))
  dash_home(first)
  first.click("Lay a new course")
  lay_late(first)
  await_card(first)
  expect first.is_visible("You raced it in 33.30 s.")

  second = open_title()
  second.click(rematch_button(:first))
  second.press("p")
  wait(1s)
  first.click("Keep this course")
  second.press("p")
  await_card(second)
  expect standings(second) == trot_standings
    and second.is_visible("This course’s record is 9.94 s.")
  expect second.has_text(css(".keeping"), "33.30 s") and second.is_visible("Keep this course")

  second.reload()
  expect nights(second)[0] == "1. Members’ Preview 1,300 Rematch Record 33.30 s"
  second.tap(rematch_button(:first))
  expect gauges(second) == ["38 s", "64 cm", "5th of 5", "0.00 s", "33.30 s"]
}

// It's steered like the course that's being raced, but it's another one.
fn dashed_course() -> Course { straight_course(:first, homeward, id: "dashed") }

fn touch_keep(tab: BrowserTab) { tab.finger_down("Keep this course", 40.0, 20.0) }

test "a stray tap in the card's first second doesn't replace a kept course" {
  set_time_limit(240s)
  tab = open_title()
  store_course(tab, dashed_course())
  tab.click("Start night 1")
  lay_straight(tab)
  await_card(tab)
  for (held, rest) in [(0ms, 500ms), (0ms, 250ms), (750ms, 500ms)] {
    touch_keep(tab)
    wait(held)
    tab.finger_up()
    expect keeping(tab) == offer_over("9.94 s")
    wait(rest)
  }

  tab.tap("Keep this course")
  expect keeping(tab) == "This course is kept."
  tab.click("All nights")
  expect tab.texts(css(".rematch")) == ["Rematch Record 21.77 s"]
}

type Presser = finger | mouse | space | enter

// A pointer goes down where the button is, or is about to be.
fn begin_press(tab: BrowserTab, presser: Presser, button: BoundingBox) {
  has_card = tab.is_visible(css(".verdict"))
  (target, x, y) = if has_card {
    (css(".keeping button"), 40.0, 20.0)
  } else {
    (css("canvas"), button.x + 40.0, button.y + 20.0)
  }

  match presser {
    :finger => tab.finger_down(target, x, y)
    :mouse => {
      tab.point_at(target, x, y)
      tab.pointer_down()
    }
    :space | :enter => {
      if has_card { tab.focus("Keep this course") }
      tab.key_down(presser.name)
    }
  }
}

// A key repeats on the button before it's lifted.
fn end_press(tab: BrowserTab, presser: Presser) {
  match presser {
    :finger => tab.finger_up()
    :mouse => tab.pointer_up()
    :space | :enter => {
      if tab.is_visible("Keep this course") {
        tab.focus("Keep this course")
        tab.key_repeat(presser.name)
      }

      tab.key_up(presser.name)
    }
  }
}

// The card after a rematch, during which another tab has kept a different course.
fn card_with_offer() -> BrowserTab {
  tab = start_rematch()
  store_course(tab, dashed_course())
  dash_home(tab)
  tab
}

// When each press on a card begins and ends, in milliseconds from when the card appears.
const press_times: List<List<(Int, Int)>> = [
  [(0, 0), (250, 500), (990, 3000), (3000, 3000)],
  [(-250, 1000), (1000, 1250)],
]

test "however it's made, a press keeps the course just if it began after the card's first second" {
  set_time_limit(240s)
  presser = each(Presser.all)
  tab = card_with_offer()
  button = tab.bounding_box("Keep this course")
  for presses in press_times {
    var now = 0
    if presses[0].0 < 0 {
      // The countdown and the dash take 12.94 s, and the card comes a second and a half later.
      tab.click("Race it again")
      store_course(tab, dashed_course())
      tab.key_down("left")
      now = -14_500
    }

    for (begins, ends) in presses {
      wait(Duration.from_ms(begins - now))
      expect tab.is_visible(css(".verdict")) == (begins >= 0)
      if begins >= 0 {
        expect tab.is_disabled("Keep this course") == (begins < 1000)
      }

      begin_press(tab, presser, button)
      wait(Duration.from_ms(ends - begins))
      end_press(tab, presser)
      expect keeping(tab)
        == (if begins < 1000 { offer_over("9.94 s") } else { "This course is kept." })
      now = ends
    }
  }
}

test "an early press doesn't borrow a later one, and the card's other buttons never wait" {
  set_time_limit(240s)
  tab = card_with_offer()
  expect choices(tab).filter(it => tab.is_disabled(it)) == ["Keep this course"]
  tab.tap("Race it again")
  expect tab.is_visible("You’re a beetle! 3")
  dash_home(tab)

  button = tab.bounding_box("Keep this course")
  begin_press(tab, :finger, button)
  wait(1s)
  begin_press(tab, :mouse, button)
  end_press(tab, :finger)
  expect keeping(tab) == offer_over("9.94 s")
}
