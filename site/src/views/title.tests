import test_tabs { BrowserTab, css, open_blank_tab, wait }
import ../playing {
  album_of, await_card, dash_home, gauges, ghost_place, is_inside, lay_late, lay_straight,
  open_title, score, standings, store_course, straight_trot, trot_standings,
}
import ../rules/course { Course }
import ../rules/night { Night }
import ../rules/packing { pack }
import ../rules/players { dithering, entered, homeward, laid, raced, roundabout, straight_course }

with test_tabs

fn rematch(night: Night) -> Text { css("nav > :nth-child({night.number()}) .rematch") }
fn nights(tab: BrowserTab) -> List<Text> { tab.texts(css("nav > div")) }

test "after a reload, a kept course has its record, its ghost and the same race" {
  set_time_limit(240s)
  tab = straight_trot(:first)
  tab.click("Race it again")
  dash_home(tab)
  tab.reload()
  expect nights(tab)[..2]
    == ["1. Members’ Preview 1,300 Rematch Record 9.94 s", "2. Word Gets Round"]
  for key in ["tab", "tab", "enter"] { tab.press(key) }
  wait(6s)
  tab.press("r")
  expect tab.is_visible("You’re a beetle! 3") and gauges(tab)[0] == "37 s"
  wait(12750ms)
  expect ghost_place(tab).x > 50.0
  wait(250ms)
  expect ghost_place(tab).x == 0.0
  await_card(tab)
  expect gauges(tab)[2] == "5th of 5" and standings(tab) == trot_standings
}

test "with two tabs open, a time counts only for the course that it was run on" {
  set_time_limit(240s)
  first = open_title(album: album_of(1, 1300))
  store_course(first, straight_course(:first, homeward))
  first.click(rematch(:first))
  dash_home(first)
  first.click("Lay a new course")
  lay_late(first)
  await_card(first)
  expect first.is_visible("You raced it in 33.30 s.")

  second = open_title()
  second.click(rematch(:first))
  second.press("p")
  wait(1s)
  first.click("Keep this course")
  second.press("p")
  await_card(second)
  expect standings(second) == trot_standings
    and second.is_visible("This course’s record is 9.94 s.")
  expect second.has_text(css(".keeping"), "33.30 s") and second.is_visible("Keep this course")

  second.reload()
  expect nights(second)[0] == "1. Members’ Preview 1,300 Rematch Record 33.30 s"
  second.tap(rematch(:first))
  expect gauges(second) == ["38 s", "64 cm", "5th of 5", "0.00 s", "33.30 s"]
}

test "old bests carry over, and the fans and the gardener give the same race after a reload" {
  set_time_limit(300s)
  tab = open_title(album: album_of(5, 1000))
  expect nights(tab)[..5] == Night.all[..5].map(it => "{it.number()}. {it.title} 1,000")
  tab.click("Start night 6")
  lay_straight(tab)
  dash_home(tab)
  expect tab.is_visible("You raced it in 23.50 s.") and gauges(tab)[2] == "1st of 5"
  expect score(tab) == "3,960"
  tab.reload()
  tab.click(rematch(:sixth))
  dash_home(tab)
  expect standings(tab) == [
    "You 23.50 s",
    "Sexton 2 m behind",
    "Mortimer 5 m behind",
    "Rancida 11 m behind",
    "Old Giblet 16 m behind",
  ]
}

fn check_title_fits(tab: BrowserTab) {
  window = tab.bounding_box(css("main"))
  parts = tab.bounding_boxes(css(".title :is(h1, p, button)"))
  for i, part in parts {
    expect is_inside(part, window) and not parts[..i].any(other => other.overlaps(part))
  }

  rosettes = tab.bounding_boxes(css(".rosette svg"))
  buttons = tab.bounding_boxes(css(".night"))
  expect rosettes.size == 18
  for i, rosette in rosettes {
    expect rosette.y == rosettes[i / 3 * 3].y and is_inside(rosette, buttons[i / 3])
  }

  rematches = tab.bounding_boxes(css(".rematch"))
  for i, record in tab.bounding_boxes(css(".rematch small")) {
    expect is_inside(record, rematches[i])
  }
}

test "six of the longest courses are kept and fit a phone, and a spoiled one harms nothing" {
  set_time_limit(400s)
  tab = open_title(album: album_of(6, 10_480))
  var shown = List<Text>(), letters = 0
  for night in Night.all {
    course = entered(laid(night, roundabout), dithering).course
    time = course.time() else panic("it didn't get home")
    expect course.way_out.size > night.seconds * 108 and time > night.seconds * 80
    letters += pack(course).size
    store_course(tab, course)
    shown.push("{night.number()}. {night.title} 10,480 Rematch Record {race_time(time)}")
  }

  // A browser has room for five million.
  expect 2_000_000 < letters < 3_500_000
  tab.reload()
  for (width, height) in [(360, 700), (667, 375), (640, 360), (1280, 800)] {
    tab.resize(width, height)
    expect nights(tab) == shown
    check_title_fits(tab)
  }

  shown[2] = "3. Some Fresh Air 10,480"
  text = tab.stored(:local, "course/third") else panic("it has gone")
  for spoiled in ["\{oops", text[..4000] + "AAAAAAAA" + text[4008..]] {
    tab.store(:local, "course/third", spoiled)
    tab.reload()
    expect nights(tab) == shown
  }
}

test "a course that outlasts the album can be raced, but opens no night" {
  set_time_limit(240s)
  tab = open_title()
  store_course(tab, straight_course(:second, homeward))
  tab.click(rematch(:second))
  dash_home(tab)
  expect tab.is_disabled("Lay a new course") and tab.stored(:local, "album") is none
}

test "a course that doesn't lead to the beetles counts as none" {
  set_time_limit(120s)
  tab = open_title()
  store_course(tab, Course { ..straight_course(:first, homeward), way_out: [] })
  tab.click(rematch(:first))
  expect nights(tab)[0] == "1. Members’ Preview"
}

test "only the first night is open to a newcomer, or if the saved album is damaged" {
  set_time_limit(120s)
  tab = open_blank_tab()
  tab.store(:local, "album", each<Str?>(none, "\{oops"))
  tab.visit("/")
  expect tab.texts(css(".night:enabled")) == ["1. Members’ Preview"]
  tab.press("enter")
  expect tab.is_visible("Night 1: Members’ Preview")
}

test "a newcomer's title screen fits a phone" {
  set_time_limit(120s)
  tab = open_title(window: (360, 700))
  expect not tab.overflows_horizontally(css(".title"))
}
