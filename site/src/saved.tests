// The album and Mute. Courses are in kept_courses.tests.
import test_tabs { css, open_tab, role }
import ./playing {
  album_of, await_card, check_card_fits, dash_home, lay_straight, score, start_night, straight_trot,
}
import ./rules/night { Night }

with test_tabs

test "a later night's result is kept under that night, and opens just the next" {
  set_time_limit(400s)
  night = each(Night.second, :third, :fourth, :fifth, :sixth)
  tab = straight_trot(night)
  points = score(tab)
  expect tab.texts(css(".prizes li"))
    == ["Get home", "Come first (missed)", "Floor {night.quota} (missed)"]
  expect tab.is_visible("Next night") == (night != :sixth)
  check_card_fits(tab)
  tab.click("Try again")
  expect tab.is_visible("Night {night.number()}: {night.title}")
  tab.reload()

  var open = Night.all[..Int(night)].map(it => "{it.number()}. {it.title} 1,000")
  open.push("{night.number()}. {night.title} {points}")
  if night.next() is some(next) { open.push("{next.number()}. {next.title}") }
  expect tab.texts(css(".night:enabled")) == open
}

test "a worse result doesn't spoil the bests that another tab has saved meanwhile" {
  set_time_limit(180s)
  tab = start_night(:second)
  tab.store(:local, "album", album_of(3, 9000, has_all_rosettes: true), is_heard: false)
  lay_straight(tab)
  await_card(tab)
  expect tab.texts(css(".tally div")).last() == "Score best 9,000 {score(tab)}"
  expect tab.texts(css(".prizes li")) == ["Get home", "Come first (missed)", "Floor 15 (missed)"]
  tab.reload()
  expect tab.texts(css(".night:enabled")) == [
    "1. Members’ Preview 9,000",
    "2. Word Gets Round 9,000",
    "3. Some Fresh Air 9,000",
    "4. Mr Mulch Has a Cold",
  ]
  expect tab.count(role(:img, "3 of 3 rosettes")) == 3
}

test "if the bests are cleared during a night, its card still leads on, but only until a reload" {
  set_time_limit(180s)
  tab = start_night(:third)
  tab.store(:local, "album", none)
  lay_straight(tab)
  dash_home(tab)
  tab.click("Next night")
  expect tab.is_visible("Night 4: Mr Mulch Has a Cold")
  tab.reload()
  expect tab.texts(css(".night:enabled")) == ["1. Members’ Preview"]
  expect tab.count(css("nav > :nth-child(3) .rematch:enabled")) == 1
}

test "muting lasts until the next visit" {
  set_time_limit(120s)
  tab = open_tab("/")
  tab.click("Mute")
  tab.reload()
  expect tab.attribute("Mute", "aria-pressed") == "true"
}
