import test_tabs { BoundingBox, BrowserTab, css, wait }
import ../playing {
  await_card, choices, dash_home, keeping, lay_straight, open_title, start_rematch, store_course,
}
import ../rules/course { Course }
import ../rules/players { homeward, straight_course }

with test_tabs

const offer = "Keeping this one replaces night 1’s course, and its record of 9.94 s."

// It's steered like the course that's being raced, but it's another one.
fn dashed_course() -> Course { straight_course(:first, homeward, id: "dashed") }

fn touch_keep(tab: BrowserTab) { tab.finger_down("Keep this course", 40.0, 20.0) }

test "a stray tap in the card's first second doesn't replace a kept course" {
  set_time_limit(240s)
  tab = open_title()
  store_course(tab, dashed_course())
  tab.click("Start night 1")
  lay_straight(tab)
  await_card(tab)
  for (held, rest) in [(0ms, 500ms), (0ms, 250ms), (750ms, 500ms)] {
    touch_keep(tab)
    wait(held)
    tab.finger_up()
    expect keeping(tab) == offer
    wait(rest)
  }

  tab.tap("Keep this course")
  expect keeping(tab) == "This course is kept."
  tab.click("All nights")
  expect tab.texts(css(".rematch")) == ["Rematch Record 21.77 s"]
}

type Presser = finger | mouse | space | enter

// A pointer goes down where the button is, or is about to be.
fn begin_press(tab: BrowserTab, presser: Presser, button: BoundingBox) {
  has_card = tab.is_visible(css(".verdict"))
  (target, x, y) = if has_card {
    (css(".keeping button"), 40.0, 20.0)
  } else {
    (css("canvas"), button.x + 40.0, button.y + 20.0)
  }

  match presser {
    :finger => tab.finger_down(target, x, y)
    :mouse => {
      tab.point_at(target, x, y)
      tab.pointer_down()
    }
    :space | :enter => {
      if has_card { tab.focus("Keep this course") }
      tab.key_down(presser.name)
    }
  }
}

// A key repeats on the button before it's lifted.
fn end_press(tab: BrowserTab, presser: Presser) {
  match presser {
    :finger => tab.finger_up()
    :mouse => tab.pointer_up()
    :space | :enter => {
      if tab.is_visible("Keep this course") {
        tab.focus("Keep this course")
        tab.key_repeat(presser.name)
      }

      tab.key_up(presser.name)
    }
  }
}

// The card after a rematch, during which another tab has kept a different course.
fn card_with_offer() -> BrowserTab {
  tab = start_rematch()
  store_course(tab, dashed_course())
  dash_home(tab)
  tab
}

// When each press on a card begins and ends, in milliseconds from when the card appears.
const press_times: List<List<(Int, Int)>> = [
  [(0, 0), (250, 500), (990, 3000), (3000, 3000)],
  [(-250, 1000), (1000, 1250)],
]

test "however it's made, a press keeps the course just if it began after the card's first second" {
  set_time_limit(240s)
  presser = each(Presser.all)
  tab = card_with_offer()
  button = tab.bounding_box("Keep this course")
  for presses in press_times {
    var now = 0
    if presses[0].0 < 0 {
      // The countdown and the dash take 12.94 s, and the card comes a second and a half later.
      tab.click("Race it again")
      store_course(tab, dashed_course())
      tab.key_down("left")
      now = -14_500
    }

    for (begins, ends) in presses {
      wait(Duration.from_ms(begins - now))
      expect tab.is_visible(css(".verdict")) == (begins >= 0)
      if begins >= 0 {
        expect tab.is_disabled("Keep this course") == (begins < 1000)
      }

      begin_press(tab, presser, button)
      wait(Duration.from_ms(ends - begins))
      end_press(tab, presser)
      expect keeping(tab) == (if begins < 1000 { offer } else { "This course is kept." })
      now = ends
    }
  }
}

test "an early press doesn't borrow a later one, and the card's other buttons never wait" {
  set_time_limit(240s)
  tab = card_with_offer()
  expect choices(tab).filter(it => tab.is_disabled(it)) == ["Keep this course"]
  tab.tap("Race it again")
  expect tab.is_visible("You’re a beetle! 3")
  dash_home(tab)

  button = tab.bounding_box("Keep this course")
  begin_press(tab, :finger, button)
  wait(1s)
  begin_press(tab, :mouse, button)
  end_press(tab, :finger)
  expect keeping(tab) == offer
}
