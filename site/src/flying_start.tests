// The flying start on the page, and what counts as one dash. The rule is tested in
// rules/game.tests.
import test_tabs { BrowserTab, css, wait }
import ./playing {
  await_card, big_words, follow, gauges, ghost_place, lay_straight, open_title, score, standings,
  start_night, start_rematch, trot_standings,
}
import ./rules/players { well_timed_old_course }

with test_tabs

// From the countdown's beginning, presses left this long before the start, and holds it to the end.
// Returns the big words at the start.
fn race_with_lead(tab: BrowserTab, lead: Duration) -> Text {
  wait(3s - lead)
  tab.key_down("left")
  wait(lead)
  words = big_words(tab)
  wait(750ms)
  expect big_words(tab) == words
  wait(250ms)
  expect big_words(tab) == ""
  await_card(tab)
  tab.key_up("left")
  words
}

test "a flying start sets a record, which its ghost repeats after a reload" {
  set_time_limit(240s)
  tab = start_night(:first)
  lay_straight(tab, until_number: 3)
  expect race_with_lead(tab, 3s) == "Scuttle!" and tab.is_visible("You raced it in 9.94 s.")
  expect tab.texts(css(".tally dt"))[2] == "1st beetle home"
  expect score(tab) == "2,940"

  tab.click("Race it again")
  expect race_with_lead(tab, 250ms) == "Flying start!"
  expect tab.is_visible("New record!") and standings(tab)[0] == "You 9.75 s"

  tab.reload()
  tab.set_frame_rate(4)
  tab.click(css(".rematch"))
  wait(3s)
  expect big_words(tab) == "Scuttle!"
  wait(9500ms)
  expect ghost_place(tab).x > 50.0
  wait(250ms)
  expect gauges(tab)[3..] == ["9.75 s", "9.75 s"] and ghost_place(tab).x == 0.0
  await_card(tab)
  expect standings(tab) == trot_standings

  for (lead, words, time) in [
    (500ms, "Flying start!", "9.75"),
    (750ms, "Scuttle!", "9.94"),
    (0ms, "Scuttle!", "9.94"),
  ] {
    tab.click("Race it again")
    expect race_with_lead(tab, lead) == words and standings(tab)[0] == "You {time} s"
    expect not tab.is_visible("New record!")
  }
}

test "on a course from before flying starts, a late dash flies and beats the old record" {
  set_time_limit(120s)
  tab = open_title()
  tab.store(:local, "course/first", well_timed_old_course)
  expect tab.texts(css(".rematch")) == ["Rematch Record 9.94 s"]
  tab.click(css(".rematch"))
  expect race_with_lead(tab, 250ms) == "Flying start!" and tab.is_visible("New record!")
  tab.reload()
  expect tab.texts(css(".rematch")) == ["Rematch Record 9.75 s"]
}

test "a night's own race can have a flying start" {
  set_time_limit(240s)
  (lead, words, time, points) =
    each((250ms, "Flying start!", "11.80", "3,140"), (3s, "Scuttle!", "12.01", "3,120"))

  tab = start_night(:second)
  lay_straight(tab, until_number: 3)
  expect race_with_lead(tab, lead) == words and tab.is_visible("You raced it in {time} s.")
  expect tab.texts(css(".tally dt"))[2] == "1st beetle home"
  expect score(tab) == points
}

test "only the dash that's under way at the start counts, and a pause doesn't end it" {
  set_time_limit(240s)
  (steps, words, time) = each(
    ("+left 2000 -left 750 +left 250", "Flying start!", "9.75"),
    ("+up 2750 +left -up 250", "Scuttle!", "9.94"),
    ("2500 +left 250 -left 250", "Scuttle!", "21.77"),
    ("2750 +left 500 -left", "Flying start!", "21.29"),
    ("2500 +left 250 p 5000 p 250", "Flying start!", "9.75"),
    ("+left 2750 p 5000 p 250", "Scuttle!", "9.94"),
  )

  tab = start_rematch()
  follow(tab, steps)
  expect big_words(tab) == words
  await_card(tab)
  expect standings(tab).has("You {time} s")
}

test "a dash by keys ends when they're all let go, however briefly, and not when they cancel out" {
  set_time_limit(120s)
  (steps, words) = each(
    ("+right 2500 +left 250 -right 250", "Scuttle!"),
    ("2750 +left +right 250", "Scuttle!"),
    ("+up 2750 -up +left 250", "Flying start!"),
    ("+left 2750 p -left 1000 +left p 250", "Flying start!"),
    ("2750 p +left 1000 p 250", "Flying start!"),
    ("2500 +left 250 r 3000", "Scuttle!"),
  )

  tab = start_rematch()
  follow(tab, steps)
  expect big_words(tab) == words
}

test "a key that repeats after the tab was left is still the same dash" {
  set_time_limit(120s)
  tab = start_rematch()
  follow(tab, "+left 2750")
  tab.hide()
  tab.show()
  tab.key_repeat("left")
  follow(tab, "p 250")
  expect big_words(tab) == "Scuttle!"
}

test "a mouse's dash begins when its button is pressed" {
  set_time_limit(120s)
  (is_down_early, is_pressed_late) = (each(false, true), each(false, true))
  tab = start_rematch()
  tab.point_at(css("canvas"), 50.0, 280.0)
  if is_down_early { tab.pointer_down() }
  wait(2500ms)
  if is_pressed_late {
    if is_down_early { tab.pointer_up() }
    tab.pointer_down()
  }

  wait(500ms)
  expect big_words(tab) == (if is_pressed_late { "Flying start!" } else { "Scuttle!" })
}

test "a finger's dash begins when it's first dragged, and goes on through its stick's middle" {
  set_time_limit(120s)
  (early_x, words) = each((300.0, "Flying start!"), (330.0, "Scuttle!"))
  tab = start_rematch()
  tab.finger_down(css("canvas"), 300.0, 300.0)
  tab.finger_move(css("canvas"), early_x, 300.0)
  wait(2500ms)
  tab.finger_move(css("canvas"), 300.0, 300.0)
  wait(250ms)
  tab.finger_move(css("canvas"), 200.0, 300.0)
  wait(250ms)
  expect big_words(tab) == words
}

test "at 60 frames a second, half a second early counts, and a frame more doesn't" {
  set_time_limit(120s)
  (steps, words) = each(("250 +left 500", "Flying start!"), ("230 +left 520", "Scuttle!"))
  tab = start_rematch()
  wait(2250ms)
  tab.set_frame_rate(60)
  follow(tab, steps)
  expect big_words(tab) == words
}

// What a hand does on the canvas. The beetle is between `left` and `right`.
type Gesture =
  | rest(finger: Int)
  | drag(finger: Int)
  | drag_on(finger: Int)
  | lift(finger: Int)
  | tap
  | point(x: F64)
  | press
  | release

const left = 20.0
const right = 690.0

fn make(tab: BrowserTab, gesture: Gesture) {
  match gesture {
    :rest(finger) => tab.finger_down(css("canvas"), 600.0, 150.0, finger: finger)
    :drag(finger) => {
      tab.finger_down(css("canvas"), 300.0, 300.0 + 30.0 * F64(finger), finger: finger)
      tab.finger_move(css("canvas"), 200.0, 300.0 + 30.0 * F64(finger), finger: finger)
    }
    :drag_on(finger) =>
      tab.finger_move(css("canvas"), 100.0, 300.0 + 30.0 * F64(finger), finger: finger)
    :lift(finger) => tab.finger_up(finger: finger)
    :tap => tab.tap(css("canvas"))
    :point(x) => tab.point_at(css("canvas"), x, 276.0)
    :press => tab.pointer_down()
    :release => tab.pointer_up()
  }
}

// Makes each gesture that many milliseconds into a rematch of the straight course. Returns the big
// words at the start, and the player's line in the standings.
fn race_with(gestures: [(Int, Gesture)]) -> (Text, Text) {
  tab = start_rematch()
  var words = ""
  for now in 0..5000 by 250 {
    if now == 3000 { words = big_words(tab) }
    for (time, gesture) in gestures {
      if time == now { make(tab, gesture) }
    }

    wait(250ms)
  }

  await_card(tab)
  (words, standings(tab).filter(it => it.starts_with("You ")).join(""))
}

test "changing fingers is the same dash" {
  set_time_limit(240s)
  change = each<List<(Int, Gesture)>>(
    [(2250, :drag(2)), (2750, :lift(1))],
    [(2250, :drag(2)), (2750, :lift(1)), (2750, :drag_on(2))],
    [(3500, :drag(2)), (4000, :lift(1))],
  )

  expect race_with([(0, Gesture.drag(1))] + change) == ("Scuttle!", "You 9.94 s")
}

test "a finger that's dragged after the last was lifted is a new dash" {
  set_time_limit(120s)
  expect race_with([(0, :drag(1)), (2500, :lift(1)), (2750, :drag(2))])
    == ("Flying start!", "You 9.75 s")
}

test "a resting finger blocks a later drag, whose dash begins when that finger is lifted" {
  set_time_limit(120s)
  resting = [(0, Gesture.rest(1)), (1000, :drag(2))]
  expect race_with(resting) == ("Scuttle!", "You 21.77 s")
  expect race_with(resting + [(2750, Gesture.lift(1))]) == ("Flying start!", "You 9.75 s")
}

test "a pause or a restart lets go of a mouse button that's still down" {
  set_time_limit(240s)
  (steps, words, time) = each(
    ("500", "Flying start!", "9.75"),
    ("250 p p 250", "Scuttle!", "21.77"),
    ("250 r 3000", "Scuttle!", "21.77"),
  )

  tab = start_rematch()
  wait(2500ms)
  make(tab, :point(left))
  make(tab, :press)
  follow(tab, steps)
  expect big_words(tab) == words
  await_card(tab)
  expect standings(tab).has("You {time} s")
}

test "the mouse and a finger don't cancel each other's dash" {
  set_time_limit(240s)
  gestures = each<List<(Int, Gesture)>>(
    [(0, :drag(1)), (4000, :point(right))],
    [(0, :drag(1)), (4000, :point(right)), (4000, :press), (4500, :release)],
    [(0, :drag(1)), (2750, :point(right)), (2750, :drag_on(1))],
    [(0, :point(left)), (0, :press), (4000, :tap)],
  )

  expect race_with(gestures) == ("Scuttle!", "You 9.94 s")
}

test "wherever a finger is lifted, it doesn't block the next press" {
  set_time_limit(240s)
  (goes_down_on, is_lifted_in_pause) = (each("canvas", "dialog h2"), each(false, true))
  tab = start_rematch()
  if goes_down_on != "canvas" { tab.press("p") }
  tab.finger_down(css(goes_down_on), 10.0, 10.0)
  if goes_down_on == "canvas" { tab.press("p") }
  tab.press("p")
  tab.finger_move(css("canvas"), 600.0, 34.0)
  if is_lifted_in_pause {
    tab.press("p")
    tab.finger_move(css("dialog"), -20.0, 50.0)
    tab.finger_move(css("dialog"), 50.0, 50.0)
    tab.finger_up()
    tab.press("p")
  } else {
    tab.finger_move("Mute", 20.0, 20.0)
    tab.finger_up()
  }

  wait(2750ms)
  make(tab, :point(left))
  make(tab, :press)
  wait(250ms)
  expect big_words(tab) == "Flying start!"
}

test "after a tap, the mouse button is still heard to lift over a button" {
  set_time_limit(120s)
  tab = start_rematch()
  for gesture in [Gesture.point(left), :press, :tap] { make(tab, gesture) }
  tab.point_at(css("canvas"), 666.0, 34.0)
  tab.pointer_up()
  wait(2750ms)
  make(tab, :drag(1))
  wait(250ms)
  expect big_words(tab) == "Flying start!"
}
