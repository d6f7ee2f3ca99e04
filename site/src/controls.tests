import test_tabs { BrowserTab, becomes_true, css, role, wait }
import ./playing {
  await_card, big_words, follow, gauges, large_window, lay_straight, player_place, standings,
  start_night, start_rematch,
}

with test_tabs

test "the arrow keys and WASD both steer the stink" {
  set_time_limit(120s)
  (key, way) = each(("up", -1.0), ("s", 1.0))
  tab = start_night(:first)
  wait(3s)
  tab.key_down(key)
  wait(1s)
  expect player_place(tab).y * way > 100.0
}

test "the stink follows the mouse, with no need to press" {
  set_time_limit(120s)
  tab = start_night(:first, window: large_window)
  wait(3s)
  tab.point_at(css("canvas"), 700.0, 100.0)
  wait(1s)
  expect player_place(tab).y < -100.0
}

test "a finger steers the way that it's dragged, wherever it is, and a second is ignored" {
  set_time_limit(120s)
  tab = start_night(:first, window: large_window)
  wait(3s)
  tab.finger_down(css("canvas"), 900.0, 120.0)
  tab.finger_move(css("canvas"), 900.0, 200.0)
  tab.finger_down(css("canvas"), 300.0, 300.0, finger: 2)
  tab.finger_move(css("canvas"), 300.0, 150.0, finger: 2)
  tab.finger_up(finger: 2)
  wait(1s)
  expect player_place(tab).y > 100.0
}

test "a touch that's interrupted stops steering" {
  set_time_limit(120s)
  tab = start_night(:first, window: large_window)
  tab.finger_down(css("canvas"), 900.0, 120.0)
  tab.finger_move(css("canvas"), 900.0, 200.0)
  tab.cancel_touch()
  wait(4s)
  expect player_place(tab).x > 200.0 and player_place(tab).y == 0.0
}

test "a key that's held through a restart still steers" {
  set_time_limit(120s)
  tab = start_night(:first)
  tab.key_down("up")
  tab.press("r")
  wait(4s)
  expect player_place(tab).y < -100.0
}

test "a second finger takes over when the first is lifted" {
  set_time_limit(120s)
  tab = start_night(:first, window: large_window)
  tab.finger_down(css("canvas"), 900.0, 120.0)
  tab.finger_down(css("canvas"), 300.0, 300.0, finger: 2)
  tab.finger_up()
  tab.finger_move(css("canvas"), 300.0, 150.0, finger: 2)
  wait(4s)
  expect player_place(tab).y < -100.0
}

// The keys for each way to break off and then play on.
const interruptions: List<List<Text>> = [
  ["r"],
  ["p", "escape"],
  ["p", "p"],
  ["p", "r"],
  ["p", "tab", "enter"],                  // Restart, on the pause card.
  ["p", "tab", "tab", "enter", "enter"],  // All nights, and then Start.
]

fn is_steered_up(tab: BrowserTab) -> Bool {
  wait(3s)
  expect player_place(tab).x > 20.0
  player_place(tab).y < 0.0
}

test "after any interruption a key steers just if it's down, whenever it went down or up" {
  set_time_limit(240s)
  keys = each(interruptions)
  (moment, ends_down) = (each(0..keys.size), each(true, false))
  tab = start_night(:first)
  if not ends_down { tab.key_down("up") }
  for i, key in keys {
    if i == moment {
      if ends_down { tab.key_down("up") } else { tab.key_up("up") }
    }

    tab.press(key)
  }

  expect is_steered_up(tab) == ends_down
}

test "a finger that stays down through any interruption can go on dragging" {
  set_time_limit(120s)
  tab = start_night(:first)
  tab.finger_down(css("canvas"), 50.0, 400.0)
  for key in each(interruptions) { tab.press(key) }
  tab.finger_move(css("canvas"), 50.0, 250.0)
  expect is_steered_up(tab)
}

test "leaving the tab lets go of every key, since the page won't hear it lifted" {
  set_time_limit(120s)
  tab = start_night(:first)
  tab.key_down("up")
  tab.hide()
  tab.show()
  tab.press("enter")
  expect not is_steered_up(tab)
}

test "a dash by keys ends when they're all let go, however briefly, and not when they cancel out" {
  set_time_limit(120s)
  (steps, words) = each(
    ("+right 2500 +left 250 -right 250", "Scuttle!"),
    ("2750 +left +right 250", "Scuttle!"),
    ("+up 2750 -up +left 250", "Flying start!"),
    ("+left 2750 p -left 1000 +left p 250", "Flying start!"),
    ("2750 p +left 1000 p 250", "Flying start!"),
    ("2500 +left 250 r 3000", "Scuttle!"),
  )

  tab = start_rematch()
  follow(tab, steps)
  expect big_words(tab) == words
}

test "a key that repeats after the tab was left is still the same dash" {
  set_time_limit(120s)
  tab = start_rematch()
  follow(tab, "+left 2750")
  tab.hide()
  tab.show()
  tab.key_repeat("left")
  follow(tab, "p 250")
  expect big_words(tab) == "Scuttle!"
}

test "a mouse's dash begins when its button is pressed" {
  set_time_limit(120s)
  (is_down_early, is_pressed_late) = (each(false, true), each(false, true))
  tab = start_rematch()
  tab.point_at(css("canvas"), 50.0, 280.0)
  if is_down_early { tab.pointer_down() }
  wait(2500ms)
  if is_pressed_late {
    if is_down_early { tab.pointer_up() }
    tab.pointer_down()
  }

  wait(500ms)
  expect big_words(tab) == (if is_pressed_late { "Flying start!" } else { "Scuttle!" })
}

test "a finger's dash begins when it's first dragged, and goes on through its stick's middle" {
  set_time_limit(120s)
  (early_x, words) = each((300.0, "Flying start!"), (330.0, "Scuttle!"))
  tab = start_rematch()
  tab.finger_down(css("canvas"), 300.0, 300.0)
  tab.finger_move(css("canvas"), early_x, 300.0)
  wait(2500ms)
  tab.finger_move(css("canvas"), 300.0, 300.0)
  wait(250ms)
  tab.finger_move(css("canvas"), 200.0, 300.0)
  wait(250ms)
  expect big_words(tab) == words
}

test "at 60 frames a second, half a second early counts, and a frame more doesn't" {
  set_time_limit(120s)
  (steps, words) = each(("250 +left 500", "Flying start!"), ("230 +left 520", "Scuttle!"))
  tab = start_rematch()
  wait(2250ms)
  tab.set_frame_rate(60)
  follow(tab, steps)
  expect big_words(tab) == words
}

// What a hand does on the canvas. The beetle is between `left` and `right`.
type Gesture =
  | drag(finger: Int)
  | drag_on(finger: Int)
  | lift(finger: Int)
  | tap
  | point(x: F64)
  | press
  | release

const left = 20.0
const right = 690.0

fn make(tab: BrowserTab, gesture: Gesture) {
  match gesture {
    :drag(finger) => {
      tab.finger_down(css("canvas"), 300.0, 300.0 + 30.0 * F64(finger), finger: finger)
      tab.finger_move(css("canvas"), 200.0, 300.0 + 30.0 * F64(finger), finger: finger)
    }
    :drag_on(finger) =>
      tab.finger_move(css("canvas"), 100.0, 300.0 + 30.0 * F64(finger), finger: finger)
    :lift(finger) => tab.finger_up(finger: finger)
    :tap => tab.tap(css("canvas"))
    :point(x) => tab.point_at(css("canvas"), x, 276.0)
    :press => tab.pointer_down()
    :release => tab.pointer_up()
  }
}

// Makes each gesture that many milliseconds into a rematch of the straight course. Returns the big
// words at the start, and the player's line in the standings.
fn race_with(gestures: [(Int, Gesture)]) -> (Text, Text) {
  tab = start_rematch()
  var words = ""
  for now in 0..5000 by 250 {
    if now == 3000 { words = big_words(tab) }
    for (time, gesture) in gestures {
      if time == now { make(tab, gesture) }
    }

    wait(250ms)
  }

  await_card(tab)
  (words, standings(tab).filter(it => it.starts_with("You ")).join(""))
}

test "changing fingers is the same dash" {
  set_time_limit(240s)
  change = each<List<(Int, Gesture)>>(
    [(2250, :drag(2)), (2750, :lift(1))],
    [(2250, :drag(2)), (2750, :lift(1)), (2750, :drag_on(2))],
    [(3500, :drag(2)), (4000, :lift(1))],
  )

  expect race_with([(0, Gesture.drag(1))] + change) == ("Scuttle!", "You 9.94 s")
}

test "a finger that's dragged after the last was lifted is a new dash" {
  set_time_limit(120s)
  expect race_with([(0, :drag(1)), (2500, :lift(1)), (2750, :drag(2))])
    == ("Flying start!", "You 9.75 s")
}

test "the mouse and a finger don't cancel each other's dash" {
  set_time_limit(240s)
  gestures = each<List<(Int, Gesture)>>(
    [(0, :drag(1)), (4000, :point(right))],
    [(0, :drag(1)), (4000, :point(right)), (4000, :press), (4500, :release)],
    [(0, :drag(1)), (2750, :point(right)), (2750, :drag_on(1))],
    [(0, :point(left)), (0, :press), (4000, :tap)],
  )

  expect race_with(gestures) == ("Scuttle!", "You 9.94 s")
}

test "wherever a finger is lifted, it doesn't block the next press" {
  set_time_limit(240s)
  (goes_down_on, is_lifted_in_pause) = (each("canvas", "dialog h2"), each(false, true))
  tab = start_rematch()
  if goes_down_on != "canvas" { tab.press("p") }
  tab.finger_down(css(goes_down_on), 10.0, 10.0)
  if goes_down_on == "canvas" { tab.press("p") }
  tab.press("p")
  tab.finger_move(css("canvas"), 600.0, 34.0)
  if is_lifted_in_pause {
    tab.press("p")
    tab.finger_move(css("dialog"), -20.0, 50.0)
    tab.finger_move(css("dialog"), 50.0, 50.0)
    tab.finger_up()
    tab.press("p")
  } else {
    tab.finger_move("Mute", 20.0, 20.0)
    tab.finger_up()
  }

  wait(2750ms)
  make(tab, :point(left))
  make(tab, :press)
  wait(250ms)
  expect big_words(tab) == "Flying start!"
}

test "after a tap, the mouse button is still heard to lift over a button" {
  set_time_limit(120s)
  tab = start_rematch()
  for gesture in [Gesture.point(left), :press, :tap] { make(tab, gesture) }
  tab.point_at(css("canvas"), 666.0, 34.0)
  tab.pointer_up()
  wait(2750ms)
  make(tab, :drag(1))
  wait(250ms)
  expect big_words(tab) == "Flying start!"
}

// Whether the stink is going up the screen, once it has had time to turn.
fn is_going_up(tab: BrowserTab) -> Bool {
  wait(750ms)
  before = player_place(tab).y
  wait(250ms)
  player_place(tab).y < before - 10.0
}

test "on the way out, keys come first, and then the oldest press" {
  set_time_limit(120s)
  tab = start_night(:first)
  wait(3s)
  tab.finger_down(css("canvas"), 300.0, 300.0)
  tab.finger_move(css("canvas"), 400.0, 400.0)
  tab.point_at(css("canvas"), 600.0, 90.0)
  tab.pointer_down()
  expect not is_going_up(tab)
  tab.key_down("up")
  expect is_going_up(tab)
  tab.key_up("up")
  expect not is_going_up(tab)
  tab.finger_up()
  expect is_going_up(tab)
}

// How far the player gets toward the flower in a second.
fn pace(tab: BrowserTab) -> F64 {
  before = player_place(tab).x
  wait(1s)
  before - player_place(tab).x
}

test "a beetle dashes only while the button is down, and trots home by itself" {
  set_time_limit(180s)
  tab = start_night(:first)
  lay_straight(tab)
  tab.point_at(css("canvas"), 20.0, 280.0)
  wait(1s)
  expect pace(tab).is_near(180.0, 3.0)
  tab.pointer_down()
  expect pace(tab) > 280.0

  // A tap on a key doesn't let go of the button.
  tab.press("left")
  wait(1s)
  expect pace(tab) > 280.0
  tab.point_at(css("canvas"), 690.0, 280.0)
  expect becomes_true(3s, () => tab.has_text(role(:status), "Over the edge!"))
  tab.pointer_up()
  await_card(tab)

  // One more press on the road, beside the card, doesn't throw the score away.
  tab.pointer_down()
  tab.pointer_up()
  expect tab.is_visible("Home at last.") and gauges(tab)[2] == "5th of 5"
}
