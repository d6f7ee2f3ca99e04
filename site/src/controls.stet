// The keys, the mouse and the finger, boiled down to one direction.
import ./rules/vector { Vector, xy }

// A finger works like a joystick, whose middle trails this many pixels behind it.
const stick_reach = 44.0
const dead_zone = 6.0

type Pointer =
  | away
  | mouse(pixel: Vector, is_down: Bool)
  | finger(id: Int, pixel: Vector, anchor: Vector)

var held_keys = Set<Text>()
var pointer = Pointer.away

// Since the countdown's last tick, something has been pressed while nothing else was held.
var is_fresh_press = false

table direction_of(code: Str) -> Vector? {
  "ArrowLeft" or "KeyA"  => xy(-1, 0)
  "ArrowRight" or "KeyD" => xy(1, 0)
  "ArrowUp" or "KeyW"    => xy(0, -1)
  "ArrowDown" or "KeyS"  => xy(0, 1)
  else                   => none
}

pub fn is_steering_key(event: KeyEvent) -> Bool {
  direction_of(event.code) is not none and not (event.ctrl or event.meta or event.alt)
}

fn is_holding() -> Bool {
  not @held_keys.is_empty() or @pointer is :mouse(_, true) | :finger(_, _, _)
}

// Keys are followed on every screen, so that one can be held ready before play goes on.
pub fn press_key(event: KeyEvent) {
  if not is_steering_key(event) { return }
  if not is_holding() and not event.repeat { @is_fresh_press = true }
  @held_keys.add(event.code)

  // Otherwise a mouse that's lying idle would take over between key presses.
  if @pointer is :mouse(_, false) { @pointer = :away }
}

pub fn lift_key(event: KeyEvent) { @held_keys.swap_remove(event.code) }

pub fn press_pointer(event: PointerEvent) {
  if not is_holding() { @is_fresh_press = true }
  pixel = xy(event.x, event.y)
  if not event.touch {
    @pointer = :mouse(pixel, true)
  } else if @pointer is not :finger(_, _, _) {
    @pointer = :finger(event.id, pixel, pixel)
  }
}

pub fn move_pointer(event: PointerEvent) {
  pixel = xy(event.x, event.y)
  if not event.touch {
    @pointer = :mouse(pixel, @pointer is :mouse(_, true))
  } else if @pointer is :finger(id, _, anchor) and id == event.id {
    lag = min(anchor.distance_to(pixel), stick_reach)
    @pointer = :finger(id, pixel, pixel + (anchor - pixel).unit() * lag)
  } else {
    // A finger that was already down takes over if there's no other.
    press_pointer(event)
  }
}

pub fn lift_pointer(event: PointerEvent) {
  match @pointer {
    :mouse(pixel, _) => @pointer = :mouse(pixel, false)
    :finger(id, _, _) => if id == event.id { @pointer = :away }
    :away => {}
  }
}

pub fn forget_keys() { @held_keys = Set<Text>() }
pub fn forget_pointer() { @pointer = :away }

// The way that the player is steering, from their place on the screen. The stink follows a mouse
// wherever it is, but a beetle `needs_press`, since letting go is its brake.
pub fn wish(player: Vector, needs_press: Bool) -> Vector? {
  var keyed = Vector {}
  for code in @held_keys { keyed += direction_of(code) else Vector {} }
  if keyed != Vector {} { return keyed }

  pointed = match @pointer {
    :mouse(pixel, is_down) if is_down or not needs_press => pixel - player
    :finger(_, pixel, anchor) => pixel - anchor
    else => Vector {}
  }

  if pointed.length() > dead_zone { pointed } else { none }
}

// The wish for one tick of the countdown, where a dash lasts until the player lets go. They may do
// that and press again between two ticks, or point nowhere for a while without letting go.
pub fn countdown_wish(aim: Vector?, is_dash_under_way: Bool) -> Vector? {
  has_let_go = @is_fresh_press
  @is_fresh_press = false
  if has_let_go and is_dash_under_way { return none }
  if aim is none and is_holding() { Vector {} } else { aim }
}
