// The keys, the mouse and the fingers, boiled down to one direction.
import ./pointers { Device, Pointers }
import ./rules/vector { Vector, xy }

const dead_zone = 6.0

var held_keys = Set<Text>()
var pointing = Pointers()

// Since the countdown's last tick, something has been pressed while nothing else was held.
var is_fresh_press = false

table direction_of(code: Str) -> Vector? {
  "ArrowLeft" or "KeyA"  => xy(-1, 0)
  "ArrowRight" or "KeyD" => xy(1, 0)
  "ArrowUp" or "KeyW"    => xy(0, -1)
  "ArrowDown" or "KeyS"  => xy(0, 1)
  else                   => none
}

pub fn is_steering_key(event: KeyEvent) -> Bool {
  direction_of(event.code) is not none and not (event.ctrl or event.meta or event.alt)
}

fn is_holding() -> Bool { not @held_keys.is_empty() or @pointing.is_any_down() }

// Keys are followed on every screen, so that one can be held ready before play goes on.
pub fn press_key(event: KeyEvent) {
  if not is_steering_key(event) { return }
  if not is_holding() and not event.repeat { @is_fresh_press = true }
  @held_keys.add(event.code)

  // Otherwise a mouse that's lying idle would take over between key presses.
  @pointing.forget_idle_mouse()
}

pub fn lift_key(event: KeyEvent) { @held_keys.swap_remove(event.code) }

fn device_of(event: PointerEvent) -> Device {
  if event.touch { :finger } else { :mouse }
}

pub fn press_pointer(event: PointerEvent) {
  if not is_holding() { @is_fresh_press = true }
  @pointing.press(event.id, device_of(event), xy(event.x, event.y))
}

pub fn move_pointer(event: PointerEvent) {
  was_holding = is_holding()
  @pointing.move(event.id, device_of(event), xy(event.x, event.y))
  if is_holding() and not was_holding { @is_fresh_press = true }
}

pub fn lift_pointer(event: PointerEvent) { @pointing.lift(event.id) }

pub fn forget_keys() { @held_keys = Set<Text>() }
pub fn forget_pointers() { @pointing = Pointers() }

// The way that the player is steering, from their place on the screen. The stink follows a mouse
// wherever it is, but a beetle `needs_press`, since letting go is its brake.
pub fn wish(player: Vector, needs_press: Bool) -> Vector? {
  var keyed = Vector {}
  for code in @held_keys { keyed += direction_of(code) else Vector {} }
  if keyed != Vector {} { return keyed }

  pointed = @pointing.aim(player, needs_press)
  if pointed.length() > dead_zone { pointed } else { none }
}

// The wish for one tick of the countdown, where a dash lasts until the player lets go. They may do
// that and press again between two ticks, or point nowhere for a while without letting go.
pub fn countdown_wish(aim: Vector?, is_dash_under_way: Bool) -> Vector? {
  has_let_go = @is_fresh_press
  @is_fresh_press = false
  if has_let_go and is_dash_under_way { return none }
  if aim is none and is_holding() { Vector {} } else { aim }
}
