// The keys, the mouse and the fingers, boiled down to one wish for each tick.
import ./pointers { Device, Pointers }
import ./rules/game { Game }
import ./rules/vector { Vector, xy }
import ./rules/wish { Wish, pointing_nowhere }

const dead_zone = 6.0

var held_keys = Set<Text>()
var pointing = Pointers()

// Since the countdown's last tick, something has been pressed while nothing else was held.
var is_fresh_press = false

table direction_of(code: Str) -> Vector? {
  "ArrowLeft" or "KeyA"  => xy(-1, 0)
  "ArrowRight" or "KeyD" => xy(1, 0)
  "ArrowUp" or "KeyW"    => xy(0, -1)
  "ArrowDown" or "KeyS"  => xy(0, 1)
  else                   => none
}

pub fn is_steering_key(event: KeyEvent) -> Bool {
  direction_of(event.code) is not none and not (event.ctrl or event.meta or event.alt)
}

fn is_holding() -> Bool { not @held_keys.is_empty() or @pointing.is_any_down() }

// Whatever may be a press is made through this, which notices if nothing was held before it.
fn watch_for_fresh_press(change: fn()) {
  was_holding = is_holding()
  change()
  if is_holding() and not was_holding { @is_fresh_press = true }
}

// Keys are followed on every screen, so that one can be held ready before play goes on.
pub fn press_key(event: KeyEvent) {
  if not is_steering_key(event) { return }
  if event.repeat {
    // It has been down all along, even if it was forgotten when the tab was left.
    @held_keys.add(event.code)
  } else {
    watch_for_fresh_press(() => { @held_keys.add(event.code) })
  }

  // Otherwise a mouse that's lying idle would take over between key presses.
  @pointing.forget_idle_mouse()
}

pub fn lift_key(event: KeyEvent) { @held_keys.swap_remove(event.code) }

fn device_of(event: PointerEvent) -> Device {
  if event.touch { :finger } else { :mouse }
}

pub fn press_pointer(event: PointerEvent) {
  watch_for_fresh_press(() => @pointing.press(event.id, device_of(event), xy(event.x, event.y)))
}

// A finger that a pause or a restart let go of is pressed again by moving.
pub fn move_pointer(event: PointerEvent) {
  watch_for_fresh_press(() => @pointing.move(event.id, device_of(event), xy(event.x, event.y)))
}

pub fn lift_pointer(event: PointerEvent) { @pointing.lift(event.id) }

pub fn forget_keys() { @held_keys = Set<Text>() }
pub fn forget_pointers() { @pointing = Pointers() }

// The way that the player is steering, from their place on the screen. The stink follows a mouse
// wherever it is, but a beetle `needs_press`, since letting go is its brake.
pub fn aim(player: Vector, needs_press: Bool) -> Vector? {
  var keyed = Vector {}
  for code in @held_keys { keyed += direction_of(code) else Vector {} }
  if keyed != Vector {} { return keyed }

  pointed = @pointing.aim(player, needs_press)
  if pointed.length() > dead_zone { pointed } else { none }
}

// Turns the frame's `aim` into the wish for the game's next tick. Call it once for each tick, since
// it uses up a fresh press. The two differ only in the countdown, where a dash lasts until the
// player lets go of everything.
pub fn take_wish(aim: Vector?, game: Game) -> Wish {
  if game.stage != :countdown { return aim }

  // A fresh press during a dash means that the player let go between two ticks. A replay has only
  // the wishes to go by, so the letting go is given this tick, and the new dash begins in the next.
  has_let_go = @is_fresh_press and game.dash_ticks > 0
  @is_fresh_press = false
  if has_let_go { return none }
  if aim is none and is_holding() { pointing_nowhere } else { aim }
}
