import icons { Icon }
import widgets/shortcuts { Command }
import ./controls
import ./play
import ./saved
import ./screen { Screen }
import ./views/hud { Hud }
import ./views/pause { PauseCard }
import ./views/title { Title }
import ./views/verdict { Verdict }

type Shortcut = pause | restart

const commands = [
  Command { id: Shortcut.pause, label: "Pause", keys: "escape" },
  Command { id: Shortcut.pause, label: "Pause", keys: "p" },
  Command { id: Shortcut.restart, label: "Restart", keys: "r" },
]

fn shortcut_of(event: KeyEvent) -> Shortcut? {
  // Steering goes by a key's place and a shortcut by its letter, so on some layouts they meet.
  if controls.is_steering_key(event) { return none }

  // Each shortcut is a single key, so the listener has nothing to remember.
  var listener = shortcuts.Listener()
  listener.press(event, commands)
}

// A key never leaves a dialog, so the pause card calls this too.
fn press_key(event: KeyEvent) {
  controls.press_key(event)
  if not play.is_steerable and play.mode != :paused { return }
  match shortcut_of(event) {
    some(_) if event.repeat => {}
    some(:pause) => if play.mode == :paused { play.resume() } else { play.pause() }
    some(:restart) => play.restart()
    none => if controls.is_steering_key(event) { event.prevent_default() }
  }
}

view Page() {
  <main class="light" on.keydown={press_key(event)} on.keyup={controls.lift_key(event)}>
    <Screen/>
    if play.mode == :title { <Title/> } else { <Hud attempt={play.attempt}/> }
    <div class="tools">
      if play.is_steerable {
        <button aria-label="Pause" on.click={play.pause()}><Icon name={icons.pause}/></button>
      }
      <button aria-label="Mute" aria-pressed={saved.is_muted} on.click={saved.toggle_mute()}>
        <Icon name={if saved.is_muted { icons.volume_x } else { icons.volume_2 }}/>
      </button>
    </div>
    if play.mode == :paused { <PauseCard on.keydown={press_key(event)}/> }
    if play.is_verdict_due { <Verdict attempt={play.attempt}/> }
  </main>
}

test "on a Colemak keyboard, the key that steers down doesn't restart the night" {
  expect shortcut_of(KeyEvent { key: "r", code: "KeyS" }) is none
}

test "wherever a layout puts a shortcut's key, it works unless that's a place that steers" {
  (command, place) = (each(commands), each("QWERTYUIOPASDFGHJKLZXCVBNM".bytes))
  event = KeyEvent { key: command.keys.replace("escape", "Escape"), code: "Key{Char(place)}" }
  expect shortcut_of(event) == (if "WASD".has(place) { none } else { some(command.id) })
}
