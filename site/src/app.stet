import ./controls
import ./play
import ./screen { Screen }
import ./views/hud { Hud }

view Page() {
  <main class="light" on.keydown={controls.press_key(event)} on.keyup={controls.lift_key(event)}>
    <Screen/>
    <Hud game={play.game}/>
  </main>
}
