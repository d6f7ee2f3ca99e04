import ./controls
import ./screen { Screen }

view Page() {
  <main on.keydown={controls.press_key(event)} on.keyup={controls.lift_key(event)}><Screen/></main>
}
