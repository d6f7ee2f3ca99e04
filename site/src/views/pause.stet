import widgets/dialog
import ../controls
import ../play

fn press_key(event: KeyEvent) {
  controls.press_key(event)

  // The Escape that opened this card mustn't shut it by being held.
  if event.key == "Escape" and event.repeat { event.prevent_default() }
}

pub view PauseCard() {
  <dialog.Dialog
    class="slab"
    aria-label="Paused"
    on.close={play.resume()}
    on.keydown={press_key(event)}
  >
    <h2>"Holding your breath"</h2>
    <p>
      <b>"On the way out, "</b>
      "steer with the mouse, the arrows, WASD or a dragged finger. Noses give you speed and points, "
      "but every pinch and every swerve thins the road home."
    </p>
    <p>
      <b>"On the way home, "</b>
      "hold the mouse button, hold the arrows or drag to dash that way. Let go before a hairpin, "
      "and your beetle trots round it safely. Bellies are ramps."
    </p>
    <p><kbd>"P"</kbd>" or "<kbd>"Esc"</kbd>" pauses, and "<kbd>"R"</kbd>" restarts the night."</p>
    <div class="choices">
      <button class="primary" autofocus on.click={play.resume()}>"Carry on"</button>
      <button on.click={play.begin(play.game.night)}>"Restart"</button>
      <button on.click={play.show_title()}>"All nights"</button>
    </div>
  </dialog.Dialog>
}
