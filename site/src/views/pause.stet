import widgets/dialog
import ../play

pub view PauseCard(...dialog) {
  live what = if play.attempt.is_rematch { "rematch" } else { "night" }

  <dialog.Dialog class="slab" aria-label="Paused" on.close={play.resume()} ...>
    <h2>"Holding your breath"</h2>
    <p>
      <b>"On the way out, "</b>
      "steer with the mouse, the arrows, WASD or a dragged finger. Noses give you speed and points, "
      "but every pinch and every swerve thins the road home."
    </p>
    <p>
      <b>"On the way home, "</b>
      "hold the mouse button, hold the arrows or drag to dash that way. Let go before a hairpin, "
      "and your beetle trots round it safely. Bellies are ramps. "
      "Start dashing just before “Scuttle!” for a flying start."
    </p>
    <p><kbd>"P"</kbd>" or "<kbd>"Esc"</kbd>" pauses, and "<kbd>"R"</kbd>" restarts the {@what}."</p>
    <div class="choices">
      <button class="primary" autofocus on.click={play.resume()}>"Carry on"</button>
      <button on.click={play.restart()}>"Restart"</button>
      <button on.click={play.show_title()}>"All nights"</button>
    </div>
  </dialog.Dialog>
}
