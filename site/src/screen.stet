// The canvas, and the loop that plays and paints each frame.
import browser
import ./art/scene { draw_scene }
import ./controls
import ./play
import ./rules/vector { Vector, xy }

// Plasticine has soft edges, so more pixels than this would cost time and show little.
const most_pixels = 3_000_000.0

// After a longer stall than this, the game slows down, so that it doesn't run on unseen.
const longest_frame_ms = 250.0

pub view Screen() {
  <canvas
    role="img"
    aria-label="The glasshouse"
    on.mount={await run_frames(element)}
    on.pointerdown={controls.press_pointer(event)}
    on.pointermove={controls.move_pointer(event)}
    on.pointerup={controls.lift_pointer(event)}
    on.pointercancel={controls.lift_pointer(event)}
    on.contextmenu.prevent={}
  ></canvas>
}

fn run_frames(canvas: HTMLCanvasElement) {
  pen = canvas.get_context("2d", alpha: false) else return
  var last_frame = await Window.next_frame()
  loop {
    now = await Window.next_frame()
    seconds = (now - last_frame).clamp(0.0, longest_frame_ms) / 1000.0
    last_frame = now

    // The game waits while the browser's graphics restart. Not every browser can tell.
    if pen.is_context_lost() catch _ { false } { continue }
    (width, height) = Window.size()
    size = xy(F64(max(width, 1)), F64(max(height, 1)))
    fit(canvas, size)
    play.run_frame(seconds, size)
    ghost = play.attempt.ghost?.beetle()
    draw_scene(
      pen,
      play.camera.frame(size),
      play.attempt.game,
      ghost,
      play.recents,
      wobble_time(now),
    )
  }
}

// For someone who has asked for less motion, the set holds still and only the game moves.
fn wobble_time(now: F64) -> F64 {
  if Window.matches_media("(prefers-reduced-motion: reduce)") { 0.0 } else { now / 1000.0 }
}

fn fit(canvas: HTMLCanvasElement, size: Vector) {
  density = min(window.device_pixel_ratio, (most_pixels / (size.x * size.y)).sqrt())
  (width, height) = ((size.x * density).to_int_clamped(1), (size.y * density).to_int_clamped(1))
  if canvas.width == width and canvas.height == height { return }
  canvas.width = width
  canvas.height = height
}
