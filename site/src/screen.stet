// The canvas, and the loop that plays and paints each frame.
import browser
import ./art/camera { camera_for }
import ./art/scene { draw_scene }
import ./rules/game { Game }
import ./rules/vector { Vector, xy }

// Plasticine has soft edges, so more pixels than this would cost time and show little.
const most_pixels = 3_000_000.0

pub view Screen() {
  <canvas role="img" aria-label="The glasshouse" on.mount={await run_frames(element)}></canvas>
}

fn run_frames(canvas: HTMLCanvasElement) {
  pen = canvas.get_context("2d", alpha: false) else return
  game = Game(:first)
  loop {
    now = await Window.next_frame()
    (width, height) = Window.size()
    size = xy(F64(max(width, 1)), F64(max(height, 1)))
    fit(canvas, size)
    draw_scene(pen, camera_for(game).frame(size), game, now / 1000.0)
  }
}

fn fit(canvas: HTMLCanvasElement, size: Vector) {
  density = min(window.device_pixel_ratio, (most_pixels / (size.x * size.y)).sqrt())
  (width, height) = ((size.x * density).to_int_clamped(1), (size.y * density).to_int_clamped(1))
  if canvas.width == width and canvas.height == height { return }
  canvas.width = width
  canvas.height = height
}
