// Puts the whole picture together, from the back to the front.
import browser
import ../rules/game { Game }
import ./camera { Framing }
import ./clay { Pen }
import ./hall { draw_hall }
import ./shot { Shot, posed }

pub fn draw_scene(pen: Pen, framing: Framing, game: Game, time: F64) {
  pixels = F64(pen.canvas.width) / (2.0 * framing.reach.x)
  corner = (framing.reach - framing.center) * pixels
  pen.set_transform(pixels, 0, 0, pixels, corner.x, corner.y)
  shot = Shot { pen, center: framing.center, reach: framing.reach, time: posed(time) }

  draw_hall(shot, game.house.garden)
}
