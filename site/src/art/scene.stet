// Puts the whole picture together, from the back to the front.
import browser
import ../rules/game { Game }
import ./camera { Framing }
import ./clay { Pen }
import ./flower
import ./hall { draw_hall }
import ./plants
import ./sausage
import ./shot { Shot, posed }

pub fn draw_scene(pen: Pen, framing: Framing, game: Game, time: F64) {
  pixels = F64(pen.canvas.width) / (2.0 * framing.reach.x)
  corner = (framing.reach - framing.center) * pixels
  pen.set_transform(pixels, 0, 0, pixels, corner.x, corner.y)
  shot = Shot { pen, center: framing.center, reach: framing.reach, time: posed(time) }

  draw_hall(shot, game.house.garden)
  plants.draw_far_border(shot)
  plants.draw_compost(shot, game.house.garden)
  flower.draw_spathe(shot, flower.bloom_of(game))
  sausage.draw_sausage(shot, game)
  flower.draw_spadix(shot, flower.bloom_of(game))
  sausage.draw_snout(shot, game)
  for bed in game.house.garden.beds {
    if shot.shows(bed.center, 220.0) { plants.draw_bed(shot, bed) }
  }

  plants.draw_near_border(shot)
}
