// Puts the whole picture together, from the back to the front.
import browser
import ../rules/beetle { Beetle }
import ../rules/clutter { Prop }
import ../rules/game { Game }
import ../rules/garden { Bed }
import ../rules/gardener { Gardener }
import ../rules/ticks { seconds_of }
import ../rules/vector { Vector }
import ../rules/visitor { Visitor }
import ./beetles
import ./camera { Framing }
import ./clay { Pen }
import ./effects { Recent }
import ./flower
import ./hall { draw_hall }
import ./people
import ./plants
import ./props
import ./sausage
import ./shot { Shot, posed }

// Something that stands on the floor, and so hides whatever is behind it.
type Upright = bed(Bed) | standing(Visitor) | prop(Prop) | gardener(Gardener)

pub fn draw_scene(
  pen: Pen,
  framing: Framing,
  game: Game,
  ghost: Beetle?,
  recents: [Recent],
  time: F64,
) {
  pixels = F64(pen.canvas.width) / (2.0 * framing.reach.x)
  corner = (framing.reach - framing.center) * pixels
  pen.set_transform(pixels, 0, 0, pixels, corner.x, corner.y)
  shot = Shot { pen, center: framing.center, reach: framing.reach, time: posed(time) }

  draw_hall(shot, game.house.garden, game.night)
  plants.draw_far_border(shot)
  plants.draw_compost(shot, game.house.garden)
  flower.draw_spathe(shot, flower.bloom_of(game))
  sausage.draw_sausage(shot, game)
  if game.race is some(race) { beetles.draw_scent(shot, race.player, game.trail) }
  flower.draw_spadix(shot, flower.bloom_of(game))
  draw_fallen(shot, game, recents)
  draw_uprights(shot, game)
  sausage.draw_snout(shot, game)
  draw_reeling(shot, game)
  if ghost is some(beetle) { beetles.draw_ghost(shot, beetle, game.trail) }
  beetles.draw_beetles(shot, game)
  for fan in game.house.garden.fans.filter(it => shot.shows(it.center, 300.0)) {
    props.draw_draught(shot, fan)
    props.draw_fan(shot, fan)
  }

  plants.draw_near_border(shot)
  for recent in recents { effects.draw_effect(shot, recent) }
  effects.draw_close_up(shot, recents)
}

fn draw_fallen(shot: Shot, game: Game, recents: [Recent]) {
  for body in game.house.crowd.fallen {
    seconds = seconds_of(game.house.tick - body.tick)
    if people.is_reeling(seconds) or not shot.shows(body.belly, 160.0) { continue }
    people.draw_fallen(shot, body, seconds, effects.squash_of(body.visitor.ticket, recents))
  }
}

// A face that's folding is the joke, so nothing is allowed in front of it.
fn draw_reeling(shot: Shot, game: Game) {
  for body in game.house.crowd.fallen {
    seconds = seconds_of(game.house.tick - body.tick)
    if people.is_reeling(seconds) { people.draw_reeling(shot, body.visitor, seconds) }
  }
}

fn draw_uprights(shot: Shot, game: Game) {
  house = game.house
  var uprights = List<(Vector, Upright)>()
  for bed in house.garden.beds { uprights.push((bed.center, :bed(bed))) }
  for visitor in house.crowd.standing { uprights.push((visitor.place, :standing(visitor))) }
  for prop in house.props { uprights.push((prop.place, :prop(prop))) }
  if house.gardener is some(man) { uprights.push((man.place(house.tick), :gardener(man))) }
  uprights.retain(((place, _)) => shot.shows(place, 240.0))
  uprights.sort_by(((place, _)) => place.y)

  stink = if game.stage == :seeping { some(game.place()) } else { none }
  for (_, upright) in uprights {
    match upright {
      :bed(bed) => plants.draw_bed(shot, bed)
      :prop(prop) => props.draw_prop(shot, prop)
      :gardener(man) => props.draw_gardener(shot, man, house.tick)
      :standing(visitor) => people.draw_standing(shot, visitor, stink)
    }
  }
}
