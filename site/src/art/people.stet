// The visitors, as they wait, reel, swoon and lie there.
import math { pi }
import ../rules/crowd { Fallen }
import ../rules/vector { Vector, turn_between, xy }
import ../rules/visitor { Visitor }
import ./faces { Look, draw_head, look_after }
import ./shot { Shot, posed }
import ./wardrobe { draw_body, draw_hat, draw_sprawl }

const reeling_seconds = 0.58
const toppling_seconds = 0.34

// `stink` is where the stink is, while it's still at large.
pub fn draw_standing(shot: Shot, visitor: Visitor, stink: Vector?) {
  is_near = stink is some(place) and place.distance_to(visitor.nose()) < 230.0
  look = if is_near or visitor.fluster > 0.1 { Look.uneasy } else { :dignified }
  phase = F64(visitor.ticket) * 2.1
  lean = 0.025 * (shot.time * 2.0 + phase).sin()
    + 0.2 * visitor.fluster * (shot.time * 17.0 + phase).sin()
  shot.shadow(visitor.place, 50)
  if stink is not none { shot.glow(visitor.nose(), xy(46, 46), "255 236 150", 0.55) }
  shot.at(visitor.place, () => {
    draw_body(shot, visitor.who, visitor.fluster > 0.25)
    shot.at(xy(0, -visitor.who.height), () => draw_head(shot, visitor.who, look))
    shot.at(
      xy(3, -visitor.who.height - 25.0 - 16.0 * visitor.fluster),
      () => draw_hat(shot, visitor.who),
      turn: 0.14,
    )
  }, turn: lean)
}

pub fn is_reeling(seconds: F64) -> Bool { seconds < reeling_seconds }

// They go up on their toes while their face folds in.
pub fn draw_reeling(shot: Shot, visitor: Visitor, seconds: F64) {
  swell = 1.15 + posed(seconds) * 0.6
  shot.shadow(visitor.place, 50)
  shot.at(
    visitor.place,
    () => {
      draw_body(shot, visitor.who, true)
      shot.at(
        xy(0, -visitor.who.height),
        () => draw_head(shot, visitor.who, look_after(seconds)),
        scale: xy(swell, swell),
      )
    },
    turn: posed(seconds) * 0.4 + 0.04 * (shot.time * 40.0).sin(),
    scale: xy(0.94, 1.08),
  )
}

// Where a visitor and their shadow are, as `fall` goes from 0 to 1.
fn topple(body: Fallen, fall: F64) -> (Vector, Vector) {
  place = body.visitor.waist().mixed(body.belly, fall) - xy(0, 40.0 * (fall * pi).sin())
  (place, body.visitor.place.mixed(body.belly + xy(5, 9), fall))
}

// `squash` is 1 just after a beetle has bounced off them.
pub fn draw_fallen(shot: Shot, body: Fallen, seconds: F64, squash: F64) {
  fall = min(posed(seconds - reeling_seconds) / toppling_seconds, 1.0)
  (place, shadow) = topple(body, fall)
  landing = (1.0 - (seconds - reeling_seconds - toppling_seconds) * 2.0).clamp(0.0, 1.0)
  wobble = 0.26 * max(squash, landing) * (shot.time * 26.0).cos() + 0.025 * (shot.time * 3.0).sin()
  shot.glow(shadow, xy(50, 21).mixed(xy(66, 70), fall), "18 8 34", 0.6)
  shot.at(
    place,
    () => {
      shot.at(
        Vector {},
        () => draw_sprawl(shot, body.visitor.who),
        scale: xy(1.0 + wobble, 1.0 - wobble),
      )
      shot.at(
        xy(0, -62),
        () => draw_head(shot, body.visitor.who, if squash > 0.2 { :aghast } else { :out_cold }),
        turn: 0.3,
      )
    },
    turn: turn_between(-pi / 2.0, body.headward.angle()) * fall,
  )
}
