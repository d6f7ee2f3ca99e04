// Heads, which face left, with the origin in the middle.
import browser

import ../rules/vector { toward }
import ../rules/visitor { Who }
import ./clay { Clay }
import ./shot { Mold, Shot }

// `fold` is how far the face has gone in on itself. The looks that a close-up shows are modelled in
// finer detail, and pass too quickly to boil.
pub table Look | fold: F64 | is_close_up: Bool {
  dignified    | 0.0       | false
  uneasy       | 0.0       | false
  aghast       | 0.0       | true
  wincing      | 0.28      | true
  puckered     | 0.65      | true
  imploded     | 1.0       | true
  out_cold     | 0.0       | false
}

pub table skin_of(who: Who) -> Str {
  :dowager or :vicar   => "#f7cfae"
  :colonel or :mayor   => "#f2a98a"
  :schoolboy or :nanny => "#e0a472"
  :professor           => "#c2875a"
  :sailor or :aunt     => "#a06a45"
}

table nose_color(who: Who) -> Str {
  :dowager or :vicar   => "#f7a68e"
  :colonel or :mayor   => "#ec7c68"
  :schoolboy or :nanny => "#e68c64"
  :professor           => "#cf7d58"
  :sailor or :aunt     => "#b86e4c"
}

const ink = "#2a1a26"

// The look on a face, this long after the stink reached it.
pub fn look_after(seconds: F64) -> Look {
  looks: List<Look> = [:aghast, :wincing, :puckered, :imploded]
  looks[(seconds * 8.0).to_int_clamped(0, 3)]
}

pub fn draw_head(shot: Shot, who: Who, look: Look) {
  pixels = if look.is_close_up { 3.5 } else { 2.0 }
  mold = Mold { left: -62, top: -44, right: 54, bottom: 48, boils: not look.is_close_up, pixels }
  shot.model("head {who.name} {look.name}", mold, (edit clay) => sculpt_head(edit clay, who, look))
}

fn sculpt_head(edit clay: Clay, who: Who, look: Look) {
  sculpt_hair(edit clay, who)
  clay.egg(0, 0, 28.0 + 4.0 * look.fold, 30.0 - 8.0 * look.fold, skin_of(who))
  clay.thumbprint(9, 11, 13)
  clay.egg(24.0 + 6.0 * look.fold, 1, 6, 8, skin_of(who))
  if look.fold > 0.0 { return sculpt_folded_face(edit clay, who, look) }
  sculpt_eyes(edit clay, who, look)
  sculpt_mouth(edit clay, look)
  sculpt_trimmings(edit clay, who)
  sculpt_nose(edit clay, who)
}

// The nose retreats into the head, and the brow and the chin close over it like a bun.
fn sculpt_folded_face(edit clay: Clay, who: Who, look: Look) {
  fold = look.fold
  shifted(edit clay, 5.0 * fold, 4.0 * fold, (edit it) => sculpt_nose(edit it, who))
  shifted(edit clay, -6.0 * fold, -9.0 * fold, (edit it) => {
    it.egg(-5, 22, 18.0 + 11.0 * fold, 9.0 + 5.0 * fold, skin_of(who), tilt: 0.2 * fold)
    sculpt_mouth(edit it, look)
  })

  shifted(edit clay, -5.0 * fold, 5.0 * fold, (edit it) => {
    it.egg(-6, -17, 22.0 + 9.0 * fold, 13.0 + 3.0 * fold, skin_of(who), tilt: -0.2 * fold)
    it.thumbprint(6, -21, 14)
    sculpt_eyes(edit it, who, look)
  })

  sculpt_trimmings(edit clay, who)
}

fn shifted(edit clay: Clay, x: F64, y: F64, sculpt: fn(edit Clay)) {
  clay.pen.translate(x, y)
  sculpt(edit clay)
  clay.pen.translate(-x, -y)
}

fn sculpt_eyes(edit clay: Clay, who: Who, look: Look) {
  for (x, side) in [(-19.0, -1.0), (-2.0, 1.0)] {
    match look {
      :dignified => {
        clay.ball(x, -12, 7.5, "#fffdf2")
        clay.ball(x - 2.5, -10, 3, ink)
        clay.slab("M{x - 8.0} -12a8 8 0 0 1 16 0z", skin_of(who), depth: 3)
      }
      :uneasy | :aghast => {
        clay.ball(x, -13, 10.0 + side, "#fffdf2")
        clay.ball(x - 2.0, -13, 2.6, ink)
      }
      :out_cold => clay.coil("M{x - 3.0} -19l10 10m0 -10l-10 10", 3.2, ink)
      :wincing | :puckered | :imploded =>
        clay.coil("M{x + side * 8.0} -22l{side * -11.0} 8l{side * 13.0} 4", 4.0, ink)
    }
  }
}

fn sculpt_mouth(edit clay: Clay, look: Look) {
  match look {
    :dignified => clay.groove("M-18 20q9 2 16 -3", width: 2.2)
    :uneasy => clay.egg(-10, 20, 5, 5, "#5a1c2c")
    :aghast => clay.egg(-9, 20, 10, 9, "#5a1c2c")
    :out_cold => {
      clay.egg(-8, 20, 9, 5, "#5a1c2c")
      clay.coil("M-7 22q3 5 0 13", 9, "#ee6f8c")
    }
    :wincing | :puckered | :imploded => clay.coil("M-22 22l6 -4l6 5l6 -5l7 4", 3.5, "#5a1c2c")
  }
}

fn sculpt_nose(edit clay: Clay, who: Who) {
  color = nose_color(who)
  match who {
    :dowager | :nanny =>
      clay.slab("M-13 -6Q-32 -2 -50 -12Q-58 -6 -44 6Q-26 18 -13 8Z", color, depth: 5)
    :vicar | :professor => clay.slab("M-13 -7Q-44 -12 -54 12Q-46 16 -14 10Z", color, depth: 5)
    :schoolboy | :aunt => clay.egg(-31, 1, 18, 11, color, tilt: 0.15)
    :colonel | :sailor | :mayor => clay.egg(-33, 2, 21, 13, color, tilt: -0.15)
  }

  clay.egg(-28, 8, 4.5, 2.6, "#5a1c2c")
}

fn sculpt_hair(edit clay: Clay, who: Who) {
  (color, curls) = match who {
    :dowager => ("#cfc4e6", 4)
    :aunt => ("#3a2a33", 5)
    :professor => ("#f1ede6", 4)
    :nanny => ("#8c4426", 3)
    else => return
  }

  for curl in 0..curls {
    place = toward(F64(curl) * 0.45 - 0.9) * 29.0
    clay.ball(place.x, place.y, 12, color)
  }
}

fn sculpt_trimmings(edit clay: Clay, who: Who) {
  match who {
    :colonel => clay.coil("M-44 16q10 10 24 -1q16 12 28 -3", 10, "#f4f0e6")
    :mayor => clay.coil("M-42 12q4 14 22 3q22 10 24 -5", 5, ink)
    :sailor => clay.coil("M-22 28Q2 44 20 16", 11, "#33262c")
    :professor => clay.coil("M-10 -12a9 9 0 1 0 0 1M7 -12a9 9 0 1 0 0 1L23 -7", 2.2, "#f2cf62")
    :dowager => clay.ball(25, 13, 4.5, "#fffdf2")
    :schoolboy | :aunt | :nanny => clay.ball(8, 8, 6, nose_color(who))
    :vicar => clay.slab("M-16 19h9v7h-9z", "#fffdf2", depth: 1.5)
  }
}

expect look_after(0.0) == :aghast and look_after(0.3) == :puckered and look_after(9.0) == :imploded
