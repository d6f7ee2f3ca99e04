// The hats, the prams, the fans and the gardener.
import browser
import math { tau }
import ../rules/clutter { Prop }
import ../rules/garden { Fan, fan_radius }
import ../rules/gardener { Gardener, is_sneezing, tickle }
import ../rules/vector { Vector, toward, xy }
import ./clay { Clay }
import ./shot { Mold, Shot }
import ./wardrobe { draw_hat }

pub fn draw_prop(shot: Shot, prop: Prop) {
  shot.shadow(prop.place + xy(0, 12), prop.radius() * 1.4)
  match prop.kind {
    :hat(owner) => {
      hop = min(prop.velocity.length() * 0.1, 26.0) * (prop.rolled / 30.0).sin().abs()
      shot.at(
        prop.place - xy(0, hop),
        () => shot.at(xy(0, 10), () => draw_hat(shot, owner)),
        turn: prop.rolled / 24.0,
      )
    }
    :pram(_) =>
      shot.at(prop.place, () => draw_pram(shot, prop), turn: 0.07 * (prop.rolled / 14.0).sin())
  }
}

fn draw_pram(shot: Shot, pram: Prop) {
  is_loose = pram.rolled > 0.0
  mold = Mold { left: -56, top: -112, right: 66, bottom: 6 }
  shot.model("pram {is_loose}", mold, (edit clay) => sculpt_pram(edit clay, is_loose))
  wheel = Mold { left: -20, top: -20, right: 20, bottom: 20 }
  for x in [-24.0, 22.0] {
    shot.at(xy(x, -4), () => shot.model("wheel", wheel, sculpt_wheel), turn: pram.rolled / 14.0)
  }
}

// The baby is the one visitor who enjoys the evening.
fn sculpt_pram(edit clay: Clay, is_loose: Bool) {
  clay.coil("M34 -46L50 -74H58", 5, "#d8d2c8")
  if is_loose { clay.coil("M-8 -84L10 -52L32 -82", 8, "#f7cfae") }
  y = if is_loose { -72.0 } else { -62.0 }
  clay.ball(11, y, 15, "#f7cfae")
  clay.groove("M2 {y - 3.0}q3 -4 6 0M13 {y - 3.0}q3 -4 6 0", width: 2.0)
  if is_loose { clay.egg(11, y + 6.0, 6, 4.5, "#8a2440") }
  clay.slab("M-44 -52H40Q42 -12 0 -12Q-44 -12 -44 -52Z", "#f3e6c8", depth: 10)
  clay.slab("M-46 -50Q-50 -98 -4 -98L-10 -50Z", "#4c78c2")
  clay.groove("M-12 -52L-26 -91M-12 -52L-42 -74")
  clay.thumbprint(4, -32, 13)
}

fn sculpt_wheel(edit clay: Clay) {
  clay.coil("M-12 0H12M0 -12V12", 3, "#d8d2c8")
  clay.coil("M13 0a13 13 0 1 0 0 1", 6, "#3a2e40")
}

// He leans farther and farther back, until the sneeze throws him forward.
pub fn draw_gardener(shot: Shot, gardener: Gardener, tick: Int) {
  is_blowing = is_sneezing(tick)
  lean = if is_blowing {
    -0.24
  } else {
    0.3 * tickle(tick).powi(6) + 0.04 * (shot.time * 6.0).sin()
  }

  mold = Mold { left: -90, top: -204, right: 90, bottom: 14 }
  shot.shadow(gardener.place(tick), 62)
  shot.at(
    gardener.place(tick),
    () => shot.model("gardener {is_blowing}", mold, (edit clay) => {
      sculpt_overalls(edit clay)
      sculpt_sniffly_head(edit clay, is_blowing)
    }),
    turn: lean,
  )
}

fn sculpt_overalls(edit clay: Clay) {
  clay.coil("M-14 -34V-4H-30M18 -34V-4H4", 19, "#f2c230")
  clay.egg(2, -66, 45, 44, "#8a6248")
  clay.thumbprint(-6, -56, 20)
  clay.coil("M-52 -48L-80 -68M-50 -62q10 -18 20 0", 6, "#9fb4bd")
  clay.slab("M-56 -62h32l3 34h-38z", "#9fb4bd")
  clay.coil("M24 -88Q10 -60 -30 -72", 14, "#e9dcc0")
  clay.ball(-36, -72, 9, "#eec9a8")
  clay.coil("M-24 -102Q2 -88 28 -102Q52 -92 56 -58", 16, "#d8434f")
}

fn sculpt_sniffly_head(edit clay: Clay, is_blowing: Bool) {
  clay.ball(0, -128, 30, "#eec9a8")
  clay.thumbprint(10, -120, 13)
  clay.coil("M-25 -141l10 3M-6 -138l11 -3", 3.4, "#2a1a26")
  clay.egg(
    -8,
    -108,
    if is_blowing { 12.0 } else { 6.0 },
    if is_blowing { 9.0 } else { 4.0 },
    "#5a1c2c",
  )
  clay.slab("M-42 -116q-12 28 0 28q11 0 4 -28z", "#c9ecf5", depth: 3)
  clay.egg(-36, -124, 22, 15, "#f0443e")
  clay.slab("M-22 -152C-20 -190 26 -190 26 -150Z", "#dcb968")
  clay.coil("M-48 -150Q0 -162 50 -144", 9, "#dcb968")
}

// The swirl on the floor shows where the draught is, and its arrowheads which way it pushes.
pub fn draw_draught(shot: Shot, fan: Fan) {
  pen = shot.pen
  shot.glow(fan.center, xy(fan_radius, fan_radius) * 1.2, "190 230 255", 0.22)
  pen.line_width = 5
  pen.stroke_style = "rgb(225 242 255 / 0.4)"
  for wisp in 0..9 {
    start = F64(wisp) * 2.4 + shot.time * 3.0 * fan.spin
    (end, radius) = (start + 0.6, fan_radius - F64(wisp) * 12.0)
    pen.begin_path()
    pen.arc(fan.center.x, fan.center.y, radius, start, end)
    pen.stroke()
    outward = toward(if fan.spin > 0.0 { end } else { start })
    draw_arrowhead(shot, fan.center + outward * radius, outward.sideways() * fan.spin)
  }
}

fn draw_arrowhead(shot: Shot, place: Vector, way: Vector) {
  mold = Mold { left: -16, top: -24, right: 38, bottom: 24, boils: false }
  shot.at(
    place,
    () => shot.model("arrowhead", mold, (edit clay) => {
      clay.slab("M-9 -16L31 0L-9 16L0 0Z", "#e1f2ff", depth: 3)
    }),
    turn: way.angle(),
  )
}

// A fan is nearer the camera than the floor is, so it slides past faster.
pub fn draw_fan(shot: Shot, fan: Fan) {
  mold = Mold { left: -30, top: -36, right: 176, bottom: 36, boils: false }
  for blade in 0..3 {
    turn = F64(blade) / 3.0 * tau + shot.time * 5.0 * fan.spin
    shot.at(
      shot.center.mixed(fan.center, 1.1),
      () => shot.model("blade", mold, sculpt_blade),
      turn: turn,
    )
  }
}

fn sculpt_blade(edit clay: Clay) {
  clay.coil("M0 0H60", 10, "#e0b040")
  clay.slab("M46 -12L148 -24Q184 0 148 24L46 12Z", "#e8d3a8")
  clay.thumbprint(120, 0, 16)
  clay.ball(0, 0, 23, "#e0b040")
}
