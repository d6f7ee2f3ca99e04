// The corpse flower. Its mouth is at the origin, where the trail begins.
import math { tau }
import ../rules/game { Game, opening_ticks }
import ../rules/ticks { seconds_of }
import ../rules/vector { Vector, toward, xy }
import ./clay { Clay }
import ./shot { Mold, Shot, posed }

const pleats = 18

// Both go from 0 to 1.
pub data Bloom { openness: F64, wilt: F64 }

pub fn bloom_of(game: Game) -> Bloom {
  seconds = posed(seconds_of(game.stage_ticks))
  weariness = (1.0 - seconds_of(game.bloom) / 30.0).clamp(0.0, 1.0) * 0.6
  match game.stage {
    :opening => Bloom {
      openness: (seconds * 1.4 / seconds_of(opening_ticks) - 0.25).clamp(0.0, 1.0),
      wilt: 0.0,
    }
    :over(:collapsed) => Bloom { openness: 1.0, wilt: (seconds * 0.7).clamp(weariness, 1.0) }
    :over(:home(_)) => Bloom { openness: 1.0, wilt: max(weariness - seconds, 0.0) }
    else => Bloom { openness: 1.0, wilt: weariness }
  }
}

// The pot and the frill, which the trail lies on top of.
pub fn draw_spathe(shot: Shot, bloom: Bloom) {
  if not shot.shows(Vector {}, 320.0) { return }
  shot.shadow(xy(0, 226), 170)
  shot.model("flowerpot", Mold { left: -130, top: -20, right: 130, bottom: 256 }, sculpt_pot)
  for i in 0..pleats { draw_pleat(shot, bloom, i * 7 % pleats) }
}

// The spike, and any pleats that are still wrapped round it.
pub fn draw_spadix(shot: Shot, bloom: Bloom) {
  if not shot.shows(Vector {}, 320.0) { return }
  droop = (bloom.wilt * 5.0).round() / 5.0
  mold = Mold { left: -220, top: -320, right: 70, bottom: 110, boils: droop == 0.0 }
  shot.model("spadix {droop}", mold, (edit clay) => sculpt_spadix(edit clay, droop))
  if bloom.openness < 0.6 {
    for i in 0..=pleats / 2 { draw_pleat(shot, bloom, i * 3 % (pleats / 2 + 1)) }
  }
}

fn draw_pleat(shot: Shot, bloom: Bloom, index: Int) {
  way = toward(F64(index) / F64(pleats) * tau)
  spread =
    22.0 + 168.0 * bloom.openness - 60.0 * bloom.wilt + 4.0 * (shot.time * 2.0 + F64(index)).sin()
  tip = xy(
    way.x * spread,
    way.y * spread * 0.66 - 18.0 - 200.0 * (1.0 - bloom.openness) + 110.0 * bloom.wilt,
  )
  shows_outside = bloom.openness < 0.6 and index <= pleats / 2
  color = if shows_outside { "#7fb069" } else if index % 2 == 0 { "#a11d55" } else { "#bd2a5e" }
  mold = Mold { left: -20, top: -60, right: 180, bottom: 60 }
  root = xy(way.x * 44.0, way.y * 44.0)
  scale = xy(root.distance_to(tip) / 160.0, 0.9)
  shot.at(
    root,
    () => shot.model("pleat {color}", mold, (edit clay) => sculpt_pleat(edit clay, color)),
    turn: (tip - root).angle(),
    scale: scale,
  )
}

fn sculpt_pleat(edit clay: Clay, color: Str) {
  clay.slab(
    "M-8 -14Q70 -26 142 -44Q168 -34 156 -16Q174 0 156 16Q168 34 142 44Q70 26 -8 14Z",
    color,
    depth: 10,
  )
  clay.groove("M30 -6L146 -18M30 6L146 18M70 0H140")
  clay.coil("M142 -42Q166 -33 154 -16Q171 0 154 16Q166 33 142 42", 8, "#e35d86")
  clay.thumbprint(112, 6, 18)
}

fn sculpt_pot(edit clay: Clay) {
  clay.slab("M-98 150H98L80 228Q0 256 -80 228Z", "#c06a48", depth: 16)
  clay.thumbprint(-40, 205, 22)
  clay.egg(0, 146, 100, 26, "#4a2f2a")
  clay.slab("M-58 -6H58Q74 90 32 152Q0 164 -32 152Q-74 90 -58 -6Z", "#7fb069", depth: 16)
  clay.groove("M-36 20Q-40 100 -18 150M0 20V154M36 20Q40 100 18 150", width: 2.0)
  clay.coil("M-104 150Q0 200 104 150", 24, "#d07a52")
}

// A spike that tapers along a curve, which bends over as it droops.
fn sculpt_spadix(edit clay: Clay, droop: F64) {
  var spine = xy(0, 14), left = "", right = ""
  for joint in 0..=20 {
    up = F64(joint) / 20.0
    way = toward(-tau / 4.0 - droop * 3.5 * up.pow(1.3))
    edge = way.sideways() * (42.0 - 35.0 * up * up)
    left = "{left} {spine.x - edge.x},{spine.y - edge.y}"
    right = "{spine.x + edge.x},{spine.y + edge.y} {right}"
    spine += way * 15.5
  }

  clay.egg(0, 4, 56, 46, "#4d0f33")
  clay.slab("M{left} {spine.x},{spine.y} {right} Q0 46 -42 14Z", "#f0d77c", depth: 15)
  for i in 0..4 { clay.thumbprint(clay.jitter(6.0), -20.0 - F64(i) * 58.0, 20) }
}
