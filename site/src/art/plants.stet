// The greenery: the borders, the round beds and the compost heaps.
import math { pi }
import ../rules/garden { Bed, Garden, wall_foot }
import ../rules/vector { Vector, xy }
import ./clay { Clay }
import ./hall { set_bottom }
import ./shot { Mold, Shot }

// The leaves are all bluish, so that the only yellow green in the house is the stink.
const greens = ["#2f8a6a", "#24705f", "#3f9b78", "#1f5f5c"]
const petals = ["#f29bb2", "#ffd166", "#f28f5a", "#d9b8ff"]

// The row of pots along the glass.
pub fn draw_far_border(shot: Shot) {
  for strip in shot.strips(190.0, margin: 120.0) {
    kind = (strip * strip + strip * 2).floor_mod(7)
    place = xy(F64(strip) * 190.0 + F64(kind) * 9.0, wall_foot + 26.0)
    if kind % 3 == 0 { draw_clump(shot, place - xy(0, 36), kind, 0.62) }
    shot.at(
      place,
      () => shot.model(
        "pot {kind}",
        Mold { left: -56, top: -130, right: 56, bottom: 12 },
        (edit clay) => sculpt_pot(edit clay, kind),
      ),
    )
  }
}

// The big leaves that hang in front of the camera, and the thicket behind the flower.
pub fn draw_near_border(shot: Shot) {
  for i in 0..18 {
    place = xy(-400.0 - F64(i % 3) * 190.0 - F64(i * 37 % 70), -330.0 + F64(i) * 52.0)
    if shot.shows(place, 200.0) { draw_clump(shot, place, i, 1.25) }
  }

  for strip in shot.strips(230.0, margin: 180.0) {
    place = xy(F64(strip) * 230.0, set_bottom + 22.0)
    if shot.shows(place, 200.0) { draw_clump(shot, place, strip.floor_mod(12), 1.15) }
  }
}

// A fan of leaves that grow from one place, and sway.
fn draw_clump(shot: Shot, place: Vector, variety: Int, size: F64, spread: F64 = 0.42) {
  for i in [-3, 3, -2, 2, -1, 1, 0] {
    color = greens[(variety + i + 3) % greens.size]
    turn = F64(i) * spread + 0.04 * (shot.time * 1.7 + F64(i + variety)).sin()
    length = size * (1.0 - 0.07 * F64((i * i + variety) % 3))
    mold = Mold { left: -40, top: -142, right: 40, bottom: 10 }
    shot.at(
      place,
      () => shot.model("leaf {color}", mold, (edit clay) => sculpt_leaf(edit clay, color)),
      turn: turn,
      scale: xy(length, length),
    )
  }
}

fn sculpt_leaf(edit clay: Clay, color: Str) {
  clay.slab("M0 0C-8 -30 -52 -70 2 -134C48 -74 10 -30 0 0Z", color)
  clay.groove(
    "M0 -8Q-3 -70 2 -120M-1 -48l-13 -16M-1 -48l13 -17M-1 -70l-15 -17M-1 -70l15 -18M0 -92l-9 -12M0 -92l9 -13"
  )
  clay.thumbprint(6, -76, 13)
}

fn sculpt_pot(edit clay: Clay, kind: Int) {
  for stalk in 0..(if kind % 3 == 0 { 0 } else { 3 }) {
    (x, y) = (F64(stalk - 1) * 28.0, -78.0 - F64((stalk + kind) % 3) * 14.0)
    clay.coil("M0 -34Q{x} -50 {x} {y}", 5, greens[stalk])
    for petal in 0..5 {
      angle = F64(petal) * 0.4 * pi
      clay.ball(x + 10.0 * angle.cos(), y + 10.0 * angle.sin(), 8, petals[kind % petals.size])
    }

    clay.ball(x, y, 5, "#fff1c2")
  }

  clay.slab("M-25 -34H25L19 0Q0 6 -19 0Z", "#c06a48")
  clay.coil("M-26 -36H26", 12, "#d07a52")
}

pub fn draw_bed(shot: Shot, bed: Bed) {
  shot.shadow(bed.center + xy(0, 26), 105)
  mold = Mold { left: -86, top: -170, right: 86, bottom: 66 }
  shot.at(
    bed.center,
    () => shot.model("bed {bed.plant.name}", mold, (edit clay) => sculpt_bed(edit clay, bed)),
  )
  match bed.plant {
    :palm => draw_clump(shot, bed.center + xy(6, -104), 0, 0.7, spread: 0.68)
    :fern => draw_clump(shot, bed.center + xy(0, 8), 1, 1.0)
    :cactus => {}
  }
}

fn sculpt_bed(edit clay: Clay, bed: Bed) {
  clay.egg(0, 4, 64, 40, "#4a2f2a")
  for stone in 0..14 {
    angle = F64(stone) / 7.0 * pi - pi / 2.0
    clay.egg(
      62.0 * angle.cos(),
      6.0 + 39.0 * angle.sin(),
      16,
      13,
      if stone % 2 == 0 { "#cdbfae" } else { "#b0a59f" },
    )
  }

  match bed.plant {
    :palm => for ring in 0..8 {
      clay.egg(
        F64(ring * ring) * 0.14,
        4.0 - F64(ring) * 15.0,
        17.0 - F64(ring) * 0.7,
        12,
        "#a8744a",
      )
    }
    :cactus => {
      clay.coil("M0 -44H-24Q-40 -44 -40 -62V-92M0 -62H24Q39 -62 39 -80V-108", 22, greens[2])
      clay.slab("M-20 10V-120a20 20 0 0 1 40 0V10Q0 20 -20 10Z", greens[2], depth: 11)
      clay.groove("M-8 6V-126M8 6V-126")
      clay.ball(3, -143, 10, petals[0])
    }
    :fern => {}
  }
}

// The beetles' heaps run right across the far end of the hall.
pub fn draw_compost(shot: Shot, garden: Garden) {
  for i in 0..36 {
    place = xy(
      garden.length + 95.0 + F64(3 - i % 4) * 210.0 + F64(i * 29 % 50),
      -350.0 + F64(i / 4) * 115.0,
    )
    if not shot.shows(place, 200.0) { continue }
    scrap = i * i % 7
    mold = Mold { left: -170, top: -130, right: 170, bottom: 80 }
    shot.at(
      place,
      () => shot.model("heap {scrap}", mold, (edit clay) => sculpt_heap(edit clay, scrap)),
    )
  }
}

fn sculpt_heap(edit clay: Clay, scrap: Int) {
  for (x, y, radius) in [
    (0.0, -42.0, 98.0), (-84.0, 4.0, 74.0), (80.0, 8.0, 78.0), (-4.0, 24.0, 66.0),
  ] {
    clay.egg(x, y, radius, radius * 0.68, if x < -1.0 { "#68422f" } else { "#573729" })
    clay.thumbprint(x - 12.0, y - 10.0, 24)
  }

  match scrap {
    1 => {
      clay.coil(
        "M-40 -40H30M-22 -56v32M-6 -58v36M10 -54v28M30 -40l16 -13M30 -40l16 13",
        6,
        "#f3ead2",
      )
      clay.slab("M-34 -60Q-72 -44 -34 -20Z", "#f3ead2", depth: 4)
      clay.ball(-42, -43, 3, "#33222a")
    }
    2 => clay.coil("M40 -50Q36 -14 8 -12M40 -50Q44 -16 76 -18M40 -56V-6", 12, "#e8c34a")
    4 => clay.coil("M-80 0q8 -34 22 -12t24 -8t20 -16", 10, "#e88f96")
    else => clay.slab("M-20 -70h34v38q36 2 36 24h-70z", "#3c4a63")
  }
}
