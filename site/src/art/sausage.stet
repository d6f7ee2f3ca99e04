// The stink: a green sausage with a face on the way out, and a road on the way home.
import browser
import ../rules/game { Game }
import ../rules/outing { width_in_prospect }
import ../rules/ticks { seconds_of }
import ../rules/trail { Trail, step_length }
import ../rules/vector { Vector, toward, xy }
import ./clay { Clay }
import ./shot { Mold, Shot }

pub const stink_green = "#98d02c"

// It's painted in lengths that are too short to loop, so a crossing shows which strand is on top.
const steps_in_a_length = 24

// From the dark edge in to the highlight, each coat's color and its share of the width.
const coats = [
  ("#3f6a1c", 1.0), ("#588c20", 0.94), ("#6fa824", 0.86), ("#84bd28", 0.76), ("#93cb2c", 0.63),
  ("#a1d63a", 0.46), ("#b0df50", 0.28), ("#c0e86e", 0.1),
]

const toward_light = Vector { x: -0.5, y: -0.85 }

// A cut across the sausage. `edge` leads from its middle to one side.
data Slice { middle: Vector, edge: Vector }

fn radius_of(game: Game) -> F64 { max(width_in_prospect(game.trail, game.house), 12.0) / 2.0 }

pub fn draw_sausage(shot: Shot, game: Game) {
  if game.stage == :opening { return }
  trail = game.trail
  radius = radius_of(game)

  // It hangs in the air until the beetles are found, and then it flops to the floor.
  height = match game.stage {
    :seeping => 1.0
    :countdown => max(1.0 - 2.0 * seconds_of(game.stage_ticks), 0.0)
    else => 0.0
  }

  draw_shadow(shot, trail, radius, xy(3, 7).mixed(xy(8, 26), height))
  for first in 0..trail.lump.steps by steps_in_a_length {
    if shot.shows(trail.points[first], 260.0) { draw_length(shot, trail, first, radius) }
  }
}

fn draw_shadow(shot: Shot, trail: Trail, radius: F64, offset: Vector) {
  pen = shot.pen
  pen.begin_path()
  var is_joined = false
  for point in trail.points {
    if not shot.shows(point, 140.0) {
      is_joined = false
      continue
    }

    if not is_joined { pen.move_to(point.x + offset.x, point.y + offset.y) }
    pen.line_to(point.x + offset.x, point.y + offset.y)
    is_joined = true
  }

  pen.line_width = radius * 2.0
  pen.stroke_style = "rgb(18 8 34 / 0.26)"
  pen.stroke()
}

fn draw_length(shot: Shot, trail: Trail, first: Int, radius: F64) {
  // Each coat starts a step before the one beneath it, and so covers the join.
  start = max(first - coats.size, 0)
  last = min(first + steps_in_a_length, trail.lump.steps)
  slices = List.filled_by(last - start + 1, i => slice_at(trail, start + i, radius, shot.time))
  for layer, (color, share) in coats {
    paint_coat(shot, slices[max(first - layer - 1 - start, 0)..], color, share)
  }

  dent = first + 4 + first / steps_in_a_length * 5 % 7
  if dent + 3 > last { return }
  mold = Mold { left: -34, top: -34, right: 34, bottom: 34 }
  shot.at(
    trail.points[dent],
    () => shot.model("dent", mold, sculpt_dent),
    turn: F64(dent),
    scale: xy(radius, radius) / 40.0,
  )
}

fn slice_at(trail: Trail, step: Int, radius: F64, time: F64) -> Slice {
  along = F64(step)
  swell = 1.04 + 0.045 * (along * 0.31 - time * 5.0).sin() + 0.025 * (along * 0.73).sin()
  Slice {
    middle: trail.points[step],
    edge: trail.homeward_at(along * step_length).sideways() * (radius * swell),
  }
}

fn paint_coat(shot: Shot, slices: [Slice], color: Str, share: F64) {
  pen = shot.pen
  pen.begin_path()
  for slice in slices { trace_coat(shot, slice, share) }
  for slice in reverse slices { trace_coat(shot, slice, -share) }
  pen.fill_style = color
  pen.fill()
}

// The narrower a coat is, the farther it leans toward the light.
fn trace_coat(shot: Shot, slice: Slice, share: F64) {
  lean = slice.edge.unit().dot(toward_light) * (1.0 - share.abs()) * 0.5
  point = slice.middle + slice.edge * (share + lean)
  shot.pen.line_to(point.x, point.y)
}

fn sculpt_dent(edit clay: Clay) {
  clay.pen.global_alpha = 0.3
  for ring in 1..=7 {
    size = F64(ring) * 3.8
    clay.groove(
      "M{-size} {clay.jitter(2.0)}a{size} {size * 0.75} 0 1 1 {size * 0.6} {size * 0.68}",
      width: 1.1,
    )
  }
}

// The round end of the sausage, which has a face for as long as it's the player.
pub fn draw_snout(shot: Shot, game: Game) {
  if game.stage == :opening { return }
  stink = game.outing.stink
  size = (radius_of(game) * 0.8 + 16.0) / 50.0
  stretch = if game.stage == :seeping {
    1.0 + 0.16 * stink.burst + 0.04 * (shot.time * 14.0).sin()
  } else {
    1.0
  }

  mold = Mold { left: -58, top: -58, right: 58, bottom: 58 }
  shot.at(
    stink.place(game.trail),
    () => {
      shot.model("snout", mold, sculpt_snout)
      if game.race is none {
        mood = if game.stage != :seeping {
          Mood.glum
        } else if stink.burst > 0.3 {
          :gleeful
        } else {
          :sly
        }

        shot.at(
          toward(stink.heading) * 13.0,
          () => shot.model("stink {mood.name}", mold, (edit clay) => sculpt_face(edit clay, mood)),
        )
      }
    },
    scale: xy(stretch, 1.0 / stretch) * size,
  )
}

type Mood = sly | gleeful | glum

fn sculpt_snout(edit clay: Clay) {
  clay.ball(0, 0, 50, stink_green)
  clay.thumbprint(-18, 8, 22)
}

fn sculpt_face(edit clay: Clay, mood: Mood) {
  for (x, radius) in [(-13.0, 13.0), (14.0, 15.0)] {
    clay.ball(x, -20, radius, "#fffbe8")
    clay.ball(x + 4.0, if mood == :glum { -14.0 } else { -19.0 }, 5.5, "#241a24")
  }

  match mood {
    :sly => {
      clay.coil("M-26 -35L-3 -29M3 -30L28 -39", 8, "#6fa824")
      clay.coil("M-18 8Q4 26 24 3", 5, "#34500f")
    }
    :gleeful => {
      clay.slab("M-22 2Q2 8 26 -1Q24 32 2 32Q-20 30 -22 2Z", "#4a1428", depth: 4)
      clay.egg(3, 25, 12, 8, "#ee6f8c")
    }
    :glum => clay.coil("M-14 20Q2 4 18 20", 5, "#34500f")
  }
}
