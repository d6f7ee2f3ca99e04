// The glasshouse itself: the night outside, the glass, the floor and the carpet.
import browser
import ../rules/garden { Garden, wall_foot }
import ../rules/night { Night }
import ../rules/vector { Vector, xy }
import ./clay { Clay }
import ./decor { Floor, carpet_of, floor_of }
import ./shot { Mold, Shot }

// The set ends here, above and below, so the camera mustn't look farther.
pub const set_top = -860.0
pub const set_bottom = 560.0

const bay_width = 400.0

pub fn draw_hall(shot: Shot, garden: Garden, night: Night) {
  draw_sky(shot)
  floor = Mold { left: -1, top: 0, right: bay_width + 1.0, bottom: 980, boils: false }
  wall = Mold { left: -1, top: -460, right: bay_width + 1.0, bottom: 20, boils: false }
  for bay in shot.strips(bay_width) {
    shot.at(xy(F64(bay) * bay_width, wall_foot), () => {
      lamp = F64(bay.floor_mod(2)) * bay_width
      shot.model("tile{night.number()} {lamp}", floor, (edit clay) => {
        sculpt_floor(edit clay, floor_of(night))
        light_floor(clay, lamp)
      })

      shot.model("wall", wall, sculpt_wall)
    })
  }

  draw_carpet(shot, garden, carpet_of(night))
  draw_ropes(shot, garden)
}

// The moon and the stars are far away, so they travel with the camera.
fn draw_sky(shot: Shot) {
  pen = shot.pen
  sky = pen.create_linear_gradient(0, set_top, 0, wall_foot)
  sky.add_color_stop(0, "#10163a")
  sky.add_color_stop(1, "#27507e")
  pen.fill_style = sky
  pen.fill_rect(
    shot.center.x - shot.reach.x,
    set_top,
    shot.reach.x * 2.0,
    wall_foot - set_top + 2.0,
  )

  star = Mold { left: -8, top: -8, right: 8, bottom: 8 }
  for i in 0..36 {
    place = xy(shot.center.x + F64(i * 373 % 1900) - 950.0, -475.0 - F64(i * i * 37 % 340))
    shot.at(
      place,
      () => shot.model("star", star, (edit clay) => clay.coil("M-4 0H4M0 -4V4", 2.4, "#ffeeb0")),
      turn: F64(i),
    )
  }

  moon = xy(shot.center.x + shot.reach.x * 0.5, -530)
  shot.glow(moon, xy(150, 150), "210 225 255", 0.35)
  shot.at(
    moon,
    () => shot.model("moon", Mold { left: -60, top: -60, right: 60, bottom: 60 }, sculpt_moon),
  )
}

fn sculpt_moon(edit clay: Clay) {
  clay.ball(0, 0, 50, "#fbf0c8")
  clay.thumbprint(-8, -6, 30)
  clay.groove("M12 14a8 8 0 1 1 10 8M-26 10a5 5 0 1 1 7 5")
}

fn sculpt_floor(edit clay: Clay, floor: Floor) {
  clay.pen.fill_style = floor.grout
  clay.pen.fill_rect(-1, 0, bay_width + 2.0, 980)
  for row in 0..14 {
    for column in 0..4 {
      (x, y) = (F64(column) * 100.0 + 2.0, F64(row) * 70.0 + 2.0)
      (sag, bulge) = (clay.jitter(3.0), clay.jitter(2.5))
      color = floor.tiles[clay.luck.below(floor.tiles.size)]
      clay.slab(
        "M{x + 9.0} {y}q39 {sag} 78 0q9 0 9 9q{bulge} 24 0 48q0 9 -9 9q-39 {bulge} -78 0q-9 0 -9 -9q{sag} -24 0 -48q0 -9 9 -9",
        color,
        depth: 2.2,
      )
      if clay.luck.chance(0.3) { clay.thumbprint(x + 48.0 + clay.jitter(20.0), y + 33.0, 24) }
    }
  }
}

// The pools of lamplight are painted on, which saves covering the screen again in every frame.
fn light_floor(clay: Clay, lamp: F64) {
  pen = clay.pen
  light = pen.create_radial_gradient(lamp, -wall_foot, 80, lamp, -wall_foot, bay_width)
  light.add_color_stop(0, "rgb(255 196 130 / 0.19)")
  light.add_color_stop(1, "rgb(255 196 130 / 0)")
  pen.fill_style = light
  pen.fill_rect(-1, 0, bay_width + 2.0, 980)
}

fn sculpt_wall(edit clay: Clay) {
  iron = "#b9d6cc"
  for pane in 0..2 {
    x = F64(pane) * 200.0
    clay.pen.fill_style = "rgb(200 230 255 / 0.07)"
    clay.pen.fill(Path2D("M{x + 20.0} -40l110 -330h40l-110 330z"))
    clay.coil("M{x + 100.0} -40V-270M{x} -130q100 4 200 0M{x} -220q100 -4 200 0", 5, iron)
    clay.coil("M{x} -220q4 -130 100 -160q96 30 100 160M{x + 100.0} -270a30 30 0 1 1 1 0", 8, iron)
  }

  clay.coil("M0 -40V-470M200 -40V-470M400 -40V-470M-20 -400H420", 13, iron)
  for row in 0..2 {
    for brick in -1..=5 {
      x = F64(brick) * 80.0 + F64(row) * 40.0
      clay.slab(
        "M{x} {F64(row) * 24.0 - 44.0}h80v25h-80z",
        if brick % 5 == 2 { "#8c4a44" } else { "#a3584a" },
        depth: 5,
      )
    }
  }
}

fn draw_carpet(shot: Shot, garden: Garden, colors: [Literal]) {
  pen = shot.pen
  path = Path2D()
  for strip in shot.strips(30.0, margin: 120.0) {
    point = garden.carpet.at((F64(strip) * 30.0).clamp(330.0, garden.length - 380.0))
    path.line_to(point.x, point.y)
  }

  pen.line_cap = :round
  pen.line_join = :round
  for i, width in [160, 154, 140, 132, 120] {
    pen.line_width = width
    pen.stroke_style = colors[i]
    pen.stroke(path)
  }
}

// A velvet rope sags from post to post along the back of the carpet.
fn draw_ropes(shot: Shot, garden: Garden) {
  gap = 170.0
  for post in shot.strips(gap, margin: gap) {
    x = F64(post) * gap
    if not (330.0 < x < garden.length - 380.0) { continue }
    foot = garden.carpet.at(x) - xy(0, 100)
    if x + gap < garden.length - 380.0 {
      draw_rope(shot, foot, garden.carpet.at(x + gap) - xy(0, 100))
    }

    shot.at(
      foot,
      () => shot.model("post", Mold { left: -20, top: -68, right: 20, bottom: 14 }, sculpt_post),
    )
  }
}

fn draw_rope(shot: Shot, from: Vector, to: Vector) {
  pen = shot.pen
  middle = from.mixed(to, 0.5)
  pen.begin_path()
  pen.move_to(from.x, from.y - 46.0)
  pen.quadratic_curve_to(middle.x, middle.y + 6.0, to.x, to.y - 46.0)
  for (width, color) in [(8, "#6b1f3a"), (4, "#c2455f")] {
    pen.line_width = width
    pen.stroke_style = color
    pen.stroke()
  }
}

fn sculpt_post(edit clay: Clay) {
  clay.egg(0, 0, 14, 7, "#c99640")
  clay.coil("M0 -2V-48", 7, "#d9a84c")
  clay.ball(0, -53, 8, "#e8bc5c")
}
