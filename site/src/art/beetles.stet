// The beetles, seen from above and facing right.
import browser
import math { pi }
import ../rules/beetle { Beetle, Breed, flight_ticks, tumble_ticks }
import ../rules/game { Game }
import ../rules/ticks { seconds_of }
import ../rules/trail { Trail }
import ../rules/vector { Vector, xy }
import ./clay { Clay }
import ./shot { Mold, Shot, posed }

type Pose = left_foot | right_foot | flying | on_its_back

pub table shell_of(breed: Breed) -> Literal {
  :you        => "#ff8a1e"
  :sexton     => "#3b3350"
  :mortimer   => "#3f7fe0"
  :rancida    => "#d04fc0"
  :old_giblet => "#9a938f"
}

const chitin = "#2a1e2e"

pub fn draw_beetles(shot: Shot, game: Game) {
  race = game.race else return draw_waiting(shot, game)

  readiness = readiness_of(game)
  for rival in race.rivals {
    place = heap_seat(rival.breed, game).mixed(rival.place(game.trail), readiness)
    draw_runner(shot, rival, place, 1.0)
  }

  place = race.player.place(game.trail)
  growth = min(readiness * 1.5, 1.0)
  draw_runner(shot, race.player, place, 1.1 * growth + (growth * pi).sin())
  if race.player.tumble > 0 and not race.player.is_home() { draw_thumb(shot, race.player, place) }
  if game.stage is :countdown | :racing and race.player.tumble == 0 { draw_marker(shot, place) }
}

// It goes from 0 to 1 in the countdown's first second, while the rivals scurry to their marks and
// the player swells into view.
fn readiness_of(game: Game) -> F64 {
  if game.stage == :countdown { min(posed(seconds_of(game.stage_ticks)), 1.0) } else { 1.0 }
}

// It's the player's own beetle, see-through in a pale light. No thumb comes to help it up.
pub fn draw_ghost(shot: Shot, ghost: Beetle, trail: Trail) {
  place = if ghost.is_home() { xy(70, 78) } else { ghost.place(trail) }
  shot.glow(place, xy(56, 56), "225 245 255", 0.85)
  shot.pen.global_alpha = 0.45
  if ghost.is_home() {
    draw_feasting(shot, :you, place)
  } else {
    draw_runner(shot, ghost, place, 1.1)
  }

  shot.pen.global_alpha = 1.0
}

fn heap_seat(breed: Breed, game: Game) -> Vector {
  xy(game.house.garden.length + 40.0 + F64(Int(breed) % 2) * 50.0, F64(Int(breed)) * 130.0 - 340.0)
}

fn draw_waiting(shot: Shot, game: Game) {
  for breed in Breed.all {
    hop = (shot.time * 7.0 + F64(Int(breed))).sin().abs() * 14.0
    place = heap_seat(breed, game) - xy(0, hop)
    if breed == :you or not shot.shows(place, 90.0) { continue }
    shot.glow(place, xy(80, 80), "255 236 150", 0.55)
    shot.at(place, () => draw_beetle(shot, breed, :left_foot), turn: pi, scale: xy(1.3, 1.3))
  }
}

fn draw_runner(shot: Shot, beetle: Beetle, place: Vector, size: F64) {
  if beetle.is_home() {
    return draw_feasting(shot, beetle.breed, perch_of(beetle.breed))
  }

  if not shot.shows(place, 120.0) { return }
  if beetle.tumble > 0 { return draw_tumble(shot, beetle, place) }
  lift = (F64(beetle.flight) / F64(flight_ticks) * pi).sin()
  pose = if beetle.flight > 0 {
    Pose.flying
  } else if beetle.to_go / 2200 % 2 == 0 {
    :left_foot
  } else {
    :right_foot
  }

  scale = xy(size, size) * (1.0 + 0.45 * lift)
  shot.glow(place + xy(3, 6), xy(32, 27), "18 8 34", 0.6)
  shot.at(
    place - xy(0, 36.0 * lift),
    () => draw_beetle(shot, beetle.breed, pose),
    turn: beetle.heading,
    scale: scale,
  )
}

// Each has its own place on the frill, and dances there.
fn perch_of(breed: Breed) -> Vector {
  [xy(0, -40), xy(-92, -62), xy(-112, 22), xy(88, -84), xy(-40, 76)][Int(breed)]
}

fn draw_feasting(shot: Shot, breed: Breed, perch: Vector) {
  turn = -pi / 2.0 + 0.4 * (shot.time * 9.0 + F64(Int(breed))).sin()
  shot.at(perch, () => draw_beetle(shot, breed, :flying), turn: turn, scale: xy(1.2, 1.2))
}

// It kicks on its back until the animator's thumb reaches in from the front of the set.
fn draw_tumble(shot: Shot, beetle: Beetle, place: Vector) {
  turn = beetle.heading + 0.6 * (shot.time * 22.0).sin()
  shot.at(place, () => draw_beetle(shot, beetle.breed, :on_its_back), turn: turn)
}

fn draw_thumb(shot: Shot, beetle: Beetle, place: Vector) {
  done = 1.0 - F64(beetle.tumble) / F64(tumble_ticks)
  gap = max(0.45 - done, 0.0) * 1300.0 + max(done - 0.82, 0.0) * 3200.0
  mold = Mold { left: -80, top: -10, right: 80, bottom: 1100, boils: false }
  shot.at(
    place + xy(6.0 + gap * 0.25, 14.0 + gap),
    () => shot.model("thumb", mold, sculpt_thumb),
    turn: -0.25,
  )
}

fn sculpt_thumb(edit clay: Clay) {
  clay.slab(
    "M-68 1120L-52 240Q-62 170 -50 120C-56 -36 56 -36 50 120Q62 170 52 240L68 1120Z",
    "#e9b08c",
    depth: 22,
  )
  clay.slab("M-29 84C-38 -2 38 -2 29 84Q0 102 -29 84Z", "#f8d9c8", depth: 6)
  clay.coil("M-20 26Q0 12 20 26", 4, "#84bd28")
  clay.groove("M-32 164q32 -12 64 0M-36 180q36 6 72 0M-28 196q28 14 56 0", width: 2.4)
}

fn draw_marker(shot: Shot, place: Vector) {
  mold = Mold { left: -20, top: -26, right: 20, bottom: 8 }
  shot.at(place - xy(0, 44.0 + 4.0 * (shot.time * 8.0).sin()), () => {
    shot.model(
      "marker",
      mold,
      (edit clay) => clay.slab("M-13 -19Q0 -23 13 -19L0 0Z", shell_of(:you), depth: 4),
    )
  })
}

// Arrows on the next stretch of road show which way it goes, which matters where it crosses itself.
pub fn draw_scent(shot: Shot, player: Beetle, trail: Trail) {
  mold = Mold { left: -12, top: -14, right: 12, bottom: 14 }
  for arrow in 1..=7 {
    distance = ((player.distance() / 56.0).floor() - F64(arrow)) * 56.0
    if distance < 56.0 { return }
    shot.at(
      trail.point_at(distance),
      () => {
        shot.model("arrow", mold, (edit clay) => clay.coil("M-4 -8L5 0L-4 8", 5, "#fbffd6"))
      },
      turn: trail.homeward_at(distance).angle(),
    )
  }
}

fn draw_beetle(shot: Shot, breed: Breed, pose: Pose) {
  mold = Mold { left: -40, top: -46, right: 46, bottom: 46 }
  shot.model("beetle {breed.name} {pose.name}", mold, (edit clay) => {
    sculpt_limbs(edit clay, pose)
    sculpt_shell(edit clay, breed, pose)
    clay.egg(17, 0, 10, 11, chitin)
    for side in [-1.0, 1.0] {
      clay.ball(20, side * 6.5, 6.2, "#fffdf2")
      clay.ball(22, side * 6.0, 2.6, chitin)
    }
  })
}

fn sculpt_limbs(edit clay: Clay, pose: Pose) {
  for side in [-1.0, 1.0] {
    step = side * (if pose == :right_foot { -6.0 } else { 6.0 })
    for (hip, swing) in [(7.0, 7.0 + step), (-3.0, -step), (-12.0, step - 8.0)] {
      clay.coil("M{hip} 0l{swing * 0.3} {side * 18.0}l{swing * 0.7} {side * 6.0}", 3.4, chitin)
    }

    clay.coil("M22 {side * 3.0}q12 0 14 {side * 11.0}", 2.4, chitin)
    clay.ball(36, side * 14.0, 3.2, "#ffd166")
  }
}

fn sculpt_shell(edit clay: Clay, breed: Breed, pose: Pose) {
  clay.egg(-5, 0, 21, 16, if pose == :flying { chitin } else { shell_of(breed) })
  match pose {
    :left_foot | :right_foot => {
      clay.coil(
        "M-2 -12l3 6l-3 6l3 6l-3 6M-14 -10l3 5l-3 5l3 5l-3 5",
        3.6,
        if breed == :you { chitin } else { "#ffe9b8" },
      )
      clay.groove("M-25 0H12")
    }
    :flying => for side in [-1.0, 1.0] {
      clay.egg(-12, side * 18.0, 24, 8, "#e4f4ff", tilt: side * -0.6)
      clay.egg(3, side * 20.0, 19, 9, shell_of(breed), tilt: side * -1.15)
    }
    :on_its_back => {
      clay.egg(-4, 0, 16, 11, "#f0d9a8")
      clay.groove("M-12 -8v16M-5 -10v20M2 -9v18")
    }
  }
}
