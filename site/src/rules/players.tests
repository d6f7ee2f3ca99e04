// Stand-ins for people, which other tests use to play whole nights.
import math { tau }
import ./attempt { Attempt }
import ./course { Course }
import ./game { Game, opening_ticks }
import ./happening { Happening }
import ./night { Night }
import ./ticks { ticks_per_second }
import ./vector { Vector, toward, xy }
import ./wish { Wish }

// Like a person, a stand-in only changes its mind about eight times a second.
const reaction_ticks = 15

pub fn hold(edit game: Game, wish: Wish, ticks: Int) {
  var happenings = List<Happening>()
  for _ in 0..ticks { game.advance(wish, edit happenings) }
}

// Plays until the beetles are found, or the night ends.
pub fn go_out(edit game: Game, steer: fn(Game) -> Wish) {
  while game.stage is :opening | :seeping { hold(edit game, steer(game), reaction_ticks) }
}

pub fn come_home(edit game: Game, steer: fn(Game) -> Wish) {
  while game.stage is not :over(_) { hold(edit game, steer(game), reaction_ticks) }
}

pub fn played(night: Night, out: fn(Game) -> Wish, back: fn(Game) -> Wish) -> Game {
  var game = Game(night)
  go_out(edit game, out)
  come_home(edit game, back)
  game
}

// Plays an attempt on, with a new wish in every tick, for as long as `goes_on`.
pub fn steer_while(edit attempt: Attempt, goes_on: fn(Game) -> Bool, steer: fn(Game) -> Wish) {
  while attempt.game.stage is not :over(_) and goes_on(attempt.game) {
    wish = steer(attempt.game)
    _ = attempt.advance(wish)
  }
}

// A new course, at its first countdown.
pub fn laid(night: Night, steer: fn(Game) -> Wish, id: Str = "a course") -> Attempt {
  var attempt = Attempt(night, id)
  steer_while(edit attempt, game => game.race is none, steer)
  attempt
}

pub fn raced(take attempt: Attempt, steer: fn(Game) -> Wish) -> Attempt {
  steer_while(edit attempt, _ => true, steer)
  attempt
}

// The same, with its time entered for the course's record.
pub fn entered(take attempt: Attempt, steer: fn(Game) -> Wish) -> Attempt {
  var ended = raced(attempt, steer)
  ended.enter_time()
  ended
}

// A night's straight course, whose record was raced with `steer`. On night 1 that's 21.77 s for
// `hands_off`, and 9.94 s for `homeward`.
pub fn straight_course(night: Night, steer: fn(Game) -> Wish, id: Str = "a course") -> Course {
  entered(laid(night, straight, id: id), steer).course
}

// Night 1's straight course. Left was pressed a quarter of a second before the start, when that
// earned nothing.
pub const well_timed_old_course = "hdhdB2S/edjG1+9IYSBjb3Vyc2WiAtt9Yc0ZSgHgGcYEYuIAAAAAAADwv+IAAAAA"
  + "AAAAAMDAkBniA6EC231hzRmTCWLiAAAAAAAA8D/iAAAAAAAAAACHS/vz"

pub fn again(attempt: Attempt) -> Attempt { attempt.rematch() else panic("it has no course") }

// Holds left for the first 12 seconds of night 1, and then right until the countdown.
pub fn late_stink() -> Game {
  var game = Game(:first)
  hold(edit game, xy(-1, 0), opening_ticks + 12 * ticks_per_second)
  go_out(edit game, straight)
  game
}

pub fn is_on_its_back(game: Game) -> Bool { game.race is some(race) and race.player.tumble > 0 }

// Holds up until the beetle tumbles, and then lets go until it's upright.
pub fn fall_off(edit game: Game, times: Int) {
  for _ in 0..times {
    while game.stage is not :over(_) and not is_on_its_back(game) { hold(edit game, xy(0, -1), 1) }
    while game.stage is not :over(_) and is_on_its_back(game) { hold(edit game, none, 1) }
  }
}

// The nearest of the eight directions that the arrow keys can give.
fn by_keys(way: Vector) -> Vector { toward((way.angle() / tau * 8.0).round() * tau / 8.0) }

pub fn straight(_game: Game) -> Wish { xy(1, 0) }
pub fn homeward(_game: Game) -> Wish { xy(-1, 0) }
pub fn hands_off(_game: Game) -> Wish { none }

// Goes for the next nose that's still ahead.
pub fn greedy(game: Game) -> Wish {
  here = game.place()
  next = game.house.crowd.standing.first_where(it => it.nose().x > here.x + 20.0)
  if next is some(visitor) { by_keys(visitor.nose() - here) } else { xy(1, 0) }
}

// Dawdles by the flower until there's only just the time or the lump to reach the beetles. Its wish
// is different in every tick, as a mouse's is on a fast screen.
pub fn roundabout(game: Game) -> Wish {
  here = game.place()
  reach = min(F64(game.bloom) * 1.5, F64(game.trail.lump.steps_left()) * 6.5)
  is_early = here.x < 900.0 and reach > (F64(game.night.hall) - here.x) * 1.08
  (if is_early { xy(400, -120) - here } else { xy(99, 0) }) + toward(F64(game.house.tick))
}

// Steers in every tick, and never the same way twice, but hardly beats a trot.
pub fn dithering(game: Game) -> Wish {
  player = (try game.race).player
  way = game.trail.point_at(player.distance() - 70.0) - game.place()
  can_fall = game.bloom > player.to_go / 200 + 600
  (if can_fall { way.sideways() } else { try careful(game) }) + toward(F64(game.house.tick))
}

// Leads the beetle along the road with a mouse, and lets go when it's heading for the edge.
pub fn careful(game: Game) -> Wish {
  player = (try game.race).player
  drift = toward(player.heading).dot(game.trail.homeward_at(player.distance()).sideways())
  if (player.lane + drift * 30.0).abs() > game.trail.lump.width() / 2.0 { return none }
  game.trail.point_at(player.distance() - 70.0) - game.place()
}
