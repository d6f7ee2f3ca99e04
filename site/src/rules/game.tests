import math { tau }
import random
import ./players {
  careful, come_home, fall_off, go_out, greedy, hands_off, hold, homeward, laid, late_stink, played,
  straight,
}
import ./score { tally_of }
import ./vector { toward, xy }

fn up_to_quota(game: Game) -> Wish {
  if game.house.crowd.fallen.size < game.night.quota { greedy(game) } else { straight(game) }
}

test "a good player can win any night, and floor its quota on the way" {
  night = each(Night.all)
  game = played(night, up_to_quota, careful)
  expect game.stage == :over(:home(1))
  expect game.house.crowd.fallen.size >= night.quota
}

test "any scribble that reaches the beetles is kept, and can be trotted home" (
  night: Night,
  turns: [u8; 10],
) {
  set_time_limit(120s)
  var game = Game(night)
  hold(edit game, none, opening_ticks)
  for turn in turns {
    hold(edit game, greedy(game), 130)
    hold(edit game, toward(F64(turn % 16) / 16.0 * tau), 100)
  }

  go_out(edit game, straight)
  expect game.stage == :countdown
  (route, fallen) = (copy game.trail.points, copy game.house.crowd.fallen)
  come_home(edit game, hands_off)
  expect game.stage is :over(:home(_))
  expect game.trail.points == route and game.house.crowd.fallen == fallen
  expect fallen.all(body => route.has(body.belly))
}

// Measures along the points as a tape would, with no help from Trail.
fn measured_along(points: [Vector], centimeters: F64) -> Vector {
  var left = centimeters
  for i in 1..points.size {
    gap = points[i - 1].distance_to(points[i])
    if left <= gap {
      return points[i - 1] + (points[i] - points[i - 1]) * (left / gap)
    }

    left -= gap
  }

  points[points.size - 1]
}

test "every beetle retraces where the stink was seen, however wildly both are steered" (
  night: Night,
  seed: u32,
) {
  set_time_limit(120s)
  var game = Game(night), luck = random.new(seed), seen = List<Vector>()
  while game.stage is :opening | :seeping {
    hold(edit game, toward(3.5 * (luck.float() - 0.5)), 60)
    if game.stage == :seeping { seen.push(game.place()) }
  }

  expect game.stage == :countdown
  route = copy game.trail.points
  for i in 1..route.size { expect route[i - 1].distance_to(route[i]).is_near(8.0, 1e-9) }
  expect seen.all(place => route.any(point => point.distance_to(place) <= 4.001))
  expect game.place().distance_to(game.trail.tip()) < 1e-9

  while game.stage is not :over(_) {
    wish = if luck.below(4) == 0 { some(toward(luck.float() * tau)) } else { careful(game) }
    hold(edit game, wish, 30)
    race = game.race else panic("the race has begun")
    for runner in [race.player] + race.rivals {
      middle = measured_along(route, F64(runner.to_go) / 100.0)
      expect runner.place(game.trail).distance_to(middle).is_near(runner.lane.abs(), 1e-6)

      // One that flies off the edge and rolls on its back still stays beside the road.
      expect runner.lane.abs() < game.trail.lump.width() / 2.0 + 60.0
    }
  }
}

test "greed makes the road longer and thinner" {
  plain = played(:first, straight, hands_off).trail
  swerving = played(:first, greedy, hands_off).trail
  expect swerving.length() > plain.length() and swerving.lump.width() < plain.lump.width() - 15.0
}

fn in_circles(game: Game) -> Wish { xy(400, -120) - game.place() }

test "the bloom collapses on a stink that dawdles" {
  game = played(:first, in_circles, hands_off)
  expect game.stage == :over(:collapsed) and game.race is none and game.seconds_left() == 0
}

test "a stink that feeds every nose and then wanders snaps" {
  game = played(
    :first,
    it => if not it.house.crowd.standing.is_empty() { greedy(it) } else { in_circles(it) },
    hands_off,
  )
  expect game.stage == :over(:snapped)
}

test "a late stink is given time to trot home, but not to keep falling off" {
  var game = Game(:first)
  go_out(edit game, it => if it.seconds_left() > 24 { in_circles(it) } else { straight(it) })
  expect game.stage == :countdown and game.seconds_left() > 30
  (wish, ending) = each<(Wish, Ending)>((none, :home(5)), (xy(0, 1), :collapsed))
  come_home(edit game, _ => wish)
  expect game.stage == :over(ending)
}

test "a late stink's four seconds pay for three falls, and earn it nothing" {
  var game = late_stink()
  expect game.stage == :countdown and game.seconds_left() == 38
  fall_off(edit game, each(0..=3))
  come_home(edit game, hands_off)
  expect game.stage == :over(:home(5))
  expect tally_of(game)?.seconds_spare == 0 and tally_of(game)?.score() == 100
}

test "five falls leave a late stink's beetle 2 m from home" {
  var game = late_stink()
  fall_off(edit game, 5)
  come_home(edit game, hands_off)
  expect game.stage == :over(:collapsed) and game.race?.player.meters_to_go() == 2
}

test "each beetle's clock stops when it's home" {
  var game = played(:first, straight, hands_off)
  hold(edit game, none, ticks_per_second)
  expect game.race?.player.time() == 2177
  expect game.race?.rivals.map(rival => rival.time()) == [1220, 1295, 1369, 1470]
}

test "a bloom with time to trot home and four seconds more is given nothing" {
  expect played(:first, straight, hands_off).reprieve == 0
}

test "on a road of any width, no beetle walks over a belly" {
  set_time_limit(120s)
  (night, width) = (each(Night.first, :sixth), each(96.0, 45.0, 26.0))
  var game = Game(night)
  go_out(edit game, it => {
    is_too_fat = outing.width_in_prospect(it.trail, it.house) > width
    if is_too_fat and it.place().x > F64(night.hall - 500) { xy(-1, 0.1) } else { greedy(it) }
  })

  expect game.stage == :countdown and game.trail.lump.width() <= width
  expect game.house.crowd.fallen.size >= night.quota
  while game.stage is not :over(_) {
    hold(edit game, careful(game), 3)
    race = game.race else panic("the race has begun")

    // A beetle can be jostled 3 cm after it has run.
    for runner in ([race.player] + race.rivals).filter(it => it.is_on_its_feet()) {
      place = runner.place(game.trail)
      expect game.house.crowd.fallen.all(body => body.belly.distance_to(place) > 27.0)
    }
  }
}

test "after a greedy sixth night, every hat and pram rests in front of the back wall" {
  var game = played(:sixth, greedy, careful)
  hold(edit game, none, 60 * ticks_per_second)
  props = game.house.props
  expect props.filter(prop => prop.is_rolling() or prop.place.y - prop.radius() < -410.0) == []
  expect props.count(prop => prop.kind is :hat(_)) == game.house.crowd.fallen.size
}

// The straight course, after a countdown in which left is held for the last `ticks`.
fn started(night: Night, ticks: Int) -> Game {
  var game = laid(night, straight).game
  hold(edit game, none, 360 - ticks)
  hold(edit game, xy(-1, 0), ticks)
  game
}

test "a dash that begins in the countdown's last half second is a flying start, and no other" {
  (ticks, time) = each((360, 994), (90, 994), (61, 994), (60, 975), (30, 975), (1, 975), (0, 994))
  var game = started(:first, ticks)
  expect game.stage == :racing and game.stage_ticks == 0
  expect game.has_flying_start == (time == 975)
  come_home(edit game, homeward)
  expect game.race_time() == time
}

test "only the dash that's under way at the start counts, wherever it turns" {
  (left, up, nowhere) = (some(xy(-1, 0)), some(xy(0, -1)), some(xy(0, 0)))
  (holds, is_flying) = each<(List<(Wish, Int)>, Bool)>(
    ([(left, 240), (none, 90), (left, 30)], true),
    ([(left, 329), (none, 1), (left, 30)], true),
    ([(none, 300), (up, 30), (left, 30)], true),
    ([(nowhere, 330), (left, 30)], true),
    ([(none, 300), (up, 20), (nowhere, 20), (left, 20)], true),
    ([(up, 330), (left, 30)], false),
    ([(up, 290), (nowhere, 40), (left, 30)], false),
    ([(none, 300), (left, 30), (nowhere, 30)], false),
    ([(none, 300), (left, 30), (none, 30)], false),
    ([(none, 300), (left, 59), (none, 1)], false),
  )

  var game = laid(:first, straight).game
  for (wish, ticks) in holds { hold(edit game, wish, ticks) }
  expect game.stage == :racing and game.has_flying_start == is_flying
  expect is_flying or game.race == started(:first, 0).race
}

test "after a flying start, letting go still brakes, and a beetle can still fall off" {
  var game = started(:first, 30)
  hold(edit game, xy(-1, 0), 30)
  come_home(edit game, hands_off)
  expect game.race_time() == 2129

  game = started(:first, 30)
  hold(edit game, xy(0, -1), 120)
  expect game.race is some(race) and race.player.tumble > 0
}

test "a flying start on night 2 scores only by the time that it saves" {
  (ticks, time, score) = each((30, 1180, 3140), (360, 1201, 3120))
  var game = started(:second, ticks)
  come_home(edit game, homeward)
  expect game.stage == :over(:home(1)) and game.race_time() == time
  expect tally_of(game)?.score() == score
}

test "a dash that's let go before the start leaves no trace, however it was steered" (
  night: Night,
  holds: List<(Wish, u8)>,
) {
  set_time_limit(120s)
  var game = laid(night, straight).game, idle = copy game
  for (wish, ticks) in holds { hold(edit game, wish, min(ticks, 359 - game.stage_ticks)) }
  hold(edit game, none, 360 - game.stage_ticks)
  hold(edit idle, none, 360)
  expect game == idle
}
