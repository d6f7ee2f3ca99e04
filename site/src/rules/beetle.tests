import ./lump { Lump }
import ./vector { xy }

const still = Vector {}

// A road of 16 m, in which each of the 20 middle steps turns by `bend`.
fn road(width: Int, bend: F64 = 0.0) -> Trail {
  var trail = Trail(Lump(200 * width * 1000, 1))
  for step in 1..200 { _ = trail.extend(F64((step - 90).clamp(0, 20)) * bend) }
  trail
}

// Returns how many ticks it took to get home, and whether it fell off on the way.
fn run_home(trail: Trail, steer: fn(Beetle) -> Wish) -> (Int, Bool) {
  var beetle = Beetle(:you, trail), ticks = 0, fell = false
  while not beetle.is_home() {
    beetle.run(trail, steer(beetle), still)
    fell = fell or beetle.tumble > 0
    ticks += 1
  }

  (ticks, fell)
}

test "a beetle that's left alone trots round the thinnest hairpin at 180 cm a second" {
  expect run_home(road(24, bend: 0.155), _ => none) == (1067, false)
}

test "dashing is quicker than trotting, and quicker still on a fat road" {
  (thin, _) = run_home(road(24), _ => xy(-1, 0))
  (fat, _) = run_home(road(96), _ => xy(-1, 0))
  expect fat < thin - 100 and thin < 650
}

test "a hairpin that can be taken flat out on a fat road throws a beetle off a thin one" {
  (width, falls) = each((96, false), (24, true))
  trail = road(width, bend: 0.155)
  expect run_home(trail, beetle => trail.homeward_at(beetle.distance() - 10.0)).1 == falls
}

test "a beetle that's steered the wrong way still gets home" {
  (ticks, fell) = run_home(road(40), _ => xy(1, 0.2))
  expect fell and ticks <= 160_000 / 20
}

test "a beetle that falls off is put back in the middle" {
  trail = road(40)
  var beetle = Beetle { ..Beetle(:you, trail), lane: 21.0 + toehold }
  beetle.run(trail, xy(-1, 0), still)
  expect beetle.tumble == tumble_ticks
  for _ in 0..tumble_ticks { beetle.run(trail, xy(-1, 0), still) }
  expect beetle.is_on_its_feet() and beetle.lane.abs() < 1.0
}
