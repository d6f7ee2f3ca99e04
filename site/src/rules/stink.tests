import math { tau }
import random
import ./night { Night }
import ./vector { xy }

// Holds each direction for the given number of ticks.
fn steered(night: Night, wishes: [Vector], ticks: Int, burst: F64 = 0.0) -> Trail {
  garden = Garden(night)
  var trail = Trail(night.lump()), stink = Stink { burst }
  for wish in wishes {
    for _ in 0..ticks { _ = stink.squirt(edit trail, garden, wish) }
  }

  trail
}

test "it drifts 185 cm in a second, and a burst adds about a meter" {
  expect steered(:first, [xy(1, 0)], 120).tip() == xy(8 + 184, 0)
  expect steered(:first, [xy(1, 0)], 120, burst: 1.0).tip() == xy(8 + 288, 0)
}

test "it needs a meter of room to turn round" {
  tip = steered(:first, [xy(1, 0), xy(1, 0), xy(1, 0), xy(-1, 0.01)], 130).tip()
  expect 100.0 < tip.y < 108.0
}

fn expect_in_bounds(night: Night, wishes: [Vector], ticks: Int) {
  garden = Garden(night)
  for point in steered(night, wishes, ticks).points {
    expect point.y.abs() < 440.0 and point.x >= 0.0
    expect garden.beds.all(bed => bed.center.distance_to(point) > 70.0)
  }
}

fn swerves(turns: [u8]) -> List<Vector> {
  turns.flat_map(turn => [xy(1, 0), xy(1, 0), toward(F64(turn % 16) / 16.0 * tau)])
}

test "however it's steered, it stays inside the glass and out of the beds" (
  night: Night,
  turns: List<u8>,
) {
  expect_in_bounds(night, swerves(turns), 170)
}

test "it stays out of a bed that it meets head on while doubling back" {
  expect_in_bounds(:fourth, swerves([7, 6, 7, 7, 5, 7, 7, 7, 6, 7, 0]), 170)
}

test "waggling left and right doesn't work it through the glass" {
  run_up = List.filled(20, xy(1, 0)) + List.filled(14, xy(0, each(-1.0, 1.0)))
  waggles = List.filled_by(60, i => xy(if i % 2 == 0 { 1.0 } else { -1.0 }, 0))
  expect_in_bounds(:first, run_up + waggles, 15)
}

// The wind is added to a wish, so it can be of any length.
test "it stays in bounds with quick changes of mind, and with faint wishes" (
  night: Night,
  seed: u32,
) {
  var luck = random.new(seed), wishes = List<Vector>()
  ticks = 5 + luck.below(100)
  for _ in 0..7000 / ticks {
    whim = toward(luck.float() * tau) * (2.0 * luck.float())
    wishes.push(if luck.below(3) == 0 { xy(1, 0) } else { whim })
  }

  expect_in_bounds(night, wishes, ticks)
}

test "holding one direction from the start never leaves the glasshouse" {
  angle = F64(each(0..16)) / 16.0 * tau
  trail = steered(:first, [toward(angle)], 2400)
  expect trail.points.all(point => point.y.abs() < 440.0 and point.x >= 0.0)
}

test "a fan swirls the air beneath it, and nowhere else" {
  garden = Garden(:third)
  center = garden.fans[0].center
  expect garden.draught_at(center + xy(100, 0)) == xy(0, 1)
  expect garden.draught_at(center - xy(100, 0)) == xy(0, -1)
  expect garden.draught_at(center + xy(240, 0)) == xy(0, 0)
}
