// The route that the stink has taken, and the lump that it's made of. Points are only ever added.
import ./lump { Lump }
import ./vector { Vector, toward, xy }

// The distance from each point to the next, in centimeters.
pub const step_cm = 8
pub const step_length = F64(step_cm)

pub type Trail { pub readonly points: List<Vector>, pub readonly lump: Lump }
  // Every step was paid for out of the lump.
  claim @points.size == @lump.steps + 1
  // It runs unbroken from the flower's mouth: each point is one step on from the last.
  claim @points[0] == xy(0, 0)
  claim every i in 1..@points.size {
    any heading: F64 {
      identical(@points[i], @points[i - 1] + toward(heading) * 8.0)
    }
  }

// A trail begins in the flower's mouth, which is the origin.
pub fn Trail.new(take lump: Lump) -> Trail {
  require lump.steps == 1

  mouth = xy(0, 0)
  Trail { points: [mouth, mouth + toward(0.0) * step_length], lump }
}

pub fn Trail.tip(self) -> Vector { @points[@points.size - 1] }
pub fn Trail.length(self) -> F64 { F64(@lump.steps) * step_length }

// Lays one more step, or returns false if the lump has run out.
pub fn Trail.extend(edit self, heading: F64) -> Bool {
  claim result == (old @lump.steps_left() > 0)
  claim @points.size == old @points.size + (if result { 1 } else { 0 })
  claim every i, point in old @points { identical(@points[i], point) }
  claim if result { identical(@tip(), old @tip() + toward(heading) * 8.0) }

  next = @tip() + toward(heading) * step_length
  if not @lump.stretch() { return false }
  @points.push(next)
  true
}

pub fn Trail.pinch(edit self) -> Bool { @lump.pinch() }

// Following the trail from point to point for this distance, or until it ends, leads to `place`.
// The slack in `share` is for rounding.
pub spec fn leads_to(trail: Trail, distance: F64, place: Vector) -> Bool {
  steps = (distance / 8.0).clamp(0.0, F64(trail.points.size - 1))
  any step in 0..trail.points.size - 1 {
    (from, to, share) = (trail.points[step], trail.points[step + 1], steps - F64(step))
    0.0 <= share <= 1.000001 and identical(place, from + (to - from) * share)
  }
}

// The middle of the road, this far from the flower.
pub fn Trail.point_at(self, distance: F64) -> Vector {
  claim if not distance.is_nan() and @lump.steps <= 1_000_000 { leads_to(self, distance, result) }

  steps = (distance / step_length).clamp(0.0, F64(@lump.steps))
  step = steps.floor().to_int_clamped(0, @lump.steps - 1)
  prove if not distance.is_nan() and @lump.steps <= 1_000_000 { 0.0 <= steps <= F64(@lump.steps) }
  prove if not distance.is_nan() and @lump.steps <= 1_000_000 {
    0.0 <= steps - F64(step) <= 1.000001
  }

  @points[step].mixed(@points[step + 1], steps - F64(step))
}

// The way back to the flower, from this far along.
pub fn Trail.homeward_at(self, distance: F64) -> Vector {
  middle = distance.clamp(0.0, @length())
  (@point_at(middle - step_length) - @point_at(middle + step_length)).unit()
}
