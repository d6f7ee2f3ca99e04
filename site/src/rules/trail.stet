// The route that the stink has taken, and the lump that it's made of. Points are only ever added.
import ./lump { Lump }
import ./vector { Vector, toward, xy }

// The distance from each point to the next, in centimeters.
pub const step_cm = 8
pub const step_length = F64(step_cm)

pub type Trail { pub readonly points: List<Vector>, pub readonly lump: Lump }
  // Every step was paid for out of the lump.
  claim @points.size == @lump.steps + 1

// A trail begins in the flower's mouth, which is the origin.
pub fn Trail.new(take lump: Lump) -> Trail {
  require lump.steps == 1

  Trail { points: [xy(0, 0), xy(step_length, 0)], lump }
}

pub fn Trail.tip(self) -> Vector { @points[@points.size - 1] }
pub fn Trail.length(self) -> F64 { F64(@lump.steps) * step_length }

// Lays one more step, or returns false if the lump has run out.
pub fn Trail.extend(edit self, heading: F64) -> Bool {
  claim result == (old @lump.steps_left() > 0)
  claim @points.size == old @points.size + (if result { 1 } else { 0 })
  claim every i, point in old @points { identical(@points[i], point) }

  next = @tip() + toward(heading) * step_length
  if not @lump.stretch() { return false }
  @points.push(next)
  true
}

pub fn Trail.pinch(edit self) -> Bool { @lump.pinch() }

// The middle of the road, this far from the flower.
pub fn Trail.point_at(self, distance: F64) -> Vector {
  steps = (distance / step_length).clamp(0.0, F64(@lump.steps))
  step = steps.floor().to_int_clamped(0, @lump.steps - 1)
  @points[step].mixed(@points[step + 1], steps - F64(step))
}

// The way back to the flower, from this far along.
pub fn Trail.homeward_at(self, distance: F64) -> Vector {
  middle = distance.clamp(0.0, @length())
  (@point_at(middle - step_length) - @point_at(middle + step_length)).unit()
}
