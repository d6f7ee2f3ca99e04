import math { pi, tau }

// A place or a direction in the glasshouse, in centimeters, with y pointing toward the viewer.
pub data Vector { x: F64 = 0.0, y: F64 = 0.0 }
pub Vector is vector

pub fn xy(x: F64, y: F64) -> Vector { Vector { x, y } }

// The direction of an angle, where 0 is to the right.
pub fn toward(angle: F64) -> Vector { xy(angle.cos(), angle.sin()) }

pub fn Vector.length(self) -> F64 { (@x * @x + @y * @y).sqrt() }
pub fn Vector.distance_to(self, other: Vector) -> F64 { (other - self).length() }
pub fn Vector.angle(self) -> F64 { @y.atan2(@x) }
pub fn Vector.dot(self, other: Vector) -> F64 { @x * other.x + @y * other.y }

// A quarter turn to the right of this direction.
pub fn Vector.sideways(self) -> Vector { xy(-@y, @x) }

// A vector of zero has no direction, and stays zero.
pub fn Vector.unit(self) -> Vector {
  if @length() == 0.0 { self } else { self / @length() }
}

pub fn Vector.mixed(self, other: Vector, share: F64) -> Vector { self + (other - self) * share }

// The shorter way round from one angle to another.
pub fn turn_between(from: F64, to: F64) -> F64 { (to - from + pi).floor_mod(tau) - pi }

pub fn turned(from: F64, to: F64, at_most: F64) -> F64 {
  from + turn_between(from, to).clamp(-at_most, at_most)
}

expect turn_between(3.0, -3.0).is_near(tau - 6.0, 1e-9)
expect turned(0.0, -2.0, 0.5) == -0.5

test "every heading's direction is one long, and points that way" (hundredths: i16) {
  heading = F64(hundredths) / 100.0
  expect toward(heading).length().is_near(1.0, 1e-12)
  expect turn_between(heading, toward(heading).angle()).is_near(0.0, 1e-9)
}

expect xy(1, 2).distance_to(xy(4, -2)) == 5.0
