// Mr Mulch has a cold. He paces his stretch of the hall and sneezes by the clock. He has no state,
// so there's nothing for the stink to change.
import ./ticks { seconds_of, ticks_per_second }
import ./vector { Vector, xy }

pub const sneeze_radius = 300.0

const sneeze_period = 3 * ticks_per_second
const gust_ticks = ticks_per_second / 2

// `beat` is how far along the hall the middle of his stretch is.
pub data Gardener { beat: F64 }

pub fn Gardener.place(self, tick: Int) -> Vector {
  time = seconds_of(tick)
  xy(@beat + 260.0 * (time * 0.17).sin(), 70.0 + 90.0 * (time * 0.43).sin())
}

pub fn Gardener.nose(self, tick: Int) -> Vector { @place(tick) + xy(-42, -124) }

pub fn sneezes_at(tick: Int) -> Bool { tick % sneeze_period == 0 }

pub fn is_sneezing(tick: Int) -> Bool {
  tick >= sneeze_period and tick % sneeze_period < gust_ticks
}

// This rises from 0 at one sneeze to 1 at the next.
pub fn tickle(tick: Int) -> F64 { F64(tick % sneeze_period) / F64(sneeze_period) }

// For a moment after each sneeze, the air blows away from his nose.
pub fn Gardener.gust_at(self, place: Vector, tick: Int) -> Vector {
  away = place - @nose(tick)
  is_blown = is_sneezing(tick) and away.length() < sneeze_radius
  if is_blown { away.unit() * 1.6 } else { Vector {} }
}
