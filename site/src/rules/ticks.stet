// The game moves in ticks of one length, so it plays the same on every screen.

pub const ticks_per_second = 120
pub const tick_seconds = 1.0 / F64(ticks_per_second)

pub fn seconds_of(ticks: Int) -> F64 { F64(ticks) * tick_seconds }

// A race is timed in hundredths of a second, rounded up.
pub fn hundredths_of(ticks: Int) -> Int {
  claim (result - 1) * 120 < ticks * 100 <= result * 120

  (ticks * 100).ceil_div(ticks_per_second)
}

expect [0, 1, 5, 6, 7, 120].map(hundredths_of) == [0, 1, 5, 5, 6, 100]
