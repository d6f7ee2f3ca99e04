// The game moves in ticks of one length, so it plays the same on every screen.

pub const ticks_per_second = 120
pub const tick_seconds = 1.0 / F64(ticks_per_second)

pub fn seconds_of(ticks: Int) -> F64 { F64(ticks) * tick_seconds }
