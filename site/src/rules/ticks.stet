// The game moves in equal ticks, so that it plays the same on every screen.
pub const second = 120

// The length of a tick, in seconds.
pub const tick: F64 = 1.0 / F64(second)

pub fn in_seconds(ticks: Int) -> F64 { F64(ticks) * tick }
