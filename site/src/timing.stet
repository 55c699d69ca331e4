// The game moves on in ticks, which are all the same length. A step is always a footstep.
pub const ticks_per_second = 60

pub fn in_seconds(ticks: Int) -> F32 { F32(ticks) / F32(ticks_per_second) }
