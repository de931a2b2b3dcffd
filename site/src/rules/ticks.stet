// The game's clock. A night goes on a tick at a time, and all of its times are counted in ticks.
pub const ticks_per_second = 30
