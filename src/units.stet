// The package's numbers. Their limits come from the arithmetic alone: a few of them add up within
// an Int, and an energy times a number of ticks fits in an i128.

pub const max_energy = 1 << 60
pub const max_tick = 1 << 61

// An amount of energy, in any unit that the caller likes.
pub type Energy = Int where 0 <= it <= max_energy
pub type PositiveEnergy = Int where 1 <= it <= max_energy

// A time, or a length of time, in ticks. The first tick is 0.
pub type Tick = Int where 0 <= it <= max_tick
