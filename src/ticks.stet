// Speeds as whole numbers, for sums that have to cancel exactly. A speed of half a meter a second
// or more is already a whole number of ticks, so the two roundings here only differ below that.

import ./world { Speed }

pub const ticks_per_speed = F64(1 << 53)

// For a speed that goes into a mean. It keeps its sign, and is rounded to the nearest tick so that
// the mean leans neither way. It does no harm if the slightest wind becomes a calm.
pub fn nearest_ticks(speed: Speed) -> Int {
  (speed * ticks_per_speed).round().to_int() else panic("a Speed's ticks fit an Int")
}

pub type Ticks = Int where it >= 0

// For one leg of a heading, which mustn't become a calm: the slightest wind still carries air up a
// slope, and a leg with no speed isn't chilled. So it's rounded down, but to no less than a tick.
pub fn leg_ticks(speed: Speed) -> Ticks {
  if speed == 0.0 { return 0 }
  max((speed.abs() * ticks_per_speed).to_int() else panic("a Speed's ticks fit an Int"), 1)
}
