// Whole units of water, and shares of them.

// One unit covers one cell to the depth of a micrometer.
pub type Units = Int where it >= 0

pub const units_per_mm = 1000

// A fraction, counted in parts of `whole`.
pub type Share = u32 where it <= whole

pub const whole = 1 << 30

// Returns the nearest share to a fraction from 0 to 1.
pub fn from_fraction(fraction: F64) -> Share {
  Share((fraction * F64(whole)).round().to_int() else panic("a fraction is a finite number"))
}

pub spec fn nearest_part(water: Int, share: Share) -> Int { (water * share + whole / 2) / whole }

// Rounds to the nearest unit.
pub fn part_of(water: Units, share: Share) -> Units {
  claim result <= water
  claim result == nearest_part(water, share)

  Int((i128(water) * i128(share) + whole / 2) / whole)
}

// Rounding keeps amounts in order, so it can't turn less water into more.
pub proof fn rounding_keeps_order(less: Units, more: Units, large: Share, small: Share) {
  require less <= more, large >= small

  claim part_of(less, small) <= part_of(more, large)
  claim less - part_of(less, large) <= more - part_of(more, small)
}

expect part_of(10, from_fraction(0.26)) == 3
expect part_of(10, from_fraction(0.24)) == 2
expect part_of(Int.max_value(), from_fraction(1.0)) == Int.max_value()
expect part_of(Int.max_value(), from_fraction(0.0)) == 0
