// How warm a place is, how much a sea evaporates, and how much water air drops when it's chilled.

import ./share { Share, Units, part_of, units_per_mm, whole }
import ./world { Days, Height, Latitude, micrometers_per_meter }

pub type Celsius = F64 where -200.0 <= it <= 200.0
pub type Degrees = Int where 1 <= it <= 1000
pub type MmPerDay = F64 where 0.0 <= it <= 1000.0
pub type DaysAloft = F64 where 0.001 <= it <= 1000.0
pub type SmoothingKm = F64 where 0.0 <= it <= 1_000_000.0
pub type HeightSmoothingKm = F64 where 0.0 <= it <= 1000.0

// The defaults suit a continent on a planet like Earth.
pub data Physics {
  // The warmth at sea level, with the sun over the equator.
  equator_celsius: Celsius = 27.0,
  pole_celsius: Celsius = -22.0,

  // What a sea gives up each day at 25 °C.
  evaporation_mm: MmPerDay = 6.0,

  // How long water stays in the air, on average, if nothing lifts or cools it. Raise this to carry
  // rain further inland.
  days_aloft: DaysAloft = 4.0,

  // Air that cools by this much from one cell to the next drops half its water. Lower this for
  // deeper rain shadows.
  halving_degrees: Degrees = 15,

  // Winds that are given by cell are averaged over the cells that are less than this far away, both
  // in columns and in rows. Lower this for a small map with local winds.
  wind_smoothing_km: SmoothingKm = 200.0,

  // The air feels a weighted mean of the heights that are less than this far away, both in columns
  // and in rows. Lower this for a small map with narrow ridges.
  height_smoothing_km: HeightSmoothingKm = 50.0,
}

// A temperature, in ten-thousandths of a degree Celsius.
pub type Warmth = Int where -1000 * warmth_per_degree <= it <= 1000 * warmth_per_degree
pub type SeaLevelWarmth = Int where -200 * warmth_per_degree <= it <= 200 * warmth_per_degree

pub const warmth_per_degree = 10_000

// Each meter of height is this much colder: 6.5 °C a kilometer, as in the standard atmosphere.
const warmth_per_meter = 65

// How much air cools on a step. Its unit is finer than Warmth's, so that a climb of a micrometer
// counts. The most is that of a climb from the lowest height to the highest.
pub type Chill = Int where 0 <= it <= 200_000 * warmth_per_meter * chill_per_warmth

pub const chill_per_warmth = 1_000_000
pub const chill_per_micrometer = warmth_per_meter * chill_per_warmth / micrometers_per_meter

// Land and sea are slow to warm, so the warmest latitude only goes this much of the way to the sun.
const sun_following = 0.5

// Evaporation rises in a straight line from the first of these, where a sea is iced over.
const frozen_celsius = -10.0
const rated_celsius = 25.0

pub fn sea_level_warmth(
  physics: Physics,
  latitude: Latitude,
  sun_latitude: Latitude,
) -> SeaLevelWarmth {
  // Past a quarter turn from the warmest latitude there's no more sunlight to lose.
  sunlight = max((latitude - sun_following * sun_latitude).to_radians().cos(), 0.0)
  celsius = physics.pole_celsius + (physics.equator_celsius - physics.pole_celsius) * sunlight
  (celsius * F64(warmth_per_degree)).round().to_int() else panic("warmth is a finite number")
}

pub fn warmth_at(height: Height, sea_level: SeaLevelWarmth) -> Warmth {
  sea_level - warmth_per_meter * height
}

// Returns what one cell of water gives up.
pub fn evaporation_at(physics: Physics, warmth: Warmth, days: Days) -> Units {
  above_frozen = max(F64(warmth) / F64(warmth_per_degree) - frozen_celsius, 0.0)
  daily_mm = physics.evaporation_mm * above_frozen / (rated_celsius - frozen_celsius)
  (daily_mm * F64(days * units_per_mm)).round().to_int() else panic("evaporation is finite")
}

// Returns the share of its water that air drops as it goes between latitudes of these warmths.
// Moving toward a pole chills it, and so does the ground's `lift`. A warmer latitude has already
// been taken off that.
pub fn share_dropped(
  physics: Physics,
  before: SeaLevelWarmth,
  after: SeaLevelWarmth,
  lift: Chill,
) -> Share {
  claim (result > 0) == (after < before or lift > 0)

  chill = max(before - after, 0) * chill_per_warmth + lift
  if chill == 0 { return 0 }

  // Every climb counts, even one of a few micrometers, whose share would round down to nothing.
  Share(max(i128(whole) * chill / (chill + halving_chill(physics)), 1))
}

fn halving_chill(physics: Physics) -> Chill {
  physics.halving_degrees * warmth_per_degree * chill_per_warmth
}

// Air that's lifted further drops at least as large a share, and at least as many units. Level
// ground is the case where `low` is 0.
pub proof fn rising_air_never_drops_less(
  physics: Physics,
  before: SeaLevelWarmth,
  after: SeaLevelWarmth,
  low: Chill,
  high: Chill,
  water: Units,
) {
  require low <= high

  spec on_low = share_dropped(physics, before, after, low)
  spec on_high = share_dropped(physics, before, after, high)

  claim on_high >= on_low
  claim part_of(water, on_high) >= part_of(water, on_low)

  by_latitude = max(before - after, 0) * chill_per_warmth
  (less, more) = (by_latitude + low, by_latitude + high)
  if less > 0 { more_chill_drops_no_less(less, more, halving_chill(physics)) }
}

proof fn more_chill_drops_no_less(less: Int, more: Int, halving: Int) {
  require 0 < less <= more, halving > 0
  claim whole * less / (less + halving) <= whole * more / (more + halving)
}
