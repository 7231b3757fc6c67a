// The ways of reading a climate's answers that the tests share.

import rainshadow { Climate, MissingClimates, Place, Rule }
import sim
import tasks

// The year's rain at each place, in units.
pub fn rain_at(climate: Climate<Int>, places: [Place]) -> List<Int> {
  places.map(place => climate.rain(place))
}

// How far an amount of rain may be from the one that's expected.
pub type Margin = percent(Int) | mm(Int)

pub fn expect_within(margin: Margin, units: [Int], expected: [Int]) {
  expect units.size == expected.size
  for i, amount in units {
    allowed = match margin {
      :percent(percent) => expected[i] * percent / 100
      :mm(mm) => 1000 * mm
    }

    expect (amount - expected[i]).abs() <= allowed
  }
}

// Returns none if the table has a row for every cell.
pub fn report<Sea: Owned, Biome: Owned + Copy>(
  climate: Climate<Sea>,
  rules: [Rule<Biome>],
) -> MissingClimates? {
  _ = climate.biomes(rules) catch missing { return missing }
  none
}

pub fn panics(ask: concurrent fn() -> Int) -> Bool {
  sim.allow_panics(1)
  _ = tasks.isolated(() => ask()) catch _ { return true }
  false
}
