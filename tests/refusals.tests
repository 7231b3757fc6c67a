// The inputs that are refused, and the questions that are never answered.

import rainshadow { Climate, Mismatch, Physics, TooMuchWater }
import ./answers { panics }
import ./maps { at, blowing, drawn, map_of }

expect Climate.new(drawn(["s0"]), []) fails Mismatch.no_seasons

fn steaming_lake(rows: Int) -> Climate<Int> {
  world = map_of(1000, rows, 100.0, 0.0, _ => :lake(0, -100_000))
  physics = Physics { equator_celsius: 200.0, evaporation_mm: 1000.0 }
  Climate.new(world, [blowing(days: 1_000_000)], physics)
}

test "a year is refused once it has too much water to count" {
  expect steaming_lake(375).budget().evaporated == 9_214_285_714_285_875_000
  expect steaming_lake(376) fails TooMuchWater {}
  expect "{TooMuchWater {}}" == "the seas give up more water in a year than can be counted"
}

test "a place that's off the map is never answered for" {
  climate = Climate.new(drawn(["s0", "00"]), [blowing(east: 6.0)])
  outside = each(at(2, 0), at(-1, 1), at(0, 2))
  expect panics(() => climate.rain(outside))
  expect panics(() => climate.conditions(outside).celsius)
  expect panics(() => climate.seas_watering(outside).size)
  expect panics(() => climate.driest_month_mm(outside))
  expect panics(() => climate.felt_height(outside).to_fixed(0).size)
}

test "a season that wasn't given is never answered for" {
  climate = Climate.new(drawn(["s0"]), [blowing(east: 6.0)])
  expect not panics(() => climate.rain(at(1), season: 0))
  expect panics(() => climate.rain(at(1), season: 1))
  expect panics(() => climate.seas_watering(at(1), season: 1).size)
}
