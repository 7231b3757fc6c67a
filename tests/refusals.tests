// The inputs that are refused, and the questions that are never answered.

import rainshadow { Climate, Mismatch }
import ./answers { panics }
import ./maps { at, blowing, drawn }

expect Climate.new(drawn(["s0"]), []) fails Mismatch.no_seasons

test "a place that's off the map is never answered for" {
  climate = Climate.new(drawn(["s0", "00"]), [blowing(east: 6.0)])
  outside = each(at(2, 0), at(-1, 1), at(0, 2))
  expect panics(() => climate.rain(outside))
  expect panics(() => climate.conditions(outside).celsius)
  expect panics(() => climate.seas_watering(outside).size)
  expect panics(() => climate.driest_month_mm(outside))
  expect panics(() => climate.felt_height(outside).to_fixed(0).size)
}

test "a season that wasn't given is never answered for" {
  climate = Climate.new(drawn(["s0"]), [blowing(east: 6.0)])
  expect not panics(() => climate.rain(at(1), season: 0))
  expect panics(() => climate.rain(at(1), season: 1))
  expect panics(() => climate.seas_watering(at(1), season: 1).size)
}
