// The rain, the warmth and the budget of small maps in steady winds.

import rainshadow { Climate, Days, Kilometers, Physics, Season, Wind, World }
import ./answers { rain_at }
import ./maps { at, blowing, drawn, listed, places_of, sea, steady, year_of }

test "a ridge is wet, and casts a shadow on whichever side is downwind" {
  seasons = [blowing(east: 6.0), blowing(east: -6.0)]
  ridge = Climate.new(drawn(["www00300eee"]), seasons)
  plain = Climate.new(drawn(["www00000eee"]), seasons)

  expect ridge.rain(at(5)) > 5 * plain.rain(at(5))
  expect ridge.rain(at(4), season: 0) == plain.rain(at(4), season: 0)
  expect 2 * ridge.rain(at(6), season: 0) < plain.rain(at(6), season: 0)
  expect 2 * ridge.rain(at(4), season: 1) < plain.rain(at(4), season: 1)
}

test "air that cools on its way to either pole rains more" {
  steady = Climate.new(drawn(["0", "s"]), [blowing(north: 6.0)])
  northern = Climate.new(drawn(["0", "s"], 45.0, 25.0), [blowing(north: 6.0)])
  southern = Climate.new(drawn(["s", "0"], -25.0, -45.0), [blowing(north: -6.0)])

  expect northern.budget().evaporated == steady.budget().evaporated
  expect northern.rain(at(0, 0)) > 2 * steady.rain(at(0, 0))
  expect southern.rain(at(0, 1)) == northern.rain(at(0, 0))
}

test "a wind toward the north blows toward row 0, even if the latitudes run from south to north" {
  world = listed([:land(0), sea, :land(0)], [30.0, 40.0, 50.0], 200.0)
  expect rain_at(year_of(world, steady(north: 6.0)), places_of(world)) == [127_945, 140_420, 0]
}

test "land upwind of every sea is dry, unless the map wraps" {
  world = drawn(["00s"])
  expect Climate.new(world, [blowing(east: 6.0)]).rain(at(1)) == 0

  globe = Climate.new(World { ..world, wraps: true }, [blowing(east: 6.0)])
  expect globe.rain(at(1)) > 0 and globe.budget().blown_off == 0
}

test "in a calm, a sea only rains on itself" {
  climate = Climate.new(drawn(["0s0"], 0.0, 0.0), [blowing(days: 35)])

  // At 27 °C the sea gives up 6 × 37 / 35 mm a day, and 4 parts in 39 outlast the season.
  expect climate.budget().evaporated == 222_000
  expect climate.rain_mm(at(1)) == 199.231
  expect climate.budget().aloft == 22_769
  expect climate.rain(at(each(0, 2))) == 0
}

test "a long season counts for more of the year's warmth" {
  summer = Season { ..blowing(days: 300), sun_latitude: 60.0 }
  winter = Season { ..blowing(days: 100), sun_latitude: -60.0 }
  climate = Climate.new(drawn(["02"]), [summer, winter])

  // Summer is 27 °C, and winter is 2.5 °C.
  expect climate.celsius(at(0)) == 20.875
  expect climate.celsius(at(1)) == 7.875
}

test "the rain on the map balances the budget, at any scale" (
  cell_km: Kilometers,
  wind: Wind,
  days: Days,
  physics: Physics,
) {
  world = World { ..drawn(["a9", "0b"], 90.0, -90.0), cell_km }
  climate = Climate.new(world, [Season { days, winds: :everywhere(wind) }], physics)

  budget = climate.budget()
  rained = [at(0, 0), at(1, 0), at(0, 1), at(1, 1)].sum(place => climate.rain(place))
  expect budget.evaporated == rained + budget.aloft + budget.blown_off
}

test "water that stays aloft longer is likelier to outlast the season" {
  // The sea gives up 222,000 units, and `days_aloft` parts in `days_aloft` + 35 outlast the season.
  (days_aloft, aloft) = each((2.0, 12_000), (35.0, 111_000), (105.0, 166_500))
  climate = Climate.new(drawn(["s"], 0.0, 0.0), [blowing(days: 35)], Physics { days_aloft })
  expect climate.budget().aloft == aloft
}

test "a chill of `halving_degrees` takes half of the air's water" {
  // Climbing 2 km chills air by 13 degrees.
  (halving_degrees, kept) = each((13, 0.5), (39, 0.75), (1, 1.0 / 14.0))
  (seasons, physics) = ([blowing(east: 6.0)], Physics { halving_degrees })
  over_plain = Climate.new(drawn(["s0"]), seasons, physics).budget().blown_off
  over_ridge = Climate.new(drawn(["s2"]), seasons, physics).budget().blown_off
  expect over_plain > 100_000 and (F64(over_ridge) - kept * F64(over_plain)).abs() <= 1.0
}
