// Winds that are given by cell, on level land at latitude 40, with the year's rain in whole units.

import rainshadow { Kilometers, Physics, Wind, Winds, World }
import random
import ./answers { expect_within, rain_at }
import ./maps { at, by_cell, level_map, places_of, year_of }

// In reading order.
fn rain_by_cell(world: World<Int>, winds: Winds, physics: Physics = Physics {}) -> List<Int> {
  rain_at(year_of(world, winds, physics), places_of(world))
}

// The rain on the cells 500 km from the coast, in a westerly with up to so much crosswind.
fn rain_inland(crosswind: F64, physics: Physics = Physics {}) -> List<Int> {
  world = level_map(700, 100, 3.0, 40.0, place => place.column < 500)
  var x = 1
  winds = by_cell(world, _ => {
    x = 48_271 * x % 2_147_483_647
    Wind { east: 8.0, north: crosswind * F64(x % 201 - 100) / 100.0 }
  })

  climate = year_of(world, winds, physics)
  List.filled_by(100, row => climate.rain(at(666, row)))
}

test "a little crosswind doesn't turn a plain into a desert" {
  rain = rain_inland(crosswind: 1.0)
  mean_least_and_most = [rain.sum() / 100, try rain.min(), try rain.max()]
  expect_within(:mm(1), mean_least_and_most, [557_408, 534_360, 600_052])
  expect rain_inland(crosswind: 0.0).all(units => units == 555_386)
}

test "with no smoothing, every meeting of winds counts" {
  expect rain_inland(crosswind: 1.0, physics: Physics { wind_smoothing_km: 0.0 }).sum() == 3_704_700
  expect rain_inland(crosswind: 0.0, physics: Physics { wind_smoothing_km: 0.0 })
    .all(units => units == 555_386)
}

test "the rain where two belts of wind meet is spread over many cells" {
  world = level_map(1500, 1, 2.0, 40.0, place => not (500 <= place.column < 1000))
  winds = by_cell(world, place => Wind { east: if place.column < 750 { 5.0 } else { -5.0 } })
  rain = rain_at(year_of(world, winds), [at(600), at(700), at(749)])
  expect_within(:mm(1), rain, [621_788, 5_236_079, 3_140_903])
}

test "noise in a wind from any side neither dries an island nor floods it" (seed: u64) {
  var rng = random.new(seed)
  world = level_map(40, 40, 1.0 + 9.0 * rng.float(), 40.0, place => {
    not (15 <= place.column < 25 and 15 <= place.row < 25)
  })

  (speed, heading) = (4.0 + 16.0 * rng.float(), (360.0 * rng.float()).to_radians())
  steady = Wind { east: speed * heading.sin(), north: speed * heading.cos() }
  noisy = by_cell(world, _ => Wind {
    east: steady.east + 2.0 * rng.float() - 1.0,
    north: steady.north + 2.0 * rng.float() - 1.0,
  })

  (smooth, rough) = (year_of(world, :everywhere(steady)), year_of(world, noisy))
  island = List.filled_by(100, cell => at(15 + cell % 10, 15 + cell / 10))
  for place in island { expect rough.rain_mm(place) > 0.9 * smooth.rain_mm(place) }

  // Prevailing winds still meet a little, which added up to 15% to the island over 150,000 seeds.
  expect island.sum(place => rough.rain_mm(place))
    < 1.25 * island.sum(place => smooth.rain_mm(place))
}

fn rain_on_five_cells(wraps: Bool, physics: Physics = Physics {}) -> List<Int> {
  world = World { ..level_map(5, 1, 100.0, 40.0, place => place.column == 0), wraps }
  speeds = [12.0, 6.0, 3.0, 9.0, 0.0]
  rain_by_cell(world, by_cell(world, place => Wind { east: speeds[place.column] }), physics)
}

test "a cell that's off the map, or exactly the setting away, isn't near" {
  rain = rain_on_five_cells(wraps: false)
  expect_within(:mm(1), rain, [221_702, 296_823, 284_040, 155_867, 38_481])
}

test "a setting of no more than a cell's side leaves the winds as they're given" {
  expect rain_on_five_cells(wraps: false, physics: Physics { wind_smoothing_km: each(100.0, 0.0) })
    == [427_565, 602_944, 26_050, 153_607, 386_047]
}

test "on a map that wraps, cells are near across the edge, and each counts once" {
  rain = rain_on_five_cells(wraps: true)
  expect_within(:mm(1), rain, [175_637, 168_073, 994_602, 138_830, 112_412])

  all_near = rain_on_five_cells(wraps: true, physics: Physics { wind_smoothing_km: 1000.0 })
  expect_within(:mm(1), all_near, [346_890, 330_766, 315_388, 300_726, 286_750])
}

test "the cells that are near make a square" {
  world = level_map(3, 3, 100.0, 40.0, place => place == at(0, 2))
  winds = by_cell(world, place => {
    if place == at(1, 1) { Wind { east: 36.0, north: 18.0 } } else { Wind {} }
  })

  rain = rain_by_cell(world, winds, Physics { wind_smoothing_km: 120.0 })
  expect_within(:mm(1), rain, [3599, 6093, 6772, 55_776, 15_505, 12_722, 294_179, 63_547, 13_395])
}

fn expect_same_as_everywhere(wind: Wind, cell_km: Kilometers, physics: Physics) {
  world = level_map(30, 7, cell_km, 40.0, place => place.column < 10)
  (repeated, steady) = (by_cell(world, _ => wind), Winds.everywhere(wind))
  expect rain_by_cell(world, repeated, physics) == rain_by_cell(world, steady, physics)
  expect year_of(world, repeated, physics).budget() == year_of(world, steady, physics).budget()
}

test "the same wind in every cell gives exactly the answers of that wind everywhere" {
  wind = each(Wind { east: 7.3, north: 0.1 }, Wind { east: 1000.0, north: -1000.0 })
  wind_smoothing_km = each(0.0, 35.0, 200.0, 1_000_000.0)
  expect_same_as_everywhere(wind, 10.0, Physics { wind_smoothing_km })
}

test "any wind is the same by cell as everywhere, at any settings" (
  wind: Wind,
  cell_km: Kilometers,
  physics: Physics,
) {
  expect_same_as_everywhere(wind, cell_km, physics)
}
