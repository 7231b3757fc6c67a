// Winds that are given by cell, over level maps. They're smoothed into prevailing winds, which add
// rain only where they meet or slow down.

import rainshadow { Kilometers, Physics, Wind, Winds, World }
import random
import ./answers { expect_within, rain_at }
import ./maps { at, by_cell, level_map, places_of, sea, year_of }

const unsmoothed = Physics { wind_smoothing_km: 0.0 }

// In reading order.
fn rain_by_cell(world: World<Int>, winds: Winds, physics: Physics = Physics {}) -> List<Int> {
  rain_at(year_of(world, winds, physics), places_of(world))
}

// The rain on the cells 500 km from the coast, in a westerly with up to so much crosswind.
fn rain_inland(crosswind: F64, physics: Physics = Physics {}) -> List<Int> {
  world = level_map(700, 100, 3.0, 40.0, place => place.column < 500)
  var x = 1
  winds = by_cell(world, _ => {
    x = 48_271 * x % 2_147_483_647
    Wind { east: 8.0, north: crosswind * F64(x % 201 - 100) / 100.0 }
  })

  climate = year_of(world, winds, physics)
  List.filled_by(100, row => climate.rain(at(666, row)))
}

test "a little crosswind doesn't turn a plain into a desert" {
  rain = rain_inland(crosswind: 1.0)
  mean_least_and_most = [rain.sum() / 100, try rain.min(), try rain.max()]
  expect_within(:mm(1), mean_least_and_most, [557_408, 534_360, 600_052])
  expect rain_inland(crosswind: 0.0).all(units => units == 555_386)
}

test "with no smoothing, every meeting of winds counts" {
  expect rain_inland(crosswind: 1.0, physics: unsmoothed).sum() == 3_704_700
  expect rain_inland(crosswind: 0.0, physics: unsmoothed).all(units => units == 555_386)
}

test "the rain where two belts of wind meet is spread over many cells" {
  world = level_map(1500, 1, 2.0, 40.0, place => not (500 <= place.column < 1000))
  winds = by_cell(world, place => Wind { east: if place.column < 750 { 5.0 } else { -5.0 } })
  rain = rain_at(year_of(world, winds), [at(600), at(700), at(749)])
  expect_within(:mm(1), rain, [621_788, 5_236_079, 3_140_903])
}

test "noise in a wind from any side neither dries an island nor floods it" (seed: u64) {
  var rng = random.new(seed)
  world = level_map(40, 40, 1.0 + 9.0 * rng.float(), 40.0, place => {
    not (15 <= place.column < 25 and 15 <= place.row < 25)
  })

  (speed, heading) = (4.0 + 16.0 * rng.float(), (360.0 * rng.float()).to_radians())
  mean = Wind { east: speed * heading.sin(), north: speed * heading.cos() }
  noisy = by_cell(world, _ => Wind {
    east: mean.east + 2.0 * rng.float() - 1.0,
    north: mean.north + 2.0 * rng.float() - 1.0,
  })

  (smooth, rough) = (year_of(world, :everywhere(mean)), year_of(world, noisy))
  island = List.filled_by(100, cell => at(15 + cell % 10, 15 + cell / 10))
  for place in island { expect rough.rain_mm(place) > 0.9 * smooth.rain_mm(place) }

  // Prevailing winds still meet a little, which added up to 15% to the island over 150,000 seeds.
  expect island.sum(place => rough.rain_mm(place))
    < 1.25 * island.sum(place => smooth.rain_mm(place))
}

fn rain_on_five_cells(wraps: Bool, physics: Physics = Physics {}) -> List<Int> {
  world = World { ..level_map(5, 1, 100.0, 40.0, place => place.column == 0), wraps }
  speeds = [12.0, 6.0, 3.0, 9.0, 0.0]
  rain_by_cell(world, by_cell(world, place => Wind { east: speeds[place.column] }), physics)
}

test "a cell that's off the map, or exactly the setting away, isn't near" {
  rain = rain_on_five_cells(wraps: false)
  expect_within(:mm(1), rain, [221_702, 296_823, 284_040, 155_867, 38_481])
}

test "a setting of no more than a cell's side leaves the winds as they're given" {
  expect rain_on_five_cells(wraps: false, physics: Physics { wind_smoothing_km: each(100.0, 0.0) })
    == [427_565, 602_944, 26_050, 153_607, 386_047]
}

test "on a map that wraps, cells are near across the edge, and each counts once" {
  rain = rain_on_five_cells(wraps: true)
  expect_within(:mm(1), rain, [175_637, 168_073, 994_602, 138_830, 112_412])

  all_near = rain_on_five_cells(wraps: true, physics: Physics { wind_smoothing_km: 1000.0 })
  expect_within(:mm(1), all_near, [346_890, 330_766, 315_388, 300_726, 286_750])
}

test "the cells that are near make a square" {
  world = level_map(3, 3, 100.0, 40.0, place => place == at(0, 2))
  winds = by_cell(world, place => {
    if place == at(1, 1) { Wind { east: 36.0, north: 18.0 } } else { Wind {} }
  })

  rain = rain_by_cell(world, winds, Physics { wind_smoothing_km: 120.0 })
  expect_within(:mm(1), rain, [3599, 6093, 6772, 55_776, 15_505, 12_722, 294_179, 63_547, 13_395])
}

fn expect_same_as_everywhere(wind: Wind, cell_km: Kilometers, physics: Physics) {
  world = level_map(30, 7, cell_km, 40.0, place => place.column < 10)
  (repeated, given_once) = (by_cell(world, _ => wind), Winds.everywhere(wind))
  expect rain_by_cell(world, repeated, physics) == rain_by_cell(world, given_once, physics)
  expect year_of(world, repeated, physics).budget() == year_of(world, given_once, physics).budget()
}

test "the same wind in every cell gives exactly the answers of that wind everywhere" {
  wind = each(Wind { east: 7.3, north: 0.1 }, Wind { east: 1000.0, north: -1000.0 })
  wind_smoothing_km = each(0.0, 35.0, 200.0, 1_000_000.0)
  expect_same_as_everywhere(wind, 10.0, Physics { wind_smoothing_km })
}

test "any wind is the same by cell as everywhere, at any settings" (
  wind: Wind,
  cell_km: Kilometers,
  physics: Physics,
) {
  expect_same_as_everywhere(wind, cell_km, physics)
}

test "a calm sea between winds that part waters both sides" {
  world = level_map(5, 1, 200.0, 20.0, place => place.column == 2)
  speeds = [-4.0, -4.0, 0.0, 8.0, 8.0]
  winds = by_cell(world, place => Wind { east: speeds[place.column] })
  expect rain_by_cell(world, winds) == [71_241, 81_660, 187_209, 87_225, 81_281]
}

test "an oval eddy draws no lines of rain" {
  world = level_map(301, 301, 10.0, 20.0, _ => true)
  winds = by_cell(world, place => {
    (x, y) = (F64(place.column - 150) / 100.0, F64(150 - place.row) / 100.0)
    Wind { east: 6.0 * x - 10.0 * y, north: 10.0 * x - 6.0 * y }
  })

  climate = year_of(world, winds)
  for place in places_of(world) {
    if 10 * 10 <= (place.column - 150).pow(2) + (place.row - 150).pow(2) <= 70 * 70 {
      expect (climate.rain_mm(place) - 2107.0).abs() <= 210.7
    }
  }
}

test "winds that meet make a rain belt, with no stripe where they turn around" {
  world = level_map(1, 601, 10.0, 20.0, _ => true)
  winds = by_cell(world, place => {
    Wind { north: (F64(place.row - 300) / 20.0).clamp(-5.0, 5.0) }
  })

  climate = year_of(world, winds)
  rain = [299, 300, 301].map(row => climate.rain_mm(at(0, row)))
  expect rain.all(mm => mm > 5000.0 and rain.all(other => mm <= 1.05 * other))
}

test "land beside a slanting band of faster wind isn't flooded" {
  world = level_map(60, 60, 200.0, 20.0, place => place.column < place.row)
  winds = by_cell(world, place => {
    speed = if (place.column + place.row - 59).abs() <= 7 { 7.0 } else { 2.0 }
    Wind { east: speed, north: speed }
  })

  climate = year_of(world, winds)
  for place in [at(27, 22), at(28, 23), at(29, 24)] {
    expect 800.0 <= climate.rain_mm(place) <= 1600.0
  }
}

fn random_ocean(edit rng: random.Rng) -> World<Int> {
  level_map(3 + rng.below(14), 3 + rng.below(14), 10.0 + 290.0 * rng.float(), 20.0, _ => true)
}

// An ocean's air is never moister than in a calm, so only air that piles up can bring more rain.
// The last millimeter allows for rounding.
fn most_rain_mm(ocean: World<Int>, meeting: F64 = 0.0) -> F64 {
  calm = year_of(ocean, by_cell(ocean, _ => Wind {}))
  piled_up_a_day = meeting * 86.4 / ocean.cell_km
  calm.rain_mm(at(0)) * (1.0 + 4.0 * piled_up_a_day) + 1.0
}

// These are eddies, saddles and shears of any tilt, about any center. `meeting` is how much faster
// air enters each cell than it leaves, in meters a second.
test "winds that change evenly add only the rain of the air that piles up" (
  seed: u64,
  do_meet: Bool,
) {
  var rng = random.new(seed)
  ocean = random_ocean(edit rng)
  (center_column, center_row) = (F64(rng.below(64)) / 4.0, F64(rng.below(64)) / 4.0)
  slopes = List.filled_by(3, _ => if rng.chance(0.2) { 0.0 } else { 2.0 * rng.float() - 1.0 })
  meeting = if do_meet { rng.float() } else { 0.0 }
  winds = by_cell(ocean, place => {
    (x, y) = (F64(place.column) - center_column, center_row - F64(place.row))
    Wind { east: slopes[0] * x + slopes[1] * y, north: slopes[2] * x - (slopes[0] + meeting) * y }
  })

  climate = year_of(ocean, winds, unsmoothed)
  most = most_rain_mm(ocean, meeting)
  for place in places_of(ocean) { expect climate.rain_mm(place) <= most }
}

// The edge is left out, since a cell there can't tell which band lies beyond it.
test "bands of wind that slide past each other add no rain" (seed: u64) {
  var rng = random.new(seed)
  ocean = random_ocean(edit rng)
  (east, north) = try rng.choice([(1, 0), (0, 1), (1, 1), (1, -1)])
  speeds = List.filled_by(64, _ => 20.0 * rng.float() - 10.0)
  width = 1 + rng.below(5)
  winds = by_cell(ocean, place => {
    speed = speeds[(32 + north * place.column + east * place.row) / width]
    Wind { east: F64(east) * speed, north: F64(north) * speed }
  })

  climate = year_of(ocean, winds, unsmoothed)
  most = most_rain_mm(ocean)
  for row in 1..ocean.surface.rows - 1 {
    for column in 1..ocean.surface.columns - 1 { expect climate.rain_mm(at(column, row)) <= most }
  }
}
