// Winds given by cell over level maps, which add rain only where they meet or slow down.

import rainshadow { Physics, Wind, World }
import random
import ./maps { at, by_cell, level_map, places_of, year_of }

test "an oval eddy draws no lines of rain" {
  world = level_map(301, 301, 10.0, 20.0, _ => true)
  winds = by_cell(world, place => {
    (x, y) = (F64(place.column - 150) / 100.0, F64(150 - place.row) / 100.0)
    Wind { east: 6.0 * x - 10.0 * y, north: 10.0 * x - 6.0 * y }
  })

  climate = year_of(world, winds)
  for place in places_of(world) {
    if 10 * 10 <= (place.column - 150).pow(2) + (place.row - 150).pow(2) <= 70 * 70 {
      expect (climate.rain_mm(place) - 2107.0).abs() <= 210.7
    }
  }
}

test "winds that meet make a rain belt, with no stripe where they turn around" {
  world = level_map(1, 601, 10.0, 20.0, _ => true)
  winds = by_cell(world, place => {
    Wind { north: (F64(place.row - 300) / 20.0).clamp(-5.0, 5.0) }
  })

  climate = year_of(world, winds)
  rain = [299, 300, 301].map(row => climate.rain_mm(at(0, row)))
  expect rain.all(mm => mm > 5000.0 and rain.all(other => mm <= 1.05 * other))
}

test "land beside a slanting band of faster wind isn't flooded" {
  world = level_map(60, 60, 200.0, 20.0, place => place.column < place.row)
  winds = by_cell(world, place => {
    speed = if (place.column + place.row - 59).abs() <= 7 { 7.0 } else { 2.0 }
    Wind { east: speed, north: speed }
  })

  climate = year_of(world, winds)
  for place in [at(27, 22), at(28, 23), at(29, 24)] {
    expect 800.0 <= climate.rain_mm(place) <= 1600.0
  }
}

const unsmoothed = Physics { wind_smoothing_km: 0.0 }

fn random_ocean(edit rng: random.Rng) -> World<Int> {
  level_map(3 + rng.below(14), 3 + rng.below(14), 10.0 + 290.0 * rng.float(), 20.0, _ => true)
}

// An ocean's air is never moister than in a calm, so only air that piles up can bring more rain.
// The last millimeter allows for rounding.
fn most_rain_mm(ocean: World<Int>, meeting: F64 = 0.0) -> F64 {
  calm = year_of(ocean, by_cell(ocean, _ => Wind {}))
  piled_up_a_day = meeting * 86.4 / ocean.cell_km
  calm.rain_mm(at(0)) * (1.0 + 4.0 * piled_up_a_day) + 1.0
}

// These are eddies, saddles and shears of any tilt, about any center. `meeting` is how much faster
// air enters each cell than it leaves, in meters a second.
test "winds that change evenly add only the rain of the air that piles up" (
  seed: u64,
  do_meet: Bool,
) {
  var rng = random.new(seed)
  ocean = random_ocean(edit rng)
  (center_column, center_row) = (F64(rng.below(64)) / 4.0, F64(rng.below(64)) / 4.0)
  slopes = List.filled_by(3, _ => if rng.chance(0.2) { 0.0 } else { 2.0 * rng.float() - 1.0 })
  meeting = if do_meet { rng.float() } else { 0.0 }
  winds = by_cell(ocean, place => {
    (x, y) = (F64(place.column) - center_column, center_row - F64(place.row))
    Wind { east: slopes[0] * x + slopes[1] * y, north: slopes[2] * x - (slopes[0] + meeting) * y }
  })

  climate = year_of(ocean, winds, unsmoothed)
  most = most_rain_mm(ocean, meeting)
  for place in places_of(ocean) { expect climate.rain_mm(place) <= most }
}

// The edge is left out, since a cell there can't tell which band lies beyond it.
test "bands of wind that slide past each other add no rain" (seed: u64) {
  var rng = random.new(seed)
  ocean = random_ocean(edit rng)
  (east, north) = try rng.choice([(1, 0), (0, 1), (1, 1), (1, -1)])
  speeds = List.filled_by(64, _ => 20.0 * rng.float() - 10.0)
  width = 1 + rng.below(5)
  winds = by_cell(ocean, place => {
    speed = speeds[(32 + north * place.column + east * place.row) / width]
    Wind { east: F64(east) * speed, north: F64(north) * speed }
  })

  climate = year_of(ocean, winds, unsmoothed)
  most = most_rain_mm(ocean)
  for row in 1..ocean.surface.rows - 1 {
    for column in 1..ocean.surface.columns - 1 { expect climate.rain_mm(at(column, row)) <= most }
  }
}
