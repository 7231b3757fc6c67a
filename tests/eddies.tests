// Winds given by cell over level maps, which add rain only where they meet or slow down.

import rainshadow {
  Climate, Grid, Kilometers, Latitude, Physics, Place, Season, Surface, Wind, World,
}
import random
import ./maps { at }

fn level(columns: Int, rows: Int, cell_km: Kilometers, is_sea: fn(Place) -> Bool) -> World<Int> {
  surface = Grid<Surface<Int>>.filled_by(columns, rows, place => {
    if is_sea(place) { :sea(0) } else { :land(0) }
  })

  World { surface, latitudes: List.filled(rows, Latitude(20.0)), cell_km }
}

fn year_of(
  world: World<Int>,
  wind_at: fn(Place) -> Wind,
  physics: Physics = Physics {},
) -> Climate<Int> {
  winds = Grid<Wind>.filled_by(world.surface.columns, world.surface.rows, wind_at)
  Climate.new(world, [Season { days: 365, winds: :by_cell(winds) }], physics)
}

test "an oval eddy draws no lines of rain" {
  world = level(301, 301, 10.0, _ => true)
  climate = year_of(world, place => {
    (x, y) = (F64(place.column - 150) / 100.0, F64(150 - place.row) / 100.0)
    Wind { east: 6.0 * x - 10.0 * y, north: 10.0 * x - 6.0 * y }
  })

  for cell in 0..world.surface.cells.size {
    place = world.surface.place(cell)
    if 10 * 10 <= (place.column - 150).pow(2) + (place.row - 150).pow(2) <= 70 * 70 {
      expect (climate.rain_mm(place) - 2107.0).abs() <= 210.7
    }
  }
}

test "winds that meet make a rain belt, with no stripe where they turn around" {
  climate = year_of(level(1, 601, 10.0, _ => true), place => {
    Wind { north: (F64(place.row - 300) / 20.0).clamp(-5.0, 5.0) }
  })

  rain = [299, 300, 301].map(row => climate.rain_mm(at(0, row)))
  expect rain.all(mm => mm > 5000.0 and rain.all(other => mm <= 1.05 * other))
}

test "land beside a slanting band of faster wind isn't flooded" {
  climate = year_of(level(60, 60, 200.0, place => place.column < place.row), place => {
    speed = if (place.column + place.row - 59).abs() <= 7 { 7.0 } else { 2.0 }
    Wind { east: speed, north: speed }
  })

  for place in [at(27, 22), at(28, 23), at(29, 24)] {
    expect 800.0 <= climate.rain_mm(place) <= 1600.0
  }
}

const unsmoothed = Physics { wind_smoothing_km: 0.0 }

fn random_ocean(edit rng: random.Rng) -> World<Int> {
  level(3 + rng.below(14), 3 + rng.below(14), 10.0 + 290.0 * rng.float(), _ => true)
}

// An ocean's air is never moister than in a calm, so only air that piles up can bring more rain.
// The last millimeter allows for rounding.
fn most_rain_mm(ocean: World<Int>, meeting: F64 = 0.0) -> F64 {
  piled_up_a_day = meeting * 86.4 / ocean.cell_km
  year_of(ocean, _ => Wind {}).rain_mm(at(0)) * (1.0 + 4.0 * piled_up_a_day) + 1.0
}

// These are eddies, saddles and shears of any tilt, about any center. `meeting` is how much faster
// air enters each cell than it leaves, in meters a second.
test "winds that change evenly add only the rain of the air that piles up" (
  seed: u64,
  do_meet: Bool,
) {
  var rng = random.new(seed)
  ocean = random_ocean(edit rng)
  (center_column, center_row) = (F64(rng.below(64)) / 4.0, F64(rng.below(64)) / 4.0)
  slopes = List.filled_by(3, _ => if rng.chance(0.2) { 0.0 } else { 2.0 * rng.float() - 1.0 })
  meeting = if do_meet { rng.float() } else { 0.0 }
  climate = year_of(ocean, physics: unsmoothed, wind_at: place => {
    (x, y) = (F64(place.column) - center_column, center_row - F64(place.row))
    Wind { east: slopes[0] * x + slopes[1] * y, north: slopes[2] * x - (slopes[0] + meeting) * y }
  })

  most = most_rain_mm(ocean, meeting)
  for cell in 0..ocean.surface.cells.size {
    expect climate.rain_mm(ocean.surface.place(cell)) <= most
  }
}

// The edge is left out, since a cell there can't tell which band lies beyond it.
test "bands of wind that slide past each other add no rain" (seed: u64) {
  var rng = random.new(seed)
  ocean = random_ocean(edit rng)
  (east, north) = try rng.choice([(1, 0), (0, 1), (1, 1), (1, -1)])
  speeds = List.filled_by(64, _ => 20.0 * rng.float() - 10.0)
  width = 1 + rng.below(5)
  climate = year_of(ocean, physics: unsmoothed, wind_at: place => {
    speed = speeds[(32 + north * place.column + east * place.row) / width]
    Wind { east: F64(east) * speed, north: F64(north) * speed }
  })

  most = most_rain_mm(ocean)
  for row in 1..ocean.surface.rows - 1 {
    for column in 1..ocean.surface.columns - 1 { expect climate.rain_mm(at(column, row)) <= most }
  }
}
