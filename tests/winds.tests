// Winds that are given by cell, on level land at latitude 40, with the year's rain in whole units.

import rainshadow {
  Climate, Grid, Kilometers, Latitude, Place, Season, Surface, Wind, Winds, World,
}
import random
import ./maps { at }

fn plain(columns: Int, rows: Int, cell_km: Kilometers, is_sea: fn(Place) -> Bool) -> World<Int> {
  surface = Grid<Surface<Int>>.filled_by(columns, rows, place => {
    if is_sea(place) { :sea(0) } else { :land(0) }
  })

  World { surface, latitudes: List.filled(rows, Latitude(40.0)), cell_km }
}

fn by_cell(world: World<Int>, wind_at: fn(Place) -> Wind) -> Winds {
  :by_cell(Grid<Wind>.filled_by(world.surface.columns, world.surface.rows, wind_at))
}

fn year_of(world: World<Int>, winds: Winds) -> Climate<Int> {
  Climate.new(world, [Season { days: 365, winds }])
}

fn are_about(rain: [Int], expected: [Int]) -> Bool {
  rain.size == expected.size and every i, units in rain { (units - expected[i]).abs() <= 1000 }
}

// The rain on the cells 500 km from the coast, in a westerly with up to so much crosswind.
fn rain_inland(crosswind: F64) -> List<Int> {
  world = plain(700, 100, 3.0, place => place.column < 500)
  var x = 1
  winds = by_cell(world, _ => {
    x = 48_271 * x % 2_147_483_647
    Wind { east: 8.0, north: crosswind * F64(x % 201 - 100) / 100.0 }
  })

  climate = year_of(world, winds)
  List.filled_by(100, row => climate.rain(at(666, row)))
}

test "a little crosswind doesn't turn a plain into a desert" {
  rain = rain_inland(crosswind: 1.0)
  expect are_about([rain.sum() / 100, try rain.min(), try rain.max()], [560_396, 531_975, 609_872])
  expect rain_inland(crosswind: 0.0).all(units => units == 555_386)
}

test "the rain where two belts of wind meet is spread over many cells" {
  world = plain(1500, 1, 2.0, place => not (500 <= place.column < 1000))
  winds = by_cell(world, place => Wind { east: if place.column < 750 { 5.0 } else { -5.0 } })
  climate = year_of(world, winds)
  rain = [600, 700, 749].map(column => Int(climate.rain(at(column))))
  expect are_about(rain, [621_788, 5_239_147, 4_861_657])
}

test "noise in a wind from any side neither dries an island nor floods it" (seed: u64) {
  var rng = random.new(seed)
  world = plain(40, 40, 1.0 + 9.0 * rng.float(), place => {
    not (15 <= place.column < 25 and 15 <= place.row < 25)
  })

  (speed, heading) = (4.0 + 16.0 * rng.float(), (360.0 * rng.float()).to_radians())
  steady = Wind { east: speed * heading.sin(), north: speed * heading.cos() }
  noisy = by_cell(world, _ => Wind {
    east: steady.east + 2.0 * rng.float() - 1.0,
    north: steady.north + 2.0 * rng.float() - 1.0,
  })

  (smooth, rough) = (year_of(world, :everywhere(steady)), year_of(world, noisy))
  island = List.filled_by(100, cell => at(15 + cell % 10, 15 + cell / 10))
  for place in island { expect rough.rain_mm(place) > 0.9 * smooth.rain_mm(place) }

  // Prevailing winds still meet a little, so a single cell may gain more than the island does.
  expect island.sum(place => rough.rain_mm(place))
    < 1.1 * island.sum(place => smooth.rain_mm(place))
}
