// Slanting winds over slopes, which wring water out only where the air really cools.

import rainshadow { Climate, Grid, Latitude, Place, Surface, World }
import ./maps { at, blowing }

const side = 300

// The sea is southwest of the diagonal.
fn slanting_coast(height_at: fn(Place) -> Int) -> World<Int> {
  surface = Grid<Surface<Int>>.filled_by(side, side, place => {
    if place.column < place.row { :sea(0) } else { :land(max(height_at(place), 0)) }
  })

  World { surface, latitudes: List.filled(side, Latitude(20.0)), cell_km: 10.0 }
}

fn ridge_to_northeast() -> World<Int> {
  slanting_coast(place => 2000 - 100 * (place.column + place.row - 299).abs())
}

fn year_of(world: World<Int>, east: F64, north: F64) -> Climate<Int> {
  Climate.new(world, [blowing(east, north, days: 365)])
}

test "a wind along a ridge's flank makes neither a rainforest nor a desert" {
  (ridge, plain) =
    (year_of(ridge_to_northeast(), 6.0, 6.0), year_of(slanting_coast(_ => 0), 6.0, 6.0))
  for (place, level_mm) in [(at(160, 129), 970), (at(220, 69), 721), (at(270, 19), 562)] {
    expect (plain.rain_mm(place) - F64(level_mm)).abs() < 1.0
    expect plain.rain(place) / 2 <= ridge.rain(place) <= plain.rain(place)
  }
}

test "a wind that slants over a ridge rains where it climbs, and not where it goes downhill" {
  climate = year_of(ridge_to_northeast(), 7.0, 5.0)
  expect climate.rain_mm(at(170, 139)) <= 916.0
  expect climate.rain_mm(at(160, 129)) > 1500.0
}

test "a slanting wind straight across a ridge makes a rain belt and a shadow" {
  ridge = slanting_coast(place => 2000 - 100 * (place.column - place.row - 40).abs())
  climate = year_of(ridge, 6.0, 6.0)
  expect (climate.rain_mm(at(165, 135)) - 12_156.0).abs() <= 1215.6
  expect (climate.rain_mm(at(185, 115)) - 416.0).abs() <= 41.6
}

test "a warmer latitude offsets a slanting wind's climb" {
  surface = Grid<Surface<Int>>.filled_by(side, side, place => {
    if place.column < 150 { :sea(0) } else { :land(8 * (place.column - 150)) }
  })

  latitudes = List<Latitude>.filled_by(side, row => 67.0 - 27.0 * F64(row) / 299.0)
  climate = year_of(World { surface, latitudes, cell_km: 10.0 }, 6.0, -6.0)
  expect (climate.rain_mm(at(170, 170)) - 364.0).abs() <= 18.2
}
