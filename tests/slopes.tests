// Slopes, which wring water out of air that climbs them, but only where it really cools.

import rainshadow { Climate, Grid, Height, Latitude, Physics, Place, Surface, Wind, World }
import random
import ./answers { rain_at }
import ./maps { at, blowing, coast, map_of, sea, steady, year_of }

type Column = Int where 1 <= it <= 5
type Breeze = Int where 1 <= it <= 30

// With smoothing, a higher cell lifts the air sooner, so its rain may fall upwind of it.
test "a cell that's felt at its own height is never drier for being higher" (
  heights: [Height; 5],
  column: Column,
  other: Height,
  speed: Breeze,
  settings: Physics,
) {
  cell_km = 50.0
  physics = Physics { ..settings, height_smoothing_km: min(settings.height_smoothing_km, cell_km) }
  var raised = heights
  raised[column - 1] = max(heights[column - 1], other)

  seasons = [blowing(east: F64(speed))]
  expect Climate.new(coast(raised, cell_km), seasons, physics).rain(at(column))
    >= Climate.new(coast(heights, cell_km), seasons, physics).rain(at(column))
}

const side = 300

// The sea is southwest of the diagonal.
fn slanting_coast(height_at: fn(Place) -> Int) -> World<Int> {
  map_of(side, side, 10.0, 20.0, place => {
    if place.column < place.row { sea } else { :land(max(height_at(place), 0)) }
  })
}

fn ridge_to_northeast() -> World<Int> {
  slanting_coast(place => 2000 - 100 * (place.column + place.row - 299).abs())
}

test "a wind along a ridge's flank makes neither a rainforest nor a desert" {
  ridge = year_of(ridge_to_northeast(), steady(east: 6.0, north: 6.0))
  plain = year_of(slanting_coast(_ => 0), steady(east: 6.0, north: 6.0))
  for (place, level_mm) in [(at(160, 129), 970), (at(220, 69), 721), (at(270, 19), 562)] {
    expect (plain.rain_mm(place) - F64(level_mm)).abs() < 1.0
    expect plain.rain(place) / 2 <= ridge.rain(place) <= plain.rain(place)
  }
}

test "a wind that slants over a ridge rains where it climbs, and not where it goes downhill" {
  climate = year_of(ridge_to_northeast(), steady(east: 7.0, north: 5.0))
  expect climate.rain_mm(at(170, 139)) <= 916.0
  expect climate.rain_mm(at(160, 129)) > 1500.0
}

test "a slanting wind straight across a ridge makes a rain belt and a shadow" {
  ridge = slanting_coast(place => 2000 - 100 * (place.column - place.row - 40).abs())
  climate = year_of(ridge, steady(east: 6.0, north: 6.0))
  expect (climate.rain_mm(at(165, 135)) - 12_156.0).abs() <= 1215.6
  expect (climate.rain_mm(at(185, 115)) - 416.0).abs() <= 41.6
}

test "a warmer latitude offsets a slanting wind's climb" {
  surface = Grid<Surface<Int>>.filled_by(side, side, place => {
    if place.column < 150 { sea } else { :land(8 * (place.column - 150)) }
  })

  latitudes = List<Latitude>.filled_by(side, row => 67.0 - 27.0 * F64(row) / 299.0)
  climate = year_of(World { surface, latitudes, cell_km: 10.0 }, steady(east: 6.0, north: -6.0))
  expect (climate.rain_mm(at(170, 170)) - 364.0).abs() <= 18.2
}

test "a slanting wind along a valley rains more on its side than on its floor" {
  (steepness, rain) = each((500, [12_369, 85_188]), (0, [17_077, 17_493]))
  world = map_of(5, 5, 100.0, 20.0, place => {
    if place == at(0, 4) { sea } else { :land(steepness * (place.column + place.row - 4).abs()) }
  })

  expect rain_at(year_of(world, steady(east: 6.0, north: 6.0)), [at(2, 2), at(1, 2)]) == rain
}

// The wind is along the contours, but the ground beyond the sea is taken as level.
test "a step from water along the map's edge rains as if it climbed" {
  (steepness, rain) = each((400, [50_143, 174_462, 10_182]), (0, [50_143, 24_475, 11_946]))
  world = map_of(3, 2, 100.0, 20.0, place => {
    if place == at(0, 0) { sea } else { :land(steepness * (place.column + place.row)) }
  })

  expect rain_at(year_of(world, steady(east: 6.0, north: 6.0)), [at(0), at(1), at(2)]) == rain
}

// Land that rises by so many meters for each cell east and north, with one cell of sea in the
// corner that the wind comes from.
data Hillside { columns: Int, rows: Int, sea: Place, latitudes: List<Latitude> }

fn Hillside.climate(self, east_rise: Int, north_rise: Int, winds: Grid<Wind>) -> Climate<Int> {
  surface = Grid<Surface<Int>>.filled_by(@columns, @rows, place => {
    if place == @sea { return :sea(0) }
    :land(east_rise * (place.column - @sea.column) + north_rise * (@sea.row - place.row))
  })

  world = World { surface, latitudes: @latitudes, cell_km: 50.0 }
  physics = Physics { evaporation_mm: 1000.0, wind_smoothing_km: 0.0 }
  year_of(world, :by_cell(winds), physics)
}

// The wind keeps its heading, though its speed may differ from cell to cell.
test "an even slope changes no cell's rain, unless the air cools along its heading" (seed: u64) {
  var rng = random.new(seed)
  (east, north) = (rng.between(-9, 9), rng.between(-9, 9))
  (columns, rows, is_gusty) = (2 + rng.below(6), 2 + rng.below(6), rng.chance(0.3))
  winds = Grid<Wind>.filled_by(columns, rows, _ => {
    gust = if is_gusty { 1 + rng.below(3) } else { 1 }
    Wind { east: F64(gust * east), north: F64(gust * north) }
  })

  (middle, span) = (F64(rng.between(-45, 45)), F64(rng.between(-2, 2) * rows))
  hillside = Hillside {
    columns,
    rows,
    sea: at(if east < 0 { columns - 1 } else { 0 }, if north < 0 { 0 } else { rows - 1 }),
    latitudes: rainshadow.latitudes_between(middle + span / 2.0, middle - span / 2.0, rows),
  }

  // The wind is along the contours, unless the slope is tilted.
  (steepness, tilt) = (rng.between(-50, 50), rng.below(3) * rng.below(100))
  east_rise = steepness * north + rng.between(-tilt, tilt)
  north_rise = -steepness * east + rng.between(-tilt, tilt)
  (plain, slope) = (hillside.climate(0, 0, winds), hillside.climate(east_rise, north_rise, winds))

  cooling = 0.0065 * F64(east * east_rise + north * north_rise)
  warmings = List.filled_by(rows - 1, row => {
    F64(north) * (plain.celsius(at(0, row)) - plain.celsius(at(0, row + 1)))
  })

  if cooling <= 0.0 or warmings.all(warming => cooling <= warming) {
    for cell in 0..columns * rows {
      expect slope.rain(winds.place(cell)) == plain.rain(winds.place(cell))
    }
  } else if warmings.all(warming => cooling > warming + 0.001) {
    expect slope.budget().rained > plain.budget().rained
  }
}
