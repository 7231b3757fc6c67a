// The heights that the air feels, in meters.

import rainshadow {
  Climate, Grid, Height, HeightSmoothingKm, Kilometers, Latitude, Physics, Place, Surface, World,
}
import random
import ./maps { at, blowing }
import ./model { Scene }

const sea: Surface<Int> = :sea(0)

fn map_of(
  columns: Int,
  rows: Int,
  cell_km: Kilometers,
  cell_at: fn(Place) -> Surface<Int>,
) -> World<Int> {
  surface = Grid<Surface<Int>>.filled_by(columns, rows, cell_at)
  World { surface, latitudes: List.filled(rows, Latitude(40.0)), cell_km }
}

fn year_of(world: World<Int>, physics: Physics = Physics {}) -> Climate<Int> {
  Climate.new(world, [blowing(east: 7.0, days: 365)], physics)
}

fn smoothed_over(km: HeightSmoothingKm) -> Physics { Physics { height_smoothing_km: km } }

// In reading order.
fn places_of(world: World<Int>) -> List<Place> {
  List.filled_by(world.surface.cells.size, cell => world.surface.place(cell))
}

fn expect_felt(climate: Climate<Int>, places: [Place], meters: [F64]) {
  expect places.size == meters.size
  for i, place in places {
    expect (climate.felt_height(place) - meters[i]).abs() <= 0.01
  }
}

// 1,500 km of sea, and then 2,000 km of land at 100 m.
fn high_coast(cell_km: Int) -> World<Int> {
  map_of(3500 / cell_km, 1, F64(cell_km), place => {
    if place.column < 1500 / cell_km { sea } else { :land(100) }
  })
}

test "a coast is felt as a slope, however finely it's drawn" {
  (cell_km, meters) = each((2, [48.0, 52.0]), (10, [40.0, 60.0]), (50, [0.0, 100.0]))
  shore = [at(1500 / cell_km - 1), at(1500 / cell_km)]
  expect_felt(year_of(high_coast(cell_km)), shore, meters)
}

fn narrow_ridge(height: Height) -> World<Int> {
  map_of(400, 1, 5.0, place => match place.column {
    0..=299 => sea
    340..=347 => :land(height)
    else => :land(0)
  })
}

const across_the_ridge = [at(330), at(331), at(340), at(347), at(360)]

test "a narrow ridge is felt as lower and wider" {
  expect_felt(year_of(narrow_ridge(3000)), across_the_ridge, [0.0, 30.0, 1560.0, 1560.0, 0.0])
}

fn two_peaks(columns: Int = 5, wraps: Bool = false) -> World<Int> {
  cells: List<Surface<Int>> = [sea, :land(0), :land(1800), :land(0), :land(720)]
  World { ..map_of(columns, 1, 20.0, place => cells[place.column]), wraps }
}

test "nearer cells weigh more, and only those on the map count" {
  world = two_peaks()
  (climate, places) = (year_of(world), places_of(world))
  expect_felt(climate, places, [300.0, 450.0, 680.0, 630.0, 660.0])
}

test "a cell that's exactly the setting away isn't near" {
  world = two_peaks()
  (climate, places) = (year_of(world, smoothed_over(40.0)), places_of(world))
  expect_felt(climate, places, [0.0, 450.0, 900.0, 630.0, 480.0])
}

test "a setting of no more than a cell's side leaves the heights as they're given" {
  world = two_peaks()
  (climate, places) = (year_of(world, smoothed_over(each(20.0, 0.0))), places_of(world))
  expect places.map(place => climate.felt_height(place)) == [0.0, 0.0, 1800.0, 0.0, 720.0]
}

test "on a map that wraps, heights are felt across the edge" {
  world = two_peaks(wraps: true)
  (climate, places) = (year_of(world), places_of(world))
  expect_felt(climate, places, [360.0, 480.0, 680.0, 560.0, 440.0])
}

test "a cell that's near both ways around counts once" {
  world = two_peaks(columns: 4, wraps: true)
  (climate, places) = (year_of(world, smoothed_over(100.0)), places_of(world))
  expect_felt(climate, places, [337.5, 450.0, 562.5, 450.0])
}

fn mountain_lake() -> World<Int> {
  cells: [[Surface<Int>; 3]; 3] = [
    [:land(0), :land(400), :land(2400)],
    [:land(0), :lake(1, 1600), :land(800)],
    [sea, :land(-80), :land(0)],
  ]

  World {
    ..map_of(3, 3, 30.0, place => cells[place.row][place.column]),
    latitudes: [40.6, 40.3, 40.0],
  }
}

test "heights are felt across rows and columns, from land and water alike" {
  world = mountain_lake()
  ninths = [2400, 7800, 13_600, 2640, 6210, 8640, 1440, 2760, 3040]
  expect_felt(year_of(world), places_of(world), ninths.map(count => F64(count) / 9.0))
}

fn level_shore(level: Height, cell_km: Kilometers) -> World<Int> {
  map_of(30, 7, cell_km, place => if place.column < 10 { :lake(0, level) } else { :land(level) })
}

fn expect_level(level: Height, cell_km: Kilometers, physics: Physics) {
  world = level_shore(level, cell_km)
  climate = year_of(world, physics)
  for place in places_of(world) { expect climate.felt_height(place) == F64(level) }
}

test "smoothing leaves a map that's all at one height exactly as it is" {
  (level, cell_km) = each((137, 10.0), (100_000, 0.001), (-100_000, 0.001))
  expect_level(level, cell_km, smoothed_over(each(35.0, 50.0, 1000.0)))
}

test "smoothing leaves any level map as it is, at any settings" (
  level: Height,
  cell_km: Kilometers,
  physics: Physics,
) {
  expect_level(level, cell_km, physics)
}

// Two micrometers allow for rounding.
fn expect_no_cliff(world: World<Int>, n: Int) {
  climate = year_of(world, smoothed_over(F64(n) * world.cell_km))
  heights = world.surface.cells.map(cell => cell.height()).sorted()
  steepest = F64(heights[heights.size - 1] - heights[0]) / F64(n) + 0.000_002
  for here in places_of(world) {
    east = if world.wraps { (here.column + 1) % world.surface.columns } else { here.column + 1 }
    for there in [at(east, here.row), at(here.column, here.row + 1)] {
      if world.surface.has(there) {
        expect (climate.felt_height(here) - climate.felt_height(there)).abs() <= steepest
      }
    }
  }
}

// A mean is linear, so the steepest step is on a map that has only its highest and lowest heights.
test "the air meets no cliff on any short row of high and low cells" {
  (columns, wraps) = (each(1..=8), each(false, true))
  for pattern in 0..1 << columns {
    row = map_of(columns, 1, 1.0, place => :land(1000 * ((pattern >> place.column) & 1)))
    for n in 1..=9 { expect_no_cliff(World { ..row, wraps }, n) }
  }
}

// There's no water, so that a tiny map that wraps has no slow loop.
fn two_heights(pair: [Height; 2], cell_km: Kilometers, edit rng: random.Rng) -> World<Int> {
  (columns, rows) = (1 + rng.below(12), 1 + rng.below(12))
  (corner, noise) = (at(rng.below(columns), rng.below(rows)), rng.float().powi(3))
  world = map_of(columns, rows, cell_km, place => {
    is_inside = place.column >= corner.column and place.row >= corner.row
    :land(if is_inside == rng.chance(noise) { pair[0] } else { pair[1] })
  })

  World { ..world, wraps: rng.chance(0.5) }
}

test "the air meets no cliff on a larger map" (pair: [Height; 2], seed: u64) {
  var rng = random.new(seed)
  world = two_heights(pair, 0.001, edit rng)
  for n in [1 + rng.below(15), 1 + rng.below(1_000_000)] { expect_no_cliff(world, n) }
}

test "felt heights match the model at any heights, scale and setting" (
  pair: [Height; 2],
  seed: u64,
  cell_km: Kilometers,
  smoothing_km: HeightSmoothingKm,
) {
  var rng = random.new(seed)
  few_cells_km = max(smoothing_km / F64(1 + rng.below(15)), 0.001)
  for side_km in [cell_km, few_cells_km, 0.001] {
    world = two_heights(pair, side_km, edit rng)
    model.compare(Scene { world, seasons: [blowing()], physics: smoothed_over(smoothing_km) })
  }
}

test "the setting goes from 0 to 1,000" {
  expect HeightSmoothingKm.of(each(0.0, 1000.0)) is not none
  expect HeightSmoothingKm.of(each(-0.001, 1000.001, F64.nan())) is none
}
