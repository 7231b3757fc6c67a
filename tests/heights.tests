// The heights that the air feels, in meters, and the year's rain that they bring, in whole units.

import rainshadow {
  Climate, Height, HeightSmoothingKm, Kilometers, Physics, Place, Rule, Season, Surface, World,
}
import random
import ./answers { expect_within, rain_at }
import ./maps { at, blowing, listed, map_of, places_of, sea, steady, year_of }
import ./model { Scene }

const westerly = steady(east: 7.0)

fn expect_felt(climate: Climate<Int>, places: [Place], meters: [F64]) {
  expect places.size == meters.size
  for i, place in places {
    expect (climate.felt_height(place) - meters[i]).abs() <= 0.01
  }
}

// 1,500 km of sea, and then 2,000 km of land at 100 m.
fn high_coast(cell_km: Int) -> World<Int> {
  map_of(3500 / cell_km, 1, F64(cell_km), 40.0, place => {
    if place.column < 1500 / cell_km { sea } else { :land(100) }
  })
}

test "a coast is felt as a slope, however finely it's drawn" {
  (cell_km, meters) = each((2, [48.0, 52.0]), (10, [40.0, 60.0]), (50, [0.0, 100.0]))
  shore = [at(1500 / cell_km - 1), at(1500 / cell_km)]
  expect_felt(year_of(high_coast(cell_km), westerly), shore, meters)
}

test "a coast gets much the same rain, however finely it's drawn" {
  finest = rain_at(year_of(high_coast(2), westerly), [at(749), at(750)])
  expect_within(:percent(2), finest, [2_170_615, 2_228_059])
  fine = rain_at(year_of(high_coast(10), westerly), [at(149), at(150)])
  expect_within(:percent(2), fine, [1_928_614, 2_215_427])

  coarse = year_of(high_coast(50), westerly)
  expect [29, 30].map(column => coarse.rain(at(column))) == [730_606, 2_154_124]
}

test "with no smoothing, a coast's whole climb rains on one cell" {
  climate = year_of(high_coast(2), westerly, Physics { height_smoothing_km: 0.0 })
  expect [749, 750].map(column => climate.rain(at(column))) == [735_856, 37_673_380]
}

// The rain on the cells 1,900 km from the coast of a plain at 200 m, from the driest to the
// wettest.
fn rain_inland(has_bumps: Bool, physics: Physics = Physics {}) -> List<Int> {
  var x = 1
  world = map_of(1750, 40, 2.0, 40.0, place => {
    if place.column < 750 { return sea }
    x = 48_271 * x % 2_147_483_647
    :land(if has_bumps { 170 + x % 61 } else { 200 })
  })

  climate = year_of(world, westerly, physics)
  List<Int>.filled_by(40, row => climate.rain(at(1700, row))).sorted()
}

test "bumps neither speckle a plain nor dry it" {
  rain = rain_inland(has_bumps: true)
  expect_within(:percent(2), [rain.sum() / 40, rain[0], rain[39]], [308_014, 302_909, 311_563])
  expect_within(:percent(2), rain_inland(has_bumps: false), [305_096; 40])
}

test "with no smoothing, every bump counts" {
  rain = rain_inland(has_bumps: true, physics: Physics { height_smoothing_km: 0.0 })
  expect (rain.sum(), rain[0], rain[39]) == (1_425_903, 3768, 152_673)
}

test "a gentle slope doesn't rain in stripes" {
  world = map_of(1150, 1, 2.0, 40.0, place => if place.column < 750 {
    sea
  } else {
    :land((place.column - 750) / 8)
  })

  places = [at(948), at(949), at(950), at(951)]
  smooth = year_of(world, westerly)
  expect_within(:percent(2), rain_at(smooth, places), [656_988, 656_404, 656_337, 655_237])

  striped = year_of(world, westerly, Physics { height_smoothing_km: 0.0 })
  expect rain_at(striped, places) == [616_702, 616_187, 938_247, 614_892]
}

// The felt slope climbs a third of a millimeter in each cell.
test "rounding makes no stripes on a gentle slope of tiny cells" {
  world = map_of(20_000, 1, 0.001, 40.0, place => if place.column < 8000 {
    sea
  } else {
    :land((place.column - 8000) / 3000)
  })

  climate = year_of(world, westerly, Physics { evaporation_mm: 1000.0, height_smoothing_km: 3.0 })
  for column in 12_000..13_000 {
    expect_within(:percent(2), [climate.rain(at(column + 1))], [climate.rain(at(column))])
  }
}

fn narrow_ridge(height: Height) -> World<Int> {
  map_of(400, 1, 5.0, 40.0, place => match place.column {
    0..=299 => sea
    340..=347 => :land(height)
    else => :land(0)
  })
}

const across_the_ridge = [at(330), at(331), at(340), at(347), at(360)]

test "a narrow ridge is felt as lower and wider" {
  expect_felt(year_of(narrow_ridge(3000), westerly), across_the_ridge, [
    0.0, 30.0, 1560.0, 1560.0, 0.0,
  ])
}

test "rain begins before a narrow ridge, which still casts a shadow" {
  (ridge, plain) = (year_of(narrow_ridge(3000), westerly), year_of(narrow_ridge(0), westerly))
  rain = rain_at(ridge, across_the_ridge)
  expect_within(:percent(2), rain, [689_440, 4_960_041, 18_134_808, 298_687, 290_691])
  expect plain.rain(at(330)) == ridge.rain(at(330)) and plain.rain(at(360)) == 647_592
}

test "a narrow ridge is as cold as its own height makes it" {
  world = narrow_ridge(3000)
  climate = year_of(world, westerly)
  expect climate.celsius(at(340)) == -3.9638 and climate.celsius(at(331)) == 15.5362

  rules: List<Rule<Char>> = [
    Rule { biome: '~', on: :water },
    Rule { biome: '^', celsius: :below(0) },
    Rule { biome: 'T' },
  ]

  biomes = climate.biomes(rules)
  expect places_of(world).filter(place => biomes.at(place) == '^')
    == List.filled_by(8, step => at(340 + step))
}

fn two_peaks(columns: Int = 5, wraps: Bool = false) -> World<Int> {
  cells: List<Surface<Int>> = [sea, :land(0), :land(1800), :land(0), :land(720)]
  World { ..map_of(columns, 1, 20.0, 40.0, place => cells[place.column]), wraps }
}

test "nearer cells weigh more, and only those on the map count" {
  world = two_peaks()
  (climate, places) = (year_of(world, westerly), places_of(world))
  expect_felt(climate, places, [300.0, 450.0, 680.0, 630.0, 660.0])
  expect_within(:percent(2), rain_at(climate, places), [13_100, 108_911, 144_735, 10_910, 27_616])
}

test "a cell that's exactly the setting away isn't near" {
  (world, physics) = (two_peaks(), Physics { height_smoothing_km: 40.0 })
  (climate, places) = (year_of(world, westerly, physics), places_of(world))
  expect_felt(climate, places, [0.0, 450.0, 900.0, 630.0, 480.0])
  expect_within(:percent(2), rain_at(climate, places), [13_100, 269_445, 223_608, 8947, 8873])
}

test "nearness goes by floats, in which three cells of 0.3 km come to under 0.9" {
  world = map_of(7, 1, 0.3, 20.0, place => :land(if place.column == 3 { 1600 } else { 0 }))
  wider = year_of(world, steady(), Physics { height_smoothing_km: 0.9 })
  expect wider.felt_height(at(0)) == 160.0 and wider.felt_height(at(3)) == 400.0

  narrower = year_of(world, steady(), Physics { height_smoothing_km: 0.89 })
  expect narrower.felt_height(at(0)) == 0.0 and narrower.felt_height(at(3)).to_fixed(3) == "533.333"
}

test "a setting of no more than a cell's side leaves the heights as they're given" {
  (world, physics) = (two_peaks(), Physics { height_smoothing_km: each(20.0, 0.0) })
  (climate, places) = (year_of(world, westerly, physics), places_of(world))
  expect places.map(place => climate.felt_height(place)) == [0.0, 0.0, 1800.0, 0.0, 720.0]
  expect rain_at(climate, places) == [13_100, 12_992, 695_855, 7178, 211_904]
}

test "on a map that wraps, heights are felt across the edge" {
  world = two_peaks(wraps: true)
  (climate, places) = (year_of(world, westerly), places_of(world))
  expect_felt(climate, places, [360.0, 480.0, 680.0, 560.0, 440.0])
  expect_within(:percent(2), rain_at(climate, places), [81_419, 563_557, 810_489, 69_465, 68_890])
}

test "a cell that's near both ways around counts once" {
  (world, physics) = (two_peaks(columns: 4, wraps: true), Physics { height_smoothing_km: 100.0 })
  (climate, places) = (year_of(world, westerly, physics), places_of(world))
  expect_felt(climate, places, [337.5, 450.0, 562.5, 450.0])
  expect_within(:percent(2), rain_at(climate, places), [108_645, 713_612, 674_800, 96_343])
}

fn mountain_lake() -> World<Int> {
  north: List<Surface<Int>> = [:land(0), :land(400), :land(2400)]
  middle: List<Surface<Int>> = [:land(0), :lake(1, 1600), :land(800)]
  south: List<Surface<Int>> = [sea, :land(-80), :land(0)]
  listed(north + middle + south, [40.6, 40.3, 40.0], 30.0)
}

test "heights are felt across rows and columns, from land and water alike" {
  world = mountain_lake()
  ninths = [2400, 7800, 13_600, 2640, 6210, 8640, 1440, 2760, 3040]
  expect_felt(year_of(world, westerly), places_of(world), ninths.map(count => F64(count) / 9.0))
}

test "climbs go by felt heights in any wind, and evaporation by a lake's own height" {
  world = mountain_lake()
  climate = Climate.new(world, [
    Season { ..blowing(east: 4.0, north: 2.0, days: 200), sun_latitude: 15.0 },
    Season { ..blowing(east: -1.0, north: -3.0, days: 165), sun_latitude: -15.0 },
  ])

  units = [2375, 44_432, 100_523, 26_703, 80_720, 106_844, 29_287, 52_973, 11_175]
  expect_within(:percent(2), rain_at(climate, places_of(world)), units)
  expect climate.budget().evaporated == 2_543_966

  sources = climate.seas_watering(at(2, 0))
  expect sources.map(source => source.sea) == [1, 0]
  expect_within(:percent(2), sources.map(source => Int(source.rain)), [55_536, 44_986])
}

fn level_shore(level: Height, cell_km: Kilometers) -> World<Int> {
  map_of(30, 7, cell_km, 40.0, place => if place.column < 10 {
    :lake(0, level)
  } else {
    :land(level)
  })
}

fn expect_level(level: Height, cell_km: Kilometers, physics: Physics) {
  world = level_shore(level, cell_km)
  climate = year_of(world, westerly, physics)
  unsmoothed = year_of(world, westerly, Physics { ..physics, height_smoothing_km: 0.0 })
  expect climate.budget() == unsmoothed.budget()
  for place in places_of(world) {
    expect climate.felt_height(place) == F64(level)
    expect climate.rain(place) == unsmoothed.rain(place)
  }
}

test "smoothing leaves a map that's all at one height exactly as it is" {
  (level, cell_km) = each((137, 10.0), (100_000, 0.001), (-100_000, 0.001))
  expect_level(level, cell_km, Physics { height_smoothing_km: each(35.0, 50.0, 1000.0) })
}

test "smoothing leaves any level map as it is, at any settings" (
  level: Height,
  cell_km: Kilometers,
  physics: Physics,
) {
  expect_level(level, cell_km, physics)
}

// Two micrometers allow for rounding.
fn expect_no_cliff(world: World<Int>, n: Int) {
  climate = year_of(world, westerly, Physics { height_smoothing_km: F64(n) * world.cell_km })
  heights = world.surface.cells.map(cell => cell.height()).sorted()
  steepest = F64(heights[heights.size - 1] - heights[0]) / F64(n) + 0.000_002
  for here in places_of(world) {
    east = if world.wraps { (here.column + 1) % world.surface.columns } else { here.column + 1 }
    for there in [at(east, here.row), at(here.column, here.row + 1)] {
      if world.surface.has(there) {
        expect (climate.felt_height(here) - climate.felt_height(there)).abs() <= steepest
      }
    }
  }
}

// A mean is linear, so the steepest step is on a map that has only its highest and lowest heights.
test "the air meets no cliff on any short row of high and low cells" {
  (columns, wraps) = (each(1..=8), each(false, true))
  for pattern in 0..1 << columns {
    row = map_of(columns, 1, 1.0, 40.0, place => :land(1000 * ((pattern >> place.column) & 1)))
    for n in 1..=9 { expect_no_cliff(World { ..row, wraps }, n) }
  }
}

// There's no water, so that a tiny map that wraps has no slow loop.
fn two_heights(pair: [Height; 2], cell_km: Kilometers, edit rng: random.Rng) -> World<Int> {
  (columns, rows) = (1 + rng.below(12), 1 + rng.below(12))
  (corner, noise) = (at(rng.below(columns), rng.below(rows)), rng.float().powi(3))
  world = map_of(columns, rows, cell_km, 40.0, place => {
    is_inside = place.column >= corner.column and place.row >= corner.row
    :land(if is_inside == rng.chance(noise) { pair[0] } else { pair[1] })
  })

  World { ..world, wraps: rng.chance(0.5) }
}

test "the air meets no cliff on a larger map" (pair: [Height; 2], seed: u64) {
  var rng = random.new(seed)
  world = two_heights(pair, 0.001, edit rng)
  for n in [1 + rng.below(15), 1 + rng.below(1_000_000)] { expect_no_cliff(world, n) }
}

test "felt heights match the model at any heights, scale and setting" (
  pair: [Height; 2],
  seed: u64,
  cell_km: Kilometers,
  smoothing_km: HeightSmoothingKm,
) {
  var rng = random.new(seed)
  physics = Physics { height_smoothing_km: smoothing_km }
  few_cells_km = max(smoothing_km / F64(1 + rng.below(15)), 0.001)
  for side_km in [cell_km, few_cells_km, 0.001] {
    world = two_heights(pair, side_km, edit rng)
    model.compare(Scene { world, seasons: [blowing()], physics })
  }
}

test "the setting goes from 0 to 1,000" {
  expect HeightSmoothingKm.of(each(0.0, 1000.0)) is not none
  expect HeightSmoothingKm.of(each(-0.001, 1000.001, F64.nan())) is none
}
