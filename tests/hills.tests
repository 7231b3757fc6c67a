// The promise that hills never make a level plain wetter beyond their reach. The examples come
// first, with the year's rain in whole units. Then hills are raised on generated plains, where no
// unit of rain may be added, even if the wind goes around a loop.

import rainshadow {
  Climate, Days, Grid, Height, Kilometers, Latitude, Physics, Place, Season, Surface, Wind, World,
}
import random
import ./maps { at, blowing, coast, listed, map_of, places_of, sea, steady, year_of }
import ./model { Scene }

const lowland: Surface<Int> = :land(0)

// Returns the rain on four cells of land, in the order that a wind toward the pole crosses them.
fn rain_from_coast(hill: Height, is_southern: Bool) -> List<Int> {
  world = if is_southern {
    listed(
      [sea, :land(hill), lowland, lowland, lowland],
      [-35.0, -40.0, -45.0, -50.0, -55.0],
      555.0,
    )
  } else {
    listed([lowland, lowland, lowland, :land(hill), sea], [55.0, 50.0, 45.0, 40.0, 35.0], 555.0)
  }

  climate = year_of(world, steady(north: if is_southern { -7.0 } else { 7.0 }))
  List.filled_by(4, step => climate.rain(at(0, if is_southern { 1 + step } else { 3 - step })))
}

test "a level plain gets less rain toward the pole" {
  expect rain_from_coast(0, each(false, true)) == [438_093, 313_992, 220_397, 151_799]
}

test "a hill on the coast takes rain from the plain behind it" {
  rain = rain_from_coast(450, each(false, true))
  expect rain[0] > 438_093
  expect rain[1] <= 313_992 and rain[2] <= 220_397 and rain[3] <= 151_799
}

// The sea reaches latitude 40. The land behind it falls from `scarp` by 80 m a degree.
fn rain_at_60(scarp: Height) -> Int {
  latitudes = List<Latitude>.filled_by(31, row => F64(60 - row))
  cells = List<Surface<Int>>.filled_by(31, row => {
    latitude = 60 - row
    if latitude <= 40 { sea } else { :land(max(scarp - 80 * (latitude - 41), 0)) }
  })

  year_of(listed(cells, latitudes, 111.0), steady(north: 7.0)).rain(at(0, 0))
}

test "a long slope down from a scarp doesn't water the far plain" {
  expect rain_at_60(0) == 212_594
  expect rain_at_60(1000) <= 212_594
}

fn rain_in_reversing_wind(hill: Height) -> Int {
  world = listed([sea, lowland, lowland, :land(hill)], [55.0, 50.0, 45.0, 40.0], 555.0)
  Climate.new(world, [blowing(north: -7.0), blowing(north: 7.0)]).rain(at(0, 1))
}

test "air that waits over a hill for the next season brings no more rain back" {
  expect rain_in_reversing_wind(0) == 75_670
  expect rain_in_reversing_wind(400) <= 75_670
}

fn rain_in_turning_wind(hills: Height) -> Int {
  world =
    listed([sea, lowland, lowland, lowland, :land(hills), :land(hills)], [50.0, 45.0, 40.0], 555.0)
  (south, east, north) = (Wind { north: -7.0 }, Wind { east: 7.0 }, Wind { north: 7.0 })
  winds = Grid<Wind>.from_cells(2, 3, [south, north, south, north, east, north])
    else panic("each cell has a wind")

  year_of(world, :by_cell(winds)).rain(at(1, 0))
}

test "a wind that turns over hills brings no more rain back" {
  expect rain_in_turning_wind(0) == 14_936
  expect rain_in_turning_wind(400) <= 14_936
}

// The plain is at 400 m, so a wind toward the southeast climbs out of the sea in the northwest. The
// hill is south of the sea, and the cell that's asked about is east of it.
fn rain_beside(hill: Height) -> Int {
  world = listed([sea, :land(400), :land(hill), :land(400)], [50.0, 45.0], 555.0)
  Climate.new(world, [blowing(east: 6.0, north: -6.0)]).rain(at(1, 0))
}

test "a hill doesn't use up the warming that spares the coast beside it" {
  expect rain_beside(each(401, 600, 5000)) == rain_beside(400)
}

// The wind blows along the north edge, and a little off it.
fn rain_along_the_edge(hill: Height) -> Int {
  high: Surface<Int> = :land(400)
  world = listed([sea, high, high, :land(hill), high, high], [40.0, 40.0], 555.0)
  Climate.new(world, [blowing(east: 8.0, north: 2.0)]).rain(at(2, 0))
}

test "a hill behind a sea on the map's edge lets no more water past the coast" {
  expect rain_along_the_edge(each(401, 1600, 5000)) <= rain_along_the_edge(400)
}

// This is why the promise leaves out hills that share a neighbor with lower water.
test "a hill beside lower water can fill its felt hollow, and let more water through" {
  far_rain = [1000, 1500].map(shore => {
    world = map_of(12, 1, 25.0, 40.0, place => match place.column {
      0..=2 => :lake(0, 1000)
      5 | 7 => :land(shore)
      6 => :sea(1)
      else => :land(1000)
    })

    year_of(world, steady(east: 7.0)).rain(at(11))
  })

  expect far_rain[1] > far_rain[0]
}

type Column = Int where 1 <= it <= 5
type Breeze = Int where 1 <= it <= 30

test "a mountain never makes the plain behind it wetter, beyond its reach" (
  level: Height,
  peak: Height,
  column: Column,
  speed: Breeze,
  settings: Physics,
) {
  (cell_km, seasons) = (50.0, [blowing(east: F64(speed))])
  for height_smoothing_km in [0.0, settings.height_smoothing_km] {
    var reach = 0
    while F64(reach + 1) * cell_km < height_smoothing_km { reach += 1 }

    // The mountain is far enough inland that no cell is near both it and the sea.
    (flat, summit) = (List.filled(5 + 3 * reach, level), column + 2 * reach)
    var heights = copy flat
    heights[summit - 1] = max(level, peak)

    physics = Physics { ..settings, height_smoothing_km }
    plain = Climate.new(coast(flat, cell_km), seasons, physics)
    mountain = Climate.new(coast(heights, cell_km), seasons, physics)
    for behind in summit + reach + 1..=flat.size {
      expect mountain.rain(at(behind)) <= plain.rain(at(behind))
    }
  }
}

type Side = Int where 1 <= it <= 4
type SeaName = Int where 0 <= it <= 1
type Meters = Int where 0 <= it <= 200_000

// Water lies so far below the plain, and a hill rises so far above it.
type Feature = plain | hill(Meters) | water(SeaName, Meters)

data Landscape {
  columns: Side,
  rows: Side,
  level: Height,
  features: [[Feature; 4]; 4],
  latitudes: [Latitude; 4],
}

fn Landscape.world(self, has_hills: Bool, cell_km: Kilometers, wraps: Bool) -> World<Int> {
  surface = Grid<Surface<Int>>.filled_by(@columns, @rows, place => {
    match @features[place.row][place.column] {
      :water(name, below) => :lake(name, max(@level - below, -100_000))
      :hill(above) if has_hills => :land(min(@level + above, 100_000))
      :hill(_) | :plain => :land(@level)
    }
  })

  World { surface, latitudes: copy @latitudes[..@rows], cell_km, wraps }
}

fn expect_no_wetter(
  landscape: Landscape,
  seasons: [Season],
  physics: Physics,
  cell_km: Kilometers,
  wraps: Bool,
) {
  world = landscape.world(has_hills: false, cell_km, wraps)
  hilly = landscape.world(has_hills: true, cell_km, wraps)
  for height_smoothing_km in [0.0, physics.height_smoothing_km] {
    plain = Scene { world, seasons, physics: Physics { ..physics, height_smoothing_km } }
    expect_no_wetter_beyond_reach(plain, hilly, landscape.level)
  }
}

fn expect_no_wetter_beyond_reach(plain: Scene, hilly: World<Int>, level: Height) {
  surface = plain.world.surface
  places = places_of(plain.world)
  hills = places.filter(place => hilly.surface.at(place) != surface.at(place))
  low_water = places.filter(place => surface.at(place).height() < level)
  if places.any(
    place => is_near_any(plain, place, hills) and is_near_any(plain, place, low_water)
  ) {
    return
  }

  before = Climate.new(plain.world, plain.seasons, plain.physics)
  after = Climate.new(hilly, plain.seasons, plain.physics)
  for place in places {
    if surface.at(place) is :land(_) and not is_near_any(plain, place, hills) {
      for season in 0..plain.seasons.size {
        expect after.rain(place, season) <= before.rain(place, season)
      }
    }
  }
}

fn is_near_any(scene: Scene, place: Place, others: [Place]) -> Bool {
  others.any(other => scene.is_near(place, other, scene.physics.height_smoothing_km))
}

test "hills never make a plain wetter in steady winds, at any scale" (
  landscape: Landscape,
  year: [(Days, Wind, Latitude); 3],
  physics: Physics,
  cell_km: Kilometers,
) {
  seasons = year.map(((days, wind, sun_latitude)) => {
    Season { days, winds: :everywhere(wind), sun_latitude }
  })

  expect_no_wetter(landscape, seasons, physics, cell_km, wraps: false)
}

test "hills never make a plain wetter in winds that turn and loop" (
  seed: u64,
  other_physics: Physics?,
  wraps: Bool,
) {
  var rng = random.new(seed)
  landscape = rolling_landscape(edit rng)
  seasons =
    List.filled_by(1 + rng.below(3), _ => gusty_season(landscape.columns, landscape.rows, edit rng))
  for wind_smoothing_km in [0.0, 300.0, 500.0, 1000.0] {
    physics = Physics { ..(other_physics else Physics {}), wind_smoothing_km }
    expect_no_wetter(landscape, seasons, physics, 200.0, wraps)
  }
}

// Each sea cell gives up at most some hundreds of units, so rounding decides where many of them go.
test "rounding adds no unit to a plain, even in a loop" (seed: u64) {
  var rng = random.new(seed)
  landscape = rolling_landscape(edit rng)
  seasons = List.filled_by(3, _ => gusty_season(landscape.columns, landscape.rows, edit rng))
  physics = Physics { evaporation_mm: 0.002, days_aloft: F64(1 + rng.below(100)) }
  expect_no_wetter(landscape, seasons, physics, 200.0, wraps: true)
}

// The lower sea is in the first two columns, and the hills come as close to it as the promise
// allows. Lakes that are level with the plain may be anywhere.
test "smoothed hills never water the land beyond their reach" (seed: u64, wraps: Bool) {
  var rng = random.new(seed)
  (n, level, highest) = (2 + rng.below(3), 1 + rng.below(1000), 10.pow(rng.below(4)))
  (columns, rows) = (4 * n + rng.below(4), 1 + rng.below(8))
  surface = Grid<Surface<Int>>.filled_by(columns, rows, place => {
    if place.column < 2 { sea } else if rng.chance(0.1) { :lake(1, level) } else { :land(level) }
  })

  raised = Grid<Surface<Int>>.filled_by(columns, rows, place => {
    can_rise = 2 * n <= place.column <= columns + 1 - 2 * n and surface.at(place) is :land(_)
    if can_rise and rng.chance(0.3) {
      :land(level + 1 + rng.below(highest))
    } else {
      surface.at(place)
    }
  })

  latitudes = rainshadow.latitudes_between(40.0, 35.0 + 10.0 * rng.float(), rows)
  world = World { surface, latitudes, cell_km: 100.0, wraps }
  seasons = List.filled_by(2, _ => gusty_season(columns, rows, edit rng))
  physics = Physics { height_smoothing_km: 100.0 * F64(n) }
  expect_no_wetter_beyond_reach(
    Scene { world, seasons, physics },
    World { ..world, surface: raised },
    level,
  )
}

// Generated values lean toward the ends of their ranges, where seas freeze or the first hill takes
// all the water. These have open seas and low hills, so that a single unit can show.
fn rolling_landscape(edit rng: random.Rng) -> Landscape {
  var features = [[Feature.plain; 4]; 4], latitudes = [Latitude(0.0); 4]
  highest = 10.pow(rng.below(4))
  for row in 0..4 {
    latitudes[row] = F64(rng.below(121) - 60)
    for edit feature in features[row] {
      feature = match rng.below(4) {
        0 => :water(rng.below(2), rng.below(2) * rng.below(1000))
        1 => :hill(1 + rng.below(highest))
        else => :plain
      }
    }
  }

  Landscape {
    columns: 1 + rng.below(4),
    rows: 2 + rng.below(3),
    level: rng.below(2000) - 500,
    features,
    latitudes,
  }
}

// The speeds and lengths are modest, since a fast loop of wind takes long to run dry.
fn gusty_season(columns: Int, rows: Int, edit rng: random.Rng) -> Season {
  winds = Grid<Wind>.filled_by(columns, rows, _ => {
    Wind { east: F64(3 * rng.below(7) - 9), north: F64(3 * rng.below(7) - 9) }
  })

  Season { days: 1 + rng.below(365), winds: :by_cell(winds), sun_latitude: F64(rng.below(61) - 30) }
}
