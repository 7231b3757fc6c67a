// Raises hills on generated plains, and compares the land beyond their reach with what it was. No
// unit of rain may be added, even where the wind goes around a loop.

import rainshadow {
  Climate, Days, Grid, Height, Kilometers, Latitude, Physics, Place, Season, Surface, Wind, World,
}
import random
import ./maps { at, map_of, places_of, steady, year_of }
import ./model { Scene }

type Side = Int where 1 <= it <= 4
type SeaName = Int where 0 <= it <= 1
type Meters = Int where 0 <= it <= 200_000

// Water lies so far below the plain, and a hill rises so far above it.
type Feature = plain | hill(Meters) | water(SeaName, Meters)

data Landscape {
  columns: Side,
  rows: Side,
  level: Height,
  features: [[Feature; 4]; 4],
  latitudes: [Latitude; 4],
}

fn Landscape.world(self, has_hills: Bool, cell_km: Kilometers, wraps: Bool) -> World<Int> {
  surface = Grid<Surface<Int>>.filled_by(@columns, @rows, place => {
    match @features[place.row][place.column] {
      :water(sea, below) => :lake(sea, max(@level - below, -100_000))
      :hill(above) if has_hills => :land(min(@level + above, 100_000))
      :hill(_) | :plain => :land(@level)
    }
  })

  World { surface, latitudes: copy @latitudes[..@rows], cell_km, wraps }
}

fn expect_no_wetter(
  landscape: Landscape,
  seasons: [Season],
  physics: Physics,
  cell_km: Kilometers,
  wraps: Bool,
) {
  world = landscape.world(has_hills: false, cell_km, wraps)
  hilly = landscape.world(has_hills: true, cell_km, wraps)
  for height_smoothing_km in [0.0, physics.height_smoothing_km] {
    plain = Scene { world, seasons, physics: Physics { ..physics, height_smoothing_km } }
    expect_no_wetter_beyond_reach(plain, hilly, landscape.level)
  }
}

fn expect_no_wetter_beyond_reach(plain: Scene, hilly: World<Int>, level: Height) {
  surface = plain.world.surface
  places = places_of(plain.world)
  hills = places.filter(place => hilly.surface.at(place) != surface.at(place))
  low_water = places.filter(place => surface.at(place).height() < level)
  if places.any(
    place => is_near_any(plain, place, hills) and is_near_any(plain, place, low_water)
  ) {
    return
  }

  before = Climate.new(plain.world, plain.seasons, plain.physics)
  after = Climate.new(hilly, plain.seasons, plain.physics)
  for place in places {
    if surface.at(place) is :land(_) and not is_near_any(plain, place, hills) {
      for season in 0..plain.seasons.size {
        expect after.rain(place, season) <= before.rain(place, season)
      }
    }
  }
}

fn is_near_any(scene: Scene, place: Place, others: [Place]) -> Bool {
  others.any(other => scene.is_near(place, other, scene.physics.height_smoothing_km))
}

test "hills never make a plain wetter in steady winds, at any scale" (
  landscape: Landscape,
  year: [(Days, Wind, Latitude); 3],
  physics: Physics,
  cell_km: Kilometers,
) {
  seasons = year.map(((days, wind, sun_latitude)) => {
    Season { days, winds: :everywhere(wind), sun_latitude }
  })

  expect_no_wetter(landscape, seasons, physics, cell_km, wraps: false)
}

test "hills never make a plain wetter in winds that turn and loop" (
  seed: u64,
  other_physics: Physics?,
  wraps: Bool,
) {
  var rng = random.new(seed)
  landscape = rolling_landscape(edit rng)
  seasons =
    List.filled_by(1 + rng.below(3), _ => gusty_season(landscape.columns, landscape.rows, edit rng))
  for wind_smoothing_km in [0.0, 300.0, 500.0, 1000.0] {
    physics = Physics { ..(other_physics else Physics {}), wind_smoothing_km }
    expect_no_wetter(landscape, seasons, physics, 200.0, wraps)
  }
}

// Each sea cell gives up at most some hundreds of units, so rounding decides where many of them go.
test "rounding adds no unit to a plain, even in a loop" (seed: u64) {
  var rng = random.new(seed)
  landscape = rolling_landscape(edit rng)
  seasons = List.filled_by(3, _ => gusty_season(landscape.columns, landscape.rows, edit rng))
  physics = Physics { evaporation_mm: 0.002, days_aloft: F64(1 + rng.below(100)) }
  expect_no_wetter(landscape, seasons, physics, 200.0, wraps: true)
}

// The lower sea is in the first two columns, and the hills come as close to it as the promise
// allows. Lakes that are level with the plain may be anywhere.
test "smoothed hills never water the land beyond their reach" (seed: u64, wraps: Bool) {
  var rng = random.new(seed)
  (n, level, highest) = (2 + rng.below(3), 1 + rng.below(1000), 10.pow(rng.below(4)))
  (columns, rows) = (4 * n + rng.below(4), 1 + rng.below(8))
  surface = Grid<Surface<Int>>.filled_by(columns, rows, place => {
    if place.column < 2 {
      :sea(0)
    } else if rng.chance(0.1) {
      :lake(1, level)
    } else {
      :land(level)
    }
  })

  raised = Grid<Surface<Int>>.filled_by(columns, rows, place => {
    can_rise = 2 * n <= place.column <= columns + 1 - 2 * n and surface.at(place) is :land(_)
    if can_rise and rng.chance(0.3) {
      :land(level + 1 + rng.below(highest))
    } else {
      surface.at(place)
    }
  })

  latitudes = rainshadow.latitudes_between(40.0, 35.0 + 10.0 * rng.float(), rows)
  world = World { surface, latitudes, cell_km: 100.0, wraps }
  seasons = List.filled_by(2, _ => gusty_season(columns, rows, edit rng))
  physics = Physics { height_smoothing_km: 100.0 * F64(n) }
  expect_no_wetter_beyond_reach(
    Scene { world, seasons, physics },
    World { ..world, surface: raised },
    level,
  )
}

// This is why the promise leaves out hills that share a neighbor with lower water.
test "a hill beside lower water can fill its felt hollow, and let more water through" {
  far_rain = [1000, 1500].map(shore => {
    world = map_of(12, 1, 25.0, 40.0, place => match place.column {
      0..=2 => :lake(0, 1000)
      5 | 7 => :land(shore)
      6 => :sea(1)
      else => :land(1000)
    })

    year_of(world, steady(east: 7.0)).rain(at(11))
  })

  expect far_rain[1] > far_rain[0]
}

// Generated values lean toward the ends of their ranges, where seas freeze or the first hill takes
// all the water. These have open seas and low hills, so that a single unit can show.
fn rolling_landscape(edit rng: random.Rng) -> Landscape {
  var features = [[Feature.plain; 4]; 4], latitudes = [Latitude(0.0); 4]
  highest = 10.pow(rng.below(4))
  for row in 0..4 {
    latitudes[row] = F64(rng.below(121) - 60)
    for edit feature in features[row] {
      feature = match rng.below(4) {
        0 => :water(rng.below(2), rng.below(2) * rng.below(1000))
        1 => :hill(1 + rng.below(highest))
        else => :plain
      }
    }
  }

  Landscape {
    columns: 1 + rng.below(4),
    rows: 2 + rng.below(3),
    level: rng.below(2000) - 500,
    features,
    latitudes,
  }
}

// The speeds and lengths are modest, since a fast loop of wind takes long to run dry.
fn gusty_season(columns: Int, rows: Int, edit rng: random.Rng) -> Season {
  winds = Grid<Wind>.filled_by(columns, rows, _ => {
    Wind { east: F64(3 * rng.below(7) - 9), north: F64(3 * rng.below(7) - 9) }
  })

  Season { days: 1 + rng.below(365), winds: :by_cell(winds), sun_latitude: F64(rng.below(61) - 30) }
}
