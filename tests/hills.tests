// Raises hills on generated plains, and compares the rest of each plain with what it was. No unit
// of rain may be added, even where the wind goes around a loop.

import rainshadow {
  Climate, Days, Grid, Height, Kilometers, Latitude, Physics, Place, Season, Surface, Wind, World,
}
import random

type Side = Int where 1 <= it <= 4
type SeaName = Int where 0 <= it <= 1
type Meters = Int where 0 <= it <= 200_000

// Water lies so far below the plain, and a hill rises so far above it.
type Feature = plain | hill(Meters) | water(SeaName, Meters)

data Landscape {
  columns: Side,
  rows: Side,
  level: Height,
  features: [[Feature; 4]; 4],
  latitudes: [Latitude; 4],
}

fn Landscape.world(self, has_hills: Bool, cell_km: Kilometers, wraps: Bool) -> World<Int> {
  surface = Grid<Surface<Int>>.filled_by(@columns, @rows, place => {
    match @features[place.row][place.column] {
      :water(sea, below) => :lake(sea, max(@level - below, -100_000))
      :hill(above) if has_hills => :land(min(@level + above, 100_000))
      :hill(_) | :plain => :land(@level)
    }
  })

  World { surface, latitudes: copy @latitudes[..@rows], cell_km, wraps }
}

fn expect_no_wetter(
  landscape: Landscape,
  seasons: [Season],
  physics: Physics,
  cell_km: Kilometers,
  wraps: Bool,
) {
  level = Climate.new(landscape.world(has_hills: false, cell_km, wraps), seasons, physics)
  hilly = Climate.new(landscape.world(has_hills: true, cell_km, wraps), seasons, physics)
  for place in Grid<Place>.filled_by(landscape.columns, landscape.rows, place => place).cells {
    if landscape.features[place.row][place.column] is :plain {
      for season in 0..seasons.size {
        expect hilly.rain(place, season) <= level.rain(place, season)
      }
    }
  }
}

test "hills never make a plain wetter in steady winds, at any scale" (
  landscape: Landscape,
  year: [(Days, Wind, Latitude); 3],
  physics: Physics,
  cell_km: Kilometers,
) {
  seasons = year.map(((days, wind, sun_latitude)) => {
    Season { days, winds: :everywhere(wind), sun_latitude }
  })

  expect_no_wetter(landscape, seasons, physics, cell_km, wraps: false)
}

test "hills never make a plain wetter in winds that turn and loop" (
  seed: u64,
  other_physics: Physics?,
  wraps: Bool,
) {
  var rng = random.new(seed)
  landscape = rolling_landscape(edit rng)
  seasons = List.filled_by(1 + rng.below(3), _ => gusty_season(landscape, edit rng))
  for wind_smoothing_km in [0.0, 300.0, 500.0, 1000.0] {
    physics = Physics { ..(other_physics else Physics {}), wind_smoothing_km }
    expect_no_wetter(landscape, seasons, physics, 200.0, wraps)
  }
}

// Each sea cell gives up at most some hundreds of units, so rounding decides where many of them go.
test "rounding adds no unit to a plain, even in a loop" (seed: u64) {
  var rng = random.new(seed)
  landscape = rolling_landscape(edit rng)
  seasons = List.filled_by(3, _ => gusty_season(landscape, edit rng))
  physics = Physics { evaporation_mm: 0.002, days_aloft: F64(1 + rng.below(100)) }
  expect_no_wetter(landscape, seasons, physics, 200.0, wraps: true)
}

// Generated values lean toward the ends of their ranges, where seas freeze or the first hill takes
// all the water. These have open seas and low hills, so that a single unit can show.
fn rolling_landscape(edit rng: random.Rng) -> Landscape {
  var features = [[Feature.plain; 4]; 4], latitudes = [Latitude(0.0); 4]
  highest = 10.pow(rng.below(4))
  for row in 0..4 {
    latitudes[row] = F64(rng.below(121) - 60)
    for edit feature in features[row] {
      feature = match rng.below(4) {
        0 => :water(rng.below(2), rng.below(2) * rng.below(1000))
        1 => :hill(1 + rng.below(highest))
        else => :plain
      }
    }
  }

  Landscape {
    columns: 1 + rng.below(4),
    rows: 2 + rng.below(3),
    level: rng.below(2000) - 500,
    features,
    latitudes,
  }
}

// The speeds and lengths are modest, since a fast loop of wind takes long to run dry.
fn gusty_season(landscape: Landscape, edit rng: random.Rng) -> Season {
  winds = Grid<Wind>.filled_by(landscape.columns, landscape.rows, _ => {
    Wind { east: F64(3 * rng.below(7) - 9), north: F64(3 * rng.below(7) - 9) }
  })

  Season { days: 1 + rng.below(365), winds: :by_cell(winds), sun_latitude: F64(rng.below(61) - 30) }
}
