// The maps and years on which the package is compared with the slow model.

import rainshadow { Days, Grid, Kilometers, Latitude, Physics, Season, Surface, Wind, World }
import random
import ./model { Scene }

// Rounding to whole units misplaces some tens of them in a loop, however much water there is. So
// the seas give up a hundred times the usual, which makes a wrong rate stand out from that.
const evaporation_mm = 600.0

// The model reads its rates from a Physics, so it can't tell whether the defaults are right.
expect Physics {} == Physics {
  equator_celsius: 27.0,
  pole_celsius: -22.0,
  evaporation_mm: 6.0,
  days_aloft: 4.0,
  halving_degrees: 15,
  wind_smoothing_km: 200.0,
  height_smoothing_km: 50.0,
}

type Side = Int where 1 <= it <= 4
type SeaName = Int where 0 <= it <= 1
type Hundreds = Int where -4 <= it <= 50
type Breeze = Int where -12 <= it <= 12
type Tens = Int where -9 <= it <= 9
type Months = Int where 1 <= it <= 12

data CellSketch { sea: SeaName?, height: Hundreds, winds: [(Breeze, Breeze); 2] }
data SeasonSketch { months: Months, sun: Tens }

data Sketch {
  columns: Side,
  rows: Side,
  cells: [[CellSketch; 4]; 4],
  latitudes: [Tens; 4],
  seasons: [SeasonSketch; 2],
  wraps: Bool,
}

fn Sketch.world(self) -> World<Int> {
  surface = Grid<Surface<Int>>.filled_by(@columns, @rows, place => {
    cell = @cells[place.row][place.column]
    if cell.sea is some(sea) { :lake(sea, 100 * cell.height) } else { :land(100 * cell.height) }
  })

  latitudes = List<rainshadow.Latitude>.filled_by(@rows, row => F64(10 * @latitudes[row]))
  World { surface, latitudes, cell_km: 200.0, wraps: @wraps }
}

fn Sketch.season(self, number: Size) -> Season {
  winds = Grid<Wind>.filled_by(@columns, @rows, place => {
    (east, north) = @cells[place.row][place.column].winds[number]
    Wind { east: F64(east), north: F64(north) }
  })

  season = @seasons[number]
  Season { days: 30 * season.months, winds: :by_cell(winds), sun_latitude: F64(10 * season.sun) }
}

fn compare(sketch: Sketch) {
  seasons: List<Season> = [sketch.season(0), sketch.season(1)]
  model.compare(Scene { world: sketch.world(), seasons, physics: Physics { evaporation_mm } })
}

test "each sea's rain and the budget match the model's" (sketch: Sketch) { compare(sketch) }

// Rounding misplaces about 50 units here, as the last of the water goes around.
test "a leaky loop around the world matches the model" {
  winds: [[(Breeze, Breeze); 4]; 4] = [
    [(0, 1), (0, 5), (0, 0), (0, 4)],
    [(-8, 1), (-9, 1), (-9, 0), (-8, 1)],
    [(0, -1), (-1, 0), (-1, 0), (0, 1)],
    [(-2, 0), (0, 0), (0, 0), (2, 2)],
  ]

  var cells = [[CellSketch { sea: none, height: 0, winds: [(0, 0); 2] }; 4]; 4]
  for y, row in winds {
    for x, wind in row { cells[y][x].winds[1] = wind }
  }

  cells[2][2].sea = 1
  cells[2][2].winds[0] = (0, -1)
  cells[3][3].sea = 0

  seasons = [SeasonSketch { months: 1, sun: 0 }; 2]
  compare(Sketch { columns: 4, rows: 4, cells, latitudes: [0; 4], seasons, wraps: true })
}

// Seas, lakes and land, with up to four names of water, in no particular order.
fn random_world(columns: Int, rows: Int, cell_km: Kilometers, edit rng: random.Rng) -> World<Int> {
  highest = 5 * 10.pow(rng.below(4))
  surface = Grid<Surface<Int>>.filled_by(columns, rows, _ => {
    (name, height) = (7 * rng.below(4), rng.between(-highest / 10, highest))
    match rng.below(6) {
      0 => :sea(name)
      1 => :lake(name, height)
      else => :land(height)
    }
  })

  (north, south) = (180.0 * rng.float() - 90.0, 180.0 * rng.float() - 90.0)
  latitudes = rainshadow.latitudes_between(north, south, rows)
  World { surface, latitudes, cell_km, wraps: rng.chance(0.5) }
}

// Rounding misplaces more in a loop the more cells the water crosses before it falls, so this wind
// takes it across some tens of them, however wide they are.
fn random_season(world: World<Int>, physics: Physics, edit rng: random.Rng) -> Season {
  fastest = min(20.0 * world.cell_km / 86.4 / physics.days_aloft, 100.0)
  steady = random_wind(fastest, edit rng)
  gusts = Grid<Wind>.filled_by(world.surface.columns, world.surface.rows, _ => {
    if rng.chance(0.5) { steady } else { random_wind(fastest, edit rng) }
  })

  Season {
    days: 1 + rng.below(10.pow(rng.below(4))),
    winds: if rng.chance(0.3) { :everywhere(steady) } else { :by_cell(gusts) },
    sun_latitude: 120.0 * rng.float() - 60.0,
  }
}

fn random_wind(fastest: F64, edit rng: random.Rng) -> Wind {
  speeds = List.filled_by(2, _ => if rng.chance(0.2) { 0.0 } else { 2.0 * rng.float() - 1.0 })
  Wind { east: fastest * speeds[0], north: fastest * speeds[1] }
}

fn random_scene(columns: Int, rows: Int, edit rng: random.Rng) -> Scene {
  physics = Physics {
    equator_celsius: 60.0 * rng.float(),
    pole_celsius: 80.0 * rng.float() - 50.0,
    evaporation_mm: 100.0 + 900.0 * rng.float(),
    days_aloft: F64(10.0).pow(3.0 * rng.float() - 1.0),
    halving_degrees: 1 + rng.below(10.pow(1 + rng.below(3))),
  }

  world = random_world(columns, rows, F64(10.0).pow(6.0 * rng.float() - 2.0), edit rng)
  seasons = List.filled_by(1 + rng.below(5), _ => random_season(world, physics, edit rng))
  Scene { world, seasons, physics }
}

// Compares a scene with its winds and heights as they're given, and then each smoothed over up to 8
// cells each way. Half of those settings end exactly on a cell's center.
fn compare_rough_and_smooth(take scene: Scene, edit rng: random.Rng) {
  for (for_winds, for_heights) in [(0, 0), (2 + rng.below(15), rng.below(17))] {
    scene.physics.wind_smoothing_km = F64(for_winds) / 2.0 * scene.world.cell_km
    scene.physics.height_smoothing_km = min(F64(for_heights) / 2.0 * scene.world.cell_km, 1000.0)
    model.compare(scene)
  }
}

test "seas and lakes match the model at other rates, scales and numbers of seasons" (seed: u64) {
  var rng = random.new(seed)
  scene = random_scene(1 + rng.below(7), 1 + rng.below(7), edit rng)
  compare_rough_and_smooth(scene, edit rng)
}

test "an edge cell whose felt height is rounded to just below its own matches the model" {
  var rng = random.new(4666)
  scene = random_scene(1 + rng.below(7), 1 + rng.below(7), edit rng)
  compare_rough_and_smooth(scene, edit rng)
}

// A sea's rain is stored in blocks of 128 cells, and these maps take several.
test "large, wide and tall maps match the model" {
  (columns, rows) = each((23, 17), (150, 2), (2, 150))
  var rng = random.new(each(1, 2))
  scene = random_scene(columns, rows, edit rng)
  compare_rough_and_smooth(scene, edit rng)
}

// Generated values lean toward the ends of their ranges. There's no loop, which could take hours.
test "steady winds match the model at any settings" (
  seed: u64,
  cell_km: Kilometers,
  year: [(Days, Wind, Latitude); 3],
  physics: Physics,
) {
  var rng = random.new(seed)
  world = World { ..random_world(5, 4, cell_km, edit rng), wraps: false }
  seasons = year.map(((days, wind, sun_latitude)) => {
    Season { days, winds: :everywhere(wind), sun_latitude }
  })

  model.compare(Scene { world, seasons, physics })
}

// The rounding of shares moves a millimeter here, of the five billion that evaporate.
test "centuries of steaming seas match the model" {
  var rng = random.new(0)
  model.compare(Scene {
    world: World { ..random_world(5, 4, 250_000.0, edit rng), wraps: false },
    seasons: [
      Season { days: 1, winds: :everywhere(Wind {}) },
      Season {
        days: 97_403,
        winds: :everywhere(Wind { east: 1000.0, north: 500.0 }),
        sun_latitude: -30.0,
      },
      Season {
        days: 103_898,
        winds: :everywhere(Wind { east: 1000.0, north: 1000.0 }),
        sun_latitude: -7.0,
      },
    ],
    physics: Physics {
      equator_celsius: 172.0,
      pole_celsius: 0.0,
      evaporation_mm: 850.0,
      days_aloft: 1.0,
      halving_degrees: 1,
    },
  })
}
