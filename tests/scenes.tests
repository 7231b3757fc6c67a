// The maps and years on which the package is compared with the slow model.

import rainshadow { Grid, Physics, Season, Surface, Wind, World }
import ./model { Scene }

// Rounding to whole units misplaces some tens of them in a loop, however much water there is. So
// the seas give up a hundred times the usual, which makes a wrong rate stand out from that.
const evaporation_mm = 600.0

// The model reads its rates from a Physics, so it can't tell whether the defaults are right.
expect Physics {} == Physics {
  equator_celsius: 27.0,
  pole_celsius: -22.0,
  evaporation_mm: 6.0,
  days_aloft: 4.0,
  halving_degrees: 15,
}

type Side = Int where 1 <= it <= 4
type SeaName = Int where 0 <= it <= 1
type Hundreds = Int where -4 <= it <= 50
type Breeze = Int where -12 <= it <= 12
type Tens = Int where -9 <= it <= 9
type Months = Int where 1 <= it <= 12

data CellSketch { sea: SeaName?, height: Hundreds, winds: [(Breeze, Breeze); 2] }
data SeasonSketch { months: Months, sun: Tens }

data Sketch {
  columns: Side,
  rows: Side,
  cells: [[CellSketch; 4]; 4],
  latitudes: [Tens; 4],
  seasons: [SeasonSketch; 2],
  wraps: Bool,
}

fn Sketch.world(self) -> World<Int> {
  surface = Grid<Surface<Int>>.filled_by(@columns, @rows, place => {
    cell = @cells[place.row][place.column]
    if cell.sea is some(sea) { :lake(sea, 100 * cell.height) } else { :land(100 * cell.height) }
  })

  latitudes = List<rainshadow.Latitude>.filled_by(@rows, row => F64(10 * @latitudes[row]))
  World { surface, latitudes, cell_km: 200.0, wraps: @wraps }
}

fn Sketch.season(self, number: Size) -> Season {
  winds = Grid<Wind>.filled_by(@columns, @rows, place => {
    (east, north) = @cells[place.row][place.column].winds[number]
    Wind { east: F64(east), north: F64(north) }
  })

  season = @seasons[number]
  Season { days: 30 * season.months, winds: :by_cell(winds), sun_latitude: F64(10 * season.sun) }
}

fn compare(sketch: Sketch) {
  seasons: List<Season> = [sketch.season(0), sketch.season(1)]
  model.compare(Scene { world: sketch.world(), seasons, physics: Physics { evaporation_mm } })
}

test "each sea's rain and the budget match the model's" (sketch: Sketch) { compare(sketch) }

// Rounding misplaces about 50 units here, as the last of the water goes around.
test "a leaky loop around the world matches the model" {
  winds: [[(Breeze, Breeze); 4]; 4] = [
    [(0, 1), (0, 5), (0, 0), (0, 4)],
    [(-8, 1), (-9, 1), (-9, 0), (-8, 1)],
    [(0, -1), (-1, 0), (-1, 0), (0, 1)],
    [(-2, 0), (0, 0), (0, 0), (2, 2)],
  ]

  var cells = [[CellSketch { sea: none, height: 0, winds: [(0, 0); 2] }; 4]; 4]
  for y, row in winds {
    for x, wind in row { cells[y][x].winds[1] = wind }
  }

  cells[2][2].sea = 1
  cells[2][2].winds[0] = (0, -1)
  cells[3][3].sea = 0

  seasons = [SeasonSketch { months: 1, sun: 0 }; 2]
  compare(Sketch { columns: 4, rows: 4, cells, latitudes: [0; 4], seasons, wraps: true })
}
