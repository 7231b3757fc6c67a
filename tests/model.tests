// Compares the package with a slow model, which has no whole units and moves all the water at once.
// It shares none of the package's arithmetic, and has the default physics written into it.

import rainshadow { Climate, Grid, Physics, Place, Season, Surface, Wind, World }

// Rounding to whole units misplaces some tens of them in a loop, however much water there is. So
// the seas give up a hundred times the usual, which makes a wrong rate stand out from that.
const evaporation_mm = 600.0
const tolerance_mm = 1.0

type Side = Int where 1 <= it <= 4
type SeaName = Int where 0 <= it <= 1
type Hundreds = Int where -4 <= it <= 50
type Breeze = Int where -12 <= it <= 12
type Tens = Int where -9 <= it <= 9
type Months = Int where 1 <= it <= 12

data CellSketch { sea: SeaName?, height: Hundreds, winds: [(Breeze, Breeze); 2] }
data SeasonSketch { months: Months, sun: Tens }

data Sketch {
  columns: Side,
  rows: Side,
  cells: [[CellSketch; 4]; 4],
  latitudes: [Tens; 4],
  seasons: [SeasonSketch; 2],
  wraps: Bool,
}

fn Sketch.world(self) -> World<Int> {
  surface = Grid<Surface<Int>>.filled_by(@columns, @rows, place => {
    cell = @cells[place.row][place.column]
    if cell.sea is some(sea) { :lake(sea, 100 * cell.height) } else { :land(100 * cell.height) }
  })

  latitudes = List<rainshadow.Latitude>.filled_by(@rows, row => F64(10 * @latitudes[row]))
  World { surface, latitudes, cell_km: 200.0, wraps: @wraps }
}

fn Sketch.season(self, number: Size) -> Season {
  winds = Grid<Wind>.filled_by(@columns, @rows, place => {
    (east, north) = @wind(number, place.column, place.row)
    Wind { east, north }
  })

  season = @seasons[number]
  Season { days: 30 * season.months, winds: :by_cell(winds), sun_latitude: F64(10 * season.sun) }
}

fn Sketch.wrapped(self, x: Int) -> Int {
  if @wraps { (x + @columns) % @columns } else { x }
}

fn Sketch.wind(self, season: Size, x: Int, y: Int) -> (F64, F64) {
  (east, north) = @cells[y.clamp(0, @rows - 1)][@wrapped(x).clamp(0, @columns - 1)].winds[season]
  (F64(east), F64(north))
}

fn Sketch.celsius(self, season: Size, x: Int, y: Int) -> F64 {
  angle = min((10 * @latitudes[y] - 5 * @seasons[season].sun).abs(), 90)
  exact = 49.0 * F64(angle).to_radians().cos() - 22.0 - 0.65 * F64(@cells[y][x].height)
  (exact * 10_000.0).round() / 10_000.0  // Warmth is kept to four decimal places.
}

// Millimeters of water, by row and then column.
type Depths = [[F64; 4]; 4]

const no_water: Depths = [[0.0; 4]; 4]

data Model {
  moving: Depths = no_water,
  aloft: Depths = no_water,
  rain: [Depths; 2] = [no_water; 2],
  evaporated: F64 = 0.0,
  blown_off: F64 = 0.0,
}

fn follow(sketch: Sketch, sea: Int) -> Model {
  var model = Model {}
  for season in 0..2 {
    model.moving = replace(edit model.aloft, no_water)
    model.evaporate(sketch, season, sea)
    while model.moving.any(row => row.any(mm => mm > 0.001)) {
      for y, row in replace(edit model.moving, no_water) {
        for x, mm in row {
          if mm > 0.0 { model.spread(sketch, season, x, y, mm) }
        }
      }
    }
  }

  model
}

fn Model.evaporate(edit self, sketch: Sketch, season: Size, sea: Int) {
  days = F64(30 * sketch.seasons[season].months)
  for y in 0..sketch.rows {
    for x in 0..sketch.columns {
      if sketch.cells[y][x].sea is some(name) and name == sea {
        mm = days * evaporation_mm * max(sketch.celsius(season, x, y) + 10.0, 0.0) / 35.0
        @moving[y][x] += mm
        @evaporated += mm
      }
    }
  }
}

fn Model.spread(edit self, sketch: Sketch, season: Size, x: Int, y: Int, mm: F64) {
  (east, north) = sketch.wind(season, x, y)
  leaving = east.abs() + north.abs()
  entering = max(sketch.wind(season, x - 1, y).0, 0.0)
    - min(sketch.wind(season, x + 1, y).0, 0.0)
    + max(sketch.wind(season, x, y + 1).1, 0.0)
    - min(sketch.wind(season, x, y - 1).1, 0.0)

  // Each fate is weighed as the speed that would cross a cell in the time that it takes.
  one_day = 200_000.0 / 86_400.0
  raining = one_day / 4.0 + max(entering - leaving, 0.0)
  staying = one_day / F64(30 * sketch.seasons[season].months)
  per_speed = mm / (raining + staying + leaving)
  @rain[season][y][x] += per_speed * raining
  @aloft[y][x] += per_speed * staying

  beside = sketch.wrapped(if east > 0.0 { x + 1 } else { x - 1 })
  for (to_x, to_y, speed) in [
    (beside, y, east),
    (x, if north > 0.0 { y - 1 } else { y + 1 }, north),
  ] {
    sent = per_speed * speed.abs()
    if 0 <= to_x < sketch.columns and 0 <= to_y < sketch.rows {
      // What the air gains by going downhill doesn't count.
      descent = max(sketch.cells[y][x].height - sketch.cells[to_y][to_x].height, 0)
      cooling = sketch.celsius(season, x, y) - sketch.celsius(season, to_x, to_y)
      chill = max(cooling + 0.65 * F64(descent), 0.0)
      kept = sent / (1.0 + chill / 15.0)
      @rain[season][to_y][to_x] += sent - kept
      @moving[to_y][to_x] += kept
    } else {
      @blown_off += sent
    }
  }
}

fn is_close(units: Int, mm: F64) -> Bool { (F64(units) / 1000.0 - mm).abs() < tolerance_mm }

test "each sea's rain and the budget match the model's" (sketch: Sketch) { compare(sketch) }

// Rounding misplaces about 50 units here, as the last of the water goes around.
test "a leaky loop around the world matches the model" {
  winds: [[(Breeze, Breeze); 4]; 4] = [
    [(0, 1), (0, 5), (0, 0), (0, 4)],
    [(-8, 1), (-9, 1), (-9, 0), (-8, 1)],
    [(0, -1), (-1, 0), (-1, 0), (0, 1)],
    [(-2, 0), (0, 0), (0, 0), (2, 2)],
  ]

  var cells = [[CellSketch { sea: none, height: 0, winds: [(0, 0); 2] }; 4]; 4]
  for y, row in winds {
    for x, wind in row { cells[y][x].winds[1] = wind }
  }

  cells[2][2].sea = 1
  cells[2][2].winds[0] = (0, -1)
  cells[3][3].sea = 0

  seasons = [SeasonSketch { months: 1, sun: 0 }; 2]
  compare(Sketch { columns: 4, rows: 4, cells, latitudes: [0; 4], seasons, wraps: true })
}

fn compare(sketch: Sketch) {
  climate =
    Climate.new(sketch.world(), [sketch.season(0), sketch.season(1)], Physics { evaporation_mm })
  models = [follow(sketch, 0), follow(sketch, 1)]

  var rained = 0
  for place in Grid<Place>.filled_by(sketch.columns, sketch.rows, place => place).cells {
    rained += climate.rain(place)
    for season in 0..2 {
      sources = climate.seas_watering(place, season)
      expect sources.sum(source => source.rain) == climate.rain(place, season)
      for sea, model in models {
        units = sources.first_where(source => source.sea == sea)?.rain else 0
        expect is_close(units, model.rain[season][place.row][place.column])
      }
    }
  }

  budget = climate.budget()
  expect budget.evaporated == rained + budget.aloft + budget.blown_off
  expect is_close(budget.evaporated, models[0].evaporated + models[1].evaporated)
  expect is_close(budget.blown_off, models[0].blown_off + models[1].blown_off)
}
