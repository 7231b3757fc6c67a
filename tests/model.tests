// A slow model, which has no whole units and moves all the water at once. It reads the fields of
// the package's inputs, and shares none of its arithmetic.

import rainshadow { Climate, Conditions, Grid, Physics, Place, Season, Source, Wind, World }

pub data Scene { world: World<Int>, seasons: List<Season>, physics: Physics }

// Cells are numbered a row at a time.
fn Scene.cell_count(self) -> Int { @world.surface.cells.size }

// Returns the cell that's one step away, or none if that's off the map.
fn Scene.beside(self, cell: Int, right: Int, down: Int) -> Int? {
  (columns, rows) = (@world.surface.columns, @world.surface.rows)
  var x = cell % columns + right
  y = cell / columns + down
  if @world.wraps { x = (x + columns) % columns }
  if 0 <= x < columns and 0 <= y < rows { y * columns + x } else { none }
}

fn Scene.sea(self, cell: Int) -> Int? {
  match @world.surface.cells[cell] {
    :land(_) => none
    :sea(name) => name
    :lake(name, _) => name
  }
}

fn Scene.km_high(self, cell: Int) -> F64 {
  match @world.surface.cells[cell] {
    :land(meters) => F64(meters) / 1000.0
    :sea(_) => 0.0
    :lake(_, meters) => F64(meters) / 1000.0
  }
}

fn Scene.celsius(self, season: Season, cell: Int) -> F64 {
  angle = (@world.latitudes[cell / @world.surface.columns] - season.sun_latitude / 2.0).abs()
  sunlight = if angle > 90.0 { 0.0 } else { angle.to_radians().cos() }
  exact = @physics.pole_celsius + sunlight * (@physics.equator_celsius - @physics.pole_celsius)

  // Warmth is kept to four decimal places.
  (exact * 10_000.0).round() / 10_000.0 - 6.5 * @km_high(cell)
}

// Returns how many columns apart two places are, and how many rows.
fn Scene.apart(self, here: Place, there: Place) -> [Int; 2] {
  var columns = (here.column - there.column).abs()
  if @world.wraps { columns = min(columns, @world.surface.columns - columns) }
  [columns, (here.row - there.row).abs()]
}

pub fn Scene.is_near(self, here: Place, there: Place, smoothing_km: F64) -> Bool {
  here == there or @apart(here, there).all(cells => F64(cells) * @world.cell_km < smoothing_km)
}

// Returns each cell's felt height, in kilometers.
fn Scene.felt_km(self) -> List<F64> {
  var n = 1
  while F64(n) * @world.cell_km < @physics.height_smoothing_km { n += 1 }

  List.filled_by(@cell_count(), cell => {
    var total = 0.0, weights = 0.0
    for other in 0..@cell_count() {
      [columns, rows] = @apart(@world.surface.place(cell), @world.surface.place(other))
      if columns < n and rows < n {
        weight = F64((n - columns) * (n - rows))
        total += weight * @km_high(other)
        weights += weight
      }
    }

    total / weights
  })
}

// Returns the season with each cell's wind replaced by the mean of those that are near it.
fn Scene.smoothed(self, season: Season) -> Season {
  :by_cell(given) = season.winds else return season
  winds = Grid<Wind>.filled_by(given.columns, given.rows, here => {
    var east = 0.0, north = 0.0, count = 0.0
    for cell, other in given.cells {
      if @is_near(here, given.place(cell), @physics.wind_smoothing_km) {
        east += other.east
        north += other.north
        count += 1.0
      }
    }

    Wind { east: east / count, north: north / count }
  })

  Season { ..season, winds: :by_cell(winds) }
}

// Returns the speeds to the east and to the north.
fn wind(season: Season, cell: Int) -> (F64, F64) {
  match season.winds {
    :everywhere(steady) => (steady.east, steady.north)
    :by_cell(grid) => (grid.cells[cell].east, grid.cells[cell].north)
  }
}

// Each is a step to the right and a step down.
const steps = [(1, 0), (-1, 0), (0, -1), (0, 1)]

fn speed_along(season: Season, cell: Int, right: Int, down: Int) -> F64 {
  (east, north) = wind(season, cell)
  east * F64(right) - north * F64(down)
}

// Returns how fast air leaves a cell with each of the steps, which is negative where it enters.
fn Scene.speeds_out(self, season: Season, cell: Int) -> [F64; 4] {
  var speeds = [0.0; 4], spare = [0.0; 4]
  for way, (right, down) in steps {
    own = speed_along(season, cell, right, down)
    if @beside(cell, right, down) is some(next) {
      speeds[way] = 0.5 * own + 0.5 * speed_along(season, next, right, down)
    } else {
      speeds[way] = own
      spare[way] =
        0.5 * (own - speed_along(season, @beside(cell, -right, -down) else cell, right, down))
    }
  }

  // A wind that gains toward the map's edge goes on gaining, as far as keeps air from piling up.
  for way in 0..4 { speeds[way] += max(min(spare[way], -speeds.sum()), 0.0) }
  speeds
}

// Returns the cells that a step starts and ends at. One that would leave the map is taken a cell
// back.
fn Scene.ends(self, cell: Int, right: Int, down: Int) -> (Int, Int) {
  if @beside(cell, right, down) is some(next) {
    (cell, next)
  } else {
    (@beside(cell, -right, -down) else cell, cell)
  }
}

fn Scene.colder_latitude(self, celsius: [F64], start: Int, end: Int) -> F64 {
  celsius[start] - celsius[end] + 6.5 * (@km_high(start) - @km_high(end))
}

fn Scene.km_climbed(self, felt_km: [F64], cell: Int, right: Int, down: Int) -> F64 {
  // The last digits allow for the model's floats.
  is_sunken = @sea(cell) is not none or felt_km[cell] < @km_high(cell) - 1e-12
  if is_sunken and @beside(cell, right, down) is none { return 0.0 }

  (start, end) = @ends(cell, right, down)
  felt_km[end] - felt_km[start]
}

// Returns how many degrees air cools by on a step that the wind takes.
fn Scene.chill(
  self,
  season: Season,
  celsius: [F64],
  felt_km: [F64],
  cell: Int,
  next: Int,
  is_east_west: Bool,
) -> F64 {
  east = (wind(season, cell).0 + wind(season, next).0) / 2.0
  north = (wind(season, cell).1 + wind(season, next).1) / 2.0
  (right, down) = (if east < 0.0 { -1 } else { 1 }, if north < 0.0 { 1 } else { -1 })
  east_west_part = east.abs() / (east.abs() + north.abs())
  north_south_part = north.abs() / (east.abs() + north.abs())

  (start, end) = @ends(cell, 0, down)
  warming = north_south_part * max(-@colder_latitude(celsius, start, end), 0.0)
  east_west_chill = 6.5 * @km_climbed(felt_km, cell, right, 0) - warming
  north_south_chill = 6.5 * @km_climbed(felt_km, cell, 0, down) - warming

  // A step cools the air by no more than it would alone, nor than the whole heading does.
  along_heading = east_west_part * east_west_chill + north_south_part * north_south_chill
  lift = if is_east_west {
    min(east_west_chill, along_heading / east_west_part)
  } else {
    min(north_south_chill, along_heading / north_south_part)
  }

  max(@colder_latitude(celsius, cell, next), 0.0) + max(lift, 0.0)
}

// The lists have millimeters of water for each cell, and `rain` has one of those for each season.
data Model {
  moving: List<F64>,
  aloft: List<F64>,
  rain: List<List<F64>> = [],
  evaporated: F64 = 0.0,
  blown_off: F64 = 0.0,
}

fn follow(scene: Scene, felt_km: [F64], sea: Int) -> Model {
  no_water = List.filled(scene.cell_count(), 0.0)
  var model = Model { moving: no_water, aloft: no_water }
  for number, season in scene.seasons {
    celsius = List.filled_by(scene.cell_count(), cell => scene.celsius(season, cell))
    model.rain.push(no_water)
    model.moving = replace(edit model.aloft, no_water)
    for cell in 0..scene.cell_count() {
      if scene.sea(cell) == sea {
        mm = F64(season.days) * scene.physics.evaporation_mm * max(celsius[cell] + 10.0, 0.0) / 35.0
        model.moving[cell] += mm
        model.evaporated += mm
      }
    }

    while model.moving.any(mm => mm > 0.001) {
      for cell, mm in replace(edit model.moving, no_water) {
        if mm > 0.0 { model.spread(scene, number, celsius, felt_km, cell, mm) }
      }
    }
  }

  model
}

fn Model.spread(
  edit self,
  scene: Scene,
  number: Size,
  celsius: [F64],
  felt_km: [F64],
  cell: Int,
  mm: F64,
) {
  season = scene.seasons[number]
  speeds = scene.speeds_out(season, cell)
  leaving = speeds.sum(speed => max(speed, 0.0))
  entering = speeds.sum(speed => max(-speed, 0.0))

  // Each fate is weighed as the speed that would cross a cell in the time that it takes.
  one_day = 1000.0 * scene.world.cell_km / 86_400.0
  raining = one_day / scene.physics.days_aloft + max(entering - leaving, 0.0)
  staying = one_day / F64(season.days)
  per_speed = mm / (raining + staying + leaving)
  @rain[number][cell] += per_speed * raining
  @aloft[cell] += per_speed * staying

  for way, (right, down) in steps {
    sent = per_speed * max(speeds[way], 0.0)
    if scene.beside(cell, right, down) is some(next) {
      chill = if sent > 0.0 {
        scene.chill(season, celsius, felt_km, cell, next, is_east_west: down == 0)
      } else {
        0.0
      }

      kept = sent / (1.0 + chill / F64(scene.physics.halving_degrees))
      @rain[number][next] += sent - kept
      @moving[next] += kept
    } else {
      @blown_off += sent
    }
  }
}

// Expects all that the package says of a scene's water and warmth to match the model.
pub fn compare(given: Scene) {
  climate = Climate.new(given.world, given.seasons, given.physics)
  scene = Scene { ..given, seasons: given.seasons.map(season => given.smoothed(season)) }
  felt_km = scene.felt_km()

  // Where a mean is the cell's own height, the package may round it to just below that. It then
  // takes the ground beyond the map's edge as level, so the water has to go by the same side of
  // that tie.
  climbed_km = List.filled_by(scene.cell_count(), cell => {
    is_tie = (felt_km[cell] - scene.km_high(cell)).abs() < 0.000_000_002
    if is_tie {
      climate.felt_height(scene.world.surface.place(cell)) / 1000.0
    } else {
      felt_km[cell]
    }
  })

  var models = Map<Int, Model>()
  for cell in 0..scene.cell_count() {
    if scene.sea(cell) is some(sea) and not models.has(sea) {
      models[sea] = follow(scene, climbed_km, sea)
    }
  }

  evaporated = models.values().sum(model => model.evaporated)
  var rained = 0
  for cell in 0..scene.cell_count() {
    place = Place {
      column: cell % scene.world.surface.columns,
      row: cell / scene.world.surface.columns,
    }

    // The package rounds down by under two micrometers. The last digits allow for the model's
    // floats.
    expect -0.000_000_01 < 1000.0 * felt_km[cell] - climate.felt_height(place) < 0.000_002_01

    rained += climate.rain(place)
    compare_conditions(scene, cell, climate, place)
    expect climate.driest_month_mm(place) == driest_month_mm(scene.seasons, climate, place)
    for season in 0..scene.seasons.size {
      sources = climate.seas_watering(place, season)
      expect sources.sum(source => source.rain) == climate.rain(place, season)
      expect climate.rain_mm(place, season) == F64(climate.rain(place, season)) / 1000.0
      for sea, model in models {
        expect is_close(sent_by(sea, sources), model.rain[season][cell], evaporated)
      }
    }

    for sea, _ in models {
      by_season = List.filled_by(scene.seasons.size, season => {
        sent_by(sea, climate.seas_watering(place, season))
      })

      expect sent_by(sea, climate.seas_watering(place)) == by_season.sum()
    }
  }

  budget = climate.budget()
  expect budget.evaporated == rained + budget.aloft + budget.blown_off
  expect is_close(budget.evaporated, evaporated, evaporated)
  expect is_close(budget.aloft, models.values().sum(model => model.aloft.sum()), evaporated)
  expect is_close(budget.blown_off, models.values().sum(model => model.blown_off), evaporated)
}

fn compare_conditions(scene: Scene, cell: Int, climate: Climate<Int>, place: Place) {
  mean = scene.seasons.sum(season => F64(season.days) * scene.celsius(season, cell))
    / scene.seasons.sum(season => F64(season.days))

  // The package rounds the mean down, to four places. The last digits allow for the model's floats.
  expect -0.000_000_1 < mean - climate.celsius(place) < 0.000_100_1
  expect climate.conditions(place) == Conditions {
    on: if scene.sea(cell) is none { :land } else { :water },
    celsius: try climate.celsius(place).floor().to_int(),
    rain_mm: try climate.rain_mm(place).floor().to_int(),
  }
}

// This starts from the package's whole units, so it has to agree exactly.
pub fn driest_month_mm(seasons: [Season], climate: Climate<Int>, place: Place) -> Int {
  months = List.filled_by(seasons.size, season => {
    Int(i128(climate.rain(place, season)) * 30 / seasons[season].days / 1000)
  })

  months.sorted()[0]
}

fn sent_by(sea: Int, sources: [Source<Int>]) -> Int {
  sources.first_where(source => source.sea == sea)?.rain else 0
}

// A millimeter allows for rounding to whole units. A share is also rounded, by up to half a part in
// 2^30, and water may pass a hundred of them. That's the larger limit past 20 km of evaporation.
fn is_close(units: Int, mm: F64, evaporated_mm: F64) -> Bool {
  (F64(units) / 1000.0 - mm).abs() < max(1.0, evaporated_mm / 20_000_000.0)
}
