// Follows each sea's water through the seasons, and keeps the books.

import ./flow { Flow, plus }
import ./grid { Grid }
import ./physics { Physics, evaporation_at }
import ./rainfall { Rainfall }
import ./routes { Route }
import ./schedule { Schedule }
import ./share { Units }
import ./transport { carry, dry }
import ./wind_smoothing { prevailing }
import ./world { FeltHeight, Season, World }

// What one season does at each cell. `evaporation` is what the cell gives up if it's water.
pub data Weather { routes: List<Route>, schedule: Schedule, evaporation: List<Units> }

pub fn Weather.of<Sea: Owned>(
  world: World<Sea>,
  felt: Grid<FeltHeight>,
  season: Season,
  physics: Physics,
) -> Weather {
  claim if prevailing(
    season.winds, world.cell_km, world.wraps, physics.wind_smoothing_km,
  ) returns winds
      and routes.plan(world, felt, Season { ..season, winds }, physics) returns planned {
    result.routes == planned
  }

  winds = prevailing(season.winds, world.cell_km, world.wraps, physics.wind_smoothing_km)
  warmths = routes.warmths(world, season, physics)
  planned = routes.plan(world, felt, Season { ..season, winds }, physics)
  Weather {
    schedule: Schedule.of(world.surface, planned),
    routes: planned,
    evaporation: warmths.map(warmth => evaporation_at(physics, warmth, season.days)),
  }
}

pub fn weathers_of<Sea: Owned>(
  world: World<Sea>,
  felt: Grid<FeltHeight>,
  seasons: [Season],
  physics: Physics,
) -> List<Weather> {
  claim result.size == seasons.size
  claim every number, season in seasons {
    if Weather.of(world, felt, season, physics) returns weather { result[number] == weather }
  }

  seasons.map(season => Weather.of(world, felt, season, physics))
}

// Where the water from these cells of sea is when the first `count` seasons are over. Its `rain` is
// that of the last of them.
pub spec fn flow_from(sea: [Int], cell_count: Size, weathers: [Weather], count: Int) -> Flow {
  weather = weathers.get(count - 1) else return Flow.of(range_list(0, cell_count).map(_ => 0))
  air = moistened(flow_from(sea, cell_count, weathers, count - 1).aloft, sea, weather.evaporation)
  Flow.of(air).carried(weather.schedule, weather.schedule.group_ends.size, weather.routes)
}

pub spec fn moistened(air: [Int], sea: [Int], evaporation: [Units]) -> [Int] {
  cell = sea.last() else return air
  plus(moistened(air, sea[..sea.size - 1], evaporation), cell, evaporation.get(cell) else 0)
}

// What these cells of sea give up in the whole year.
pub spec fn given_up_by(sea: [Int], weathers: [Weather]) -> Int {
  weathers.sum(weather => sea.sum(cell => weather.evaporation.get(cell) else 0))
}

// How much of that is still in the air when the year ends.
pub spec fn left_aloft_by(sea: [Int], cell_count: Size, weathers: [Weather]) -> Int {
  flow_from(sea, cell_count, weathers, weathers.size).aloft.sum()
}

// Where a year's water went. `aloft` is what's still in the air when the last season ends.
pub data Budget { evaporated: Units, rained: Units, aloft: Units, blown_off: Units }

// More units evaporate in the year than an Int can count.
pub data TooMuchWater {}

pub TooMuchWater is Shown {
  fn text(self) -> Text { "the seas give up more water in a year than can be counted" }
}

pub type Year { pub readonly seasons: List<Rainfall>, pub readonly budget: Budget }
  claim @budget.evaporated == @budget.rained + @budget.aloft + @budget.blown_off
  claim @budget.rained == @seasons.sum(season => season.by_cell.sum())

// There's a record for each season and each cell, of so many seas.
pub spec fn Year.has_shape(self, seasons: Int, cell_count: Int, seas: Int) -> Bool {
  @seasons.size == seasons and every rainfall in @seasons {
    rainfall.by_cell.size == cell_count and rainfall.sea_count() == seas
  }
}

// The rain that's on record for the sea of this number is just what evaporated from these cells.
pub spec fn Year.credits(self, number: Int, sea: [Int], weathers: [Weather]) -> Bool {
  every season, rainfall in @seasons {
    rainfall.has_record(number, flow_from(sea, rainfall.by_cell.size, weathers, season + 1).rain)
  }
}

// The rain of one season, or with none, of them all.
pub fn Year.rainfalls(self, season: Size?) -> [Rainfall] {
  if season is some(number) { @seasons[number..number + 1] } else { @seasons }
}

// What the sea of this number sent to a cell, in one season or in the whole year.
pub spec fn Year.sent(self, sea: Int, cell: Size, season: Size?) -> Int {
  number = season else return @seasons.sum(rainfall => rainfall.sent(sea, cell))
  if number < @seasons.size { @seasons[number].sent(sea, cell) } else { 0 }
}

// Each sea is given as a list of its cells.
pub fn Year.new(cell_count: Size, weathers: [Weather], seas: [List<Size>]) -> Year
    fails TooMuchWater {
  claim if succeeds { result.has_shape(weathers.size, cell_count, seas.size) }
  claim if succeeds {
    every number, sea in seas { result.credits(number, sea, weathers) }
  }

  claim fails == (seas.sum(sea => given_up_by(sea, weathers)) > Int.max_value())
  claim if succeeds {
    result.budget.evaporated == seas.sum(sea => given_up_by(sea, weathers))
      and result.budget.aloft == seas.sum(sea => left_aloft_by(sea, cell_count, weathers))
  }

  var year = Year {
    seasons: weathers.map(_ => Rainfall.new(cell_count)),
    budget: Budget { evaporated: 0, rained: 0, aloft: 0, blown_off: 0 },
  }

  for number, sea in seas {
    invariant year.has_shape(weathers.size, cell_count, number)
    invariant every done in 0..number { year.credits(done, seas[done], weathers) }
    invariant year.budget.evaporated == seas[..number].sum(done => given_up_by(done, weathers))
    invariant year.budget.aloft
      == seas[..number].sum(done => left_aloft_by(done, cell_count, weathers))

    year.follow_sea(cell_count, weathers, number, sea)
  }

  year
}

fn Year.follow_sea(
  edit self,
  cell_count: Size,
  weathers: [Weather],
  sea_number: Size,
  sea: [Size],
) {
  proved require @has_shape(weathers.size, cell_count, sea_number)
  claim if succeeds {
    @has_shape(weathers.size, cell_count, sea_number + 1) and @credits(sea_number, sea, weathers)
  }

  claim if succeeds {
    every season, rainfall in @seasons { rainfall.extends((old @seasons)[season]) }
  }

  claim fails == (old @budget.evaporated + given_up_by(sea, weathers) > Int.max_value())
  claim if succeeds {
    @budget.evaporated == old @budget.evaporated + given_up_by(sea, weathers)
      and @budget.aloft == old @budget.aloft + left_aloft_by(sea, cell_count, weathers)
  }

  // What's aloft at the end of one season travels on in the next.
  var air = dry(cell_count)
  for number, weather in weathers {
    invariant air == flow_from(sea, cell_count, weathers, number).aloft
    invariant @budget.evaporated == old @budget.evaporated + given_up_by(sea, weathers[..number])
    invariant @budget.aloft == old @budget.aloft + air.sum()

    picked_up = evaporated_by(sea, weather)
    @budget.evaporated = @budget.evaporated.checked_add(picked_up) else fail TooMuchWater {}
    @budget.aloft -= air.sum()
    pick_up(edit air, sea, weather)

    outcome = carry(weather.routes, weather.schedule, air)
    @seasons[number].add_sea(outcome.rain)
    @budget.rained += outcome.rain.sum()
    @budget.aloft += outcome.aloft.sum()
    @budget.blown_off += outcome.blown_off
    air = outcome.aloft
  }
}

fn evaporated_by(sea: [Size], weather: Weather) -> Units {
  spec exact = sea.sum(cell => weather.evaporation.get(cell) else 0)

  claim if exact > Int.max_value() { fails } else { succeeds and result == exact }

  var total: Units = 0
  for cell in sea {
    total = total.checked_add(weather.evaporation[cell]) else fail TooMuchWater {}
  }

  total
}

fn pick_up(edit air: [Units], sea: [Size], weather: Weather) {
  claim air.sum() == (old air).sum() + sea.sum(cell => weather.evaporation.get(cell) else 0)
  claim air == moistened(old air, sea, weather.evaporation)

  for cell in sea { air[cell] += weather.evaporation[cell] }
}
