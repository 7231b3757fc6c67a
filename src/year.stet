// Follows each sea's water through the seasons, and keeps the books.

import ./physics { Physics }
import ./rainfall { Rainfall }
import ./routes { Route }
import ./schedule { Schedule }
import ./share { Units }
import ./transport { carry, dry }
import ./world { Season, World }

// What one season does at each cell. `evaporation` is what the cell gives up if it's water.
pub data Weather { routes: List<Route>, schedule: Schedule, evaporation: List<Units> }

pub fn Weather.of<Sea: Owned>(world: World<Sea>, season: Season, physics: Physics) -> Weather {
  warmths = routes.warmths(world, season, physics)
  planned = routes.plan(world, season, physics)
  Weather {
    schedule: Schedule.of(world.surface, season.winds, planned),
    routes: planned,
    evaporation: warmths.map(warmth => physics.evaporation(warmth, season.days)),
  }
}

// Where a year's water went. `aloft` is what's still in the air when the last season ends.
pub data Budget { evaporated: Units, rained: Units, aloft: Units, blown_off: Units }

// More units evaporate in the year than an Int can count.
pub data TooMuchWater {}

pub TooMuchWater is Shown {
  fn text(self) -> Text { "the seas give up more water in a year than can be counted" }
}

pub type Year { pub readonly seasons: List<Rainfall>, pub readonly budget: Budget }
  claim @budget.evaporated == @budget.rained + @budget.aloft + @budget.blown_off
  claim @budget.rained == @seasons.sum(season => season.by_cell.sum())

// Each sea is given as a list of its cells.
pub fn Year.new(cell_count: Size, weathers: [Weather], seas: [List<Size>]) -> Year
    fails TooMuchWater {
  var year = Year {
    seasons: weathers.map(_ => Rainfall.new(cell_count)),
    budget: Budget { evaporated: 0, rained: 0, aloft: 0, blown_off: 0 },
  }

  for sea in seas { year.follow_sea(cell_count, weathers, sea) }
  year
}

fn Year.follow_sea(edit self, cell_count: Size, weathers: [Weather], sea: [Size]) {
  // What's aloft at the end of one season travels on in the next.
  var air = dry(cell_count)
  for number, weather in weathers {
    picked_up = evaporated_by(sea, weather)
    @budget.evaporated = @budget.evaporated.checked_add(picked_up) else fail TooMuchWater {}
    @budget.aloft -= air.sum()
    pick_up(edit air, sea, weather)

    outcome = carry(weather.routes, weather.schedule, air)
    @seasons[number].add_sea(outcome.rain)
    @budget.rained += outcome.rain.sum()
    @budget.aloft += outcome.aloft.sum()
    @budget.blown_off += outcome.blown_off
    air = outcome.aloft
  }
}

fn evaporated_by(sea: [Size], weather: Weather) -> Units {
  claim if succeeds {
    result == sea.sum(cell => weather.evaporation.get(cell) else 0)
  }

  var total: Units = 0
  for cell in sea {
    total = total.checked_add(weather.evaporation[cell]) else fail TooMuchWater {}
  }

  total
}

fn pick_up(edit air: [Units], sea: [Size], weather: Weather) {
  claim air.sum() == (old air).sum() + sea.sum(cell => weather.evaporation.get(cell) else 0)

  for cell in sea { air[cell] += weather.evaporation[cell] }
}
