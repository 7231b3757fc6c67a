import random
import ./fates { Fates }
import ./grid { Grid }
import ./height_smoothing { felt_heights }
import ./share { whole }
import ./sides { BySide }
import ./world { Latitude, Wind }

// On a map of one cell, half the water falls, a quarter stays and a quarter leaves.
fn showery(evaporation: Units) -> Weather {
  half: u32 = whole / 2
  fates = Fates { rained: half, aloft: half, east_west: 0, east: 0, north: 0 }
  route = Route { fates, hops: BySide<routes.Hop>.of(_ => :off_map) }
  schedule = Schedule { cells: [0], group_ends: [1] }
  Weather { routes: [route], schedule, evaporation: [evaporation] }
}

test "water that's left aloft falls in the next season" {
  year = Year.new(1, [showery(1600), showery(0)], [[0]])
  expect year.seasons.map(season => season.by_cell[0]) == [800, 200]
  expect year.budget == Budget { evaporated: 1600, rained: 1000, aloft: 100, blown_off: 500 }
}

test "a world with no sea is dry" {
  year = Year.new(1, [showery(1600)], [])
  expect year.budget == Budget { evaporated: 0, rained: 0, aloft: 0, blown_off: 0 }
}

test "a year is refused only when its water can't be counted" {
  most = Int.max_value()
  expect Year.new(1, [showery(most - 1), showery(1)], [[0]]).budget.evaporated == most
  expect Year.new(1, [showery(most), showery(1)], [[0]]) fails TooMuchWater {}
}

// The amounts would hardly show a loop that's swept by the given winds, but it would be slow.
test "the schedule goes by the prevailing winds, as the routes do" (seed: u64) {
  var rng = random.new(seed)
  globe = World<Int> {
    surface: Grid.filled_by(6, 5, _ => :land(0)),
    latitudes: List.filled(5, Latitude(40.0)),
    cell_km: 100.0,
    wraps: true,
  }

  gusts =
    Grid<Wind>.filled_by(6, 5, _ => Wind { east: rng.float() - 0.3, north: rng.float() - 0.5 })
  rough = Season { days: 90, winds: :by_cell(gusts) }
  smooth = Season {
    days: 90,
    winds: prevailing(rough.winds, 100.0, wraps: true, smoothing_km: 200.0),
  }

  felt = felt_heights(globe, smoothing_km: 0.0)
  expect Weather.of(globe, felt, rough, Physics {})
    == Weather.of(globe, felt, smooth, Physics { wind_smoothing_km: 0.0 })
}
