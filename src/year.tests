import ./share { whole }

// On a map of one cell, half the water falls, a quarter stays and a quarter leaves.
fn showery(evaporation: Units) -> Weather {
  half: u32 = whole / 2
  route = Route { rained: half, aloft: half, zonal: 0, east_west: :off_map, north_south: :off_map }
  schedule = Schedule { cells: [0], group_ends: [1] }
  Weather { routes: [route], schedule, evaporation: [evaporation] }
}

test "water that's left aloft falls in the next season" {
  year = Year.new(1, [showery(1600), showery(0)], [[0]])
  expect year.seasons.map(season => season.by_cell[0]) == [800, 200]
  expect year.budget == Budget { evaporated: 1600, rained: 1000, aloft: 100, blown_off: 500 }
}

test "a world with no sea is dry" {
  year = Year.new(1, [showery(1600)], [])
  expect year.budget == Budget { evaporated: 0, rained: 0, aloft: 0, blown_off: 0 }
}

test "a year is refused only when its water can't be counted" {
  most = Int.max_value()
  expect Year.new(1, [showery(most - 1), showery(1)], [[0]]).budget.evaporated == most
  expect Year.new(1, [showery(most), showery(1)], [[0]]) fails TooMuchWater {}
}
