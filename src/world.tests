expect latitudes_between(90.0, -90.0, 3) == [60.0, 0.0, -60.0]
expect latitudes_between(90.0, 90.0, 1) == [90.0]

test "any two latitudes give one for each row" (north: Latitude, south: Latitude, extra: u8) {
  expect latitudes_between(north, south, 1 + Int(extra)).size == 1 + Int(extra)
}

test "a sea is at sea level, and a lake is at its own" {
  expect Surface<Int>.sea(7).height() == 0
  expect Surface<Int>.lake(7, -430).height() == -430
  expect Surface<Int>.lake(7, -430).water() == 7
  expect Surface<Int>.land(7).water() is none
}

fn calm_season(columns: Extent, rows: Extent) -> Season {
  Season { days: 90, winds: :by_cell(Grid<Wind>.filled_by(columns, rows, _ => Wind {})) }
}

test "parts that don't fit together are refused" {
  world = World<Int> {
    surface: Grid.filled_by(3, 2, _ => :land(0)),
    latitudes: [10.0, 9.0],
    cell_km: 100.0,
  }

  check_fit(world, [calm_season(3, 2)])
  expect check_fit(world, []) fails :no_seasons
  expect check_fit(world, [calm_season(3, 2), calm_season(2, 3)]) fails :wind_grid_of_season(1)
  expect check_fit(world, [calm_season(3, 1), calm_season(2, 2)]) fails :wind_grid_of_season(0)
  expect check_fit(world, [
    calm_season(3, 2),
    calm_season(3, 2),
    calm_season(4, 2),
  ]) fails :wind_grid_of_season(2)

  short = World { ..world, latitudes: [10.0] }
  expect check_fit(short, [calm_season(3, 2)]) fails :latitude_count(1)
}

test "a refusal says which part doesn't fit" {
  expect "{Mismatch.no_seasons}" == "a year needs at least one season"
  expect "{Mismatch.latitude_count(5)}" == "the map needs one latitude for each row, but has 5"
  expect "{Mismatch.wind_grid_of_season(2)}" == "the winds of season 2 aren't the shape of the map"
}
