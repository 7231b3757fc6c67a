import ./physics { Physics }
import ./world { Season, Wind, World }

// For a map of three columns and two rows.
fn schedule_in(wind: Wind, wraps: Bool) -> Schedule {
  flat = World<Int> {
    surface: Grid.filled_by(3, 2, _ => :land(0)),
    latitudes: [1.0, 0.0],
    cell_km: 100.0,
    wraps,
  }

  season = Season { days: 90, winds: :everywhere(wind) }
  Schedule.of(flat.surface, season.winds, routes.plan(flat, season, Physics {}))
}

test "without a loop, each cell is visited by itself, from upwind" {
  schedule = schedule_in(Wind { east: -5.0, north: 1.0 }, wraps: false)
  expect schedule.group_ends == [1, 2, 3, 4, 5, 6]
  expect schedule.cells.first() == 5 and schedule.cells.last() == 0
}

test "a loop is one group, which is swept with the wind" {
  expect schedule_in(Wind { east: -5.0, north: 1.0 }, wraps: true)
    == Schedule { cells: [5, 4, 3, 2, 1, 0], group_ends: [3, 6] }
}
