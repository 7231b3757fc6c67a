import ./physics { Physics }
import ./world { Latitude, Season, Wind, World }

fn schedule_of(winds: Grid<Wind>, wraps: Bool) -> Schedule {
  flat = World<Int> {
    surface: Grid.filled_by(winds.columns, winds.rows, _ => :land(0)),
    latitudes: List.filled(winds.rows, Latitude(0.0)),
    cell_km: 100.0,
    wraps,
  }

  season = Season { days: 90, winds: :by_cell(winds) }
  Schedule.of(flat.surface, season.winds, routes.plan(flat, season, Physics {}))
}

// For a map of three columns and two rows.
fn schedule_in(wind: Wind, wraps: Bool) -> Schedule {
  schedule_of(Grid.filled_by(3, 2, _ => wind), wraps)
}

test "without a loop, each cell is visited by itself, from upwind" {
  schedule = schedule_in(Wind { east: -5.0, north: 1.0 }, wraps: false)
  expect schedule.group_ends == [1, 2, 3, 4, 5, 6]
  expect schedule.cells.first() == 5 and schedule.cells.last() == 0
}

test "a loop is one group, which is swept with the wind" {
  expect schedule_in(Wind { east: -5.0, north: 1.0 }, wraps: true)
    == Schedule { cells: [5, 4, 3, 2, 1, 0], group_ends: [3, 6] }
}

// Returns how many of a path's cells the water gets through, if each group has just one pass.
fn Schedule.reach(self, path: [Size]) -> Int {
  var reached = 0
  for cell in @cells {
    if path.get(reached) == Int(cell) { reached += 1 }
  }

  reached
}

test "one pass carries water around the world in a westerly that wavers" {
  winds = Grid<Wind>.filled_by(100, 2, place => {
    Wind { east: 8.0, north: if place.column % 2 == 0 { 0.01 } else { -0.01 } }
  })

  top_row = List<Size>.filled_by(100, column => column)
  expect schedule_of(winds, wraps: true).reach(top_row) == 100
}
