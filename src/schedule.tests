import random
import ./grid { Place }
import ./height_smoothing { felt_heights }
import ./physics { Physics }
import ./world { Latitude, Season, Wind, World }

fn routes_of(winds: Grid<Wind>, wraps: Bool) -> List<Route> {
  flat = World<Int> {
    surface: Grid.filled_by(winds.columns, winds.rows, _ => :land(0)),
    latitudes: List.filled(winds.rows, Latitude(0.0)),
    cell_km: 100.0,
    wraps,
  }

  season = Season { days: 90, winds: :by_cell(winds) }
  felt = felt_heights(flat, smoothing_km: 0.0)
  routes.plan(flat, felt, season, Physics {})
}

fn schedule_of(winds: Grid<Wind>, wraps: Bool) -> Schedule {
  Schedule.of(winds, routes_of(winds, wraps))
}

// For a map of three columns and two rows.
fn schedule_in(wind: Wind, wraps: Bool) -> Schedule {
  schedule_of(Grid.filled_by(3, 2, _ => wind), wraps)
}

test "without a loop, each cell is visited by itself, from upwind" {
  schedule = schedule_in(Wind { east: -5.0, north: 1.0 }, wraps: false)
  expect schedule.group_ends == [1, 2, 3, 4, 5, 6]
  expect schedule.cells.first() == 5 and schedule.cells.last() == 0
}

test "a loop is one group, which is swept with the wind" {
  expect schedule_in(Wind { east: -5.0, north: 1.0 }, wraps: true)
    == Schedule { cells: [5, 4, 3, 5, 4, 3, 2, 1, 0, 2, 1, 0], group_ends: [6, 12] }
}

// Returns how many of a path's cells the water gets through, if each group has just one pass.
fn Schedule.reach(self, path: [Size]) -> Int {
  var reached = 0
  for cell in @cells {
    if path.get(reached) == Int(cell) { reached += 1 }
  }

  reached
}

test "one pass carries water around the world in a westerly that wavers" {
  winds = Grid<Wind>.filled_by(100, 2, place => {
    Wind { east: 8.0, north: if place.column % 2 == 0 { 0.01 } else { -0.01 } }
  })

  top_row = List<Size>.filled_by(100, column => column)
  expect schedule_of(winds, wraps: true).reach(top_row) == 100
}

// Follows the wind at random through cells that all send air toward `heading`, and none the
// opposite way. The path ends at the map's edge.
fn drift(map: Grid<Route>, start: Place, heading: Side, edit rng: random.Rng) -> List<Size> {
  var path = List<Size>(), here = start
  while map.has(here)
      and map.at(here).fates.takes(heading)
      and not map.at(here).fates.takes(heading.opposite()) {
    path.push(map.index(here))
    step = rng.choice(Side.all.filter(side => map.at(here).fates.takes(side))) else break
    here = Place { column: here.column + step.columns, row: here.row + step.rows }
  }

  path
}

test "one pass carries water for as long as it keeps a heading, in any winds" (
  seed: u64,
  wraps: Bool,
) {
  var rng = random.new(seed)
  (east, north) = (10.0 * rng.float(), 10.0 * rng.float())
  winds = Grid<Wind>.filled_by(1 + rng.below(12), 1 + rng.below(12), _ => {
    Wind { east: east - 10.0 * rng.float(), north: north - 10.0 * rng.float() }
  })

  schedule = schedule_of(winds, wraps)
  map = try Grid.from_cells(winds.columns, winds.rows, routes_of(winds, wraps))
  for cell in 0..winds.cells.size {
    for heading in Side.all {
      path = drift(map, winds.place(cell), heading, edit rng)
      expect schedule.reach(path) == path.size
    }
  }
}
