// Chooses an order to visit cells in, so that water only reaches a cell that's already been emptied
// when the wind goes around a loop.
//
// The order mustn't depend on heights or on amounts of water. Rounding keeps amounts in order at
// each visit, so it's having the same visits that stops hills from adding a unit to a plain's rain.
// That's why `in_order` is only given each cell's exits, and not what the air drops on the way.

import graph { Graph }
import ./grid { Grid }
import ./routes { Route }
import ./sides { BySide, Side }

// The cells, in groups from upwind to downwind. A group is one cell, or cells that the wind joins
// in loops, which are listed once for each Sweep. `group_ends` has the position in `cells` that
// follows each group.
pub data Schedule { cells: List<u32>, group_ends: List<u32> }

pub spec fn Schedule.group(self, number: Int) -> [u32] {
  start = @group_ends.get(number - 1) else 0
  end = @group_ends.get(number) else 0
  if start <= end <= @cells.size { @cells[start..end] } else { [] }
}

pub fn Schedule.of<T: Owned>(map: Grid<T>, routes: [Route]) -> Schedule {
  exits = Grid.from_cells(map.columns, map.rows, routes.map(route => exits_of(route)))
    else panic("each cell has a route")

  in_order(exits)
}

// The cells that water goes to from one cell.
type Exits = BySide<u32?>

fn exits_of(route: Route) -> Exits {
  Exits.of(side => {
    if route.fates.takes(side) and route.hops.at(side) is :to(cell, _) { cell } else { none }
  })
}

fn in_order(map: Grid<Exits>) -> Schedule {
  downwind = Graph.of(map.cells, (edit edges, exits) => {
    for side in Side.all {
      if exits.at(side) is some(cell) { edges.add(cell) }
    }
  })

  groups = downwind.strongly_connected_components()
  var cells = List<u32>(), group_ends = List<u32>()
  for group in reverse 0..groups.count {
    members = groups.members(group)
    if members.size == 1 {
      cells.extend(members)
    } else {
      for sweep in Sweep.all {
        start = cells.size
        cells.extend(members)
        cells[start..].sort_by_int(cell => sweep.position(map, cell))
      }
    }

    group_ends.push(u32(cells.size))
  }

  Schedule { cells, group_ends }
}

// A sweep by rows carries water until the wind turns between north and south, however it wavers
// between east and west. A sweep by columns does the opposite. With only one of them, a wavering
// wind would need a pass over the whole group for every few cells that its water travels.
type Sweep = by_rows | by_columns

fn Sweep.position(self, map: Grid<Exits>, cell: Size) -> Int {
  place = map.place(cell)
  exits = map.cells[cell]
  row = there_and_back(place.row, map.rows, is_back: exits.south is none)
  column = there_and_back(place.column, map.columns, is_back: exits.east is none)
  match self {
    :by_rows => row * 2 * map.columns + column
    :by_columns => column * 2 * map.rows + row
  }
}

// Returns when a row or a column is reached, on a trip across `count` of them and back.
fn there_and_back(at: Int, count: Int, is_back: Bool) -> Int {
  if is_back { 2 * count - 1 - at } else { at }
}
