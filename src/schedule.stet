// Chooses an order to visit cells in, so that water only reaches a cell that's already been emptied
// when the wind goes around a loop.
//
// The order mustn't depend on heights or on amounts of water. Rounding keeps amounts in order at
// each visit, so it's having the same visits that stops hills from adding a unit to a plain's rain.
// That's why `in_order` is only given each cell's exits, and not what the air drops on the way.

import graph { Graph }
import ./grid { Grid }
import ./routes { Route }
import ./share { whole }
import ./world { Winds }

// The cells, in groups from upwind to downwind. A group is one cell, or cells that the wind joins
// in loops. `group_ends` has the position in `cells` that follows each group.
pub data Schedule { cells: List<u32>, group_ends: List<u32> }

pub spec fn Schedule.group(self, number: Int) -> [u32] {
  start = @group_ends.get(number - 1) else 0
  end = @group_ends.get(number) else 0
  if start <= end <= @cells.size { @cells[start..end] } else { [] }
}

pub fn Schedule.of<T: Owned>(map: Grid<T>, winds: Winds, routes: [Route]) -> Schedule {
  exits = Grid.from_cells(map.columns, map.rows, routes.map(route => Exits.of(route)))
    else panic("each cell has a route")

  in_order(exits, winds)
}

// The cells that water goes to from one cell.
data Exits { east_west: u32?, north_south: u32? }

fn Exits.of(route: Route) -> Exits {
  Exits {
    east_west: if route.zonal > 0 and route.east_west is :to(cell, _) { cell } else { none },
    north_south: if route.zonal < whole and route.north_south is :to(cell, _) {
      cell
    } else {
      none
    },
  }
}

fn in_order(map: Grid<Exits>, winds: Winds) -> Schedule {
  downwind = Graph.of(map.cells, (edit edges, exits) => {
    if exits.east_west is some(cell) { edges.add(cell) }
    if exits.north_south is some(cell) { edges.add(cell) }
  })

  groups = downwind.strongly_connected_components()
  var cells = List<u32>(), group_ends = List<u32>()
  for group in reverse 0..groups.count {
    start = cells.size
    cells.extend(groups.members(group))
    cells[start..].sort_by_int(cell => sweep_position(map, winds, cell))
    group_ends.push(u32(cells.size))
  }

  Schedule { cells, group_ends }
}

// Within a group, cells that blow toward the same corner of the map come together, and are swept
// toward that corner. One pass then carries water at least until the wind turns.
fn sweep_position(map: Grid<Exits>, winds: Winds, cell: Size) -> Int {
  place = map.place(cell)
  wind = winds.at(place)
  corner = 2 * Int(wind.north > 0.0) + Int(wind.east < 0.0)
  row = if wind.north > 0.0 { map.rows - 1 - place.row } else { place.row }
  column = if wind.east < 0.0 { map.columns - 1 - place.column } else { place.column }
  (corner * map.rows + row) * map.columns + column
}
