// Says exactly where a season's water goes, in terms that only claims use. transport.stet is proved
// to do the same, so what's proved of a Flow is true of the real water.

import ./fates { Fates }
import ./routes { Hop, Route }
import ./schedule { Schedule }
import ./share { Share, nearest_part }

// The units at each cell that are still on the move, that have fallen, and that will stay aloft.
pub spec data Flow { moving: [Int], rain: [Int], aloft: [Int] }

pub spec fn Flow.of(water: [Int]) -> Flow {
  Flow { moving: water, rain: water.map(_ => 0), aloft: water.map(_ => 0) }
}

pub spec fn Flow.has_size(self, cell_count: Int) -> Bool {
  @moving.size == cell_count and @rain.size == cell_count and @aloft.size == cell_count
}

// Air crosses a hop with these units. It drops the hop's share of them on the cell that it enters,
// and carries the rest on from there.
pub spec fn Flow.crossed(self, units: Int, hop: Hop) -> Flow {
  :to(cell, share) = hop else return self
  dropped = nearest_part(units, share)
  Flow { ..self, moving: plus(@moving, cell, units - dropped), rain: plus(@rain, cell, dropped) }
}

// A share of the units crosses one hop, and the rest cross the opposite one.
pub spec fn Flow.divided(self, units: Int, share: Share, hop: Hop, opposite: Hop) -> Flow {
  part = nearest_part(units, share)
  @crossed(part, hop).crossed(units - part, opposite)
}

// Some of a cell's water falls and some stays aloft. All the rest leaves along one axis or the
// other.
pub spec data Split { rained: Int, stayed: Int, east_west: Int, north_south: Int }

pub spec fn Split.of(arrived: Int, fates: Fates) -> Split {
  rained = min(max(nearest_part(arrived, fates.rained), 1), arrived)
  stayed = nearest_part(arrived - rained, fates.aloft)
  leaving = arrived - rained - stayed
  east_west = nearest_part(leaving, fates.east_west)
  Split { rained, stayed, east_west, north_south: leaving - east_west }
}

pub spec fn Flow.visited(self, cell: Int, routes: [Route]) -> Flow {
  if not (0 <= cell < min(@moving.size, routes.size)) { return self }

  Route { fates, hops } = routes[cell]
  split = Split.of(@moving[cell], fates)
  @emptied(cell, split)
    .divided(split.east_west, fates.east, hops.east, hops.west)
    .divided(split.north_south, fates.north, hops.north, hops.south)
}

pub spec fn Flow.emptied(self, cell: Int, split: Split) -> Flow {
  Flow {
    moving: plus(@moving, cell, -(@moving.get(cell) else 0)),
    rain: plus(@rain, cell, split.rained),
    aloft: plus(@aloft, cell, split.stayed),
  }
}

// Each of these cells is visited once, in order.
pub spec fn Flow.swept(self, cells: [u32], routes: [Route]) -> Flow {
  last = cells.last() else return self
  @swept(cells[..cells.size - 1], routes).visited(last, routes)
}

// The cells are swept for as long as that leaves less water on the move.
pub spec fn Flow.drained(self, cells: [u32], routes: [Route]) -> Flow {
  decreases @moving.sum()

  next = @swept(cells, routes)
  if 0 <= next.moving.sum() < @moving.sum() { next.drained(cells, routes) } else { self }
}

// The schedule's first `count` groups are drained, in order.
pub spec fn Flow.carried(self, schedule: Schedule, count: Int, routes: [Route]) -> Flow {
  if count <= 0 { return self }
  @carried(schedule, count - 1, routes).drained(schedule.group(count - 1), routes)
}

pub spec fn plus(amounts: [Int], cell: Int, units: Int) -> [Int] {
  if 0 <= cell < amounts.size { amounts.with_item_at(cell, amounts[cell] + units) } else { amounts }
}

pub proof fn dry_cell_is_skipped(flow: Flow, cell: Int, routes: [Route]) {
  require flow.moving.get(cell) is none | some(0)
  claim flow.visited(cell, routes) == flow
}

pub proof fn dry_cells_are_skipped(flow: Flow, cells: [u32], routes: [Route]) {
  require every cell in cells { flow.moving.get(cell) is none | some(0) }
  claim flow.swept(cells, routes) == flow

  if cells.last() is some(last) { dry_cells_are_skipped(flow, cells[..cells.size - 1], routes) }
}
