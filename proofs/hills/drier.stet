// Step 3: in a season whose routes differ only in that some hops drop more, a hilly map that starts
// with no more water anywhere never has more, however the units are rounded.

import ../../src/fates { Fates }
import ../../src/flow { Flow, Split }
import ../../src/routes { Hop, Route }
import ../../src/schedule { Schedule }
import ../../src/share { Share, nearest_part }
import ../../src/sides { Side }

// A season's routes on each map. `is_spared` marks the cells onto which each hop drops the same
// share on both.
pub spec data TwoMaps { plain: [Route], hilly: [Route], is_spared: [Bool] }

pub spec fn TwoMaps.differ_only_in_drops(self) -> Bool {
  @plain.size == @is_spared.size
    and @hilly.size == @is_spared.size
    and every cell in 0..@is_spared.size { steepens_route(@plain[cell], @hilly[cell], @is_spared) }
}

pub spec fn steepens_route(plain: Route, hilly: Route, is_spared: [Bool]) -> Bool {
  hilly.fates == plain.fates and every side: Side {
    steepens_hop(plain.hops.at(side), hilly.hops.at(side), is_spared)
  }
}

pub spec fn steepens_hop(plain: Hop, hilly: Hop, is_spared: [Bool]) -> Bool {
  :to(cell, usual) = plain else return hilly is :off_map
  hilly is :to(same_cell, dropped)
    and same_cell == cell
    and cell < is_spared.size
    and if is_spared[cell] { dropped == usual } else { dropped >= usual }
}

// No cell of the hilly map has more water on the move or aloft, and no spared one has had more
// rain.
pub spec fn adds_no_water(plain: Flow, hilly: Flow, is_spared: [Bool]) -> Bool {
  plain.has_size(is_spared.size)
    and hilly.has_size(is_spared.size)
    and every cell in 0..is_spared.size {
      0 <= hilly.moving[cell] <= plain.moving[cell]
        and 0 <= hilly.aloft[cell] <= plain.aloft[cell]
        and if is_spared[cell] { hilly.rain[cell] <= plain.rain[cell] }
    }
}

pub proof fn carrying_keeps_order(
  plain: Flow,
  hilly: Flow,
  order: Schedule,
  count: Int,
  maps: TwoMaps,
) {
  require adds_no_water(plain, hilly, maps.is_spared), maps.differ_only_in_drops()
  claim adds_no_water(
    plain.carried(order, count, maps.plain),
    hilly.carried(order, count, maps.hilly),
    maps.is_spared,
  )

  if count > 0 {
    plain_before = plain.carried(order, count - 1, maps.plain)
    hilly_before = hilly.carried(order, count - 1, maps.hilly)
    carrying_keeps_order(plain, hilly, order, count - 1, maps)
    draining_keeps_order(plain_before, hilly_before, order.group(count - 1), maps)
  }
}

// A loop may run dry sooner on the hilly map, but further sweeps would change nothing there.
proof fn draining_keeps_order(plain: Flow, hilly: Flow, cells: [u32], maps: TwoMaps) {
  require adds_no_water(plain, hilly, maps.is_spared), maps.differ_only_in_drops()
  claim adds_no_water(
    plain.drained(cells, maps.plain),
    hilly.drained(cells, maps.hilly),
    maps.is_spared,
  )
  decreases plain.moving.sum() + hilly.moving.sum()

  (plain_next, hilly_next) = (plain.swept(cells, maps.plain), hilly.swept(cells, maps.hilly))
  sweep_keeps_order(plain, hilly, cells, maps)
  sweep_takes_water_or_does_nothing(plain, cells, maps.plain)
  sweep_takes_water_or_does_nothing(hilly, cells, maps.hilly)
  if plain_next != plain or hilly_next != hilly {
    draining_keeps_order(plain_next, hilly_next, cells, maps)
  }
}

proof fn sweep_keeps_order(plain: Flow, hilly: Flow, cells: [u32], maps: TwoMaps) {
  require adds_no_water(plain, hilly, maps.is_spared), maps.differ_only_in_drops()
  claim adds_no_water(
    plain.swept(cells, maps.plain),
    hilly.swept(cells, maps.hilly),
    maps.is_spared,
  )

  if cells.last() is some(last) {
    earlier = cells[..cells.size - 1]
    sweep_keeps_order(plain, hilly, earlier, maps)
    visit_keeps_order(
      plain.swept(earlier, maps.plain),
      hilly.swept(earlier, maps.hilly),
      last,
      maps,
    )
  }
}

proof fn visit_keeps_order(plain: Flow, hilly: Flow, cell: Int, maps: TwoMaps) {
  require adds_no_water(plain, hilly, maps.is_spared), maps.differ_only_in_drops()
  claim adds_no_water(
    plain.visited(cell, maps.plain),
    hilly.visited(cell, maps.hilly),
    maps.is_spared,
  )

  if 0 <= cell < maps.is_spared.size {
    (fates, plain_hops, hilly_hops) =
      (maps.plain[cell].fates, maps.plain[cell].hops, maps.hilly[cell].hops)
    (more, less) = (Split.of(plain.moving[cell], fates), Split.of(hilly.moving[cell], fates))
    splitting_keeps_order(hilly.moving[cell], plain.moving[cell], fates)
    (plain_left, hilly_left) = (plain.emptied(cell, more), hilly.emptied(cell, less))
    dividing_keeps_order(
      plain_left, hilly_left, more.east_west, less.east_west, fates.east, cell, :east, maps,
    )

    plain_rest = plain_left.divided(more.east_west, fates.east, plain_hops.east, plain_hops.west)
    hilly_rest = hilly_left.divided(less.east_west, fates.east, hilly_hops.east, hilly_hops.west)
    dividing_keeps_order(
      plain_rest, hilly_rest, more.north_south, less.north_south, fates.north, cell, :north, maps,
    )
  }
}

// The units leave a cell by this side and the opposite one.
proof fn dividing_keeps_order(
  plain: Flow,
  hilly: Flow,
  plain_units: Int,
  hilly_units: Int,
  share: Share,
  cell: Int,
  side: Side,
  maps: TwoMaps,
) {
  require adds_no_water(plain, hilly, maps.is_spared), maps.differ_only_in_drops()
  require 0 <= cell < maps.is_spared.size, 0 <= hilly_units <= plain_units

  spec (plain_hops, hilly_hops) = (maps.plain[cell].hops, maps.hilly[cell].hops)
  spec opposite = side.opposite()

  claim adds_no_water(
    plain.divided(plain_units, share, plain_hops.at(side), plain_hops.at(opposite)),
    hilly.divided(hilly_units, share, hilly_hops.at(side), hilly_hops.at(opposite)),
    maps.is_spared,
  )

  (plain_part, hilly_part) = (nearest_part(plain_units, share), nearest_part(hilly_units, share))
  (plain_rest, hilly_rest) = (plain_units - plain_part, hilly_units - hilly_part)
  drops_keep_order(plain_hops.at(side), hilly_hops.at(side), plain_part, hilly_part)
  drops_keep_order(plain_hops.at(opposite), hilly_hops.at(opposite), plain_rest, hilly_rest)
}

proof fn splitting_keeps_order(less: Int, more: Int, fates: Fates) {
  require 0 <= less <= more

  spec (a, b) = (Split.of(less, fates), Split.of(more, fates))

  claim 0 <= a.rained <= b.rained and 0 <= a.stayed <= b.stayed
  claim 0 <= a.east_west <= b.east_west and 0 <= a.north_south <= b.north_south

  // Each of the three shares is taken from what the ones before it leave.
  parts_keep_order(less, more, fates.rained, fates.rained)

  // So what stays aloft is a share of what didn't fall, and the two axes divide the rest.
  parts_keep_order(less - a.rained, more - b.rained, fates.aloft, fates.aloft)
  parts_keep_order(
    less - a.rained - a.stayed,
    more - b.rained - b.stayed,
    fates.east_west,
    fates.east_west,
  )
}

proof fn drops_keep_order(plain: Hop, hilly: Hop, more: Int, less: Int) {
  require 0 <= less <= more
  claim if plain is :to(_, small) and hilly is :to(_, large) and large >= small {
    nearest_part(less, small) <= nearest_part(more, large)
      and 0 <= less - nearest_part(less, large) <= more - nearest_part(more, small)
  }
}

proof fn parts_keep_order(less: Int, more: Int, large: Share, small: Share) {
  require 0 <= less <= more, large >= small

  claim 0 <= nearest_part(less, small) <= nearest_part(more, large)
  claim 0 <= less - nearest_part(less, large) <= more - nearest_part(more, small)
}

spec fn has_no_debt(flow: Flow) -> Bool {
  every units in flow.moving { units >= 0 }
}

proof fn sweep_takes_water_or_does_nothing(flow: Flow, cells: [u32], routes: [Route]) {
  require has_no_debt(flow)

  spec next = flow.swept(cells, routes)

  claim has_no_debt(next) and (next == flow or 0 <= next.moving.sum() < flow.moving.sum())

  if cells.last() is some(last) {
    sweep_takes_water_or_does_nothing(flow, cells[..cells.size - 1], routes)
    visit_takes_water_or_does_nothing(flow.swept(cells[..cells.size - 1], routes), last, routes)
  }
}

proof fn visit_takes_water_or_does_nothing(flow: Flow, cell: Int, routes: [Route]) {
  require has_no_debt(flow)

  spec next = flow.visited(cell, routes)

  claim has_no_debt(next) and (next == flow or 0 <= next.moving.sum() < flow.moving.sum())

  if 0 <= cell < min(flow.moving.size, routes.size) {
    Route { fates, hops } = routes[cell]
    split = Split.of(flow.moving[cell], fates)
    left = flow.emptied(cell, split)
    dividing_adds_no_water(left, split.east_west, fates.east, hops.east, hops.west)
    rest = left.divided(split.east_west, fates.east, hops.east, hops.west)
    dividing_adds_no_water(rest, split.north_south, fates.north, hops.north, hops.south)
  }
}

proof fn dividing_adds_no_water(flow: Flow, units: Int, share: Share, hop: Hop, opposite: Hop) {
  require has_no_debt(flow), units >= 0

  spec next = flow.divided(units, share, hop, opposite)

  claim has_no_debt(next) and next.moving.sum() <= flow.moving.sum() + units
  claim if units == 0 { next == flow }
}
