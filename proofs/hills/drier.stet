// Step 3: in a season whose routes differ only in that some hops drop more, a hilly map that starts
// with no more water anywhere never has more, however the units are rounded.

import /src/fates { Fates }
import /src/flow { Flow, Split }
import /src/routes { Hop, Route }
import /src/schedule { Schedule }
import /src/share { Share, nearest_part }
import /src/sides { Side }

// `is_spared` marks the cells onto which each hop drops the same share on both maps.
pub spec data TwoMaps { steep: [Route], gentle: [Route], is_spared: [Bool] }

pub spec fn TwoMaps.differ_only_in_drops(self) -> Bool {
  @steep.size == @is_spared.size
    and @gentle.size == @is_spared.size
    and every cell in 0..@is_spared.size { is_steeper(@steep[cell], @gentle[cell], @is_spared) }
}

pub spec fn is_steeper(steep: Route, gentle: Route, is_spared: [Bool]) -> Bool {
  steep.fates == gentle.fates and every side: Side {
    drops_no_less(steep.hops.at(side), gentle.hops.at(side), is_spared)
  }
}

pub spec fn drops_no_less(steep: Hop, gentle: Hop, is_spared: [Bool]) -> Bool {
  :to(cell, usual) = gentle else return steep is :off_map
  steep is :to(same_cell, dropped)
    and same_cell == cell
    and cell < is_spared.size
    and if is_spared[cell] { dropped == usual } else { dropped >= usual }
}

// No cell has more water on the move or aloft, and no spared cell has had more rain.
pub spec fn is_no_wetter(dry: Flow, wet: Flow, is_spared: [Bool]) -> Bool {
  dry.has_size(is_spared.size)
    and wet.has_size(is_spared.size)
    and every cell in 0..is_spared.size {
      0 <= dry.moving[cell] <= wet.moving[cell]
        and 0 <= dry.aloft[cell] <= wet.aloft[cell]
        and if is_spared[cell] { dry.rain[cell] <= wet.rain[cell] }
    }
}

pub proof fn carrying_keeps_order(
  dry: Flow,
  wet: Flow,
  order: Schedule,
  count: Int,
  maps: TwoMaps,
) {
  require is_no_wetter(dry, wet, maps.is_spared), maps.differ_only_in_drops()
  claim is_no_wetter(
    dry.carried(order, count, maps.steep),
    wet.carried(order, count, maps.gentle),
    maps.is_spared,
  )

  if count > 0 {
    dry_before = dry.carried(order, count - 1, maps.steep)
    wet_before = wet.carried(order, count - 1, maps.gentle)
    carrying_keeps_order(dry, wet, order, count - 1, maps)
    draining_keeps_order(dry_before, wet_before, order.group(count - 1), maps)
  }
}

// A loop may run dry sooner on the steep map, but further sweeps would change nothing there.
proof fn draining_keeps_order(dry: Flow, wet: Flow, cells: [u32], maps: TwoMaps) {
  require is_no_wetter(dry, wet, maps.is_spared), maps.differ_only_in_drops()
  claim is_no_wetter(
    dry.drained(cells, maps.steep),
    wet.drained(cells, maps.gentle),
    maps.is_spared,
  )
  decreases dry.moving.sum() + wet.moving.sum()

  (next_dry, next_wet) = (dry.swept(cells, maps.steep), wet.swept(cells, maps.gentle))
  sweep_keeps_order(dry, wet, cells, maps)
  sweep_takes_water_or_does_nothing(dry, cells, maps.steep)
  sweep_takes_water_or_does_nothing(wet, cells, maps.gentle)
  if next_dry != dry or next_wet != wet { draining_keeps_order(next_dry, next_wet, cells, maps) }
}

proof fn sweep_keeps_order(dry: Flow, wet: Flow, cells: [u32], maps: TwoMaps) {
  require is_no_wetter(dry, wet, maps.is_spared), maps.differ_only_in_drops()
  claim is_no_wetter(dry.swept(cells, maps.steep), wet.swept(cells, maps.gentle), maps.is_spared)

  if cells.last() is some(last) {
    earlier = cells[..cells.size - 1]
    sweep_keeps_order(dry, wet, earlier, maps)
    visit_keeps_order(dry.swept(earlier, maps.steep), wet.swept(earlier, maps.gentle), last, maps)
  }
}

proof fn visit_keeps_order(dry: Flow, wet: Flow, cell: Int, maps: TwoMaps) {
  require is_no_wetter(dry, wet, maps.is_spared), maps.differ_only_in_drops()
  claim is_no_wetter(dry.visited(cell, maps.steep), wet.visited(cell, maps.gentle), maps.is_spared)

  if 0 <= cell < maps.is_spared.size {
    (steep, gentle) = (maps.steep[cell], maps.gentle[cell])
    fates = gentle.fates
    (less, more) = (Split.of(dry.moving[cell], fates), Split.of(wet.moving[cell], fates))
    splitting_keeps_order(dry.moving[cell], wet.moving[cell], fates)
    (dry_left, wet_left) = (dry.emptied(cell, less), wet.emptied(cell, more))
    dividing_keeps_order(
      dry_left, wet_left, less.east_west, more.east_west, fates.east, :east, steep, gentle,
      maps.is_spared,
    )
    dividing_keeps_order(
      dry_left.divided(less.east_west, fates.east, steep.hops.east, steep.hops.west),
      wet_left.divided(more.east_west, fates.east, gentle.hops.east, gentle.hops.west),
      less.north_south,
      more.north_south,
      fates.north,
      :north,
      steep,
      gentle,
      maps.is_spared,
    )
  }
}

proof fn dividing_keeps_order(
  dry: Flow,
  wet: Flow,
  less: Int,
  more: Int,
  share: Share,
  side: Side,
  steep: Route,
  gentle: Route,
  is_spared: [Bool],
) {
  require is_no_wetter(dry, wet, is_spared), is_steeper(steep, gentle, is_spared)
  require 0 <= less <= more

  spec opposite = side.opposite()

  claim is_no_wetter(
    dry.divided(less, share, steep.hops.at(side), steep.hops.at(opposite)),
    wet.divided(more, share, gentle.hops.at(side), gentle.hops.at(opposite)),
    is_spared,
  )

  (less_part, more_part) = (nearest_part(less, share), nearest_part(more, share))
  drops_keep_order(less_part, more_part, steep.hops.at(side), gentle.hops.at(side))
  drops_keep_order(
    less - less_part,
    more - more_part,
    steep.hops.at(opposite),
    gentle.hops.at(opposite),
  )
}

proof fn splitting_keeps_order(less: Int, more: Int, fates: Fates) {
  require 0 <= less <= more

  spec (a, b) = (Split.of(less, fates), Split.of(more, fates))

  claim 0 <= a.rained <= b.rained and 0 <= a.stayed <= b.stayed
  claim 0 <= a.east_west <= b.east_west and 0 <= a.north_south <= b.north_south

  // Each of the three shares is taken from what the ones before it leave.
  parts_keep_order(less, more, fates.rained, fates.rained)

  // So what stays aloft is a share of what didn't fall, and the two axes divide the rest.
  parts_keep_order(less - a.rained, more - b.rained, fates.aloft, fates.aloft)
  parts_keep_order(
    less - a.rained - a.stayed,
    more - b.rained - b.stayed,
    fates.east_west,
    fates.east_west,
  )
}

proof fn drops_keep_order(less: Int, more: Int, steep: Hop, gentle: Hop) {
  require 0 <= less <= more
  claim if steep is :to(_, large) and gentle is :to(_, small) and large >= small {
    nearest_part(less, small) <= nearest_part(more, large)
      and 0 <= less - nearest_part(less, large) <= more - nearest_part(more, small)
  }
}

proof fn parts_keep_order(less: Int, more: Int, large: Share, small: Share) {
  require 0 <= less <= more, large >= small

  claim 0 <= nearest_part(less, small) <= nearest_part(more, large)
  claim 0 <= less - nearest_part(less, large) <= more - nearest_part(more, small)
}

spec fn has_no_debt(flow: Flow) -> Bool {
  every units in flow.moving { units >= 0 }
}

proof fn sweep_takes_water_or_does_nothing(flow: Flow, cells: [u32], routes: [Route]) {
  require has_no_debt(flow)

  spec next = flow.swept(cells, routes)

  claim has_no_debt(next) and (next == flow or 0 <= next.moving.sum() < flow.moving.sum())

  if cells.last() is some(last) {
    sweep_takes_water_or_does_nothing(flow, cells[..cells.size - 1], routes)
    visit_takes_water_or_does_nothing(flow.swept(cells[..cells.size - 1], routes), last, routes)
  }
}

proof fn visit_takes_water_or_does_nothing(flow: Flow, cell: Int, routes: [Route]) {
  require has_no_debt(flow)

  spec next = flow.visited(cell, routes)

  claim has_no_debt(next) and (next == flow or 0 <= next.moving.sum() < flow.moving.sum())

  if 0 <= cell < min(flow.moving.size, routes.size) {
    Route { fates, hops } = routes[cell]
    split = Split.of(flow.moving[cell], fates)
    left = flow.emptied(cell, split)
    dividing_adds_no_water(left, split.east_west, fates.east, hops.east, hops.west)
    rest = left.divided(split.east_west, fates.east, hops.east, hops.west)
    dividing_adds_no_water(rest, split.north_south, fates.north, hops.north, hops.south)
  }
}

proof fn dividing_adds_no_water(flow: Flow, units: Int, share: Share, hop: Hop, opposite: Hop) {
  require has_no_debt(flow), units >= 0

  spec next = flow.divided(units, share, hop, opposite)

  claim has_no_debt(next) and next.moving.sum() <= flow.moving.sum() + units
  claim if units == 0 { next == flow }
}
