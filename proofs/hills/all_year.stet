// Step 4: since no season leaves more of a sea's water aloft on the hilly map, the next one starts
// with no more either, and so on through the year.

import /src/flow { Flow }
import /src/share { Units }
import /src/year { Weather, flow_from, moistened }
import ./drier { TwoMaps, carrying_keeps_order, is_no_wetter }
import ./steeper { differ_only_in_drops }

// Each sea's water is followed through the first `count` seasons.
pub proof fn seasons_keep_order(
  sea: [Int],
  cell_count: Size,
  steep: [Weather],
  gentle: [Weather],
  count: Int,
  is_spared: [Bool],
  is_unraised: [Bool],
) {
  require differ_only_in_drops(steep, gentle, is_spared, is_unraised), is_spared.size == cell_count
  require every cell in sea { is_unraised.get(cell) == true }
  claim is_no_wetter(
    flow_from(sea, cell_count, steep, count),
    flow_from(sea, cell_count, gentle, count),
    is_spared,
  )

  if 0 < count <= gentle.size {
    seasons_keep_order(sea, cell_count, steep, gentle, count - 1, is_spared, is_unraised)
    (less, more) = (
      flow_from(sea, cell_count, steep, count - 1).aloft,
      flow_from(sea, cell_count, gentle, count - 1).aloft,
    )
    (hilly, plain) = (steep[count - 1], gentle[count - 1])
    moistening_keeps_order(less, more, sea, hilly.evaporation, plain.evaporation)
    carrying_keeps_order(
      Flow.of(moistened(less, sea, hilly.evaporation)),
      Flow.of(moistened(more, sea, plain.evaporation)),
      plain.schedule,
      plain.schedule.group_ends.size,
      TwoMaps { steep: hilly.routes, gentle: plain.routes, is_spared },
    )
  }
}

spec fn is_no_more(less: [Int], more: [Int]) -> Bool {
  less.size == more.size and every cell in 0..less.size { 0 <= less[cell] <= more[cell] }
}

proof fn moistening_keeps_order(less: [Int], more: [Int], sea: [Int], a: [Units], b: [Units]) {
  require is_no_more(less, more), every cell in sea { a.get(cell) == b.get(cell) }
  claim moistened(less, sea, a).size == less.size
    and is_no_more(moistened(less, sea, a), moistened(more, sea, b))

  if sea.size > 0 {
    moistening_keeps_order(less, more, sea[..sea.size - 1], a, b)
  }
}
