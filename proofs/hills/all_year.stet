// Step 4: since no season leaves more of a sea's water aloft on the hilly map, the next one starts
// with no more either, and so on through the year.

import ../../src/flow { Flow }
import ../../src/share { Units }
import ../../src/year { Weather, flow_from, moistened }
import ./drier { TwoMaps, adds_no_water, carrying_keeps_order }
import ./steeper { steepens_year }

// One sea's water is followed through the first `count` seasons.
pub proof fn seasons_keep_order(
  sea: [Int],
  cell_count: Size,
  plain: [Weather],
  hilly: [Weather],
  count: Int,
  is_spared: [Bool],
  is_unraised: [Bool],
) {
  require steepens_year(plain, hilly, is_spared, is_unraised), is_spared.size == cell_count
  require every cell in sea { is_unraised.get(cell) == true }
  claim adds_no_water(
    flow_from(sea, cell_count, plain, count),
    flow_from(sea, cell_count, hilly, count),
    is_spared,
  )

  if 0 < count <= plain.size {
    season = count - 1
    seasons_keep_order(sea, cell_count, plain, hilly, season, is_spared, is_unraised)
    plain_air = flow_from(sea, cell_count, plain, season).aloft
    hilly_air = flow_from(sea, cell_count, hilly, season).aloft
    (plain_weather, hilly_weather) = (plain[season], hilly[season])
    moistening_keeps_order(
      hilly_air, plain_air, sea, hilly_weather.evaporation, plain_weather.evaporation,
    )
    carrying_keeps_order(
      Flow.of(moistened(plain_air, sea, plain_weather.evaporation)),
      Flow.of(moistened(hilly_air, sea, hilly_weather.evaporation)),
      plain_weather.schedule,
      plain_weather.schedule.group_ends.size,
      TwoMaps { plain: plain_weather.routes, hilly: hilly_weather.routes, is_spared },
    )
  }
}

spec fn is_no_more(less: [Int], more: [Int]) -> Bool {
  less.size == more.size and every cell in 0..less.size { 0 <= less[cell] <= more[cell] }
}

proof fn moistening_keeps_order(less: [Int], more: [Int], sea: [Int], a: [Units], b: [Units]) {
  require is_no_more(less, more), every cell in sea { a.get(cell) == b.get(cell) }
  claim moistened(less, sea, a).size == less.size
    and is_no_more(moistened(less, sea, a), moistened(more, sea, b))

  if sea.size > 0 {
    moistening_keeps_order(less, more, sea[..sea.size - 1], a, b)
  }
}
