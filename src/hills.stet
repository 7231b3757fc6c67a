// Proves that raising hills on a level plain never makes the rest of it wetter.

import ./drier { TwoMaps, is_steeper }
import ./physics { Physics }
import ./routes { hills_only_take_water, is_raised_plain, plan, row_warmths }
import ./schedule { Schedule }
import ./grid { Grid }
import ./world { Height, Season, Surface, Winds, World }

// The two worlds are the same but for some land that's higher in `hilly`. In `plain`, all the land
// is at `level`, and no water is above that.
pub spec fn is_plain_with_hills(plain: World<Int>, hilly: World<Int>, level: Height) -> Bool {
  identical(hilly.latitudes, plain.latitudes)
    and identical(hilly.cell_km, plain.cell_km)
    and hilly.wraps == plain.wraps
    and hilly.surface.columns == plain.surface.columns
    and hilly.surface.rows == plain.surface.rows
    and every cell, before in plain.surface.cells {
      is_raised_plain(before, hilly.surface.cells[cell], level)
    }
}

pub spec fn left_alone(plain: World<Int>, hilly: World<Int>) -> [Bool] {
  range_list(0, plain.surface.cells.size)
    .map(cell => hilly.surface.cells.get(cell) == plain.surface.cells.get(cell))
}

pub proof fn hills_only_steepen_routes(
  plain: World<Int>,
  hilly: World<Int>,
  level: Height,
  season: Season,
  physics: Physics,
) {
  require is_plain_with_hills(plain, hilly, level), plain.latitudes.size == plain.surface.rows
  claim if plan(plain, season, physics) returns gentle
      and plan(hilly, season, physics) returns steep {
    TwoMaps { steep, gentle, is_spared: left_alone(plain, hilly) }.differ_only_in_drops()
  }

  if plan(plain, season, physics) returns gentle and plan(hilly, season, physics) returns steep {
    is_spared = left_alone(plain, hilly)
    prove every cell in 0..gentle.size { is_steeper(steep[cell], gentle[cell], is_spared) } by {
      sea_level = row_warmths(plain.latitudes, season, physics)
      here = plain.surface.place(cell)
      if gentle[cell].east_west is :to(next, _) {
        hills_only_take_water(
          plain.surface,
          hilly.surface,
          level,
          sea_level,
          physics,
          here,
          plain.surface.place(next),
        )
      }

      if gentle[cell].north_south is :to(next, _) {
        hills_only_take_water(
          plain.surface,
          hilly.surface,
          level,
          sea_level,
          physics,
          here,
          plain.surface.place(next),
        )
      }
    }
  }
}

pub proof fn drops_leave_the_schedule_alone(
  plain: Grid<Surface<Int>>,
  hilly: Grid<Surface<Int>>,
  winds: Winds,
  steep: [routes.Route],
  gentle: [routes.Route],
  is_spared: [Bool],
) {
  require hilly.columns == plain.columns,
    hilly.rows == plain.rows,
    TwoMaps { steep, gentle, is_spared }.differ_only_in_drops()
  claim if Schedule.of(plain, winds, gentle) returns usual
      and Schedule.of(hilly, winds, steep) returns other {
    other == usual
  }
}
