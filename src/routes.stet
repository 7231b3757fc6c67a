// Works out what one season does to the water above each cell. The shares don't depend on how much
// water there is, which is what lets each sea's water be followed by itself.

import ./fates { Fates, follows }
import ./grid { Grid, Place }
import ./lift { lift_toward }
import ./physics { Physics, Warmth, rising_air_never_drops_less, share_dropped, warmth_at }
import ./season_map { SeasonMap, row_warmths }
import ./share { Share }
import ./sides { BySide, Side, neighbor, outflow_at }
import ./world { FeltHeight, Season, World }

// How a cell's water is shared out, and where the air goes by each side.
pub data Route { fates: Fates, hops: BySide<Hop> }

// What the air drops on its way falls on the cell that it enters, so a slope's rain falls on the
// slope, and not at its foot.
pub type Hop = off_map | to(u32, Share)

// Returns the warmth of each cell. The world has to pass `check_fit`, here and in `plan`.
pub fn warmths<Sea: Owned>(world: World<Sea>, season: Season, physics: Physics) -> List<Warmth> {
  sea_level = row_warmths(world.latitudes, season, physics)
  List.filled_by(world.surface.cells.size, cell => {
    warmth_at(world.surface.cells[cell].height(), sea_level[world.surface.place(cell).row])
  })
}

// Returns the route of each cell. The season's winds have to be the prevailing ones.
pub fn plan<Sea: Owned>(
  world: World<Sea>,
  felt: Grid<FeltHeight>,
  season: Season,
  physics: Physics,
) -> List<Route> {
  require felt.columns == world.surface.columns, felt.rows == world.surface.rows
  claim result.size == world.surface.cells.size

  // Each hop leads to the cell that's beyond its side.
  claim every cell, route in result {
    Place { column, row } = world.surface.place(cell)
    leads_to(route.hops.east, world, column + 1, row)
      and leads_to(route.hops.west, world, column - 1, row)
      and leads_to(route.hops.north, world, column, row - 1)
      and leads_to(route.hops.south, world, column, row + 1)
  }

  claim if SeasonMap.of(world, felt, season, physics) returns map {
    every cell, route in result {
      every side: Side {
        hop(map, physics, world.surface.place(cell), side) returns _
          and route.hops.at(side) == hop(map, physics, world.surface.place(cell), side)
      }
    }
  }

  claim every cell, route in result {
    if outflow_at(world, season.winds, world.surface.place(cell)) returns outflow {
      follows(route.fates, outflow)
    }
  }

  map = SeasonMap.of(world, felt, season, physics)
  List.filled_by(world.surface.cells.size, cell => {
    place = world.surface.place(cell)
    outflow = outflow_at(world, season.winds, place)
    Route {
      fates: Fates.of(outflow, world.cell_km, season.days, physics.days_aloft),
      hops: BySide<Hop>.of(side => hop(map, physics, place, side)),
    }
  })
}

spec fn leads_to<Sea: Owned>(step: Hop, world: World<Sea>, column: Int, row: Int) -> Bool {
  (columns, rows) = (world.surface.columns, world.surface.rows)
  wrapped = if world.wraps and column == columns {
    0
  } else if world.wraps and column == -1 {
    columns - 1
  } else {
    column
  }

  if 0 <= wrapped < columns and 0 <= row < rows {
    step is :to(cell, _) and cell == row * columns + wrapped
  } else {
    step is :off_map
  }
}

pub fn hop<Sea: Owned>(map: SeasonMap<Sea>, physics: Physics, here: Place, side: Side) -> Hop {
  // Air drops at least the share that it would over level ground.
  claim if neighbor(map.world, here, side) is some(there) {
    result is :to(_, dropped)
      and dropped
        >= share_dropped(physics, map.sea_level[here.row], map.sea_level[there.row], lift: 0)
  }

  there = neighbor(map.world, here, side) else return :off_map
  (before, after) = (map.sea_level[here.row], map.sea_level[there.row])
  lift = lift_toward(map, here, there, side)
  proof rising_air_never_drops_less(physics, before, after, 0, lift, 0)
  :to(u32(map.felt.index(there)), share_dropped(physics, before, after, lift))
}
