// Works out what one season does to the water above each cell. The shares don't depend on how much
// water there is, which is what lets each sea's water be followed by itself.

import ./grid { Grid, Place }
import ./lift { lift_toward }
import ./physics { Physics, SeaLevelWarmth, Warmth, rising_air_never_drops_less, warmth_at }
import ./share { Share }
import ./sides { Outflow, Side, neighbor }
import ./world { FeltHeight, Latitude, Season, Winds, World }

const km_a_day_per_speed = 86.4  // 1 m/s

// Each share is taken from what the ones before it leave.
pub data Route {
  rained: Share,  // Falls here, whatever the ground downwind is like.
  aloft: Share,   // Is still above this cell when the season ends.
  zonal: Share,   // Leaves by `east_west`. The rest leaves by `north_south`.
  east_west: Fork,
  north_south: Fork,
}

// Two opposite sides, with the east or the north one first. `share` leaves by that, and the rest by
// the second. Air only uses both where the winds part.
pub data Fork { share: Share, first: Hop, second: Hop }

// What the air drops on its way falls on the cell that it enters, so a slope's rain falls on the
// slope, and not at its foot.
pub type Hop = off_map | to(u32, Share)

// Returns the warmth of each cell. The world has to pass `check_fit`, here and in `plan`.
pub fn warmths<Sea: Owned>(world: World<Sea>, season: Season, physics: Physics) -> List<Warmth> {
  sea_level = row_warmths(world.latitudes, season, physics)
  List.filled_by(world.surface.cells.size, cell => {
    warmth_at(world.surface.cells[cell].height(), sea_level[world.surface.place(cell).row])
  })
}

pub fn row_warmths(
  latitudes: [Latitude],
  season: Season,
  physics: Physics,
) -> List<SeaLevelWarmth> {
  latitudes.map(latitude => physics.sea_level_warmth(latitude, season.sun_latitude))
}

// Returns the route of each cell. The season's winds have to be the prevailing ones.
pub fn plan<Sea: Owned>(
  world: World<Sea>,
  felt: Grid<FeltHeight>,
  season: Season,
  physics: Physics,
) -> List<Route> {
  require felt.columns == world.surface.columns, felt.rows == world.surface.rows
  claim result.size == world.surface.cells.size

  // Each hop leads to the cell that's beyond its side.
  claim every cell, route in result {
    Place { column, row } = world.surface.place(cell)
    leads_to(route.east_west.first, world, column + 1, row)
      and leads_to(route.east_west.second, world, column - 1, row)
      and leads_to(route.north_south.first, world, column, row - 1)
      and leads_to(route.north_south.second, world, column, row + 1)
  }

  claim every cell, route in result {
    every side: Side {
      if hop(
        world,
        felt,
        row_warmths(world.latitudes, season, physics),
        season.winds,
        physics,
        world.surface.place(cell),
        side,
      ) returns planned {
        route.hop(side) == planned
      }
    }
  }

  claim every cell, route in result {
    if Outflow.of(world, season.winds, world.surface.place(cell)) returns outflow {
      follows(route, outflow)
    }
  }

  sea_level = row_warmths(world.latitudes, season, physics)
  crossings_per_speed = km_a_day_per_speed / world.cell_km

  List.filled_by(world.surface.cells.size, cell => {
    place = world.surface.place(cell)
    outflow = Outflow.of(world, season.winds, place)
    (east, west) = (max(outflow.east, 0.0), max(outflow.west, 0.0))
    (north, south) = (max(outflow.north, 0.0), max(outflow.south, 0.0))

    // Three fates compete for the water, each at its own rate a day. Where more air comes in than
    // goes out, the rest has to climb, and its water falls.
    raining = 1.0 / physics.days_aloft + outflow.piling_up() * crossings_per_speed
    outlasting = 1.0 / F64(season.days)
    leaving = ((east + west) + (north + south)) * crossings_per_speed

    route = Route {
      rained: share.from_fraction(raining / (raining + outlasting + leaving)),
      aloft: share.from_fraction(outlasting / (outlasting + leaving)),
      zonal: share_of_speed(east + west, north + south),
      east_west: Fork {
        share: share_of_speed(east, west),
        first: hop(world, felt, sea_level, season.winds, physics, place, :east),
        second: hop(world, felt, sea_level, season.winds, physics, place, :west),
      },
      north_south: Fork {
        share: share_of_speed(north, south),
        first: hop(world, felt, sea_level, season.winds, physics, place, :north),
        second: hop(world, felt, sea_level, season.winds, physics, place, :south),
      },
    }

    prove follows(route, outflow) by {
      prove (east + west == 0.0) == (outflow.east <= 0.0 and outflow.west <= 0.0)
      prove (north + south == 0.0) == (outflow.north <= 0.0 and outflow.south <= 0.0)
    }

    route
  })
}

// The share that the first of two speeds has of their sum. Neither is negative.
fn share_of_speed(speed: F64, other: F64) -> Share {
  claim if speed == 0.0 { result == 0 } else if other == 0.0 { result == share.whole }

  if speed == 0.0 { return 0 }
  if other == 0.0 { return share.whole }
  share.from_fraction(speed / (speed + other))
}

// Whether any of the air that leaves a cell takes this side.
pub fn Route.takes(self, side: Side) -> Bool {
  match side {
    :east => @zonal > 0 and @east_west.share > 0
    :west => @zonal > 0 and @east_west.share < share.whole
    :north => @zonal < share.whole and @north_south.share > 0
    :south => @zonal < share.whole and @north_south.share < share.whole
  }
}

pub fn Route.hop(self, side: Side) -> Hop {
  match side {
    :east => @east_west.first
    :west => @east_west.second
    :north => @north_south.first
    :south => @north_south.second
  }
}

// If the wind blows out of any side, the air takes only the sides that it blows out of.
spec fn follows(route: Route, outflow: Outflow) -> Bool {
  if outflow.east > 0.0 or outflow.west > 0.0 or outflow.north > 0.0 or outflow.south > 0.0 {
    every side: Side {
      if route.takes(side) { outflow.by(side) > 0.0 }
    }
  }
}

spec fn leads_to<Sea: Owned>(step: Hop, world: World<Sea>, column: Int, row: Int) -> Bool {
  (columns, rows) = (world.surface.columns, world.surface.rows)
  wrapped = if world.wraps and column == columns {
    0
  } else if world.wraps and column == -1 {
    columns - 1
  } else {
    column
  }

  if 0 <= wrapped < columns and 0 <= row < rows {
    step is :to(cell, _) and cell == row * columns + wrapped
  } else {
    step is :off_map
  }
}

pub fn hop<Sea: Owned>(
  world: World<Sea>,
  felt: Grid<FeltHeight>,
  sea_level: [SeaLevelWarmth],
  winds: Winds,
  physics: Physics,
  here: Place,
  side: Side,
) -> Hop {
  // Air drops at least the share that it would over level ground.
  claim if neighbor(world, here, side) is some(there) {
    result is :to(_, dropped)
      and dropped >= physics.share_dropped(sea_level[here.row], sea_level[there.row], lift: 0)
  }

  there = neighbor(world, here, side) else return :off_map
  (before, after) = (sea_level[here.row], sea_level[there.row])
  lift = lift_toward(world, felt, sea_level, winds, here, there, side)
  proof rising_air_never_drops_less(physics, before, after, 0, lift, 0)
  :to(u32(felt.index(there)), physics.share_dropped(before, after, lift))
}
