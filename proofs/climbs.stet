// Proves the rules about rising air and even slopes, on the routes that a season really has.

import ../src/flow { Flow }
import ../src/grid { Grid, Place }
import ../src/lift { Heading, blows_straight_out, lift_toward }
import ../src/physics { Physics, sea_level_warmth, share_dropped }
import ../src/routes { hop, plan }
import ../src/season_map { SeasonMap, row_warmths }
import ../src/share { Units, nearest_part }
import ../src/sides { Side, neighbor, wind_between }
import ../src/ticks { leg_ticks }
import ../src/world { FeltHeight, Season, Wind, World }

// Whatever water leaves a cell for one that's felt as higher, the rain on that cell grows by at
// least what the same air would drop if the two were level. The rest travels on from there. If the
// wind blows straight there, and the latitude is no warmer, even a climb of a micrometer drops some
// share.
pub proof fn rising_air_rains_on_the_slope(
  world: World<Int>,
  felt: Grid<FeltHeight>,
  season: Season,
  physics: Physics,
  flow: Flow,
  cell: Size,
  side: Side,
  units: Units,
) {
  spec surface = world.surface

  require cell < surface.cells.size, world.latitudes.size == surface.rows
  require felt.columns == surface.columns, felt.rows == surface.rows
  require flow.rain.size == surface.cells.size, flow.moving.size == surface.cells.size

  claim if plan(world, felt, season, physics) returns routes {
    step = routes[cell].hops.at(side)
    level = felt.cells[cell]
    if step is :to(next, on_slope) and felt.cells[next] >= level {
      here =
        sea_level_warmth(physics, world.latitudes[surface.place(cell).row], season.sun_latitude)
      there =
        sea_level_warmth(physics, world.latitudes[surface.place(next).row], season.sun_latitude)
      if_level = share_dropped(physics, here, there, lift: 0)
      wind = wind_between(season.winds, surface.place(cell), surface.place(next))
      after = flow.crossed(units, step)
      dropped = after.rain[next] - flow.rain[next]
      dropped >= nearest_part(units, if_level)
        and after.moving[next] == flow.moving[next] + units - dropped
        and if felt.cells[next] > level and there <= here and blows_straight_out(wind, side) {
          on_slope > 0
        }
    }
  }

  if plan(world, felt, season, physics) returns routes
      and neighbor(world, surface.place(cell), side) is some(there) {
    map = SeasonMap.of(world, felt, season, physics)
    here = surface.place(cell)
    prove if hop(map, physics, here, side) returns planned { routes[cell].hops.at(side) == planned }

    prove surface.place(surface.index(there)) == there
    if routes[cell].hops.at(side) is :to(_, on_slope) {
      if_level = share_dropped(physics, map.sea_level[here.row], map.sea_level[there.row], lift: 0)
      prove on_slope >= if_level
      share.rounding_keeps_order(units, units, on_slope, if_level)
    }
  }
}

// The felt ground rises by so many micrometers for each cell east and north.
pub spec data Slope { east: Int, north: Int }

// The cell has four neighbors, and they all lie on the slope.
spec fn Slope.surrounds(self, here: Place, world: World<Int>, felt: Grid<FeltHeight>) -> Bool {
  every side: Side {
    neighbor(world, here, side) is some(there)
      and felt.at(there) - felt.at(here) == side.columns * @east - side.rows * @north
  }
}

// Whether a wind keeps its height, goes downhill, or warms by latitude as much as its climb cools
// it.
spec fn Slope.spares(self, wind: Wind, row: Int, sea_level: [Int]) -> Bool {
  east = if wind.east < 0.0 { -leg_ticks(wind.east) } else { leg_ticks(wind.east) }
  north = if wind.north < 0.0 { -leg_ticks(wind.north) } else { leg_ticks(wind.north) }
  climb = east * @east + north * @north
  warming =
    north.abs() * (sea_level[if wind.north < 0.0 { row + 1 } else { row - 1 }] - sea_level[row])

  // The numbers are bare on purpose, to check the code's constants: a climb of a micrometer cools
  // air by 65 millionths of Warmth's unit.
  climb <= 0 or 65 * climb <= 1_000_000 * warming
}

// On an even slope, air that doesn't cool along the wind's own heading drops just the share that it
// would over level ground.
pub proof fn an_even_slope_only_wrings_out_cooling_air(
  world: World<Int>,
  felt: Grid<FeltHeight>,
  season: Season,
  physics: Physics,
  slope: Slope,
  here: Place,
  side: Side,
) {
  require world.surface.has(here), world.latitudes.size == world.surface.rows
  require felt.columns == world.surface.columns, felt.rows == world.surface.rows
  require slope.surrounds(here, world, felt)

  claim if plan(world, felt, season, physics) returns routes
      and row_warmths(world.latitudes, season, physics) returns sea_level
      and neighbor(world, here, side) is some(there)
      and slope.spares(wind_between(season.winds, here, there), here.row, sea_level) {
    routes[felt.index(here)].hops.at(side) is :to(_, dropped)
      and dropped == share_dropped(physics, sea_level[here.row], sea_level[there.row], lift: 0)
  }

  if plan(world, felt, season, physics) returns routes
      and row_warmths(world.latitudes, season, physics) returns sea_level
      and neighbor(world, here, side) is some(there)
      and wind_between(season.winds, here, there) returns wind
      and slope.spares(wind, here.row, sea_level) {
    map = SeasonMap { world, felt, winds: season.winds, sea_level }
    if Heading.of(map, here, wind) returns heading {
      spared_air_does_not_cool(slope, wind, here.row, sea_level, heading)
    }

    each_hop_is_as_planned(world, felt, season, physics, here, side)
    prove if lift_toward(map, here, there, side) returns lift { lift == 0 }
    prove routes[felt.index(here)].hops.at(side) == hop(map, physics, here, side)
  }
}

proof fn each_hop_is_as_planned(
  world: World<Int>,
  felt: Grid<FeltHeight>,
  season: Season,
  physics: Physics,
  here: Place,
  side: Side,
) {
  require world.surface.has(here)
  require felt.columns == world.surface.columns, felt.rows == world.surface.rows

  claim if plan(world, felt, season, physics) returns routes
      and SeasonMap.of(world, felt, season, physics) returns map {
    hop(map, physics, here, side) returns _
      and routes[felt.index(here)].hops.at(side) == hop(map, physics, here, side)
  }

  prove felt.index(here) == world.surface.index(here)
}

proof fn spared_air_does_not_cool(
  slope: Slope,
  wind: Wind,
  row: Int,
  sea_level: [Int],
  heading: Heading,
) {
  require 0 < row < sea_level.size - 1, slope.spares(wind, row, sea_level)
  require heading.east_west.speed == leg_ticks(wind.east),
    heading.north_south.speed == leg_ticks(wind.north)
  require heading.east_west.rise == if wind.east < 0.0 { -slope.east } else { slope.east }
  require heading.north_south.rise == if wind.north < 0.0 { -slope.north } else { slope.north }
  require heading.warming
    == max(sea_level[if wind.north < 0.0 { row + 1 } else { row - 1 }] - sea_level[row], 0)
  claim heading.cooling() <= 0
}
