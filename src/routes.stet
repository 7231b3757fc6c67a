// Works out what one season does to the water above each cell. The shares don't depend on how much
// water there is, which is what lets each sea's water be followed by itself.

import ./grid { Grid, Place }
import ./physics { Physics, SeaLevelWarmth, Warmth, rising_air_never_drops_less, warmth_at }
import ./share { Share }
import ./world { FeltHeight, Latitude, Season, Wind, Winds, World }

const km_a_day_per_speed = 86.4  // 1 m/s

// Each share is taken from what the ones before it leave.
pub data Route {
  rained: Share,  // Falls here, whatever the ground downwind is like.
  aloft: Share,   // Is still above this cell when the season ends.
  zonal: Share,   // Leaves by `east_west`. The rest leaves by `north_south`.
  east_west: Hop,
  north_south: Hop,
}

// What the air drops on its way falls on the cell that it enters, so a slope's rain falls on the
// slope, and not at its foot.
pub type Hop = off_map | to(u32, Share)

// Returns the warmth of each cell. The world has to pass `check_fit`, here and in `plan`.
pub fn warmths<Sea: Owned>(world: World<Sea>, season: Season, physics: Physics) -> List<Warmth> {
  sea_level = row_warmths(world.latitudes, season, physics)
  List.filled_by(world.surface.cells.size, cell => {
    warmth_at(world.surface.cells[cell].height(), sea_level[world.surface.place(cell).row])
  })
}

pub fn row_warmths(
  latitudes: [Latitude],
  season: Season,
  physics: Physics,
) -> List<SeaLevelWarmth> {
  latitudes.map(latitude => physics.sea_level_warmth(latitude, season.sun_latitude))
}

// Returns the route of each cell. The season's winds have to be the prevailing ones.
pub fn plan<Sea: Owned>(
  world: World<Sea>,
  felt: Grid<FeltHeight>,
  season: Season,
  physics: Physics,
) -> List<Route> {
  require felt.columns == world.surface.columns, felt.rows == world.surface.rows
  claim result.size == world.surface.cells.size

  // Each hop leads to the cell that the wind blows toward.
  claim every cell, route in result {
    place = world.surface.place(cell)
    wind = season.winds.at(place)
    next_column = if wind.east < 0.0 { place.column - 1 } else { place.column + 1 }
    next_row = if wind.north < 0.0 { place.row + 1 } else { place.row - 1 }
    leads_to(route.east_west, world, next_column, place.row)
      and leads_to(route.north_south, world, place.column, next_row)
  }

  claim every cell, route in result {
    keeps_to_its_line(season.winds.at(world.surface.place(cell)), route.zonal)
  }

  sea_level = row_warmths(world.latitudes, season, physics)
  crossings_per_speed = km_a_day_per_speed / world.cell_km

  List.filled_by(world.surface.cells.size, cell => {
    place = world.surface.place(cell)
    wind = season.winds.at(place)
    outflow = wind.east.abs() + wind.north.abs()

    // Where more air comes in than goes out, the rest has to climb, and its water falls.
    piling_up = max(inflow(world, season.winds, place) - outflow, 0.0)

    // Three fates compete for the water, each at its own rate a day.
    raining = 1.0 / physics.days_aloft + piling_up * crossings_per_speed
    outlasting = 1.0 / F64(season.days)
    leaving = outflow * crossings_per_speed

    east_west = neighbor(world, place, east: if wind.east < 0.0 { -1 } else { 1 })
    north_south = neighbor(world, place, north: if wind.north < 0.0 { -1 } else { 1 })
    Route {
      rained: share.from_fraction(raining / (raining + outlasting + leaving)),
      aloft: share.from_fraction(outlasting / (outlasting + leaving)),
      zonal: zonal_share(wind),
      east_west: hop(felt, sea_level, physics, place, east_west),
      north_south: hop(felt, sea_level, physics, place, north_south),
    }
  })
}

fn zonal_share(wind: Wind) -> Share {
  claim keeps_to_its_line(wind, result)

  if wind.east == 0.0 { return 0 }
  if wind.north == 0.0 { return share.whole }
  share.from_fraction(wind.east.abs() / (wind.east.abs() + wind.north.abs()))
}

// A wind along a row or a column sends no water to the side.
spec fn keeps_to_its_line(wind: Wind, zonal: Share) -> Bool {
  (if wind.east != 0.0 and wind.north == 0.0 { zonal == share.whole })
    and if wind.east == 0.0 and wind.north != 0.0 { zonal == 0 }
}

spec fn leads_to<Sea: Owned>(step: Hop, world: World<Sea>, column: Int, row: Int) -> Bool {
  (columns, rows) = (world.surface.columns, world.surface.rows)
  wrapped = if world.wraps and column == columns {
    0
  } else if world.wraps and column == -1 {
    columns - 1
  } else {
    column
  }

  if 0 <= wrapped < columns and 0 <= row < rows {
    step is :to(cell, _) and cell == row * columns + wrapped
  } else {
    step is :off_map
  }
}

fn hop(
  felt: Grid<FeltHeight>,
  sea_level: [SeaLevelWarmth],
  physics: Physics,
  here: Place,
  next: Place?,
) -> Hop {
  // Air that climbs drops at least the share that it would if the next cell were level with this
  // one.
  claim if next is some(there) and felt.at(there) >= felt.at(here) {
    result is :to(_, dropped)
      and dropped >= physics.share_dropped(sea_level[here.row], sea_level[there.row], climb: 0)
  }

  there = next else return :off_map
  (before, after) = (sea_level[here.row], sea_level[there.row])

  // A descent counts as level ground. If its warming could offset the chill of a colder latitude,
  // air would bring more water over a hill than it does across a plain.
  climb = max(felt.at(there) - felt.at(here), 0)
  proof rising_air_never_drops_less(physics, before, after, 0, climb, 0)
  :to(u32(felt.index(there)), physics.share_dropped(before, after, climb))
}

// Whether `before` can be a felt height on a plain at this level, and `after` the same cell's once
// hills are raised. Lower water makes a hollow in the plain, which the hills have to leave alone.
pub spec fn is_felt_as_raised(before: Int, after: Int, level: Int) -> Bool {
  if before == level { after >= level } else { before < level and after == before }
}

// With hills on a plain, no hop lets more of its water through, and no hop drops a larger share on
// a cell that's felt as it was. So neither a hill's foot nor anything beyond it can gain rain.
pub proof fn hills_only_take_water(
  plain: Grid<FeltHeight>,
  hilly: Grid<FeltHeight>,
  level: FeltHeight,
  sea_level: [SeaLevelWarmth],
  physics: Physics,
  here: Place,
  there: Place,
) {
  require hilly.columns == plain.columns, hilly.rows == plain.rows, sea_level.size == plain.rows
  require plain.has(here) and is_felt_as_raised(plain.at(here), hilly.at(here), level)
  require plain.has(there) and is_felt_as_raised(plain.at(there), hilly.at(there), level)

  claim if hop(plain, sea_level, physics, here, there) returns over_plain {
    if hop(hilly, sea_level, physics, here, there) returns over_hills {
      over_plain is :to(cell, usual)
        and over_hills is :to(same_cell, dropped)
        and same_cell == cell
        and if hilly.at(there) == plain.at(there) { dropped == usual } else { dropped >= usual }
    }
  }

  (low, high) = (max(plain.at(there) - plain.at(here), 0), max(hilly.at(there) - hilly.at(here), 0))
  rising_air_never_drops_less(physics, sea_level[here.row], sea_level[there.row], low, high, 0)
}

// Adds up the speeds at which air enters a place from its four sides.
fn inflow<Sea: Owned>(world: World<Sea>, winds: Winds, place: Place) -> F64 {
  var total = 0.0
  for (east, north) in [(1, 0), (-1, 0), (0, 1), (0, -1)] {
    // Beyond the map, the wind is taken to be the same as at the edge.
    wind = winds.at(neighbor(world, place, east, north) else place)
    total += max(-(wind.east * F64(east) + wind.north * F64(north)), 0.0)
  }

  total
}

// Returns the place that's so many steps away, or none if that's off the map.
fn neighbor<Sea: Owned>(world: World<Sea>, place: Place, east: Int = 0, north: Int = 0) -> Place? {
  var next = Place { column: place.column + east, row: place.row - north }
  if world.wraps { next.column = next.column.floor_mod(world.surface.columns) }
  if world.surface.has(next) { next } else { none }
}
