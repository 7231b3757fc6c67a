// Step 2: hills that fill no hollow change only what some hops drop. None drops less, and those
// onto a cell that's felt as it was drop just the same.

import ../../src/grid { Place }
import ../../src/lift { Heading, lift_toward }
import ../../src/physics { Physics, rising_air_never_drops_less }
import ../../src/routes { Route, hop, plan }
import ../../src/schedule { Schedule }
import ../../src/season_map { SeasonMap }
import ../../src/sides { Side, neighbor, wind_between }
import ../../src/wind_smoothing { prevailing }
import ../../src/world { Season, micrometers_per_meter }
import ../../src/year { Weather, weathers_of }
import ./drier { TwoMaps, steepens_hop, steepens_route }
import ./raising { Raising, is_felt_as_raised }

// These are the two maps as the air meets them in some one season.
spec fn is_met_as(raising: Raising, plain: SeasonMap<Int>, hilly: SeasonMap<Int>) -> Bool {
  identical(plain.world, raising.plain)
    and identical(hilly.world, raising.hilly)
    and plain.felt == raising.plain_felt
    and hilly.felt == raising.hilly_felt
    and identical(hilly.winds, plain.winds)
    and hilly.sea_level == plain.sea_level
}

proof fn hills_only_steepen_routes(raising: Raising, season: Season, physics: Physics) {
  require raising.fills_no_hollow()
  claim if plan(raising.plain, raising.plain_felt, season, physics) returns plain_routes
      and plan(raising.hilly, raising.hilly_felt, season, physics) returns hilly_routes {
    TwoMaps {
      plain: plain_routes,
      hilly: hilly_routes,
      is_spared: raising.spared(),
    }.differ_only_in_drops()
  }

  Raising { plain, hilly, plain_felt, hilly_felt, .. } = raising
  if plan(plain, plain_felt, season, physics) returns plain_routes
      and plan(hilly, hilly_felt, season, physics) returns hilly_routes {
    is_spared = raising.spared()
    prove every cell in 0..plain_routes.size {
      steepens_route(plain_routes[cell], hilly_routes[cell], is_spared)
    } by {
      plain_map = SeasonMap.of(plain, plain_felt, season, physics)
      hilly_map = SeasonMap.of(hilly, hilly_felt, season, physics)
      here = plain.surface.place(cell)
      hills_only_steepen_a_hop(raising, plain_map, hilly_map, physics, here, :east)
      hills_only_steepen_a_hop(raising, plain_map, hilly_map, physics, here, :west)
      hills_only_steepen_a_hop(raising, plain_map, hilly_map, physics, here, :north)
      hills_only_steepen_a_hop(raising, plain_map, hilly_map, physics, here, :south)
    }
  }
}

// With hills on a plain, no hop lets more of its water through, and no hop drops a larger share on
// a cell that's felt as it was. So neither a hill's foot nor anything beyond it can gain rain.
proof fn hills_only_steepen_a_hop(
  raising: Raising,
  plain: SeasonMap<Int>,
  hilly: SeasonMap<Int>,
  physics: Physics,
  here: Place,
  side: Side,
) {
  require raising.fills_no_hollow(), is_met_as(raising, plain, hilly)
  require plain.felt.has(here), plain.sea_level.size == plain.felt.rows

  claim if hop(plain, physics, here, side) returns plain_hop
      and hop(hilly, physics, here, side) returns hilly_hop {
    steepens_hop(plain_hop, hilly_hop, raising.spared())
  }

  if neighbor(plain.world, here, side) is some(there) {
    (before, after) = (plain.sea_level[here.row], plain.sea_level[there.row])
    if lift_toward(plain, here, there, side) returns plain_lift
        and lift_toward(hilly, here, there, side) returns hilly_lift {
      hills_only_lift_air(raising, plain, hilly, here, there, side)
      rising_air_never_drops_less(physics, before, after, plain_lift, hilly_lift, 0)
    }
  }
}

proof fn hills_only_lift_air(
  raising: Raising,
  plain: SeasonMap<Int>,
  hilly: SeasonMap<Int>,
  here: Place,
  there: Place,
  side: Side,
) {
  require raising.fills_no_hollow(), is_met_as(raising, plain, hilly)
  require plain.felt.has(here), neighbor(plain.world, here, side) == there

  claim if lift_toward(plain, here, there, side) returns plain_lift
      and lift_toward(hilly, here, there, side) returns hilly_lift {
    if hilly.felt.at(there) == plain.felt.at(there) {
      hilly_lift == plain_lift
    } else {
      hilly_lift >= plain_lift
    }
  }

  // Air is only lifted on the plain as it leaves a hollow.
  depth = raising.level * micrometers_per_meter - plain.felt.at(here)
  prove is_felt_as_raised(
    plain.felt.at(here),
    hilly.felt.at(here),
    raising.level * micrometers_per_meter,
  )
  prove is_felt_as_raised(
    plain.felt.at(there),
    hilly.felt.at(there),
    raising.level * micrometers_per_meter,
  )
  if depth > 0
      and wind_between(plain.winds, here, there) returns wind
      and Heading.of(plain, here, wind) returns plain_heading
      and Heading.of(hilly, here, wind) returns hilly_heading {
    east_or_west: Side = if wind.east < 0.0 { :west } else { :east }
    north_or_south: Side = if wind.north < 0.0 { :south } else { :north }
    hills_only_raise_a_rim(raising, plain, hilly, here, east_or_west)
    hills_only_raise_a_rim(raising, plain, hilly, here, north_or_south)
    a_higher_rim_only_lifts_its_own_leg(plain_heading, hilly_heading, depth, side)
  }
}

proof fn hills_only_raise_a_rim(
  raising: Raising,
  plain: SeasonMap<Int>,
  hilly: SeasonMap<Int>,
  here: Place,
  side: Side,
) {
  require raising.fills_no_hollow(), is_met_as(raising, plain, hilly), plain.felt.has(here)

  spec depth = raising.level * micrometers_per_meter - plain.felt.at(here)

  claim if depth > 0
      and plain.rise_toward(here, side) returns plain_rise
      and hilly.rise_toward(here, side) returns hilly_rise {
    is_felt_as_raised(plain_rise, hilly_rise, depth)
  }
}

proof fn a_higher_rim_only_lifts_its_own_leg(
  plain: Heading,
  hilly: Heading,
  depth: Int,
  side: Side,
) {
  require hilly.warming == plain.warming
  require hilly.east_west.speed == plain.east_west.speed,
    hilly.north_south.speed == plain.north_south.speed
  require is_felt_as_raised(plain.east_west.rise, hilly.east_west.rise, depth)
  require is_felt_as_raised(plain.north_south.rise, hilly.north_south.rise, depth)

  spec is_spared = if side is :east | :west {
    hilly.east_west == plain.east_west
  } else {
    hilly.north_south == plain.north_south
  }

  claim if plain.lift(side) returns plain_lift and hilly.lift(side) returns hilly_lift {
    if is_spared { hilly_lift == plain_lift } else { hilly_lift >= plain_lift }
  }
}

proof fn drops_leave_the_schedule_alone(raising: Raising, plain: [Route], hilly: [Route]) {
  require raising.fills_no_hollow()
  require TwoMaps { plain, hilly, is_spared: raising.spared() }.differ_only_in_drops()
  claim if Schedule.of(raising.plain.surface, plain) returns plain_schedule
      and Schedule.of(raising.hilly.surface, hilly) returns hilly_schedule {
    hilly_schedule == plain_schedule
  }
}

// In each season, the two maps differ only in what their hops drop, and in the warmth of the hills.
pub spec fn steepens_year(
  plain: [Weather],
  hilly: [Weather],
  is_spared: [Bool],
  is_unraised: [Bool],
) -> Bool {
  hilly.size == plain.size and every season in 0..plain.size {
    steepens_season(plain[season], hilly[season], is_spared, is_unraised)
  }
}

spec fn steepens_season(
  plain: Weather,
  hilly: Weather,
  is_spared: [Bool],
  is_unraised: [Bool],
) -> Bool {
  TwoMaps { plain: plain.routes, hilly: hilly.routes, is_spared }.differ_only_in_drops()
    and hilly.schedule == plain.schedule
    and every cell, unraised in is_unraised {
      if unraised { hilly.evaporation.get(cell) == plain.evaporation.get(cell) }
    }
}

proof fn hills_only_steepen_a_season(raising: Raising, season: Season, physics: Physics) {
  require raising.fills_no_hollow()
  claim if Weather.of(raising.plain, raising.plain_felt, season, physics) returns plain_weather
      and Weather.of(raising.hilly, raising.hilly_felt, season, physics) returns hilly_weather {
    steepens_season(plain_weather, hilly_weather, raising.spared(), raising.unraised())
  }

  Raising { plain, hilly, plain_felt, hilly_felt, .. } = raising
  if Weather.of(plain, plain_felt, season, physics) returns plain_weather
      and Weather.of(hilly, hilly_felt, season, physics) returns hilly_weather {
    winds = prevailing(season.winds, plain.cell_km, plain.wraps, physics.wind_smoothing_km)
    hills_only_steepen_routes(raising, Season { ..season, winds }, physics)
    drops_leave_the_schedule_alone(raising, plain_weather.routes, hilly_weather.routes)
  }
}

pub proof fn hills_only_steepen_the_year(raising: Raising, seasons: [Season], physics: Physics) {
  require raising.fills_no_hollow()
  claim if weathers_of(raising.plain, raising.plain_felt, seasons, physics) returns plain_weathers
      and weathers_of(raising.hilly, raising.hilly_felt, seasons, physics) returns hilly_weathers {
    steepens_year(plain_weathers, hilly_weathers, raising.spared(), raising.unraised())
  }

  if weathers_of(raising.plain, raising.plain_felt, seasons, physics) returns plain_weathers
      and weathers_of(raising.hilly, raising.hilly_felt, seasons, physics) returns hilly_weathers {
    prove every number, season in seasons {
      steepens_season(
        plain_weathers[number],
        hilly_weathers[number],
        raising.spared(),
        raising.unraised(),
      )
    } by {
      hills_only_steepen_a_season(raising, season, physics)
    }
  }
}
