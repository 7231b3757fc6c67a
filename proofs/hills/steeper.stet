// Step 2: hills that fill no hollow change only what some hops drop. None drops less, and those
// onto a cell that's felt as it was drop just the same.

import /src/grid { Grid, Place }
import /src/lift { Heading, lift_toward }
import /src/physics { Physics, rising_air_never_drops_less }
import /src/routes { hop, plan }
import /src/schedule { Schedule }
import /src/season_map { SeasonMap }
import /src/sides { Side, neighbor, wind_between }
import /src/smoothing { prevailing }
import /src/world { Season, Surface, per_meter }
import /src/year { Weather, weathers_of }
import ./drier { TwoMaps, drops_no_less, is_steeper }
import ./raising { Raising, is_felt_as_raised }

// These are the two maps as the air meets them in some one season.
spec fn is_met_as(raising: Raising, plain: SeasonMap<Int>, hilly: SeasonMap<Int>) -> Bool {
  identical(plain.world, raising.plain)
    and identical(hilly.world, raising.hilly)
    and plain.felt == raising.felt_plain
    and hilly.felt == raising.felt_hilly
    and identical(hilly.winds, plain.winds)
    and hilly.sea_level == plain.sea_level
}

proof fn hills_only_steepen_routes(raising: Raising, season: Season, physics: Physics) {
  require raising.fills_no_hollow()
  claim if plan(raising.plain, raising.felt_plain, season, physics) returns gentle
      and plan(raising.hilly, raising.felt_hilly, season, physics) returns steep {
    TwoMaps { steep, gentle, is_spared: raising.spared() }.differ_only_in_drops()
  }

  Raising { plain, hilly, level, felt_plain, felt_hilly } = raising
  if plan(plain, felt_plain, season, physics) returns gentle
      and plan(hilly, felt_hilly, season, physics) returns steep {
    is_spared = raising.spared()
    prove every cell in 0..gentle.size { is_steeper(steep[cell], gentle[cell], is_spared) } by {
      flat = SeasonMap.of(plain, felt_plain, season, physics)
      raised = SeasonMap.of(hilly, felt_hilly, season, physics)
      here = plain.surface.place(cell)
      hills_only_steepen_a_hop(raising, flat, raised, physics, here, :east)
      hills_only_steepen_a_hop(raising, flat, raised, physics, here, :west)
      hills_only_steepen_a_hop(raising, flat, raised, physics, here, :north)
      hills_only_steepen_a_hop(raising, flat, raised, physics, here, :south)
    }
  }
}

// With hills on a plain, no hop lets more of its water through, and no hop drops a larger share on
// a cell that's felt as it was. So neither a hill's foot nor anything beyond it can gain rain.
proof fn hills_only_steepen_a_hop(
  raising: Raising,
  plain: SeasonMap<Int>,
  hilly: SeasonMap<Int>,
  physics: Physics,
  here: Place,
  side: Side,
) {
  require raising.fills_no_hollow(), is_met_as(raising, plain, hilly)
  require plain.felt.has(here), plain.sea_level.size == plain.felt.rows

  claim if hop(plain, physics, here, side) returns gentle
      and hop(hilly, physics, here, side) returns steep {
    drops_no_less(steep, gentle, raising.spared())
  }

  if neighbor(plain.world, here, side) is some(there) {
    (before, after) = (plain.sea_level[here.row], plain.sea_level[there.row])
    if lift_toward(plain, here, there, side) returns low
        and lift_toward(hilly, here, there, side) returns high {
      hills_only_lift_air(raising, plain, hilly, here, there, side)
      rising_air_never_drops_less(physics, before, after, low, high, 0)
    }
  }
}

proof fn hills_only_lift_air(
  raising: Raising,
  plain: SeasonMap<Int>,
  hilly: SeasonMap<Int>,
  here: Place,
  there: Place,
  side: Side,
) {
  require raising.fills_no_hollow(), is_met_as(raising, plain, hilly)
  require plain.felt.has(here), neighbor(plain.world, here, side) == there

  claim if lift_toward(plain, here, there, side) returns low
      and lift_toward(hilly, here, there, side) returns high {
    if hilly.felt.at(there) == plain.felt.at(there) { high == low } else { high >= low }
  }

  // Air is only lifted on the plain as it leaves a hollow.
  depth = raising.level * per_meter - plain.felt.at(here)
  prove is_felt_as_raised(plain.felt.at(here), hilly.felt.at(here), raising.level * per_meter)
  prove is_felt_as_raised(plain.felt.at(there), hilly.felt.at(there), raising.level * per_meter)
  if depth > 0
      and wind_between(plain.winds, here, there) returns wind
      and Heading.of(plain, here, wind) returns gentle
      and Heading.of(hilly, here, wind) returns steep {
    hills_only_raise_a_rim(raising, plain, hilly, here, if wind.east < 0.0 { :west } else { :east })
    hills_only_raise_a_rim(
      raising,
      plain,
      hilly,
      here,
      if wind.north < 0.0 { :south } else { :north },
    )
    a_higher_rim_only_lifts_its_own_leg(gentle, steep, depth, side)
  }
}

proof fn hills_only_raise_a_rim(
  raising: Raising,
  plain: SeasonMap<Int>,
  hilly: SeasonMap<Int>,
  here: Place,
  side: Side,
) {
  require raising.fills_no_hollow(), is_met_as(raising, plain, hilly), plain.felt.has(here)

  spec depth = raising.level * per_meter - plain.felt.at(here)

  claim if depth > 0
      and plain.rise_toward(here, side) returns before
      and hilly.rise_toward(here, side) returns after {
    is_felt_as_raised(before, after, depth)
  }
}

proof fn a_higher_rim_only_lifts_its_own_leg(
  gentle: Heading,
  steep: Heading,
  depth: Int,
  side: Side,
) {
  require steep.warming == gentle.warming
  require steep.east_west.speed == gentle.east_west.speed,
    steep.north_south.speed == gentle.north_south.speed
  require is_felt_as_raised(gentle.east_west.rise, steep.east_west.rise, depth)
  require is_felt_as_raised(gentle.north_south.rise, steep.north_south.rise, depth)

  spec is_spared = if side is :east | :west {
    steep.east_west == gentle.east_west
  } else {
    steep.north_south == gentle.north_south
  }

  claim if gentle.lift(side) returns low and steep.lift(side) returns high {
    if is_spared { high == low } else { high >= low }
  }
}

proof fn drops_leave_the_schedule_alone(
  plain: Grid<Surface<Int>>,
  hilly: Grid<Surface<Int>>,
  steep: [routes.Route],
  gentle: [routes.Route],
  is_spared: [Bool],
) {
  require hilly.columns == plain.columns,
    hilly.rows == plain.rows,
    TwoMaps { steep, gentle, is_spared }.differ_only_in_drops()
  claim if Schedule.of(plain, gentle) returns usual and Schedule.of(hilly, steep) returns other {
    other == usual
  }
}

// In each season, the two maps differ only in what their hops drop, and in the warmth of the hills.
pub spec fn differ_only_in_drops(
  steep: [Weather],
  gentle: [Weather],
  is_spared: [Bool],
  is_unraised: [Bool],
) -> Bool {
  steep.size == gentle.size and every season in 0..gentle.size {
    is_steeper_weather(steep[season], gentle[season], is_spared, is_unraised)
  }
}

spec fn is_steeper_weather(
  steep: Weather,
  gentle: Weather,
  is_spared: [Bool],
  is_unraised: [Bool],
) -> Bool {
  TwoMaps { steep: steep.routes, gentle: gentle.routes, is_spared }.differ_only_in_drops()
    and steep.schedule == gentle.schedule
    and every cell, unraised in is_unraised {
      if unraised { steep.evaporation.get(cell) == gentle.evaporation.get(cell) }
    }
}

proof fn hills_only_steepen_a_season(raising: Raising, season: Season, physics: Physics) {
  require raising.fills_no_hollow()
  claim if Weather.of(raising.plain, raising.felt_plain, season, physics) returns gentle
      and Weather.of(raising.hilly, raising.felt_hilly, season, physics) returns steep {
    is_steeper_weather(steep, gentle, raising.spared(), raising.unraised())
  }

  Raising { plain, hilly, felt_plain, felt_hilly, .. } = raising
  if Weather.of(plain, felt_plain, season, physics) returns gentle
      and Weather.of(hilly, felt_hilly, season, physics) returns steep {
    winds = prevailing(season.winds, plain.cell_km, plain.wraps, physics.wind_smoothing_km)
    hills_only_steepen_routes(raising, Season { ..season, winds }, physics)
    drops_leave_the_schedule_alone(
      plain.surface,
      hilly.surface,
      steep.routes,
      gentle.routes,
      raising.spared(),
    )
  }
}

pub proof fn hills_only_steepen_the_year(raising: Raising, seasons: [Season], physics: Physics) {
  require raising.fills_no_hollow()
  claim if weathers_of(raising.plain, raising.felt_plain, seasons, physics) returns gentle
      and weathers_of(raising.hilly, raising.felt_hilly, seasons, physics) returns steep {
    differ_only_in_drops(steep, gentle, raising.spared(), raising.unraised())
  }

  if weathers_of(raising.plain, raising.felt_plain, seasons, physics) returns gentle
      and weathers_of(raising.hilly, raising.felt_hilly, seasons, physics) returns steep {
    prove every number, season in seasons {
      is_steeper_weather(steep[number], gentle[number], raising.spared(), raising.unraised())
    } by {
      hills_only_steepen_a_season(raising, season, physics)
    }
  }
}
