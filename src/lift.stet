// Works out how much the ground chills air, along the wind's own heading.
//
// A slanting wind is followed in legs along rows and columns, and on a slope one leg may climb
// while the other descends. So a leg's climb only counts for what the other's descent doesn't make
// up.

import ./grid { Place }
import ./physics { Chill, chill_per_micrometer, chill_per_warmth }
import ./season_map { Rise, SeasonMap, Warming }
import ./sides { Side, neighbor, wind_between }
import ./ticks { Ticks, leg_ticks }
import ./world { Wind }

// How much the ground chills the air that goes from here to there, which is beyond this side.
pub fn lift_toward<Sea: Owned>(
  map: SeasonMap<Sea>,
  here: Place,
  there: Place,
  side: Side,
) -> Chill {
  // Every climb counts, if the wind blows straight up it and the latitude is no warmer.
  claim if neighbor(map.world, here, side) == there
      and wind_between(map.winds, here, there) returns between
      and blows_straight_out(between, side) {
    if map.felt.at(there) > map.felt.at(here)
        and map.sea_level[there.row] <= map.sea_level[here.row] {
      result > 0
    }
  }

  // A descent counts as level ground. If its warming could offset the chill of a colder latitude,
  // air would bring more water over a hill than it does across a plain.
  if map.felt.at(there) <= map.felt.at(here) { return 0 }

  wind = wind_between(map.winds, here, there)
  if side.outward(wind) <= 0.0 { return 0 }
  Heading.of(map, here, wind).lift(side)
}

pub spec fn blows_straight_out(wind: Wind, side: Side) -> Bool {
  side.outward(wind) > 0.0 and (wind.east == 0.0 or wind.north == 0.0)
}

// The part of a wind that's along a row or a column. The speed is in whole ticks, so that a wind
// along a contour comes out exactly level.
pub data Leg { speed: Ticks, rise: Rise }

// A wind, and what lies ahead of it.
pub data Heading { east_west: Leg, north_south: Leg, warming: Warming }

pub fn Heading.of<Sea: Owned>(map: SeasonMap<Sea>, here: Place, wind: Wind) -> Heading {
  east_or_west: Side = if wind.east < 0.0 { :west } else { :east }
  north_or_south: Side = if wind.north < 0.0 { :south } else { :north }
  Heading {
    east_west: Leg { speed: leg_ticks(wind.east), rise: map.rise_toward(here, east_or_west) },
    north_south: Leg { speed: leg_ticks(wind.north), rise: map.rise_toward(here, north_or_south) },
    warming: map.warming_toward(here, north_or_south),
  }
}

// How fast air cools along the heading, as a Chill times a speed. That's its climb's cooling, less
// its latitude's warming. The numbers are bare on purpose, to check the code's constants: a Chill
// is 65 for each micrometer climbed, and a million for each unit of Warmth.
pub spec fn Heading.cooling(self) -> Int {
  65 * (@east_west.speed * @east_west.rise + @north_south.speed * @north_south.rise)
    - @north_south.speed * @warming * 1_000_000
}

// How much the ground chills the air that leaves by this side, beyond what level ground would.
pub fn Heading.lift(self, side: Side) -> Chill {
  claim if @cooling() <= 0 { result == 0 }

  warming = @warming_per_leg()
  east_west_chill = chill_per_micrometer * @east_west.rise - warming
  north_south_chill = chill_per_micrometer * @north_south.rise - warming
  match side {
    :east | :west =>
      net_chill(@east_west.speed, east_west_chill, @north_south.speed, north_south_chill)
    :north | :south =>
      net_chill(@north_south.speed, north_south_chill, @east_west.speed, east_west_chill)
  }
}

// Both legs get the same part of the warming, in a Chill's units and rounded up. If it all went to
// the north-south leg, a hill there would use it up, and add rain to the plain beside it.
fn Heading.warming_per_leg(self) -> Int {
  spec total = @warming * chill_per_warmth * @north_south.speed
  spec speeds = @east_west.speed + @north_south.speed

  claim 0 <= result <= @warming * chill_per_warmth
  claim total <= result * speeds <= total + speeds

  if @north_south.speed == 0 or @warming == 0 { return 0 }

  speed = i128(@east_west.speed) + @north_south.speed
  Int((i128(@warming * chill_per_warmth) * @north_south.speed + speed - 1) / speed)
}

// What's left of a leg's chill. If the other leg's is below zero, it comes off, by their speeds.
fn net_chill(speed: Ticks, chill: Int, other_speed: Ticks, other_chill: Int) -> Chill {
  spec exact = max(speed * chill + other_speed * min(other_chill, 0), 0)

  claim exact - speed <= result * speed <= exact
  claim if exact == 0 {
    result == 0
  } else if other_chill >= 0 or other_speed == 0 {
    result == chill
  }

  net = i128(speed) * chill + i128(other_speed) * min(other_chill, 0)
  if net <= 0 { 0 } else { Int(net / speed) }
}

// Between them, the legs chill air by as much as it cools along the heading, apart from rounding.
// So air that really climbs still rains.
pub proof fn the_legs_add_up(heading: Heading) {
  spec (east_west, north_south) = (heading.east_west, heading.north_south)

  claim if heading.lift(:east) returns east_west_chill
      and heading.lift(:north) returns north_south_chill {
    heading.cooling() - 2 * (east_west.speed + north_south.speed)
      <= east_west.speed * east_west_chill + north_south.speed * north_south_chill
      <= max(heading.cooling(), 0)
  }
}
