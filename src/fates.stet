// Shares out the water above a cell. That goes by the wind alone, and never by the ground.

import ./physics { DaysAloft }
import ./share { Share, from_fraction, whole }
import ./sides { Outflow, Side, piling_up }
import ./world { Days, Kilometers }

const km_a_day_per_speed = 86.4  // 1 m/s

// Each of the first three shares is taken from what the ones before it leave. Air only uses two
// opposite sides where the winds part.
pub data Fates {
  rained: Share,     // Falls here, whatever the ground downwind is like.
  aloft: Share,      // Is still above this cell when the season ends.
  east_west: Share,  // Goes east or west. The rest goes north or south.
  east: Share,       // The part that goes east, of what goes east or west.
  north: Share,      // The part that goes north, of what goes north or south.
}

pub fn Fates.of(outflow: Outflow, cell_km: Kilometers, days: Days, days_aloft: DaysAloft) -> Fates {
  claim follows(result, outflow)

  (east, west) = (max(outflow.east, 0.0), max(outflow.west, 0.0))
  (north, south) = (max(outflow.north, 0.0), max(outflow.south, 0.0))
  prove (east + west == 0.0) == (outflow.east <= 0.0 and outflow.west <= 0.0)
  prove (north + south == 0.0) == (outflow.north <= 0.0 and outflow.south <= 0.0)

  // Three fates compete for the water, each at its own rate a day. Where more air comes in than
  // goes out, the rest has to climb, and its water falls.
  crossings_per_speed = km_a_day_per_speed / cell_km
  raining = 1.0 / days_aloft + piling_up(outflow) * crossings_per_speed
  outlasting = 1.0 / F64(days)
  leaving = ((east + west) + (north + south)) * crossings_per_speed

  Fates {
    rained: from_fraction(raining / (raining + outlasting + leaving)),
    aloft: from_fraction(outlasting / (outlasting + leaving)),
    east_west: share_of_speed(east + west, north + south),
    east: share_of_speed(east, west),
    north: share_of_speed(north, south),
  }
}

// The share that the first of two speeds has of their sum. Neither is negative.
fn share_of_speed(speed: F64, other: F64) -> Share {
  claim if speed == 0.0 { result == 0 } else if other == 0.0 { result == whole }

  if speed == 0.0 { return 0 }
  if other == 0.0 { return whole }
  from_fraction(speed / (speed + other))
}

// Whether any of the air that leaves the cell takes this side.
pub fn Fates.takes(self, side: Side) -> Bool {
  match side {
    :east => @east_west > 0 and @east > 0
    :west => @east_west > 0 and @east < whole
    :north => @east_west < whole and @north > 0
    :south => @east_west < whole and @north < whole
  }
}

// If the wind blows out of any side, the air takes only the sides that it blows out of.
pub spec fn follows(fates: Fates, outflow: Outflow) -> Bool {
  if outflow.east > 0.0 or outflow.west > 0.0 or outflow.north > 0.0 or outflow.south > 0.0 {
    every side: Side {
      if fates.takes(side) { outflow.at(side) > 0.0 }
    }
  }
}
