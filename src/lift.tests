import ./world { micrometers_per_meter }

// Climbing a kilometer chills air by this much.
const per_km = 1000 * micrometers_per_meter * chill_per_micrometer

fn leg(speed: Ticks, km: Int) -> Leg { Leg { speed, rise: 1000 * km * micrometers_per_meter } }

test "a warmer latitude offsets a climb" {
  // Climbing 2 km chills air by 13 degrees.
  (warming, lift) = each((0, 2 * per_km), (6_5000, per_km), (13_0000, 0), (20_0000, 0))
  expect Heading { east_west: leg(0, -5), north_south: leg(1, 2), warming }.lift(:south) == lift
}

test "legs that both climb each keep their own chill" {
  heading = Heading { east_west: leg(7, 1), north_south: leg(5, 3), warming: 0 }
  expect heading.lift(:east) == per_km and heading.lift(:north) == 3 * per_km
}

test "a leg's descent offsets the other's climb, by their speeds" {
  (speed, lift) = each((1, 3 * per_km), (2, 2 * per_km), (4, 0), (9, 0))
  heading = Heading { east_west: leg(2, 4), north_south: leg(speed, -2), warming: 0 }
  expect heading.lift(:east) == lift and heading.lift(:north) == 0
}
