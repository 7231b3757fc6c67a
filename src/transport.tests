fn only(hop: Hop) -> Fork { Fork { share: whole, first: hop, second: :off_map } }

// A tenth falls, a ninth of the rest stays, and all that's left goes east or west.
fn toward(hop: Hop) -> Route {
  Route {
    rained: whole / 10,
    aloft: whole / 9,
    zonal: whole,
    east_west: only(hop),
    north_south: only(:off_map),
  }
}

fn carry_as_one_group(routes: [Route], water: List<Units>) -> Outcome {
  cells = List.filled_by(routes.size, cell => u32(cell))
  carry(routes, Schedule { cells, group_ends: [u32(routes.size)] }, water)
}

test "water is passed downwind, and what a climb drops falls on the cell that's climbed" {
  outcome = carry_as_one_group([toward(:to(1, whole / 2)), toward(:off_map)], [1000, 0])
  expect outcome == Outcome { rain: [100, 440], aloft: [100, 40], blown_off: 320 }
}

test "a slanting wind splits the water between two neighbors" {
  slanting = Route { ..toward(:to(0, 0)), zonal: whole / 4, north_south: only(:to(1, 0)) }
  expect carry_as_one_group([toward(:off_map), toward(:off_map), slanting], [0, 0, 1000]).rain
    == [20, 60, 100]
}

test "winds that part send the water both ways" {
  east_west = Fork { share: whole / 4, first: :to(0, 0), second: :to(1, 0) }
  parting = Route { ..toward(:off_map), east_west }
  expect carry_as_one_group([toward(:off_map), toward(:off_map), parting], [0, 0, 1000]).rain
    == [20, 60, 100]
}

test "a loop runs dry even if its shares round to nothing" {
  circling = Route { ..toward(:to(0, 0)), rained: 0, aloft: 0 }
  expect carry_as_one_group([circling], [50]) == Outcome { rain: [50], aloft: [0], blown_off: 0 }
}
