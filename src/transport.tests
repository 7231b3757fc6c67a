import ./fates { Fates }
import ./sides { BySide }

// A tenth falls, a ninth of the rest stays, and all that's left goes east.
fn toward(hop: Hop) -> Route {
  Route {
    fates: Fates {
      rained: whole / 10,
      aloft: whole / 9,
      east_west: whole,
      east: whole,
      north: whole,
    },
    hops: BySide { east: hop, west: :off_map, north: :off_map, south: :off_map },
  }
}

fn carry_as_one_group(routes: [Route], water: List<Units>) -> Outcome {
  cells = List.filled_by(routes.size, cell => u32(cell))
  carry(routes, Schedule { cells, group_ends: [u32(routes.size)] }, water)
}

test "water is passed downwind, and what a climb drops falls on the cell that's climbed" {
  outcome = carry_as_one_group([toward(:to(1, whole / 2)), toward(:off_map)], [1000, 0])
  expect outcome == Outcome { rain: [100, 440], aloft: [100, 40], blown_off: 320 }
}

test "a slanting wind splits the water between two neighbors" {
  var slanting = toward(:to(0, 0))
  slanting.fates.east_west = whole / 4
  slanting.hops.north = :to(1, 0)
  expect carry_as_one_group([toward(:off_map), toward(:off_map), slanting], [0, 0, 1000]).rain
    == [20, 60, 100]
}

test "winds that part send the water both ways" {
  var parting = toward(:to(0, 0))
  parting.fates.east = whole / 4
  parting.hops.west = :to(1, 0)
  expect carry_as_one_group([toward(:off_map), toward(:off_map), parting], [0, 0, 1000]).rain
    == [20, 60, 100]
}

test "a loop runs dry even if its shares round to nothing" {
  var circling = toward(:to(0, 0))
  circling.fates.rained = 0
  circling.fates.aloft = 0
  expect carry_as_one_group([circling], [50]) == Outcome { rain: [50], aloft: [0], blown_off: 0 }
}
