import ./grid { Grid }
import ./height_smoothing { felt_heights }
import ./world { Wind }

// Three cells square, with a hill in the middle. Wind at 1 m/s crosses a cell in a day.
fn hill(wraps: Bool = false) -> World<Int> {
  surface = Grid<world.Surface<Int>>.filled_by(3, 3, place => {
    :land(if place == Place { column: 1, row: 1 } { 1000 } else { 0 })
  })

  World { surface, latitudes: [50.0, 40.0, 30.0], cell_km: 86.4, wraps }
}

const felt_hill = felt_heights(hill(), smoothing_km: 0.0)

fn routes_in(wind: Wind, wraps: Bool = false) -> List<Route> {
  plan(
    hill(wraps),
    felt_hill,
    Season { days: 4, winds: :everywhere(wind) },
    Physics { days_aloft: 4.0 },
  )
}

test "water is shared out by the rates of its three fates" {
  route = routes_in(Wind { east: 0.375, north: -0.125 })[0]
  expect route.fates.rained == share.whole / 4
  expect route.fates.aloft == share.whole / 3
  expect route.fates.east_west == share.whole / 4 * 3
}

test "air drops water going up a hill, and none coming down" {
  routes = routes_in(Wind { east: 5.0 })
  expect routes[3].hops.east is :to(4, dropped) and dropped > 0
  expect routes[4].hops.east == :to(5, 0)
}

test "air drops water going toward the pole, and none coming back" {
  expect routes_in(Wind { north: 5.0 })[3].hops.north is :to(0, dropped) and dropped > 0
  expect routes_in(Wind { north: -5.0 })[3].hops.south == :to(6, 0)
}

test "air that comes down toward the pole drops as much as over level ground" {
  routes = routes_in(Wind { north: 5.0 })
  expect routes[3].hops.north is :to(0, level) and routes[4].hops.north == :to(1, level)
}

test "a warmer latitude offsets part of a climb" {
  routes = routes_in(Wind { east: 5.0, north: -5.0 })
  expect routes[1].hops.south is :to(4, southward)
    and routes[3].hops.east is :to(4, eastward)
    and 0 < southward < eastward
}

test "only the east and west edges can join" {
  wind = Wind { east: -5.0, north: 5.0 }
  expect routes_in(wind)[0].hops.west == :off_map
  expect routes_in(wind, wraps: true)[0].hops.west == :to(2, 0)
  expect routes_in(wind, wraps: true)[0].hops.north == :off_map
}

test "in a calm, what doesn't fall stays aloft" {
  expect routes_in(Wind {}).all(route => route.fates.aloft == share.whole)
}

test "it rains more where winds meet" {
  winds = Grid<Wind>.filled_by(3, 3, place => Wind { east: 5.0, north: F64(place.row - 1) })
  meeting =
    plan(hill(), felt_hill, Season { days: 4, winds: :by_cell(winds) }, Physics { days_aloft: 4.0 })

  // Air piles up at 1 m/s, which adds a whole cell's air each day to the usual quarter.
  expect meeting[3].fates.rained == share.from_fraction(1.25 / 6.5)
  expect routes_in(Wind { east: 5.0 })[3].fates.rained == share.from_fraction(0.25 / 5.5)
}
