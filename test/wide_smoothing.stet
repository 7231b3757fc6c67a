// Smooths a million of the smallest cells at the widest setting, where the totals are largest. Half
// of each map is as high as land can be, and the other half as low.

import rainshadow { Climate, Extent, Grid, Latitude, Physics, Place, Season, Surface, Wind, World }

const n = 1_000_000

data WrongHeight { columns: Extent, wraps: Bool, place: Place }

fn weighted_mean(world: World<Int>, here: Place) -> F64 {
  var total: i128 = 0, weights: i128 = 0
  for cell, surface in world.surface.cells {
    there = world.surface.place(cell)
    var columns = (here.column - there.column).abs()
    if world.wraps { columns = min(columns, world.surface.columns - columns) }

    weight = (n - columns) * (n - (here.row - there.row).abs())
    total += weight * surface.height()
    weights += weight
  }

  F64(Int(total * 1_000_000_000 / weights)) / 1e9
}

fn check(columns: Extent, wraps: Bool) {
  rows = n / columns
  surface = Grid<Surface<Int>>.filled_by(columns, rows, place => {
    :land(if place.row * columns + place.column < n / 2 { 100_000 } else { -100_000 })
  })

  world = World { surface, latitudes: List.filled(rows, Latitude(40.0)), cell_km: 0.001, wraps }
  seasons = [Season { days: 365, winds: :everywhere(Wind {}) }]
  climate = Climate.new(world, seasons, Physics { height_smoothing_km: 1000.0 })
  for cell in [0, n / 3, n / 2, n - 1] {
    place = world.surface.place(cell)
    if (climate.felt_height(place) - weighted_mean(world, place)).abs() > 0.000_002 {
      fail WrongHeight { columns, wraps, place }
    }
  }
}

fn main() {
  for columns in [1, 1000, n] {
    for wraps in [false, true] { check(columns, wraps) }
  }
}
