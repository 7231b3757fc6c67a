import random

// For one row of cells that are 100 km wide, whose winds all blow along it.
fn along_row(speeds: [Speed], wraps: Bool = false, smoothing_km: SmoothingKm = 200.0) -> List<F64> {
  given = Grid<Wind>.filled_by(speeds.size, 1, place => Wind { east: speeds[place.column] })
  winds = prevailing(:by_cell(given), 100.0, wraps, smoothing_km)
  List.filled_by(speeds.size, column => winds.at(Place { column, row: 0 }).east)
}

test "each cell gets the mean of the winds that are near it" {
  speeds: List<Speed> = [12.0, 6.0, 3.0, 9.0, 0.0]
  expect along_row(speeds) == [9.0, 7.0, 6.0, 4.0, 4.5]
  expect along_row(speeds, wraps: true) == [6.0, 7.0, 6.0, 4.0, 7.0]
  expect along_row(speeds, wraps: true, smoothing_km: 1000.0) == [6.0; 5]
}

test "a gust is shared among fewer cells at the map's sides and corners" {
  given = Grid<Wind>.filled_by(3, 3, place => {
    if place == Place { column: 1, row: 1 } { Wind { east: 36.0, north: 18.0 } } else { Wind {} }
  })

  shares = [9.0, 6.0, 9.0, 6.0, 4.0, 6.0, 9.0, 6.0, 9.0]
  expect prevailing(:by_cell(given), 100.0, wraps: false, smoothing_km: 120.0) is :by_cell(winds)
    and winds.cells == shares.map(east => Wind { east, north: east / 2.0 })
}

test "winds that aren't near a calm leave it exactly calm" (far: [Speed; 3], wraps: Bool) {
  expect along_row([far[0], far[1], 0.0, 0.0, 0.0, far[2]], wraps)[3] == 0.0
}

test "equal and opposite winds cancel exactly" (speed: Speed, far: Speed) {
  expect along_row([far, speed, -speed])[2] == 0.0
}

test "the fastest winds have a mean that's no faster" (far: Speed) {
  fastest: Speed = each(1000.0, -1000.0)
  expect along_row([far, fastest, fastest, fastest])[2] == fastest
}

test "a mean is between the winds that were given, at any scale" (
  pair: [Wind; 2],
  seed: u64,
  cell_km: Kilometers,
  wraps: Bool,
  smoothing_km: SmoothingKm,
) {
  var rng = random.new(seed)
  given = Grid<Wind>.filled_by(1 + rng.below(5), 1 + rng.below(5), _ => pair[rng.below(2)])
  winds = prevailing(:by_cell(given), cell_km, wraps, smoothing_km)
  for cell in 0..given.cells.size {
    mean = winds.at(given.place(cell))
    expect is_between(mean.east, pair[0].east, pair[1].east)
    expect is_between(mean.north, pair[0].north, pair[1].north)
  }
}

// Allows for rounding to ticks.
fn is_between(speed: F64, a: F64, b: F64) -> Bool {
  min(a, b) - 2e-16 <= speed <= max(a, b) + 2e-16
}
