// Hills on a plain that spans several latitudes, with the year's rain in whole units.

import rainshadow { Climate, Grid, Height, Latitude, Season, Surface, Wind, World }
import ./maps { at, blowing, listed, sea, steady, year_of }

const plain: Surface<Int> = :land(0)

// Returns the rain on four cells of land, in the order that a wind toward the pole crosses them.
fn rain_from_coast(coast: Height, is_southern: Bool) -> List<Int> {
  world = if is_southern {
    listed([sea, :land(coast), plain, plain, plain], [-35.0, -40.0, -45.0, -50.0, -55.0], 555.0)
  } else {
    listed([plain, plain, plain, :land(coast), sea], [55.0, 50.0, 45.0, 40.0, 35.0], 555.0)
  }

  climate = year_of(world, steady(north: if is_southern { -7.0 } else { 7.0 }))
  List.filled_by(4, step => climate.rain(at(0, if is_southern { 1 + step } else { 3 - step })))
}

test "a level plain gets less rain toward the pole" {
  expect rain_from_coast(0, each(false, true)) == [438_093, 313_992, 220_397, 151_799]
}

test "a hill on the coast takes rain from the plain behind it" {
  rain = rain_from_coast(450, each(false, true))
  expect rain[0] > 438_093
  expect rain[1] <= 313_992 and rain[2] <= 220_397 and rain[3] <= 151_799
}

// The sea reaches latitude 40. The land behind it falls from `scarp` by 80 m a degree.
fn rain_at_60(scarp: Height) -> Int {
  latitudes = List<Latitude>.filled_by(31, row => F64(60 - row))
  cells = List<Surface<Int>>.filled_by(31, row => {
    latitude = 60 - row
    if latitude <= 40 { sea } else { :land(max(scarp - 80 * (latitude - 41), 0)) }
  })

  year_of(listed(cells, latitudes, 111.0), steady(north: 7.0)).rain(at(0, 0))
}

test "a long slope down from a scarp doesn't water the far plain" {
  expect rain_at_60(0) == 212_594
  expect rain_at_60(1000) <= 212_594
}

fn rain_in_reversing_wind(hill: Height) -> Int {
  world = listed([sea, plain, plain, :land(hill)], [55.0, 50.0, 45.0, 40.0], 555.0)
  Climate.new(world, [blowing(north: -7.0), blowing(north: 7.0)]).rain(at(0, 1))
}

test "air that waits over a hill for the next season brings no more rain back" {
  expect rain_in_reversing_wind(0) == 75_670
  expect rain_in_reversing_wind(400) <= 75_670
}

fn rain_in_turning_wind(hills: Height) -> Int {
  world = listed([sea, plain, plain, plain, :land(hills), :land(hills)], [50.0, 45.0, 40.0], 555.0)
  (south, east, north) = (Wind { north: -7.0 }, Wind { east: 7.0 }, Wind { north: 7.0 })
  winds = Grid<Wind>.from_cells(2, 3, [south, north, south, north, east, north])
    else panic("each cell has a wind")

  year_of(world, :by_cell(winds)).rain(at(1, 0))
}

test "a wind that turns over hills brings no more rain back" {
  expect rain_in_turning_wind(0) == 14_936
  expect rain_in_turning_wind(400) <= 14_936
}

// The plain is at 400 m, so a wind toward the southeast climbs out of the sea in the northwest. The
// hill is south of the sea, and the cell that's asked about is east of it.
fn rain_beside(hill: Height) -> Int {
  world = listed([sea, :land(400), :land(hill), :land(400)], [50.0, 45.0], 555.0)
  Climate.new(world, [blowing(east: 6.0, north: -6.0)]).rain(at(1, 0))
}

test "a hill doesn't use up the warming that spares the coast beside it" {
  expect rain_beside(each(401, 600, 5000)) == rain_beside(400)
}

// The wind blows along the north edge, and a little off it.
fn rain_along_the_edge(hill: Height) -> Int {
  high: Surface<Int> = :land(400)
  world = listed([sea, high, high, :land(hill), high, high], [40.0, 40.0], 555.0)
  Climate.new(world, [blowing(east: 8.0, north: 2.0)]).rain(at(2, 0))
}

test "a hill behind a sea on the map's edge lets no more water past the coast" {
  expect rain_along_the_edge(each(401, 1600, 5000)) <= rain_along_the_edge(400)
}

test "the README's example gets the rain that it prints" {
  surface = Grid<Surface<Int>>.filled_by(12, 3, place => match place.column {
    0..=6 => sea
    9 => :land(3000)
    else => :land(100)
  })

  world = World { surface, latitudes: rainshadow.latitudes_between(36.0, 33.0, 3), cell_km: 100.0 }
  climate = Climate.new(world, [
    Season { ..blowing(east: 4.0, days: 183), sun_latitude: 15.0 },
    Season { ..blowing(east: 8.0, days: 182), sun_latitude: -15.0 },
  ])

  expect [8, 9, 10].map(column => climate.rain(at(column, 1))) == [468_023, 4_957_590, 184_215]
}
