// The maps, winds and years that the tests share.

import rainshadow {
  Climate, Grid, Height, Kilometers, Latitude, Physics, Place, Season, Surface, Wind, Winds, World,
}

pub const sea: Surface<Int> = :sea(0)

pub fn at(column: Int, row: Int = 0) -> Place { Place { column, row } }

// In reading order.
pub fn places_of(world: World<Int>) -> List<Place> {
  List.filled_by(world.surface.cells.size, cell => world.surface.place(cell))
}

// A digit is land that many kilometers high, and a letter is a sea of that name.
pub fn drawn(rows: [Str], north: Latitude = 30.0, south: Latitude = 30.0) -> World<Char> {
  surface = Grid<Surface<Char>>.filled_by(rows[0].size, rows.size, place => {
    mark = rows[place.row][place.column]
    if mark.is_digit() { :land(1000 * Int(mark - '0')) } else { :sea(Char(mark)) }
  })

  World {
    surface,
    latitudes: rainshadow.latitudes_between(north, south, rows.size),
    cell_km: 200.0,
  }
}

// The cells are in reading order, and there's a row for each latitude.
pub fn listed(cells: [Surface<Int>], latitudes: [Latitude], cell_km: Kilometers) -> World<Int> {
  surface = Grid.from_cells(cells.size / latitudes.size, latitudes.size, copy cells)
    else panic("the cells fill their rows")

  World { surface, latitudes, cell_km }
}

// Every row is at the one latitude.
pub fn map_of(
  columns: Int,
  rows: Int,
  cell_km: Kilometers,
  latitude: Latitude,
  cell_at: fn(Place) -> Surface<Int>,
) -> World<Int> {
  surface = Grid<Surface<Int>>.filled_by(columns, rows, cell_at)
  World { surface, latitudes: List.filled(rows, latitude), cell_km }
}

// Whatever isn't sea is land at sea level.
pub fn level_map(
  columns: Int,
  rows: Int,
  cell_km: Kilometers,
  latitude: Latitude,
  is_sea: fn(Place) -> Bool,
) -> World<Int> {
  map_of(columns, rows, cell_km, latitude, place => if is_sea(place) { sea } else { :land(0) })
}

// A cell of sea, and then land of these heights to the east.
pub fn coast(heights: [Height], cell_km: Kilometers) -> World<Int> {
  map_of(1 + heights.size, 1, cell_km, 20.0, place => {
    if place.column == 0 { sea } else { :land(heights[place.column - 1]) }
  })
}

// Columns 10 to 17 are land at sea level, between two seas.
pub fn isthmus(seasons: [Season]) -> Climate<Int> {
  world = map_of(28, 1, 200.0, 10.0, place => match place.column {
    0..=9 => :sea(0)
    10..=17 => :land(0)
    else => :sea(1)
  })

  Climate.new(world, seasons)
}

// The wind blows over the isthmus from the west for most of the year, and then hard from the east.
pub fn monsoon() -> Climate<Int> {
  isthmus([blowing(east: 6.0, days: 300), blowing(east: -9.0, days: 65)])
}

pub fn three_seasons() -> Climate<Int> {
  isthmus([
    blowing(east: 8.0, days: 120),
    blowing(east: 2.0, days: 120),
    blowing(east: -4.0, days: 125),
  ])
}

pub fn steady(east: F64 = 0.0, north: F64 = 0.0) -> Winds { :everywhere(Wind { east, north }) }

pub fn by_cell(world: World<Int>, wind_at: fn(Place) -> Wind) -> Winds {
  :by_cell(Grid<Wind>.filled_by(world.surface.columns, world.surface.rows, wind_at))
}

pub fn blowing(east: F64 = 0.0, north: F64 = 0.0, days: Int = 180) -> Season {
  Season { days, winds: steady(east, north) }
}

// The year is one season of 365 days.
pub fn year_of(world: World<Int>, winds: Winds, physics: Physics = Physics {}) -> Climate<Int> {
  Climate.new(world, [Season { days: 365, winds }], physics)
}
