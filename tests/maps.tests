// Small maps for the tests to share.

import rainshadow { Grid, Latitude, Place, Season, Surface, Wind, World }

// A digit is land that many kilometers high, and a letter is a sea of that name.
pub fn drawn(rows: [Str], north: Latitude = 30.0, south: Latitude = 30.0) -> World<Char> {
  surface = Grid<Surface<Char>>.filled_by(rows[0].size, rows.size, place => {
    mark = rows[place.row][place.column]
    if mark.is_digit() { :land(1000 * Int(mark - '0')) } else { :sea(Char(mark)) }
  })

  World {
    surface,
    latitudes: rainshadow.latitudes_between(north, south, rows.size),
    cell_km: 200.0,
  }
}

pub fn blowing(east: F64 = 0.0, north: F64 = 0.0, days: Int = 180) -> Season {
  Season { days, winds: :everywhere(Wind { east, north }) }
}

pub fn at(column: Int, row: Int = 0) -> Place { Place { column, row } }
