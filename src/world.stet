// What a mapmaker supplies: the land, the seas, the latitudes and each season's winds.

import ./grid { Extent, Grid, Place }

// The ranges here are wide enough for any planet, and they keep NaN and overflow out.

// In meters above sea level.
pub type Height = Int where -100_000 <= it <= 100_000

// A height as the air feels it, in micrometers. Any coarser, and a gentle slope of small cells
// would be a staircase, which rains in stripes.
pub type FeltHeight = Int
  where -100_000 * micrometers_per_meter <= it <= 100_000 * micrometers_per_meter

pub const micrometers_per_meter = 1_000_000

// In degrees north of the equator.
pub type Latitude = F64 where -90.0 <= it <= 90.0

// In meters a second.
pub type Speed = F64 where -1000.0 <= it <= 1000.0

pub type Kilometers = F64 where 0.001 <= it <= 1_000_000.0
pub type Days = Int where 1 <= it <= 1_000_000

// Sea is the mapmaker's own name for a body of water. A lake is a sea whose surface isn't at sea
// level. Water has no depth here, because air doesn't climb the sea floor.
pub type Surface<Sea: Owned> = land(Height) | sea(Sea) | lake(Sea, Height)

pub fn Surface.height(self) -> Height {
  claim if self is :land(meters) | :lake(_, meters) { result == meters } else { result == 0 }

  match self {
    :land(height) | :lake(_, height) => height
    :sea(_) => 0
  }
}

// Returns the name of the sea or the lake, or none for land.
pub fn Surface.water(self) -> read Sea? {
  match self {
    :sea(name) | :lake(name, _) => name
    :land(_) => none
  }
}

pub data World<Sea: Owned> {
  surface: Grid<Surface<Sea>>,
  latitudes: List<Latitude>,  // One for each row.
  cell_km: Kilometers,        // The side of a cell. All cells are squares of the same size.
  wraps: Bool = false,        // Whether the east edge joins the west edge.
}

// Returns the latitude of the middle of each row, for a map whose edges are at these latitudes.
pub fn latitudes_between(north: Latitude, south: Latitude, rows: Extent) -> List<Latitude> {
  List.filled_by(rows, row => Latitude(north + (south - north) * (F64(row) + 0.5) / F64(rows)))
}

// Where the air is going, so a wind from the west has a positive `east`.
pub data Wind { east: Speed = 0.0, north: Speed = 0.0 }

pub type Winds = everywhere(Wind) | by_cell(Grid<Wind>)

pub fn Winds.at(self, place: Place) -> Wind {
  claim if self is :everywhere(wind) { identical(result, wind) }
  claim if self is :by_cell(winds) {
    identical(result, winds.cells[place.row * winds.columns + place.column])
  }

  match self {
    :everywhere(wind) => wind
    :by_cell(winds) => winds.at(place)
  }
}

pub data Season {
  days: Days,
  winds: Winds,
  sun_latitude: Latitude = 0.0,  // Where the sun is overhead, which is 23.4 in June on Earth.
}

// The parts of the input don't fit together. Seasons are counted from 0.
pub type Mismatch = no_seasons | latitude_count(Size) | wind_grid_of_season(Size)

pub Mismatch is Shown {
  fn text(self) -> Text {
    match self {
      :no_seasons => "a year needs at least one season"
      :latitude_count(count) => "the map needs one latitude for each row, but has {count}"
      :wind_grid_of_season(season) => "the winds of season {season} aren't the shape of the map"
    }
  }
}

pub spec fn fit_together<Sea: Owned>(world: World<Sea>, seasons: [Season]) -> Bool {
  seasons.size > 0 and world.latitudes.size == world.surface.rows and every season in seasons {
    if season.winds is :by_cell(winds) {
      winds.columns == world.surface.columns and winds.rows == world.surface.rows
    }
  }
}

pub fn check_fit<Sea: Owned>(world: World<Sea>, seasons: [Season]) fails Mismatch {
  claim succeeds == fit_together(world, seasons)

  if seasons.is_empty() { fail :no_seasons }
  if world.latitudes.size != world.surface.rows { fail :latitude_count(world.latitudes.size) }

  shape = (world.surface.columns, world.surface.rows)
  for number, season in seasons {
    if season.winds is :by_cell(winds) and (winds.columns, winds.rows) != shape {
      fail :wind_grid_of_season(number)
    }
  }
}
