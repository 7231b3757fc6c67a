// A rectangle of cells, which is how maps come in and go out.

// Column 0 is the west edge of the map, and row 0 is the north edge.
pub data Place { column: Int, row: Int }

pub Place is Shown {
  fn text(self) -> Text { "({@column}, {@row})" }
}

// Whether this place comes first, reading a row at a time from the northwest.
pub spec fn Place.is_before(self, other: Place) -> Bool {
  @row < other.row or (@row == other.row and @column < other.column)
}

// A number of columns or rows.
pub type Extent = Int where it >= 1

// The cells are listed a row at a time, from the northwest corner.
pub type Grid<T: Owned> {
  pub readonly columns: Extent,
  pub readonly rows: Extent,
  pub readonly cells: List<T>,
} where cells.size == columns * rows

// Returns none unless the cells fill exactly that many columns and rows.
pub fn Grid.from_cells(columns: Extent, rows: Extent, take cells: List<T>) -> Grid<T>? {
  if columns.checked_mul(rows) != cells.size { return none }
  Grid { columns, rows, cells }
}

pub fn Grid.filled_by(columns: Extent, rows: Extent, cell_at: fn(Place) -> T) -> Grid<T> {
  cells = List.filled_by(columns * rows, index => cell_at(place_of(index, columns)))
  Grid { columns, rows, cells }
}

pub fn Grid.map<T: Owned, U: Owned>(self, convert: fn(T) -> U) -> Grid<U> {
  Grid { columns: @columns, rows: @rows, cells: @cells.map(cell => convert(cell)) }
}

pub fn Grid.has(self, place: Place) -> Bool {
  0 <= place.column < @columns and 0 <= place.row < @rows
}

pub fn Grid.at(self, place: Place) -> read T {
  require @has(place)
  claim identical(result, @cells[place.row * @columns + place.column])

  @cells[@index(place)]
}

// Returns a place's position in `cells`.
pub fn Grid.index(self, place: Place) -> Size {
  require @has(place)
  claim result < @cells.size and @place(result) == place

  place.row * @columns + place.column
}

// Returns the place of a position in `cells`.
pub fn Grid.place(self, index: Size) -> Place {
  require index < @cells.size
  claim @has(result) and result.row * @columns + result.column == index

  place_of(index, @columns)
}

fn place_of(index: Int, columns: Extent) -> Place {
  Place { column: index % columns, row: index / columns }
}
