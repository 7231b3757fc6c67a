// Averages the winds that a mapmaker gives into the prevailing winds, which the water follows.

import ./grid { Grid, Place }
import ./physics { SmoothingKm }
import ./reach { reach_of }
import ./ticks { nearest_ticks, ticks_per_speed }
import ./world { Kilometers, Speed, Wind, Winds }

// Gives each cell the mean of the winds of the cells that are near it.
pub fn prevailing(
  given: Winds,
  cell_km: Kilometers,
  wraps: Bool,
  smoothing_km: SmoothingKm,
) -> Winds {
  claim if given is :everywhere(_) { identical(result, given) }
  claim if given is :by_cell(grid) and smoothing_km <= cell_km {
    every place: Place {
      if grid.has(place) { result.at(place) == given.at(place) }
    }
  }

  :by_cell(winds) = given else return given
  reach = reach_of(smoothing_km, cell_km)

  // These two have to be exact, even for a speed that isn't a whole number of ticks.
  if winds.cells.all(wind => wind == winds.cells[0]) { return :everywhere(winds.cells[0]) }
  if reach == 0 { return given }

  east = CornerSums.of(winds, wind => wind.east)
  north = CornerSums.of(winds, wind => wind.north)
  :by_cell(Grid<Wind>.filled_by(winds.columns, winds.rows, place => {
    columns = Span.around(place.column, reach, winds.columns, wraps)
    rows = Span.around(place.row, reach, winds.rows, wraps: false)
    Wind { east: east.mean(columns, rows), north: north.mean(columns, rows) }
  }))
}

// The columns or rows from `start` up to `end`. On a map that wraps, the columns can run past the
// east edge, and go on from the west.
data Span { start: Size, end: Size }

spec fn Span.has(self, at: Int) -> Bool { @start <= at < @end }

// Returns those of `count` columns or rows that are within reach of one of them, each once.
fn Span.around(center: Size, reach: Size, count: Size, wraps: Bool) -> Span {
  require center < count
  claim result.start < count and result.start < result.end <= result.start + count
  claim every other in 0..count {
    apart = (other - center).abs()
    (result.has(other) or result.has(other + count))
      == (apart <= reach or (wraps and count - apart <= reach))
  }

  if not wraps {
    return Span { start: max(center - reach, 0), end: min(center + reach + 1, count) }
  }

  if 2 * reach + 1 >= count { return Span { start: 0, end: count } }

  start = if center >= reach { center - reach } else { center - reach + count }
  Span { start, end: start + 2 * reach + 1 }
}

// For each corner of a cell, the ticks of all the cells that are north and west of it. A few of
// these give the total of any rectangle, however large it is. Sums of floats would carry rounding
// from all over the map, and so could stir a calm, or take a mean past the fastest Speed.
type CornerSums { columns: Size, by_corner: List<i128> }

fn CornerSums.of(winds: Grid<Wind>, speed_of: fn(Wind) -> Speed) -> CornerSums {
  width = winds.columns + 1
  var by_corner = List.filled(width * (winds.rows + 1), i128(0))
  for row in 0..winds.rows {
    var in_row: i128 = 0
    for column in 0..winds.columns {
      in_row += nearest_ticks(speed_of(winds.at(Place { column, row })))
      above = row * width + column + 1
      by_corner[above + width] = by_corner[above] + in_row
    }
  }

  CornerSums { columns: winds.columns, by_corner }
}

fn CornerSums.mean(self, columns: Span, rows: Span) -> Speed {
  var ticks = @west_of(min(columns.end, @columns), rows) - @west_of(columns.start, rows)
  if columns.end > @columns { ticks += @west_of(columns.end - @columns, rows) }

  count = (columns.end - columns.start) * (rows.end - rows.start)
  F64(Int(ticks / count)) / ticks_per_speed
}

fn CornerSums.west_of(self, column: Size, rows: Span) -> i128 {
  width = @columns + 1
  @by_corner[rows.end * width + column] - @by_corner[rows.start * width + column]
}
