// Averages the heights that a mapmaker gives into the felt heights, which the air climbs.

import ./grid { Extent, Grid, Place }
import ./physics { HeightSmoothingKm }
import ./smoothing { reach_of }
import ./world { FeltHeight, World, per_meter }

// Gives each cell the weighted mean of the heights of the cells that are near it.
pub fn felt_heights<Sea: Owned>(
  world: World<Sea>,
  smoothing_km: HeightSmoothingKm,
) -> Grid<FeltHeight> {
  own = world.surface.map(cell => FeltHeight(cell.height() * per_meter))
  if smoothing_km <= world.cell_km { return own }

  // A cell's weight is its column's times its row's, so the mean can be taken one way at a time.
  reach = reach_of(smoothing_km, world.cell_km)
  by_rows = along_rows(own, reach, world.wraps)
  transposed(along_rows(transposed(by_rows), reach, wraps: false))
}

fn transposed(heights: Grid<FeltHeight>) -> Grid<FeltHeight> {
  Grid<FeltHeight>.filled_by(heights.rows, heights.columns, place => {
    heights.at(Place { column: place.row, row: place.column })
  })
}

fn along_rows(heights: Grid<FeltHeight>, reach: Size, wraps: Bool) -> Grid<FeltHeight> {
  rows = heights.cells.chunks(heights.columns).map(row => along_line(row, reach, wraps))
  Grid<FeltHeight>.filled_by(heights.columns, heights.rows, place => rows[place.row][place.column])
}

fn along_line(line: [FeltHeight], reach: Size, wraps: Bool) -> List<FeltHeight> {
  if not wraps {
    totals = Totals.of(line)
    return List.filled_by(line.size, at => {
      totals.mean(at, min(reach, at), min(reach, line.size - 1 - at), reach)
    })
  }

  // Each end is continued with cells from the other. One that's half way around is only ahead.
  (behind, ahead) = (min(reach, (line.size - 1) / 2), min(reach, line.size / 2))
  totals = Totals.of(line[line.size - behind..] + line + line[..ahead])
  List.filled_by(line.size, at => totals.mean(behind + at, behind, ahead, reach))
}

// For each position in a line, the total of the heights before it, and of each of those times its
// own position. A few of these give any weighted mean, however many cells are in it.
type Totals { heights: List<i128>, moments: List<i128> }

fn Totals.of(line: [FeltHeight]) -> Totals {
  var heights = List.filled(line.size + 1, i128(0)), moments = List.filled(line.size + 1, i128(0))
  for at, height in line {
    heights[at + 1] = heights[at] + height
    moments[at + 1] = moments[at] + i128(at) * height
  }

  Totals { heights, moments }
}

// Returns the mean of a cell and so many on either side, rounded down. The center weighs one more
// than `reach`, and each step away from it takes one off.
fn Totals.mean(self, center: Size, behind: Size, ahead: Size, reach: Size) -> FeltHeight {
  peak = reach + 1
  total = @ramp(center - behind, center, peak - center, 1)
    + @ramp(center, center + ahead + 1, peak + center, -1)
  weight = peak * (behind + 1 + ahead) - (behind * (behind + 1) + ahead * (ahead + 1)) / 2
  Int(total.floor_div(weight))
}

// Adds up the heights from `start` up to `end`, each times `base + slope * position`.
fn Totals.ramp(self, start: Size, end: Size, base: Int, slope: Int) -> i128 {
  (@heights[end] - @heights[start]) * base + (@moments[end] - @moments[start]) * slope
}
