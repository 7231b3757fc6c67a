// Averages the heights that a mapmaker gives into the felt heights, which the air climbs.

import ./grid { Grid, Place }
import ./means { Ramp, Reach, Window, grid_mean, line_mean, row_means, row_of }
import ./physics { HeightSmoothingKm }
import ./reach { reach_of }
import ./world { FeltHeight, Surface, World, micrometers_per_meter }

// Gives each cell the weighted mean of the heights of the cells that are near it.
pub fn felt_heights<Sea: Owned>(
  world: World<Sea>,
  smoothing_km: HeightSmoothingKm,
) -> Grid<FeltHeight> {
  claim result.columns == world.surface.columns and result.rows == world.surface.rows
  claim if own_heights(world.surface) returns given {
    are_means_of(result, given, reach_on(world, smoothing_km))
  }

  smoothed(own_heights(world.surface), reach_of(smoothing_km, world.cell_km), world.wraps)
}

pub fn own_heights<Sea: Owned>(surface: Grid<Surface<Sea>>) -> Grid<FeltHeight> {
  claim result.columns == surface.columns and result.rows == surface.rows
  claim every cell, height in result.cells {
    height == surface.cells[cell].height() * micrometers_per_meter
  }

  surface.map(cell => FeltHeight(cell.height() * micrometers_per_meter))
}

pub spec fn reach_on<Sea: Owned>(world: World<Sea>, smoothing_km: HeightSmoothingKm) -> Reach {
  Reach { cells: reach_of(smoothing_km, world.cell_km), wraps: world.wraps }
}

pub spec fn are_means_of(felt: Grid<FeltHeight>, heights: Grid<FeltHeight>, reach: Reach) -> Bool {
  felt.columns == heights.columns and felt.rows == heights.rows and every place: Place {
    if heights.has(place) { felt.at(place) == grid_mean(heights, place, reach) }
  }
}

// A cell's weight is its column's times its row's, so the mean can be taken one way at a time.
fn smoothed(take heights: Grid<FeltHeight>, reach: Size, wraps: Bool) -> Grid<FeltHeight> {
  claim are_means_of(result, old heights, Reach { cells: reach, wraps })

  // Each cell is its own mean, so this only saves time.
  if reach == 0 {
    spec alone = Reach { cells: 0, wraps }
    prove every place: Place {
      if heights.has(place) { grid_mean(heights, place, alone) == heights.at(place) }
    } by {
      means.mean_is_between(heights, place, alone, heights.at(place), heights.at(place))
    }

    return heights
  }

  columns = transposed(along_rows(heights, reach, wraps))
  prove every column in 0..heights.columns {
    row_of(columns, column) == row_means(heights, column, Reach { cells: reach, wraps })
  } by {
    prove every row in 0..heights.rows {
      row_of(columns, column)[row] == columns.at(Place { column: row, row: column })
    }
  }

  transposed(along_rows(columns, reach, wraps: false))
}

fn transposed(heights: Grid<FeltHeight>) -> Grid<FeltHeight> {
  claim result.columns == heights.rows and result.rows == heights.columns
  claim every place: Place {
    if result.has(place) {
      result.at(place) == heights.at(Place { column: place.row, row: place.column })
    }
  }

  Grid<FeltHeight>.filled_by(heights.rows, heights.columns, place => {
    heights.at(Place { column: place.row, row: place.column })
  })
}

fn along_rows(heights: Grid<FeltHeight>, reach: Size, wraps: Bool) -> Grid<FeltHeight> {
  claim result.columns == heights.columns and result.rows == heights.rows
  claim every place: Place {
    if result.has(place) {
      result.at(place)
        == line_mean(row_of(heights, place.row), place.column, Reach { cells: reach, wraps })
    }
  }

  rows = List.filled_by(heights.rows, row => along_line(row_at(heights, row), reach, wraps))
  Grid<FeltHeight>.filled_by(heights.columns, heights.rows, place => rows[place.row][place.column])
}

fn row_at(heights: Grid<FeltHeight>, row: Size) -> [FeltHeight] {
  claim result == row_of(heights, row)

  start = row * heights.columns
  heights.cells[start..start + heights.columns]
}

fn along_line(line: [FeltHeight], reach: Size, wraps: Bool) -> List<FeltHeight> {
  claim result.size == line.size
  claim every at, mean in result { mean == line_mean(line, at, Reach { cells: reach, wraps }) }

  if not wraps {
    sums = LineSums.of(line)
    return List.filled_by(line.size, at => {
      sums.mean(at, min(reach, at), min(reach, line.size - 1 - at), reach)
    })
  }

  // Each end is continued with cells from the other. One that's half way around is only ahead.
  (behind, ahead) = (min(reach, (line.size - 1) / 2), min(reach, line.size / 2))
  sums = LineSums.of(line[line.size - behind..] + line + line[..ahead])
  List.filled_by(line.size, at => sums.mean(behind + at, behind, ahead, reach))
}

// For each position in a line, the total of the heights before it, and of each of those times its
// own position. A few of these give any weighted mean, however many cells are in it.
type LineSums { heights: List<i128>, moments: List<i128> }
  claim @moments.size == @heights.size and every at in 0..@heights.size - 1 {
    @moments[at + 1] - @moments[at] == at * (@heights[at + 1] - @heights[at])
  }

spec fn LineSums.line(self) -> [Int] {
  range_list(0, @heights.size - 1).map(at => @heights[at + 1] - @heights[at])
}

fn LineSums.of(line: [FeltHeight]) -> LineSums {
  claim result.line() == line

  var heights = List.filled(line.size + 1, i128(0)), moments = List.filled(line.size + 1, i128(0))
  for at, height in line {
    invariant every done in 0..at {
      heights[done + 1] - heights[done] == line[done]
        and moments[done + 1] - moments[done] == done * line[done]
    }

    heights[at + 1] = heights[at] + height
    moments[at + 1] = moments[at] + i128(at) * height
  }

  LineSums { heights, moments }
}

// Returns the mean of a cell and so many on either side, rounded down. The center weighs one more
// than `reach`, and each step away from it takes one off.
fn LineSums.mean(self, center: Size, behind: Size, ahead: Size, reach: Size) -> FeltHeight {
  require behind <= reach, ahead <= reach
  claim result == Window { line: @line(), center, behind, ahead, peak: reach + 1 }.mean()

  peak = reach + 1
  total = @ramp(center - behind, center, peak - center, 1)
    + @ramp(center, center + ahead + 1, peak + center, -1)
  weight = peak * (behind + 1 + ahead) - (behind * (behind + 1) + ahead * (ahead + 1)) / 2
  Int(total.floor_div(weight))
}

// Adds up the heights from `start` up to `end`, each times `base + slope * position`.
fn LineSums.ramp(self, start: Size, end: Size, base: Int, slope: Int) -> i128 {
  require start <= end < @heights.size
  claim result == Ramp { start, end, base, slope }.sum(@line())

  proof sums_give_a_ramp(self, Ramp { start, end, base, slope })
  (@heights[end] - @heights[start]) * base + (@moments[end] - @moments[start]) * slope
}

proof fn sums_give_a_ramp(sums: LineSums, ramp: Ramp) {
  require 0 <= ramp.start <= ramp.end < sums.heights.size
  claim ramp.sum(sums.line())
    == (sums.heights[ramp.end] - sums.heights[ramp.start]) * ramp.base
      + (sums.moments[ramp.end] - sums.moments[ramp.start]) * ramp.slope
  decreases ramp.end

  if ramp.start < ramp.end { sums_give_a_ramp(sums, ramp.shorter()) }
}
