// Says what a weighted mean of heights is, in terms that only claims use, and proves that it goes
// by the near cells alone. height_smoothing.stet is proved to take the same means.

import ./grid { Grid, Place }
import ./world { FeltHeight }

// Cells are near if they're no more than `cells` columns apart, and no more rows. That's n - 1.
pub spec data Reach { cells: Size, wraps: Bool }

pub spec fn Reach.is_near(self, a: Place, b: Place, columns: Int) -> Bool {
  @spans(a.column, b.column, columns) and (a.row - b.row).abs() <= @cells
}

spec fn Reach.spans(self, a: Int, b: Int, count: Int) -> Bool {
  apart = (a - b).abs()
  apart <= @cells or (@wraps and count - apart <= @cells)
}

pub spec fn grid_mean(heights: Grid<FeltHeight>, place: Place, reach: Reach) -> Int {
  line_mean(row_means(heights, place.column, reach), place.row, Reach { ..reach, wraps: false })
}

pub spec fn row_means(heights: Grid<FeltHeight>, column: Int, reach: Reach) -> [Int] {
  range_list(0, heights.rows).map(row => line_mean(row_of(heights, row), column, reach))
}

pub spec fn row_of(heights: Grid<FeltHeight>, row: Int) -> [Int] {
  range_list(0, heights.columns)
    .map(column => heights.cells.get(row * heights.columns + column) else 0)
}

pub spec fn line_mean(line: [Int], at: Int, reach: Reach) -> Int {
  opaque
  window_at(line, at, reach).mean()
}

// A cell of a line, which weighs `peak`, and so many on either side of it.
pub spec data Window { line: [Int], center: Int, behind: Int, ahead: Int, peak: Int }

spec fn window_at(line: [Int], at: Int, reach: Reach) -> Window {
  peak = reach.cells + 1
  if reach.wraps and line.size > 0 {
    (behind, ahead) = (min(reach.cells, (line.size - 1) / 2), min(reach.cells, line.size / 2))
    around = line[line.size - behind..] + line + line[..ahead]
    Window { line: around, center: behind + at, behind, ahead, peak }
  } else {
    (behind, ahead) = (min(reach.cells, at), min(reach.cells, line.size - 1 - at))
    Window { line, center: at, behind, ahead, peak }
  }
}

pub spec fn Window.mean(self) -> Int {
  weight = @rising().weight() + @falling().weight()
  if weight > 0 {
    (@rising().sum(@line) + @falling().sum(@line)).floor_div(weight)
  } else {
    0
  }
}

spec fn Window.rising(self) -> Ramp {
  Ramp { start: @center - @behind, end: @center, base: @peak - @center, slope: 1 }
}

spec fn Window.falling(self) -> Ramp {
  Ramp { start: @center, end: @center + @ahead + 1, base: @peak + @center, slope: -1 }
}

// Each position from `start` up to `end` weighs `base + slope * position`.
pub spec data Ramp { start: Int, end: Int, base: Int, slope: Int }

pub spec fn Ramp.shorter(self) -> Ramp { Ramp { ..self, end: @end - 1 } }

spec fn Ramp.last_weight(self) -> Int { @base + @slope * (@end - 1) }

pub spec fn Ramp.sum(self, line: [Int]) -> Int {
  decreases @end - @start

  if @end <= @start {
    0
  } else {
    @shorter().sum(line) + (line.get(@end - 1) else 0) * @last_weight()
  }
}

spec fn Ramp.weight(self) -> Int {
  claim if @start <= @end {
    2 * result == (@end - @start) * (2 * @base + @slope * (@start + @end - 1))
  }

  decreases @end - @start

  if @end <= @start { 0 } else { @shorter().weight() + @last_weight() }
}

// A mean is between the heights of the near cells.
pub proof fn mean_is_between(
  heights: Grid<FeltHeight>,
  place: Place,
  reach: Reach,
  low: Int,
  high: Int,
) {
  require heights.has(place)
  require every other: Place {
    if heights.has(other) and reach.is_near(place, other, heights.columns) {
      low <= heights.at(other) <= high
    }
  }

  claim low <= grid_mean(heights, place, reach) <= high

  means = row_means(heights, place.column, reach)
  prove every row in 0..heights.rows {
    if (row - place.row).abs() <= reach.cells { low <= means[row] <= high }
  } by {
    prove every column in 0..heights.columns {
      row_of(heights, row)[column] == heights.at(Place { column, row })
    }

    line_is_between(row_of(heights, row), place.column, reach, low, high)
  }

  line_is_between(means, place.row, Reach { ..reach, wraps: false }, low, high)
}

proof fn line_is_between(line: [Int], at: Int, reach: Reach, low: Int, high: Int) {
  require 0 <= at < line.size
  require every other, height in line {
    if reach.spans(at, other, line.size) { low <= height <= high }
  }

  claim low <= line_mean(line, at, reach) <= high

  window_is_between(window_at(line, at, reach), low, high)
}

proof fn window_is_between(window: Window, low: Int, high: Int) {
  spec (line, center, behind, ahead, peak) =
    (window.line, window.center, window.behind, window.ahead, window.peak)

  require 0 <= behind < peak, 0 <= ahead < peak, behind <= center < line.size - ahead
  require every at in center - behind..center + ahead + 1 { low <= line[at] <= high }

  claim low <= window.mean() <= high

  ramp_is_between(window.rising(), line, low, high)
  ramp_is_between(window.falling(), line, low, high)
  weight = window.rising().weight() + window.falling().weight()
  quotient_is_between(window.rising().sum(line) + window.falling().sum(line), weight, low, high)
}

proof fn quotient_is_between(total: Int, weight: Int, low: Int, high: Int) {
  require weight > 0, low * weight <= total <= high * weight
  claim low <= total.floor_div(weight) <= high
}

proof fn ramp_is_between(ramp: Ramp, line: [Int], low: Int, high: Int) {
  require 0 <= ramp.start <= ramp.end <= line.size
  require every at in ramp.start..ramp.end {
    low <= line[at] <= high and ramp.base + ramp.slope * at > 0
  }

  claim ramp.weight() >= ramp.end - ramp.start
  claim low * ramp.weight() <= ramp.sum(line) <= high * ramp.weight()
  decreases ramp.end - ramp.start

  if ramp.start < ramp.end { ramp_is_between(ramp.shorter(), line, low, high) }
}

// The heights of cells that aren't near make no difference to a mean.
pub proof fn mean_is_local(a: Grid<FeltHeight>, b: Grid<FeltHeight>, place: Place, reach: Reach) {
  require a.columns == b.columns, a.rows == b.rows, a.has(place)
  require every other: Place {
    if a.has(other) and reach.is_near(place, other, a.columns) { a.at(other) == b.at(other) }
  }

  claim grid_mean(a, place, reach) == grid_mean(b, place, reach)

  (of_a, of_b) = (row_means(a, place.column, reach), row_means(b, place.column, reach))
  prove every row in 0..a.rows {
    if (row - place.row).abs() <= reach.cells { of_a[row] == of_b[row] }
  } by {
    prove every column in 0..a.columns {
      row_of(a, row)[column] == a.at(Place { column, row })
        and row_of(b, row)[column] == b.at(Place { column, row })
    }

    line_is_local(row_of(a, row), row_of(b, row), place.column, reach)
  }

  line_is_local(of_a, of_b, place.row, Reach { ..reach, wraps: false })
}

proof fn line_is_local(a: [Int], b: [Int], at: Int, reach: Reach) {
  require a.size == b.size, 0 <= at < a.size
  require every other in 0..a.size {
    if reach.spans(at, other, a.size) { a[other] == b[other] }
  }

  claim line_mean(a, at, reach) == line_mean(b, at, reach)

  (in_a, in_b) = (window_at(a, at, reach), window_at(b, at, reach))
  ramp_is_local(in_a.rising(), in_a.line, in_b.line)
  ramp_is_local(in_a.falling(), in_a.line, in_b.line)
}

proof fn ramp_is_local(ramp: Ramp, a: [Int], b: [Int]) {
  require every at in ramp.start..ramp.end { a.get(at) == b.get(at) }
  claim ramp.sum(a) == ramp.sum(b)
  decreases ramp.end - ramp.start

  if ramp.start < ramp.end { ramp_is_local(ramp.shorter(), a, b) }
}
