// Step 5: raising land leaves a map with the same seas, in the same order and on the same cells.

import /src/seas { are_the_seas, cells_of, first_cell, is_part_of }
import /src/world { Surface }

// The two maps differ at most in the heights of their land.
pub spec fn have_the_same_water(a: [Surface<Int>], b: [Surface<Int>]) -> Bool {
  a.size == b.size
    and every at in 0..a.size { a[at] == b[at] or (a[at] is :land(_) and b[at] is :land(_)) }
}

pub proof fn land_leaves_the_seas_alone(
  names: [Int],
  others: [Int],
  a: [Surface<Int>],
  b: [Surface<Int>],
) {
  require have_the_same_water(a, b), are_the_seas(names, a), are_the_seas(others, b)
  claim names == others and every name in names { cells_of(name, a) == cells_of(name, b) }

  same_members_sorted(names, others, (x, y) => first_cell(x, a) < first_cell(y, a))
  prove every name in names { cells_of(name, a) == cells_of(name, b) } by {
    same_water_is_in_the_same_cells(name, a, b, a.size)
  }
}

proof fn same_water_is_in_the_same_cells(
  name: Int,
  a: [Surface<Int>],
  b: [Surface<Int>],
  count: Int,
) {
  require have_the_same_water(a, b), 0 <= count <= a.size
  claim range_list(0, count).filter(at => is_part_of(name, a[at]))
    == range_list(0, count).filter(at => is_part_of(name, b[at]))

  if count > 0 { same_water_is_in_the_same_cells(name, a, b, count - 1) }
}

pub proof fn a_sea_has_no_land(name: Int, cells: [Surface<Int>]) {
  claim every at in cells_of(name, cells) { 0 <= at < cells.size and cells[at] is not :land(_) }
}
