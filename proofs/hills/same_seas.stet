// Step 5: raising land leaves a map with the same seas, in the same order and on the same cells.
// So less from each sea is less rain.

import ../../src/rainfall { Rainfall }
import ../../src/seas { are_the_seas, cells_of, first_cell, is_part_of }
import ../../src/world { Surface }

// The two maps differ at most in the heights of their land.
pub spec fn have_the_same_water(plain: [Surface<Int>], hilly: [Surface<Int>]) -> Bool {
  plain.size == hilly.size and every at in 0..plain.size {
    plain[at] == hilly[at] or (plain[at] is :land(_) and hilly[at] is :land(_))
  }
}

pub proof fn land_leaves_the_seas_alone(
  plain_names: [Int],
  hilly_names: [Int],
  plain: [Surface<Int>],
  hilly: [Surface<Int>],
) {
  require have_the_same_water(plain, hilly),
    are_the_seas(plain_names, plain),
    are_the_seas(hilly_names, hilly)
  claim plain_names == hilly_names
    and every name in plain_names { cells_of(name, plain) == cells_of(name, hilly) }

  same_members_sorted(
    plain_names,
    hilly_names,
    (x, y) => first_cell(x, plain) < first_cell(y, plain),
  )
  prove every name in plain_names { cells_of(name, plain) == cells_of(name, hilly) } by {
    same_water_is_in_the_same_cells(name, plain, hilly, plain.size)
  }
}

proof fn same_water_is_in_the_same_cells(
  name: Int,
  plain: [Surface<Int>],
  hilly: [Surface<Int>],
  count: Int,
) {
  require have_the_same_water(plain, hilly), 0 <= count <= plain.size
  claim range_list(0, count).filter(at => is_part_of(name, plain[at]))
    == range_list(0, count).filter(at => is_part_of(name, hilly[at]))

  if count > 0 {
    same_water_is_in_the_same_cells(name, plain, hilly, count - 1)
  }
}

pub proof fn a_sea_has_no_land(name: Int, cells: [Surface<Int>]) {
  claim every at in cells_of(name, cells) { 0 <= at < cells.size and cells[at] is not :land(_) }
}

pub proof fn less_from_each_sea_is_less_rain(plain: Rainfall, hilly: Rainfall, cell: Size) {
  require cell < hilly.by_cell.size,
    cell < plain.by_cell.size,
    hilly.sea_count() == plain.sea_count()
  require every sea in 0..hilly.sea_count() { hilly.sent(sea, cell) <= plain.sent(sea, cell) }
  claim hilly.by_cell[cell] <= plain.by_cell[cell]
}
