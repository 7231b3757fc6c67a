// Groups a map's water into seas. Cells with the same name are one sea, even if they don't touch.

import ./grid { Grid }
import ./world { Surface }

// Lists the cells of each sea.
pub fn find_seas<Sea: Owned + Key + Copy>(surface: Grid<Surface<Sea>>) -> Map<Sea, List<Size>> {
  claim are_the_seas(result.keys(), surface.cells)
  claim every name, cells in result { cells == cells_of(name, surface.cells) }

  var cells_by_sea = Map<Sea, List<Size>>()
  for index, cell in surface.cells {
    invariant every done in surface.cells[..index] {
      done is :land(_) or (done is :sea(name) | :lake(name, _) and cells_by_sea.has(name))
    }

    invariant every name, cells in cells_by_sea {
      cells == range_list(0, index).filter(at => is_part_of(name, surface.cells[at]))
    }

    invariant every name in cells_by_sea.keys() { first_cell(name, surface.cells) < index }
    invariant is_in_map_order(cells_by_sea.keys(), surface.cells)

    if cell.water() is some(name) { cells_by_sea.get_or_insert(name, []).push(index) }
  }

  cells_by_sea
}

pub spec fn cells_of<Sea: Owned>(name: Sea, cells: [Surface<Sea>]) -> [Int] {
  range_list(0, cells.size).filter(at => is_part_of(name, cells[at]))
}

// These are all the names of water on the map, and no others, in the order that they first appear.
pub spec fn are_the_seas<Sea: Owned>(names: [Sea], cells: [Surface<Sea>]) -> Bool {
  (every cell in cells {
    cell is :land(_) or any name in names { is_part_of(name, cell) }
  })
    and (every name in names { first_cell(name, cells) < cells.size })
    and is_in_map_order(names, cells)
}

spec fn is_in_map_order<Sea: Owned>(names: [Sea], cells: [Surface<Sea>]) -> Bool {
  every j in 0..names.size {
    every i in 0..j { first_cell(names[i], cells) < first_cell(names[j], cells) }
  }
}

spec fn first_cell<Sea: Owned>(name: Sea, cells: [Surface<Sea>]) -> Int {
  cells.find_where(cell => is_part_of(name, cell)) else cells.size
}

spec fn is_part_of<Sea: Owned>(name: Sea, cell: Surface<Sea>) -> Bool {
  cell is :sea(own) | :lake(own, _) and identical(own, name)
}

// The two maps differ at most in the heights of their land.
pub spec fn have_the_same_water(a: [Surface<Int>], b: [Surface<Int>]) -> Bool {
  a.size == b.size
    and every at in 0..a.size { a[at] == b[at] or (a[at] is :land(_) and b[at] is :land(_)) }
}

pub proof fn land_leaves_the_seas_alone(
  names: [Int],
  others: [Int],
  a: [Surface<Int>],
  b: [Surface<Int>],
) {
  require have_the_same_water(a, b), are_the_seas(names, a), are_the_seas(others, b)
  claim names == others and every name in names { cells_of(name, a) == cells_of(name, b) }

  same_members_sorted(names, others, (x, y) => first_cell(x, a) < first_cell(y, a))
  prove every name in names { cells_of(name, a) == cells_of(name, b) } by {
    same_water_is_in_the_same_cells(name, a, b, a.size)
  }
}

proof fn same_water_is_in_the_same_cells(
  name: Int,
  a: [Surface<Int>],
  b: [Surface<Int>],
  count: Int,
) {
  require have_the_same_water(a, b), 0 <= count <= a.size
  claim range_list(0, count).filter(at => is_part_of(name, a[at]))
    == range_list(0, count).filter(at => is_part_of(name, b[at]))

  if count > 0 { same_water_is_in_the_same_cells(name, a, b, count - 1) }
}

pub proof fn a_sea_has_no_land(name: Int, cells: [Surface<Int>]) {
  claim every at in cells_of(name, cells) { 0 <= at < cells.size and cells[at] is not :land(_) }
}
