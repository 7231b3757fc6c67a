// Groups a map's water into seas. Cells with the same name are one sea, even if they don't touch.

import ./grid { Grid }
import ./world { Surface }

// Lists the cells of each sea.
pub fn find_seas<Sea: Owned + Key + Copy>(surface: Grid<Surface<Sea>>) -> Map<Sea, List<Size>> {
  claim are_the_seas(result.keys(), surface.cells)
  claim every name, cells in result { cells == cells_of(name, surface.cells) }

  var cells_by_sea = Map<Sea, List<Size>>()
  for index, cell in surface.cells {
    invariant every done in surface.cells[..index] {
      done is :land(_) or (done is :sea(name) | :lake(name, _) and cells_by_sea.has(name))
    }

    invariant every name, cells in cells_by_sea {
      cells == range_list(0, index).filter(at => is_part_of(name, surface.cells[at]))
    }

    invariant every name in cells_by_sea.keys() { first_cell(name, surface.cells) < index }
    invariant is_in_map_order(cells_by_sea.keys(), surface.cells)

    if cell.water() is some(name) { cells_by_sea.get_or_insert(name, []).push(index) }
  }

  cells_by_sea
}

pub spec fn cells_of<Sea: Owned>(name: Sea, cells: [Surface<Sea>]) -> [Int] {
  range_list(0, cells.size).filter(at => is_part_of(name, cells[at]))
}

// These are all the names of water on the map, and no others, in the order that they first appear.
pub spec fn are_the_seas<Sea: Owned>(names: [Sea], cells: [Surface<Sea>]) -> Bool {
  (every cell in cells {
    cell is :land(_) or any name in names { is_part_of(name, cell) }
  })
    and (every name in names { first_cell(name, cells) < cells.size })
    and is_in_map_order(names, cells)
}

spec fn is_in_map_order<Sea: Owned>(names: [Sea], cells: [Surface<Sea>]) -> Bool {
  every j in 0..names.size {
    every i in 0..j { first_cell(names[i], cells) < first_cell(names[j], cells) }
  }
}

pub spec fn first_cell<Sea: Owned>(name: Sea, cells: [Surface<Sea>]) -> Int {
  cells.find_where(cell => is_part_of(name, cell)) else cells.size
}

pub spec fn is_part_of<Sea: Owned>(name: Sea, cell: Surface<Sea>) -> Bool {
  cell is :sea(own) | :lake(own, _) and identical(own, name)
}
