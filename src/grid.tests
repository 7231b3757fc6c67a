test "cells are listed a row at a time" {
  grid = Grid<Int>.filled_by(3, 2, place => 10 * place.row + place.column)
  expect grid.cells == [0, 1, 2, 10, 11, 12]
  expect grid.at(Place { column: 1, row: 1 }) == 11
  expect grid.place(5) == Place { column: 2, row: 1 }
}

test "a place past the end of a row isn't in the next row" {
  grid = Grid<Int>.filled_by(3, 2, _ => 0)
  expect not grid.has(Place { column: 3, row: 0 })
  expect not grid.has(Place { column: -1, row: 1 })
}

test "a list has to fill its grid exactly" {
  expect Grid<Int>.from_cells(2, 2, [1, 2, 3, 4]) is not none
  expect Grid<Int>.from_cells(2, 2, [1, 2, 3]) is none
  expect Grid<Int>.from_cells(Int.max_value(), 2, []) is none
}
