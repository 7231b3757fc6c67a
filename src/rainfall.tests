test "each sea's rain is kept apart, across wet and dry blocks" {
  var rainfall = Rainfall.new(300)
  rainfall.add_sea(List<Units>.filled_by(300, cell => cell))
  rainfall.add_sea(List<Units>.filled_by(300, cell => if cell == 299 { 7 } else { 0 }))
  expect rainfall.origins(128) == [128, 0]
  expect rainfall.origins(299) == [299, 7]
  expect rainfall.by_cell[299] == 306
  expect rainfall.by_sea[1].blocks.map(block => block.size) == [0, 0, 44]
}
