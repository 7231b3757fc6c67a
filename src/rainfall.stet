// One season's rain, with a record of which sea each unit came from. Seas are numbered in the order
// that they're added.

import ./share { Units }
import ./transport { dry }

pub type Rainfall { pub readonly by_cell: List<Units>, by_sea: List<Footprint> }
  claim every cell in 0..@by_cell.size { @by_cell[cell] == @by_sea.sum(sea => sea.at(cell)) }

pub spec fn Rainfall.sea_count(self) -> Int { @by_sea.size }

// What's on record as having fallen on a cell from the sea of this number.
pub spec fn Rainfall.sent(self, sea: Int, cell: Size) -> Int {
  if 0 <= sea < @by_sea.size { @by_sea[sea].at(cell) } else { 0 }
}

pub spec fn Rainfall.has_record(self, sea: Int, rain: [Int]) -> Bool {
  rain.size == @by_cell.size and every cell in 0..@by_cell.size { @sent(sea, cell) == rain[cell] }
}

// It has one more sea, and the other seas' records are as they were.
pub spec fn Rainfall.extends(self, earlier: Rainfall) -> Bool {
  @sea_count() == earlier.sea_count() + 1
    and @by_cell.size == earlier.by_cell.size
    and every sea in 0..earlier.sea_count() {
      every cell in 0..@by_cell.size { @sent(sea, cell) == earlier.sent(sea, cell) }
    }
}

pub fn Rainfall.new(cell_count: Size) -> Rainfall {
  claim result.by_cell.size == cell_count and result.by_cell.sum() == 0
  claim result.sea_count() == 0

  Rainfall { by_cell: dry(cell_count), by_sea: [] }
}

pub fn Rainfall.add_sea(edit self, rain: [Units]) {
  require rain.size == @by_cell.size
  claim @by_cell.sum() == (old @by_cell).sum() + rain.sum()
  claim @extends(old self) and @has_record((old self).sea_count(), rain)

  @by_cell = added(@by_cell, rain)
  @by_sea.push(Footprint.of(rain))
}

// Returns what each sea sent to a cell.
pub fn Rainfall.origins(self, cell: Size) -> List<Units> {
  require cell < @by_cell.size
  claim result.sum() == @by_cell[cell]
  claim result.size == @sea_count() and every sea, units in result { units == @sent(sea, cell) }

  @by_sea.map(sea => sea.at(cell))
}

// Adds two lists, item by item.
pub fn added(a: [Units], b: [Units]) -> List<Units> {
  require a.size == b.size
  claim result.size == a.size and every i in 0..a.size { result[i] == a[i] + b[i] }
  claim result.sum() == a.sum() + b.sum()

  var sums = List<Units>()
  for i in 0..a.size { sums.push(a[i] + b[i]) }

  sums
}

const block_size = 128

// One sea's rain, in blocks of cells. A dry block is left empty, since a map may have hundreds of
// lakes that each water a small part of it.
type Footprint { blocks: List<List<Units>> }

fn Footprint.of(rain: [Units]) -> Footprint {
  claim every cell in 0..rain.size { result.at(cell) == rain[cell] }

  blocks = List<List<Units>>.filled_by(rain.size.ceil_div(block_size), number => {
    block = rain[number * block_size..min((number + 1) * block_size, rain.size)]
    if block.all(units => units == 0) { [] } else { copy block }
  })

  Footprint { blocks }
}

fn Footprint.at(self, cell: Int) -> Units {
  block = @blocks.get(cell / block_size) else return 0
  block.get(cell % block_size) else 0
}
