// Says what it is to raise hills on a level plain, in the terms that the promise and its proof use.
// Throughout the proof, `plain` is the map without its hills and `hilly` is the map with them.

import ../../src/grid { Grid, Place }
import ../../src/means { Reach }
import ../../src/world { FeltHeight, Height, Surface, World, micrometers_per_meter }

// The two worlds are the same but for some land that's higher in `hilly`. In `plain`, all the land
// is at `level`, and no water is above that.
pub spec fn is_plain_with_hills(plain: World<Int>, hilly: World<Int>, level: Height) -> Bool {
  identical(hilly.latitudes, plain.latitudes)
    and identical(hilly.cell_km, plain.cell_km)
    and hilly.wraps == plain.wraps
    and hilly.surface.columns == plain.surface.columns
    and hilly.surface.rows == plain.surface.rows
    and every cell, surface in plain.surface.cells {
      is_raised_plain(surface, hilly.surface.cells[cell], level)
    }
}

// Whether `plain` can be a cell of a plain at this level, and `hilly` the same cell once hills are
// raised. A plain's water is no higher than its land, and stays as it is.
spec fn is_raised_plain(plain: Surface<Int>, hilly: Surface<Int>, level: Height) -> Bool {
  match plain {
    :land(height) => height == level and hilly is :land(raised) and raised >= level
    :sea(_) | :lake(_, _) => plain.height() <= level and hilly == plain
  }
}

pub spec fn is_near_a_hill(
  place: Place,
  plain: World<Int>,
  hilly: World<Int>,
  reach: Reach,
) -> Bool {
  any other: Place {
    plain.surface.has(other)
      and hilly.surface.has(other)
      and reach.is_near(place, other, plain.surface.columns)
      and hilly.surface.at(other) != plain.surface.at(other)
  }
}

spec fn is_near_low_water(place: Place, plain: World<Int>, level: Height, reach: Reach) -> Bool {
  any other: Place {
    plain.surface.has(other)
      and reach.is_near(place, other, plain.surface.columns)
      and plain.surface.at(other).height() < level
  }
}

pub spec fn hills_keep_from_low_water(
  plain: World<Int>,
  hilly: World<Int>,
  level: Height,
  reach: Reach,
) -> Bool {
  every place: Place {
    if plain.surface.has(place) and is_near_a_hill(place, plain, hilly, reach) {
      not is_near_low_water(place, plain, level, reach)
    }
  }
}

// Whether `plain` can be a felt height on a plain at this level, and `hilly` the same cell's once
// hills are raised. Lower water makes a hollow in the plain, which the hills have to leave alone.
pub spec fn is_felt_as_raised(plain: Int, hilly: Int, level: Int) -> Bool {
  if plain == level { hilly >= level } else { plain < level and hilly == plain }
}

// A plain without its hills and with them, and the heights that the air feels on each.
pub spec data Raising {
  plain: World<Int>,
  hilly: World<Int>,
  level: Height,
  plain_felt: Grid<FeltHeight>,
  hilly_felt: Grid<FeltHeight>,
}

pub spec fn Raising.fills_no_hollow(self) -> Bool {
  (columns, rows) = (@plain.surface.columns, @plain.surface.rows)
  is_plain_with_hills(@plain, @hilly, @level)
    and @plain.latitudes.size == rows
    and @plain_felt.columns == columns
    and @plain_felt.rows == rows
    and @hilly_felt.columns == columns
    and @hilly_felt.rows == rows
    and every cell, felt in @plain_felt.cells {
      is_felt_as_raised(felt, @hilly_felt.cells[cell], @level * micrometers_per_meter)
    }
}

// Marks the cells that are felt as they were.
pub spec fn Raising.spared(self) -> [Bool] {
  range_list(0, @plain.surface.cells.size)
    .map(cell => @hilly_felt.cells.get(cell) == @plain_felt.cells.get(cell))
}

// Marks the cells whose own height is as it was, and so their warmth.
pub spec fn Raising.unraised(self) -> [Bool] {
  range_list(0, @plain.surface.cells.size)
    .map(cell => @hilly.surface.cells.get(cell) == @plain.surface.cells.get(cell))
}
