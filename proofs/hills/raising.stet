// Says what it is to raise hills on a level plain, in the terms that the promise and its proof use.

import /src/grid { Grid, Place }
import /src/means { Reach }
import /src/world { FeltHeight, Height, Surface, World, per_meter }

// The two worlds are the same but for some land that's higher in `hilly`. In `plain`, all the land
// is at `level`, and no water is above that.
pub spec fn is_plain_with_hills(plain: World<Int>, hilly: World<Int>, level: Height) -> Bool {
  identical(hilly.latitudes, plain.latitudes)
    and identical(hilly.cell_km, plain.cell_km)
    and hilly.wraps == plain.wraps
    and hilly.surface.columns == plain.surface.columns
    and hilly.surface.rows == plain.surface.rows
    and every cell, before in plain.surface.cells {
      is_raised_plain(before, hilly.surface.cells[cell], level)
    }
}

// Whether `before` can be a cell of a plain at this level, and `after` the same cell once hills are
// raised. A plain's water is no higher than its land, and stays as it is.
spec fn is_raised_plain(before: Surface<Int>, after: Surface<Int>, level: Height) -> Bool {
  match before {
    :land(height) => height == level and after is :land(raised) and raised >= level
    :sea(_) | :lake(_, _) => before.height() <= level and after == before
  }
}

pub spec fn is_near_a_hill(
  place: Place,
  plain: World<Int>,
  hilly: World<Int>,
  reach: Reach,
) -> Bool {
  any other: Place {
    plain.surface.has(other)
      and hilly.surface.has(other)
      and reach.is_near(place, other, plain.surface.columns)
      and hilly.surface.at(other) != plain.surface.at(other)
  }
}

spec fn is_near_low_water(place: Place, plain: World<Int>, level: Height, reach: Reach) -> Bool {
  any other: Place {
    plain.surface.has(other)
      and reach.is_near(place, other, plain.surface.columns)
      and plain.surface.at(other).height() < level
  }
}

pub spec fn hills_keep_from_low_water(
  plain: World<Int>,
  hilly: World<Int>,
  level: Height,
  reach: Reach,
) -> Bool {
  every place: Place {
    if plain.surface.has(place) and is_near_a_hill(place, plain, hilly, reach) {
      not is_near_low_water(place, plain, level, reach)
    }
  }
}

// Whether `before` can be a felt height on a plain at this level, and `after` the same cell's once
// hills are raised. Lower water makes a hollow in the plain, which the hills have to leave alone.
pub spec fn is_felt_as_raised(before: Int, after: Int, level: Int) -> Bool {
  if before == level { after >= level } else { before < level and after == before }
}

// A plain without its hills and with them, and the heights that the air feels on each.
pub spec data Raising {
  plain: World<Int>,
  hilly: World<Int>,
  level: Height,
  felt_plain: Grid<FeltHeight>,
  felt_hilly: Grid<FeltHeight>,
}

pub spec fn Raising.fills_no_hollow(self) -> Bool {
  (columns, rows) = (@plain.surface.columns, @plain.surface.rows)
  is_plain_with_hills(@plain, @hilly, @level)
    and @plain.latitudes.size == rows
    and @felt_plain.columns == columns
    and @felt_plain.rows == rows
    and @felt_hilly.columns == columns
    and @felt_hilly.rows == rows
    and every cell, before in @felt_plain.cells {
      is_felt_as_raised(before, @felt_hilly.cells[cell], @level * per_meter)
    }
}

// Marks the cells that are felt as they were.
pub spec fn Raising.spared(self) -> [Bool] {
  range_list(0, @plain.surface.cells.size)
    .map(cell => @felt_hilly.cells.get(cell) == @felt_plain.cells.get(cell))
}

// Marks the cells whose own height is as it was, and so their warmth.
pub spec fn Raising.unraised(self) -> [Bool] {
  range_list(0, @plain.surface.cells.size)
    .map(cell => @hilly.surface.cells.get(cell) == @plain.surface.cells.get(cell))
}
