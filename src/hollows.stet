// Proves that hills which keep away from lower water are felt only near themselves, and fill none
// of the hollow that the water makes in the felt plain. That's what hills.stet starts from.

import ./grid { Place }
import ./hills { Raising, is_felt_as_raised, is_plain_with_hills }
import ./means { Reach, grid_mean, mean_is_between, mean_is_local }
import ./relief { are_means_of, own_heights }
import ./world { Height, World, per_meter }

pub spec fn is_near_a_hill(
  place: Place,
  plain: World<Int>,
  hilly: World<Int>,
  reach: Reach,
) -> Bool {
  any other: Place {
    plain.surface.has(other)
      and hilly.surface.has(other)
      and reach.is_near(place, other, plain.surface.columns)
      and hilly.surface.at(other) != plain.surface.at(other)
  }
}

spec fn is_near_low_water(place: Place, plain: World<Int>, level: Height, reach: Reach) -> Bool {
  any other: Place {
    plain.surface.has(other)
      and reach.is_near(place, other, plain.surface.columns)
      and plain.surface.at(other).height() < level
  }
}

pub spec fn hills_keep_from_low_water(
  plain: World<Int>,
  hilly: World<Int>,
  level: Height,
  reach: Reach,
) -> Bool {
  every place: Place {
    if plain.surface.has(place) and is_near_a_hill(place, plain, hilly, reach) {
      not is_near_low_water(place, plain, level, reach)
    }
  }
}

pub proof fn distant_hills_fill_no_hollow(raising: Raising, reach: Reach, place: Place) {
  spec (plain, hilly, level) = (raising.plain, raising.hilly, raising.level)

  require is_plain_with_hills(plain, hilly, level), plain.latitudes.size == plain.surface.rows
  require hills_keep_from_low_water(plain, hilly, level, reach)
  require are_means_of(raising.felt_plain, own_heights(plain.surface), reach)
  require are_means_of(raising.felt_hilly, own_heights(hilly.surface), reach)
  require plain.surface.has(place), not is_near_a_hill(place, plain, hilly, reach)

  claim raising.fills_no_hollow()
  claim raising.felt_hilly.at(place) == raising.felt_plain.at(place)

  one_cell_feels_the_hills(plain, hilly, level, reach, place)
  prove every cell, before in raising.felt_plain.cells {
    is_felt_as_raised(before, raising.felt_hilly.cells[cell], level * per_meter)
  } by {
    here = plain.surface.place(cell)
    one_cell_feels_the_hills(plain, hilly, level, reach, here)
  }
}

proof fn one_cell_feels_the_hills(
  plain: World<Int>,
  hilly: World<Int>,
  level: Height,
  reach: Reach,
  place: Place,
) {
  require is_plain_with_hills(plain, hilly, level), plain.surface.has(place)
  require hills_keep_from_low_water(plain, hilly, level, reach)

  spec (flat, raised) = (own_heights(plain.surface), own_heights(hilly.surface))
  spec (before, after) = (grid_mean(flat, place, reach), grid_mean(raised, place, reach))

  claim is_felt_as_raised(before, after, level * per_meter)
  claim is_near_a_hill(place, plain, hilly, reach) or after == before

  (felt_level, highest) = (level * per_meter, 100_000 * per_meter)
  if is_near_a_hill(place, plain, hilly, reach) {
    mean_is_between(flat, place, reach, felt_level, felt_level)
    mean_is_between(raised, place, reach, felt_level, highest)
  } else {
    mean_is_between(flat, place, reach, -highest, felt_level)
    mean_is_local(flat, raised, place, reach)
  }
}
