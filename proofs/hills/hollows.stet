// Step 1: hills that keep away from lower water are felt only near themselves, and fill none of the
// hollow that the water makes in the felt plain.

import ../../src/grid { Place }
import ../../src/height_smoothing { are_means_of, own_heights }
import ../../src/means { Reach, grid_mean, mean_is_between, mean_is_local }
import ../../src/world { Height, World, micrometers_per_meter }
import ./raising {
  Raising, hills_keep_from_low_water, is_felt_as_raised, is_near_a_hill, is_plain_with_hills,
}

pub proof fn distant_hills_fill_no_hollow(raising: Raising, reach: Reach, place: Place) {
  spec (plain, hilly, level) = (raising.plain, raising.hilly, raising.level)

  require is_plain_with_hills(plain, hilly, level), plain.latitudes.size == plain.surface.rows
  require hills_keep_from_low_water(plain, hilly, level, reach)
  require are_means_of(raising.plain_felt, own_heights(plain.surface), reach)
  require are_means_of(raising.hilly_felt, own_heights(hilly.surface), reach)
  require plain.surface.has(place), not is_near_a_hill(place, plain, hilly, reach)

  claim raising.fills_no_hollow()
  claim raising.hilly_felt.at(place) == raising.plain_felt.at(place)

  one_cell_feels_the_hills(plain, hilly, level, reach, place)
  prove every cell, felt in raising.plain_felt.cells {
    is_felt_as_raised(felt, raising.hilly_felt.cells[cell], level * micrometers_per_meter)
  } by {
    here = plain.surface.place(cell)
    one_cell_feels_the_hills(plain, hilly, level, reach, here)
  }
}

proof fn one_cell_feels_the_hills(
  plain: World<Int>,
  hilly: World<Int>,
  level: Height,
  reach: Reach,
  place: Place,
) {
  require is_plain_with_hills(plain, hilly, level), plain.surface.has(place)
  require hills_keep_from_low_water(plain, hilly, level, reach)

  spec (plain_own, hilly_own) = (own_heights(plain.surface), own_heights(hilly.surface))
  spec (plain_felt, hilly_felt) =
    (grid_mean(plain_own, place, reach), grid_mean(hilly_own, place, reach))

  claim is_felt_as_raised(plain_felt, hilly_felt, level * micrometers_per_meter)
  claim is_near_a_hill(place, plain, hilly, reach) or hilly_felt == plain_felt

  (felt_level, highest) = (level * micrometers_per_meter, 100_000 * micrometers_per_meter)
  if is_near_a_hill(place, plain, hilly, reach) {
    mean_is_between(plain_own, place, reach, felt_level, felt_level)
    mean_is_between(hilly_own, place, reach, felt_level, highest)
  } else {
    mean_is_between(plain_own, place, reach, -highest, felt_level)
    mean_is_local(plain_own, hilly_own, place, reach)
  }
}
