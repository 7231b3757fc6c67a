// The promise about hills, in terms of the calls that a mapmaker makes. The whole proof is in this
// folder, and raising.stet defines its terms.
//
// 1. hollows.stet: the hills are felt only near themselves, and fill no hollow.
// 2. steeper.stet: so they change only what some hops drop, and no hop drops less.
// 3. drier.stet: so in one season, no cell ever has more water above it.
// 4. all_year.stet: so no sea sends more rain to land beyond their reach, in any season.
// 5. same_seas.stet: both maps have the same seas, whose rain is added up here.

part of rainshadow

import ./all_year { seasons_keep_order }
import ./hollows { distant_hills_fill_no_hollow }
import ./raising { Raising, hills_keep_from_low_water, is_near_a_hill, is_plain_with_hills }
import ./same_seas {
  a_sea_has_no_land, land_leaves_the_seas_alone, less_from_each_sea_is_less_rain,
}
import ./steeper { hills_only_steepen_the_year }
import ../../src/height_smoothing { reach_on }

// A cell of a level plain that's near no hill gets no more rain for the hills that were raised, in
// any season or in the whole year, so long as no cell is near both a hill and lower water.
pub proof fn hills_never_water_a_plain(
  plain: World<Int>,
  hilly: World<Int>,
  level: Height,
  seasons: [Season],
  physics: Physics,
  place: Place,
  season: Size?,
) {
  spec reach = reach_on(plain, physics.height_smoothing_km)

  require is_plain_with_hills(plain, hilly, level)
  require hills_keep_from_low_water(plain, hilly, level, reach)
  require plain.surface.has(place), not is_near_a_hill(place, plain, hilly, reach)

  claim if Climate.new(plain, seasons, physics) returns on_plain
      and Climate.new(hilly, seasons, physics) returns on_hilly {
    if on_plain.rain(place, season) returns plain_rain
        and on_hilly.rain(place, season) returns hilly_rain {
      hilly_rain <= plain_rain
    }
  }

  if Climate.new(plain, seasons, physics) returns on_plain
      and Climate.new(hilly, seasons, physics) returns on_hilly {
    raising = Raising { plain, hilly, level, plain_felt: on_plain.felt, hilly_felt: on_hilly.felt }
    distant_hills_fill_no_hollow(raising, reach, place)

    // Both maps have the same seas, and no sea sends more to this cell in any season.
    (cells, cell) = (plain.surface.cells, plain.surface.index(place))
    plain_weathers = weathers_of(plain, on_plain.felt, seasons, physics)
    hilly_weathers = weathers_of(hilly, on_hilly.felt, seasons, physics)
    hills_only_steepen_the_year(raising, seasons, physics)
    land_leaves_the_seas_alone(on_plain.seas, on_hilly.seas, cells, hilly.surface.cells)
    prove every number in 0..seasons.size {
      on_hilly.year.seasons[number].by_cell[cell] <= on_plain.year.seasons[number].by_cell[cell]
    } by {
      (plain_rainfall, hilly_rainfall) =
        (on_plain.year.seasons[number], on_hilly.year.seasons[number])
      prove every sea, name in on_plain.seas {
        hilly_rainfall.sent(sea, cell) <= plain_rainfall.sent(sea, cell)
      } by {
        a_sea_has_no_land(name, cells)
        (water, count) = (cells_of(name, cells), number + 1)
        (is_spared, is_unraised) = (raising.spared(), raising.unraised())
        seasons_keep_order(
          water, cells.size, plain_weathers, hilly_weathers, count, is_spared, is_unraised,
        )
        prove plain_rainfall.sent(sea, cell)
          == year.flow_from(water, cells.size, plain_weathers, count).rain[cell]
        prove is_spared[cell]
      }

      less_from_each_sea_is_less_rain(plain_rainfall, hilly_rainfall, cell)
    }
  }
}

// With no smoothing, that's every cell that was left alone, wherever the hills are.
pub proof fn unsmoothed_hills_never_water_a_plain(
  plain: World<Int>,
  hilly: World<Int>,
  level: Height,
  seasons: [Season],
  physics: Physics,
  place: Place,
  season: Size?,
) {
  require is_plain_with_hills(plain, hilly, level), physics.height_smoothing_km <= plain.cell_km
  require plain.surface.has(place), hilly.surface.at(place) == plain.surface.at(place)
  claim if Climate.new(plain, seasons, physics) returns on_plain
      and Climate.new(hilly, seasons, physics) returns on_hilly {
    if on_plain.rain(place, season) returns plain_rain
        and on_hilly.rain(place, season) returns hilly_rain {
      hilly_rain <= plain_rain
    }
  }

  hills_never_water_a_plain(plain, hilly, level, seasons, physics, place, season)
}
