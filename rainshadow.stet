// Carries moisture over a height map on prevailing winds, and assigns your own biomes from the rain
// and warmth that result. Start with `Climate.new`.

pub module

part proofs/hills/promise, proofs/steady_winds

import ./proofs/climbs  // No code calls it, but this ships its proofs with the package.
import ./src/biomes { is_missing, is_tidy, limits_months, needs_months, suits }
import ./src/driest_month
import ./src/grid
import ./src/height_smoothing { felt_heights }
import ./src/physics { warmth_per_degree }
import ./src/seas { are_the_seas, cells_of, find_seas }
import ./src/share
import ./src/sites { Site, covers_match, has_mean_warmths, survey }
import ./src/sources { has_no_repeats, number_of }
import ./src/world { FeltHeight, check_fit, fit_together, micrometers_per_meter }
import ./src/year { Year, given_up_by, left_aloft_by, weathers_of }

pub type Grid<T: Owned> = grid.Grid<T>
pub type Place = grid.Place
pub type Extent = grid.Extent

pub type World<Sea: Owned> = world.World<Sea>
pub type Surface<Sea: Owned> = world.Surface<Sea>
pub type Season = world.Season
pub type Winds = world.Winds
pub type Wind = world.Wind
pub type Height = world.Height
pub type Latitude = world.Latitude
pub type Speed = world.Speed
pub type Kilometers = world.Kilometers
pub type Days = world.Days
pub type Mismatch = world.Mismatch

pub type Physics = physics.Physics
pub type Celsius = physics.Celsius
pub type Degrees = physics.Degrees
pub type MmPerDay = physics.MmPerDay
pub type DaysAloft = physics.DaysAloft
pub type SmoothingKm = physics.SmoothingKm
pub type HeightSmoothingKm = physics.HeightSmoothingKm

pub type Units = share.Units
pub type Source<Sea: Owned> = sources.Source<Sea>
pub type Budget = year.Budget
pub type TooMuchWater = year.TooMuchWater

pub type Rule<Biome: Owned> = biomes.Rule<Biome>
pub type Band = biomes.Band
pub type Cover = biomes.Cover
pub type Conditions = biomes.Conditions
pub type MissingClimates = biomes.MissingClimates

// Water is counted in whole units, and this many make a millimeter of rain on one cell.
pub const units_per_mm = share.units_per_mm

// Returns the latitude of the middle of each row, for a map whose edges are at these latitudes.
pub fn latitudes_between(north: Latitude, south: Latitude, rows: Extent) -> List<Latitude> {
  world.latitudes_between(north, south, rows)
}

// A year of rain and warmth over a map. Its methods take places that are on the map, and seasons by
// their position in the list that it was given. With no season, they answer for the whole year.
pub type Climate<Sea: Owned> {
  sites: Grid<Site>,
  felt: Grid<FeltHeight>,
  seas: List<Sea>,
  year: Year,
  season_days: List<Days>,
}
  claim has_no_repeats(@seas)
  claim @season_days.size == @year.seasons.size and @season_days.size > 0

// Follows the water of every sea through the seasons, which together make the year.
pub fn Climate.new<Sea: Owned + Key + Copy>(
  world: World<Sea>,
  seasons: [Season],
  physics: Physics = Physics {},
) -> Climate<Sea> fails Mismatch | TooMuchWater {
  claim (fails Mismatch) == not fit_together(world, seasons)
  claim if succeeds { covers_match(result.sites, world.surface) }
  claim if succeeds { has_mean_warmths(result.sites, world, seasons, physics) }
  claim if succeeds { are_the_seas(result.seas, world.surface.cells) }
  claim if succeeds {
    result.year.has_shape(seasons.size, world.surface.cells.size, result.seas.size)
  }

  claim if succeeds {
    every number, season in seasons { result.season_days[number] == season.days }
  }

  claim if succeeds and felt_heights(world, physics.height_smoothing_km) returns heights {
    result.felt == heights
  }

  // The rain that's on record under a name is just what evaporated from the cells of that name.
  claim if succeeds {
    every number, name in result.seas {
      result.year.credits(
        number,
        cells_of(name, world.surface.cells),
        weathers_of(world, result.felt, seasons, physics),
      )
    }
  }

  // The budget is of that same water, and a year is only refused if that water can't be counted.
  claim if fit_together(world, seasons)
      and find_seas(world.surface) returns found
      and felt_heights(world, physics.height_smoothing_km) returns heights
      and weathers_of(world, heights, seasons, physics) returns planned {
    evaporated = found.values().sum(sea => given_up_by(sea, planned))
    aloft = found.values().sum(sea => left_aloft_by(sea, world.surface.cells.size, planned))
    if evaporated > Int.max_value() {
      fails TooMuchWater
    } else {
      succeeds and result.budget().evaporated == evaporated and result.budget().aloft == aloft
    }
  }

  check_fit(world, seasons)

  cells_by_sea = find_seas(world.surface)
  felt = felt_heights(world, physics.height_smoothing_km)
  weathers = weathers_of(world, felt, seasons, physics)
  Climate {
    sites: survey(world, seasons, physics),
    felt,
    seas: cells_by_sea.keys(),
    year: Year.new(world.surface.cells.size, weathers, cells_by_sea.values()),
    season_days: seasons.map(season => season.days),
  }
}

// The rain that fell on a place, in whole units.
pub fn Climate.rain(self, place: Place, season: Size? = none) -> Units {
  spec by_season = @year.seasons.map(rainfall => rainfall.by_cell.get(@sites.index(place)) else 0)

  claim result == if season is some(number) { by_season[number] } else { by_season.sum() }

  cell = @sites.index(place)
  @year.rainfalls(season).sum(rainfall => rainfall.by_cell[cell])
}

pub fn Climate.rain_mm(self, place: Place, season: Size? = none) -> F64 {
  F64(@rain(place, season)) / F64(units_per_mm)
}

// The least rain that any season gives for each 30 days, rounded down to whole millimeters.
pub fn Climate.driest_month_mm(self, place: Place) -> Int {
  // No season is drier than that, and some season falls short of a millimeter more. A month's 30
  // days and a millimeter's 1,000 units are bare on purpose, to check the code's constants.
  claim every season, days in @season_days {
    if @rain(place, season) returns units { result * 1000 * days <= units * 30 }
  }

  claim any season, days in @season_days { @rain(place, season) * 30 < (result + 1) * 1000 * days }

  driest_month.mm_at(@sites.index(place), @year.seasons, @season_days)
}

// The year's mean warmth, in which each season counts for its number of days.
pub fn Climate.celsius(self, place: Place) -> F64 {
  F64(@sites.at(place).mean_warmth) / F64(warmth_per_degree)
}

// The height that the air feels, in meters. It's a weighted mean of the heights near the place.
pub fn Climate.felt_height(self, place: Place) -> F64 {
  F64(@felt.at(place)) / F64(micrometers_per_meter)
}

// Returns what a table of biomes is matched against, apart from the driest month.
pub fn Climate.conditions(self, place: Place) -> Conditions {
  // Both numbers are rounded down. A millimeter's 1,000 units and a degree's 10,000 are bare on
  // purpose, to check the code's constants.
  claim if @rain(place) returns units {
    result.rain_mm * 1000 <= units < (result.rain_mm + 1) * 1000
  }

  claim result.celsius * 10_000 <= @sites.at(place).mean_warmth < (result.celsius + 1) * 10_000
  claim result.on == @sites.at(place).cover and result.driest_month_mm is none

  site = @sites.at(place)
  Conditions {
    on: site.cover,
    celsius: site.mean_warmth.floor_div(warmth_per_degree),
    rain_mm: @rain(place) / units_per_mm,
  }
}

// Gives each cell the biome of the first rule that fits it, or fails with the cells that none fits.
pub fn Climate.biomes<Sea: Owned, Biome: Owned + Copy>(self, rules: [Rule<Biome>]) -> Grid<Biome>
    fails MissingClimates {
  claim if succeeds {
    result.columns == @sites.columns and result.rows == @sites.rows and every place: Place {
      if @sites.has(place) {
        conditions = @seen_by(rules, place)
        rules.first_where(rule => suits(rule, conditions)) is some(first)
          and identical(result.at(place), first.biome)
      }
    }
  }

  // A report has some cell in it, and has each cell that no row fits.
  claim if fails MissingClimates(report) { not report.cells.is_empty() and is_tidy(report.cells) }
  claim if fails MissingClimates(report) {
    every place: Place {
      if @sites.has(place) and is_missing(@seen_by(rules, place), rules) {
        report.cells.get(@seen_by(rules, place)) is some(places) and places.has(place)
      }
    }
  }

  // Its climates have a driest month just when some row limits that.
  claim if fails MissingClimates(report) {
    every climate, _ in report.cells {
      (climate.driest_month_mm is not none) == limits_months(rules)
    }
  }

  // A reported climate has all of its cells and no others.
  claim if fails MissingClimates(report) {
    every climate, places in report.cells {
      every place: Place {
        places.has(place) == (@sites.has(place) and @seen_by(rules, place) == climate)
      }
    }
  }

  // No row fits it. If it doesn't give a driest month, none would fit with any month.
  claim if fails MissingClimates(report) {
    every climate, _ in report.cells {
      is_missing(climate, rules)
        and if climate.driest_month_mm is none {
          every mm: Int {
            is_missing(Conditions { ..climate, driest_month_mm: mm }, rules)
          }
        }
    }
  }

  is_month_needed = needs_months(rules)
  map = Grid<Conditions>.filled_by(@sites.columns, @sites.rows, place => {
    if is_month_needed { @full_conditions(place) } else { @conditions(place) }
  })

  prove every place: Place {
    if @sites.has(place) { map.cells[map.index(place)] == @seen_by(rules, place) }
  }

  prove every conditions in map.cells {
    (conditions.driest_month_mm is not none) == is_month_needed
  }

  biomes.assign(map, rules)
}

// Returns the seas whose water fell on a place, with the largest contribution first.
pub fn Climate.seas_watering<Sea: Owned + Copy>(
  self,
  place: Place,
  season: Size? = none,
) -> List<Source<Sea>> {
  claim if @rain(place, season) returns total { result.sum(source => source.rain) == total }
  claim every source in result { source.rain > 0 }

  // Each amount is what the sea of that name sent, and no sea that sent some is left out.
  spec cell = @sites.index(place)

  claim every source in result {
    0 <= number_of(@seas, source.sea) < @seas.size
      and source.rain == @year.sent(number_of(@seas, source.sea), cell, season)
  }

  claim every number, name in @seas {
    if @year.sent(number, cell, season) > 0 {
      any source in result { identical(source.sea, name) }
    }
  }

  // No sea is listed twice. The largest amounts come first, and ties are in the order of `seas`.
  claim every j in 0..result.size {
    every i in 0..j {
      (earlier, later) = (result[i], result[j])
      not identical(earlier.sea, later.sea)
        and earlier.rain >= later.rain
        and if earlier.rain == later.rain {
          number_of(@seas, earlier.sea) < number_of(@seas, later.sea)
        }
    }
  }

  by_sea = sources.origins(@year.rainfalls(season), @sites.index(place), @seas.size)
  prove every number, units in by_sea { units == @year.sent(number, cell, season) }
  sources.largest_first(@seas, by_sea)
}

// Where all of the year's water went, in whole units.
pub fn Climate.budget(self) -> Budget {
  claim result.evaporated == result.rained + result.aloft + result.blown_off
  claim result.rained == @year.seasons.sum(season => season.by_cell.sum())

  @year.budget
}

// A table is only given the driest month if some row limits it, and a report has what it was given.
spec fn Climate.seen_by<Sea: Owned, Biome: Owned>(
  self,
  rules: [Rule<Biome>],
  place: Place,
) -> Conditions {
  if limits_months(rules) { @full_conditions(place) } else { @conditions(place) }
}

// A cell's conditions, with their driest month.
fn Climate.full_conditions(self, place: Place) -> Conditions {
  claim if @conditions(place) returns conditions {
    Conditions { ..result, driest_month_mm: none } == conditions
  }

  claim if @driest_month_mm(place) returns mm { result.driest_month_mm == mm }

  Conditions { ..@conditions(place), driest_month_mm: @driest_month_mm(place) }
}
