// Looks each cell's climate up in the mapmaker's table.

import ./grid { Grid, Place }

pub type Cover = land | water

// A cell's climate over the whole year. The numbers are its mean warmth and total rain. They are
// rounded down, which never moves one across a Band's bound.
pub data Conditions { on: Cover, celsius: Int, rain_mm: Int }

pub Conditions is Shown {
  fn text(self) -> Text { "{@on} at {@celsius} °C with {@rain_mm} mm of rain" }
}

// All that a table sees of a cell. The driest month is kept out of Conditions, because callers
// build those, compare them and take them apart, and missing climates are grouped by them.
pub data Profile { conditions: Conditions, driest_month_mm: Int }

// A band includes its lower bound but not its upper one, so bands that share a bound leave no gap.
pub type Band = all | below(Int) | between(Int, Int) | at_least(Int)

pub fn Band.has(self, value: Int) -> Bool {
  match self {
    :all => true
    :below(high) => value < high
    :between(low, high) => low <= value < high
    :at_least(low) => low <= value
  }
}

// One row of a table of biomes.
pub data Rule<Biome: Owned> {
  biome: Biome,
  on: Cover = :land,
  celsius: Band = :all,
  rain_mm: Band = :all,
  driest_month_mm: Band = :all,
}

// With no driest month, a row that limits it doesn't fit.
pub fn Rule.fits(self, conditions: Conditions, driest_month_mm: Int? = none) -> Bool {
  claim never panics
  claim result
    == if driest_month_mm is some(mm) {
      suits(self, Profile { conditions, driest_month_mm: mm })
    } else {
      @driest_month_mm is :all and suits(self, Profile { conditions, driest_month_mm: 0 })
    }

  @on == conditions.on
    and @celsius.has(conditions.celsius)
    and @rain_mm.has(conditions.rain_mm)
    and if driest_month_mm is some(mm) {
      @driest_month_mm.has(mm)
    } else {
      @driest_month_mm is :all
    }
}

// What it means for a row to fit. The claims use this, so that they share no slip with `fits`.
pub spec fn suits<Biome: Owned>(rule: Rule<Biome>, profile: Profile) -> Bool {
  rule.on == profile.conditions.on
    and not excludes(rule.celsius, profile.conditions.celsius)
    and not excludes(rule.rain_mm, profile.conditions.rain_mm)
    and not excludes(rule.driest_month_mm, profile.driest_month_mm)
}

spec fn excludes(band: Band, value: Int) -> Bool {
  (band is :at_least(low) | :between(low, _) and value < low)
    or (band is :below(high) | :between(_, high) and value >= high)
}

pub spec fn is_missing<Biome: Owned>(profile: Profile, rules: [Rule<Biome>]) -> Bool {
  every rule in rules { not suits(rule, profile) }
}

// If no row asks about the driest month, cells with the same conditions have the same first row, or
// are all missing. So a report then has every cell of the conditions that it names.
pub proof fn unasked_months_change_nothing(rules: [Rule<Int>], one: Profile, other: Profile) {
  require every rule in rules { rule.driest_month_mm is :all }
  require one.conditions == other.conditions
  claim every rule in rules { suits(rule, one) == suits(rule, other) }
  claim is_missing(one, rules) == is_missing(other, rules)
}

// The cells that no row fits, each under its own conditions.
pub data MissingClimates { cells: Map<Conditions, List<Place>> }

// Each climate has some cells, and they're in reading order, so none of them is there twice. The
// climates are in the order of their first cells.
pub spec fn is_tidy(gaps: Map<Conditions, List<Place>>) -> Bool {
  lists = gaps.values()
  (every _, places in gaps {
    places.size > 0 and every j in 0..places.size {
      every i in 0..j { places[i].is_before(places[j]) }
    }
  })
    and every j in 0..lists.size {
      every i in 0..j { lists[i][0].is_before(lists[j][0]) }
    }
}

const climates_shown = 3

pub MissingClimates is Shown {
  fn text(self) -> Text {
    var parts = List<Text>()
    for conditions, places in @cells {
      if parts.size == climates_shown {
        parts.push(
          "and {(@cells.size - climates_shown).with_noun("more climate", "more climates")}"
        )
        break
      }

      example = places.first().map(place => ", starting at {place}") else ""
      parts.push("{conditions}, in {places.size.with_noun("cell", "cells")}{example}")
    }

    "the biome table has no row for {parts.join("; ")}"
  }
}

pub fn assign<Biome: Owned + Copy>(map: Grid<Profile>, rules: [Rule<Biome>]) -> Grid<Biome>
    fails MissingClimates {
  claim fails == map.cells.any(profile => is_missing(profile, rules))
  claim if fails MissingClimates(report) {
    lists_the_gaps(report.cells, map, rules, map.cells.size) and is_tidy(report.cells)
  }

  claim if succeeds {
    result.columns == map.columns and result.rows == map.rows and every cell, profile in map.cells {
      rules.first_where(rule => suits(rule, profile)) is some(first)
        and identical(result.cells[cell], first.biome)
    }
  }

  gaps = find_gaps(map, rules)
  if not gaps.is_empty() { fail MissingClimates { cells: gaps } }

  map.map(Profile { conditions, driest_month_mm } => {
    first = rules.first_where(rule => rule.fits(conditions, driest_month_mm))
      else panic("the table has no gaps")
    first.biome
  })
}

fn is_covered<Biome: Owned>(profile: Profile, rules: [Rule<Biome>]) -> Bool {
  rules.any(rule => rule.fits(profile.conditions, profile.driest_month_mm))
}

fn find_gaps<Biome: Owned>(
  map: Grid<Profile>,
  rules: [Rule<Biome>],
) -> Map<Conditions, List<Place>> {
  claim lists_the_gaps(result, map, rules, map.cells.size) and is_tidy(result)
  claim result.is_empty() == map.cells.all(profile => not is_missing(profile, rules))

  var gaps = Map<Conditions, List<Place>>()
  for cell, profile in map.cells {
    invariant lists_the_gaps(gaps, map, rules, cell) and is_tidy(gaps)

    if not is_covered(profile, rules) {
      gaps.get_or_insert(profile.conditions, []).push(map.place(cell))
    }
  }

  gaps
}

// Each of the first `count` cells that no row fits is listed under its conditions, and each place
// that's listed is one of those cells, and has those conditions.
spec fn lists_the_gaps<Biome: Owned>(
  gaps: Map<Conditions, List<Place>>,
  map: Grid<Profile>,
  rules: [Rule<Biome>],
  count: Int,
) -> Bool {
  (every cell, profile in map.cells {
    if cell < count and is_missing(profile, rules) {
      gaps.get(profile.conditions) is some(places) and places.has(map.place(cell))
    }
  })
    and every conditions, places in gaps {
      every place in places {
        map.has(place)
          and map.index(place) < count
          and map.at(place).conditions == conditions
          and is_missing(map.at(place), rules)
      }
    }
}
