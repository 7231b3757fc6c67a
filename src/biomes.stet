// Looks each cell's climate up in the mapmaker's table.

import ./grid { Grid, Place }

pub type Cover = land | water

// A climate: the year's mean warmth, its total rain and its driest month, which is none if it isn't
// given. The numbers are rounded down, which never moves one across a Band's bound.
pub data Conditions { on: Cover, celsius: Int, rain_mm: Int, driest_month_mm: Int? = none }

pub Conditions is Shown {
  fn text(self) -> Text {
    month = @driest_month_mm.map(mm => " and a driest month of {mm} mm") else ""
    "{@on} at {@celsius} °C with {@rain_mm} mm of rain{month}"
  }
}

// A band includes its lower bound but not its upper one, so bands that share a bound leave no gap.
pub type Band = all | below(Int) | between(Int, Int) | at_least(Int)

pub fn Band.has(self, value: Int) -> Bool {
  match self {
    :all => true
    :below(high) => value < high
    :between(low, high) => low <= value < high
    :at_least(low) => low <= value
  }
}

// One row of a table of biomes.
pub data Rule<Biome: Owned> {
  biome: Biome,
  on: Cover = :land,
  celsius: Band = :all,
  rain_mm: Band = :all,
  driest_month_mm: Band = :all,
}

// A driest month that's passed takes the place of any that the conditions have. With neither, a row
// that limits it doesn't fit.
pub fn Rule.fits(self, conditions: Conditions, driest_month_mm: Int? = none) -> Bool {
  claim never panics
  claim if driest_month_mm is none {
    result == suits(self, conditions)
  } else {
    result == suits(self, Conditions { ..conditions, driest_month_mm })
  }

  month = driest_month_mm else conditions.driest_month_mm
  @on == conditions.on
    and @celsius.has(conditions.celsius)
    and @rain_mm.has(conditions.rain_mm)
    and if month is some(mm) { @driest_month_mm.has(mm) } else { @driest_month_mm is :all }
}

// What it means for a row to fit. The claims use this, so that they share no slip with `fits`.
pub spec fn suits<Biome: Owned>(rule: Rule<Biome>, conditions: Conditions) -> Bool {
  rule.on == conditions.on
    and not excludes(rule.celsius, conditions.celsius)
    and not excludes(rule.rain_mm, conditions.rain_mm)
    and (rule.driest_month_mm is :all
      or (conditions.driest_month_mm is some(mm) and not excludes(rule.driest_month_mm, mm)))
}

spec fn excludes(band: Band, value: Int) -> Bool {
  (band is :at_least(low) | :between(low, _) and value < low)
    or (band is :below(high) | :between(_, high) and value >= high)
}

pub spec fn is_missing<Biome: Owned>(conditions: Conditions, rules: [Rule<Biome>]) -> Bool {
  every rule in rules { not suits(rule, conditions) }
}

pub spec fn limits_months<Biome: Owned>(rules: [Rule<Biome>]) -> Bool {
  any rule in rules { rule.driest_month_mm is not :all }
}

// Whether a table has to be given each cell's driest month.
pub fn needs_months<Biome: Owned>(rules: [Rule<Biome>]) -> Bool {
  claim result == limits_months(rules)

  // If not, no month would change whether any row fits.
  claim if not result {
    every rule in rules {
      every conditions: Conditions {
        suits(rule, conditions) == suits(rule, Conditions { ..conditions, driest_month_mm: none })
      }
    }
  }

  rules.any(rule => rule.driest_month_mm is not :all)
}

// The cells that no row fits, each under its own conditions. Those have the driest month if any row
// limits it.
pub data MissingClimates { cells: Map<Conditions, List<Place>> }

// Each climate has some cells, and they're in reading order, so none of them is there twice. The
// climates are in the order of their first cells.
pub spec fn is_tidy(gaps: Map<Conditions, List<Place>>) -> Bool {
  lists = gaps.values()
  (every _, places in gaps {
    places.size > 0 and every j in 0..places.size {
      every i in 0..j { places[i].is_before(places[j]) }
    }
  })
    and every j in 0..lists.size {
      every i in 0..j { lists[i][0].is_before(lists[j][0]) }
    }
}

const climates_shown = 3

pub MissingClimates is Shown {
  fn text(self) -> Text {
    var parts = List<Text>()
    for conditions, places in @cells {
      if parts.size == climates_shown {
        parts.push(
          "and {(@cells.size - climates_shown).with_noun("more climate", "more climates")}"
        )
        break
      }

      example = places.first().map(place => ", starting at {place}") else ""
      parts.push("{conditions}, in {places.size.with_noun("cell", "cells")}{example}")
    }

    "the biome table has no row for {parts.join("; ")}"
  }
}

pub fn assign<Biome: Owned + Copy>(map: Grid<Conditions>, rules: [Rule<Biome>]) -> Grid<Biome>
    fails MissingClimates {
  claim fails == map.cells.any(conditions => is_missing(conditions, rules))
  claim if fails MissingClimates(report) {
    lists_the_gaps(report.cells, map, rules, map.cells.size) and is_tidy(report.cells)
  }

  claim if succeeds {
    result.columns == map.columns
      and result.rows == map.rows
      and every cell, conditions in map.cells {
        rules.first_where(rule => suits(rule, conditions)) is some(first)
          and identical(result.cells[cell], first.biome)
      }
  }

  gaps = find_gaps(map, rules)
  if not gaps.is_empty() { fail MissingClimates { cells: gaps } }

  map.map(conditions => {
    first = rules.first_where(rule => rule.fits(conditions)) else panic("the table has no gaps")
    first.biome
  })
}

fn is_covered<Biome: Owned>(conditions: Conditions, rules: [Rule<Biome>]) -> Bool {
  rules.any(rule => rule.fits(conditions))
}

fn find_gaps<Biome: Owned>(
  map: Grid<Conditions>,
  rules: [Rule<Biome>],
) -> Map<Conditions, List<Place>> {
  claim lists_the_gaps(result, map, rules, map.cells.size) and is_tidy(result)
  claim result.is_empty() == map.cells.all(conditions => not is_missing(conditions, rules))

  var gaps = Map<Conditions, List<Place>>()
  for cell, conditions in map.cells {
    invariant lists_the_gaps(gaps, map, rules, cell) and is_tidy(gaps)

    if not is_covered(conditions, rules) {
      gaps.get_or_insert(conditions, []).push(map.place(cell))
    }
  }

  gaps
}

// Each of the first `count` cells that no row fits is listed under its conditions, and each place
// that's listed is one of those cells, and has those conditions.
spec fn lists_the_gaps<Biome: Owned>(
  gaps: Map<Conditions, List<Place>>,
  map: Grid<Conditions>,
  rules: [Rule<Biome>],
  count: Int,
) -> Bool {
  (every cell, conditions in map.cells {
    if cell < count and is_missing(conditions, rules) {
      gaps.get(conditions) is some(places) and places.has(map.place(cell))
    }
  })
    and every conditions, places in gaps {
      every place in places {
        map.has(place)
          and map.index(place) < count
          and map.at(place) == conditions
          and is_missing(map.at(place), rules)
      }
    }
}
