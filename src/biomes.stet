// Looks each cell's climate up in the mapmaker's table.

import ./grid { Grid, Place }

pub type Cover = land | water

// A cell's climate, as a table sees it. The numbers are the year's mean warmth and total rain. They
// are rounded down, which never moves one across a Band's bound.
pub data Conditions { on: Cover, celsius: Int, rain_mm: Int }

pub Conditions is Shown {
  fn text(self) -> Text { "{@on} at {@celsius} °C with {@rain_mm} mm of rain" }
}

// A band includes its lower bound but not its upper one, so bands that share a bound leave no gap.
pub type Band = all | below(Int) | between(Int, Int) | at_least(Int)

pub fn Band.has(self, value: Int) -> Bool {
  match self {
    :all => true
    :below(high) => value < high
    :between(low, high) => low <= value < high
    :at_least(low) => low <= value
  }
}

// One row of a table of biomes.
pub data Rule<Biome: Owned> {
  biome: Biome,
  on: Cover = :land,
  celsius: Band = :all,
  rain_mm: Band = :all,
}

pub fn Rule.fits(self, conditions: Conditions) -> Bool {
  @on == conditions.on and @celsius.has(conditions.celsius) and @rain_mm.has(conditions.rain_mm)
}

// Each climate that no row fits, with all the cells that have it.
pub data MissingClimates { cells: Map<Conditions, List<Place>> }

const climates_shown = 3

pub MissingClimates is Shown {
  fn text(self) -> Text {
    var parts = List<Text>()
    for conditions, places in @cells {
      if parts.size == climates_shown {
        parts.push(
          "and {(@cells.size - climates_shown).with_noun("more climate", "more climates")}"
        )
        break
      }

      example = places.first().map(place => ", starting at {place}") else ""
      parts.push("{conditions}, in {places.size.with_noun("cell", "cells")}{example}")
    }

    "the biome table has no row for {parts.join("; ")}"
  }
}

pub fn assign<Biome: Owned + Copy>(map: Grid<Conditions>, rules: [Rule<Biome>]) -> Grid<Biome>
    fails MissingClimates {
  claim fails == map.cells.any(conditions => not is_covered(conditions, rules))
  claim if fails MissingClimates(report) {
    lists_the_gaps(report.cells, map, rules, map.cells.size)
  }

  claim if succeeds {
    result.columns == map.columns
      and result.rows == map.rows
      and every cell, conditions in map.cells {
        rules.first_where(rule => rule.fits(conditions)) is some(first)
          and identical(result.cells[cell], first.biome)
      }
  }

  gaps = find_gaps(map, rules)
  if not gaps.is_empty() { fail MissingClimates { cells: gaps } }

  map.map(conditions => {
    first = rules.first_where(rule => rule.fits(conditions)) else panic("the table has no gaps")
    first.biome
  })
}

fn is_covered<Biome: Owned>(conditions: Conditions, rules: [Rule<Biome>]) -> Bool {
  rules.any(rule => rule.fits(conditions))
}

fn find_gaps<Biome: Owned>(
  map: Grid<Conditions>,
  rules: [Rule<Biome>],
) -> Map<Conditions, List<Place>> {
  claim lists_the_gaps(result, map, rules, map.cells.size)
  claim result.is_empty() == map.cells.all(conditions => is_covered(conditions, rules))

  var gaps = Map<Conditions, List<Place>>()
  for cell, conditions in map.cells {
    invariant lists_the_gaps(gaps, map, rules, cell)

    if not is_covered(conditions, rules) {
      gaps.get_or_insert(conditions, []).push(map.place(cell))
    }
  }

  gaps
}

// Each of the first `count` cells that no row fits is listed under its climate, and each place
// that's listed has that climate and no row.
spec fn lists_the_gaps<Biome: Owned>(
  gaps: Map<Conditions, List<Place>>,
  map: Grid<Conditions>,
  rules: [Rule<Biome>],
  count: Int,
) -> Bool {
  (every cell, conditions in map.cells {
    if cell < count and not is_covered(conditions, rules) {
      gaps.get(conditions) is some(places) and places.has(map.place(cell))
    }
  })
    and every conditions, places in gaps {
      not is_covered(conditions, rules)
        and every place in places { map.has(place) and map.at(place) == conditions }
    }
}
