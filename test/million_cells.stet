// Runs a map of a million cells. Its rows are all alike and the wind blows along them, so each has
// to get exactly the rain of a map that has just the one row.

import rainshadow { Climate, Extent, Grid, Latitude, Place, Rule, Season, Surface, Wind, World }

const side = 1000

data WrongAnswer { about: Text }

fn climate_of(rows: Extent) -> Climate<Text> {
  surface = Grid<Surface<Text>>.filled_by(side, rows, place => match place.column {
    0..=299 => :sea("Western Sea")
    600..=619 => :lake("Long Lake", 400)
    else => :land((place.column % 250 - 125).abs() * 8)
  })

  world = World { surface, latitudes: List.filled(rows, Latitude(35.0)), cell_km: 3.0 }
  gusts =
    Grid<Wind>.filled_by(side, rows, place => Wind { east: 5.0 + F64(place.column % 7) / 3.0 })
  Climate.new(world, [
    Season { days: 183, winds: :everywhere(Wind { east: 8.0 }), sun_latitude: 15.0 },
    Season { days: 182, winds: :everywhere(Wind { east: -3.0 }), sun_latitude: -15.0 },
    Season { days: 30, winds: :by_cell(gusts) },
  ])
}

fn main() {
  rules: List<Rule<Char>> = [
    Rule { biome: '~', on: :water },
    Rule { biome: '.', rain_mm: :below(250) },
    Rule { biome: ':', driest_month_mm: :below(2) },
    Rule { biome: 'T' },
  ]

  (strip, square) = (climate_of(1), climate_of(side))
  (strip_biomes, square_biomes) = (strip.biomes(rules), square.biomes(rules))
  if not rules.all(rule => strip_biomes.cells.has(rule.biome)) {
    fail WrongAnswer { about: "the strip's biomes" }
  }

  for cell, biome in square_biomes.cells {
    place = square_biomes.place(cell)
    in_strip = Place { ..place, row: 0 }
    if biome != strip_biomes.at(in_strip)
        or square.driest_month_mm(place) != strip.driest_month_mm(in_strip)
        or square.seas_watering(place) != strip.seas_watering(in_strip) {
      fail WrongAnswer { about: "{place}" }
    }
  }

  if square.budget().rained != side * strip.budget().rained {
    fail WrongAnswer { about: "the budget" }
  }
}
