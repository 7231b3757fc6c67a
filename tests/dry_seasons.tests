// A place's driest month, in whole millimeters, and the tables that go by it.

import rainshadow { Band, Climate, Conditions, MissingClimates, Physics, Rule }
import ./answers { panics, report }
import ./maps { at, blowing, drawn, isthmus, map_of }
import ./model

fn monsoon() -> Climate<Int> {
  isthmus([blowing(east: 6.0, days: 300), blowing(east: -9.0, days: 65)])
}

fn three_seasons() -> Climate<Int> {
  isthmus([
    blowing(east: 8.0, days: 120),
    blowing(east: 2.0, days: 120),
    blowing(east: -4.0, days: 125),
  ])
}

fn driest_months(climate: Climate<Int>, first: Int = 10, last: Int = 17) -> List<Int> {
  List.filled_by(last - first + 1, i => climate.driest_month_mm(at(first + i)))
}

test "the season with the least rain in all needn't be the driest" {
  climate = monsoon()
  expect driest_months(climate) == [53, 56, 60, 64, 68, 63, 58, 52]
  expect climate.rain(at(17), season: 0) == 529_206
  expect climate.rain(at(17), season: 1) == 178_203
}

test "a driest month is rounded down, on land and water alike" {
  climate = three_seasons()
  expect driest_months(climate, 9, 18) == [65, 47, 53, 60, 61, 47, 37, 28, 22, 59]

  // That's just short of 61 mm for each 30 days.
  expect climate.rain(at(12), season: 2) == 254_144
}

test "a lone season is scaled to 30 days, even if it's shorter" {
  (days, units, mm) = each((365, 1_238_238, 101), (7, 18_180, 77))
  climate = isthmus([blowing(east: 6.0, days: days)])
  expect climate.rain(at(10)) == units
  expect climate.driest_month_mm(at(10)) == mm
  expect panics(() => climate.driest_month_mm(at(28)))
}

test "a short first season reads too dry, since the year starts with dry air" {
  (count, mm) = each((1, 101), (12, 95), (360, 24))
  climate = isthmus(List.filled(count, blowing(east: 6.0, days: 360 / count)))
  expect climate.driest_month_mm(at(10)) == mm
}

test "a season of one day counts" {
  (calm, windy) = (blowing(days: 1), blowing(east: 6.0, days: 364))
  expect driest_months(isthmus([calm, windy]), 9, 17) == [37, 0, 0, 0, 0, 0, 0, 0, 0]

  // What's aloft when the wind drops falls in the calm.
  expect driest_months(isthmus([windy, calm])) == [81, 74, 67, 61, 56, 51, 46, 42]
}

test "a driest month of exactly 60 mm is 60, and a unit less is 59" {
  // In a calm, half of what the sea gives up in four days falls back on it.
  (evaporation_mm, units, mm) = each((4.0, 8000, 60), (3.9995, 7999, 59))
  physics = Physics { equator_celsius: 25.0, pole_celsius: 25.0, evaporation_mm }
  climate = Climate.new(drawn(["s"]), [blowing(days: 4)], physics)
  expect climate.rain(at(0)) == units
  expect climate.driest_month_mm(at(0)) == mm
}

test "rain that's too much to multiply by 30 in an Int still has a driest month" {
  // A long, steaming lake drops nearly all of its water on one cliff.
  shore = 20_000
  world = map_of(shore + 1, 1, 0.001, 0.0, place => {
    if place.column < shore { :lake(0, -100_000) } else { :land(100_000) }
  })

  seasons = [blowing(east: 1000.0, days: 1_000_000)]
  physics = Physics { evaporation_mm: 1000.0, height_smoothing_km: 0.0 }
  climate = Climate.new(world, seasons, physics)
  expect climate.rain(at(shore)) > Int.max_value() / 30
  expect climate.driest_month_mm(at(shore)) == model.driest_month_mm(seasons, climate, at(shore))
}

// A biome is its first letter, and the ocean is a wave.
const ocean = Rule<Char> { biome: '~', on: :water }
const forest = Rule<Char> { biome: 'F', rain_mm: :at_least(800), driest_month_mm: :at_least(60) }
const savanna = Rule<Char> { biome: 'S' }

// The biomes of the land, with a cell of sea on each side.
fn painted(climate: Climate<Int>, rules: [Rule<Char>]) -> Text {
  climate.biomes(rules).cells[9..19].map(biome => "{biome}").join("")
}

test "a forest needs both enough rain and no dry season" {
  climate = monsoon()
  expect painted(climate, [ocean, forest, savanna]) == "~SSFFFSSS~"
  expect climate.conditions(at(10)).rain_mm == 1132
  expect climate.conditions(at(15)).rain_mm == 794
}

test "a band of driest months has its lower bound and not its upper one" {
  rules: List<Rule<Char>> = [
    ocean,
    Rule { biome: 'm', driest_month_mm: :between(60, 53) },
    Rule { biome: 's', driest_month_mm: :below(53) },
    Rule { biome: 'S', driest_month_mm: :between(53, 60) },
    Rule { biome: 'F', driest_month_mm: :at_least(60) },
  ]

  expect painted(monsoon(), rules) == "~SSFFFFSs~"
}

test "a row for water can go by the driest month" {
  lagoon = Rule<Char> { biome: 'L', on: :water, driest_month_mm: :below(60) }
  biomes = three_seasons().biomes([lagoon, ocean, forest, savanna])
  expect biomes.at(at(18)) == 'L' and biomes.at(at(9)) == '~'
}

test "one dry day rules out a forest" {
  (calm, windy) = (blowing(days: 1), blowing(east: 6.0, days: 364))
  expect painted(isthmus([calm, windy]), [ocean, forest, savanna]) == "~SSSSSSSS~"
  expect painted(isthmus([windy, calm]), [ocean, forest, savanna]) == "~FFFFSSSS~"
}

test "cells whose driest month no row allows are reported" {
  missing = try report(monsoon(), [ocean, forest])
  expect missing.cells.values() == [[at(10)], [at(11)], [at(15)], [at(16)], [at(17)]]
}

test "if a row limits the driest month, the message gives each missing climate's" {
  climate = isthmus([blowing(east: 6.0), blowing(east: -6.0)])
  missing = try report(climate, [ocean, Rule { biome: 'F', driest_month_mm: :at_least(70) }])
  expect missing.cells.values().map(places => places.map(place => place.column))
    == [[10], [11], [12], [14], [15], [16], [17]]

  gaps = [(930, 53), (906, 58), (890, 64), (882, 69), (890, 63), (905, 57), (929, 52)]
  expect missing.cells.keys() == gaps[..].map(((rain_mm, mm)) => {
    Conditions { on: :land, celsius: 26, rain_mm, driest_month_mm: mm }
  })

  expect "{missing}"
    == "the biome table has no row for "
      + "land at 26 °C with 930 mm of rain and a driest month of 53 mm, "
      + "in 1 cell, starting at (10, 0); "
      + "land at 26 °C with 906 mm of rain and a driest month of 58 mm, "
      + "in 1 cell, starting at (11, 0); "
      + "land at 26 °C with 890 mm of rain and a driest month of 64 mm, "
      + "in 1 cell, starting at (12, 0); and 4 more climates"
}

test "a table that doesn't use the band fails as it always has" {
  climate = isthmus([blowing(east: 6.0), blowing(east: -6.0)])
  missing = try report(climate, [ocean, Rule { biome: 'F', rain_mm: :at_least(900) }])
  expect "{missing}"
    == "the biome table has no row for "
      + "land at 26 °C with 890 mm of rain, in 2 cells, starting at (12, 0); "
      + "land at 26 °C with 882 mm of rain, in 2 cells, starting at (13, 0)"

  // Cells stay together though their driest months differ.
  expect climate.driest_month_mm(at(12)) != climate.driest_month_mm(at(15))

  // The report's climates have no driest month, so a cell's conditions still find its entry.
  MissingClimates { cells } = missing
  Conditions { on, celsius, rain_mm, .. } = climate.conditions(at(12))
  expect cells.get(Conditions { on, celsius, rain_mm }) == [at(12), at(15)]
}

test "of two cells with the same conditions, only one that has no row is reported" {
  climate = isthmus([blowing(east: 6.0), blowing(east: -6.0)])
  expect climate.conditions(at(12)) == climate.conditions(at(15))

  mm = climate.driest_month_mm(at(12))
  missing = try report(climate, [ocean, Rule { biome: 'F', driest_month_mm: :between(mm, mm + 1) }])
  expect missing.cells.values().all(places => not places.has(at(12)))

  gap = Conditions {
    ..climate.conditions(at(15)),
    driest_month_mm: climate.driest_month_mm(at(15)),
  }

  expect missing.cells.get(gap) == [at(15)]
}

test "a row never guesses at a driest month that it isn't given" {
  wet = Conditions { on: :land, celsius: 26, rain_mm: 1000 }
  expect savanna.fits(wet) and not ocean.fits(wet)
  expect forest.fits(wet, 60) and not forest.fits(wet, 59)
  expect not forest.fits(wet)
}

test "a row that limits the driest month fits only when one is given" {
  meadow = Conditions { on: :land, celsius: 20, rain_mm: 900 }
  expect Rule { biome: 'F', rain_mm: :at_least(800) }.fits(meadow)
  expect not forest.fits(meadow) and forest.fits(meadow, 60)

  never_dry = Conditions { ..meadow, driest_month_mm: 60 }
  expect forest.fits(never_dry) and not forest.fits(never_dry, 59)
}

type Breeze = Int where -9 <= it <= 9
type SeasonLength = Int where 1 <= it <= 300
type Bound = Int where 0 <= it <= 100

test "each cell has the first row that allows its driest month, or is reported" (
  year: [(Breeze, SeasonLength); 3],
  rows: [(Bool, Bound, Bound); 4],
  has_catchall: Bool,
) {
  seasons = year.map(((east, days)) => blowing(east: F64(east), days: days))
  climate = isthmus(seasons)
  var rules = List.filled_by(rows.size, number => {
    (is_land, low, high) = rows[number]
    on: rainshadow.Cover = if is_land { :land } else { :water }
    Rule<Int> { biome: number, on, driest_month_mm: Band.between(low, high) }
  })

  if has_catchall {
    rules += [Rule { biome: -1 }, Rule { biome: -1, on: :water }]
  }

  firsts = List.filled_by(28, column => {
    mm = model.driest_month_mm(seasons, climate, at(column))
    rows.find_where(((is_land, low, high)) => is_land == (10 <= column <= 17) and low <= mm < high)
  })

  biomes = climate.biomes(rules) catch missing {
    reported = missing.cells.values().flat_map(places => places.map(place => place.column))
    expect not has_catchall
    expect reported.sorted() == List.filled_by(28, i => i).filter(column => firsts[column] is none)
    return
  }

  expect has_catchall or firsts.all(first => first is not none)
  expect biomes.cells == firsts.map(first => first else -1)
}
