// What's reported when a table has no row for some cells.

import rainshadow { Climate, Conditions, MissingClimates, Rule }
import ./answers { report }
import ./maps { at, blowing, coast, drawn, isthmus, monsoon, steady, year_of }
import ./tables { forest, ocean, rainforest, tundra }

test "each missing climate is reported with its cells" {
  missing = try report(Climate.new(drawn(["051", "100"]), [blowing()]), [tundra])
  expect missing.cells == Map.of_pairs([
    (Conditions { on: :land, celsius: 20, rain_mm: 0 }, copy [at(0, 0), at(1, 1), at(2, 1)][..]),
    (Conditions { on: :land, celsius: 13, rain_mm: 0 }, copy [at(2, 0), at(0, 1)][..]),
  ])
}

test "a row for land isn't used for the sea" {
  missing = try report(Climate.new(drawn(["0s"]), [blowing()]), [forest])
  expect missing.cells.values() == [[at(1)]]
}

test "the message names the first few climates, and counts the rest" {
  missing = try report(Climate.new(drawn(["00123"]), [blowing()]), List<Rule<Char>>())
  expect "{missing}"
    == "the biome table has no row for "
      + "land at 20 °C with 0 mm of rain, in 2 cells, starting at (0, 0); "
      + "land at 13 °C with 0 mm of rain, in 1 cell, starting at (2, 0); "
      + "land at 7 °C with 0 mm of rain, in 1 cell, starting at (3, 0); and 1 more climate"
}

test "cells whose driest month no row allows are reported" {
  missing = try report(monsoon(), [ocean, rainforest])
  expect missing.cells.values() == [[at(10)], [at(11)], [at(15)], [at(16)], [at(17)]]
}

test "if a row limits the driest month, the message gives each missing climate's" {
  climate = isthmus([blowing(east: 6.0), blowing(east: -6.0)])
  missing = try report(climate, [ocean, Rule { biome: 'F', driest_month_mm: :at_least(70) }])
  expect missing.cells.values().map(places => places.map(place => place.column))
    == [[10], [11], [12], [14], [15], [16], [17]]

  gaps = [(930, 53), (906, 58), (890, 64), (882, 69), (890, 63), (905, 57), (929, 52)]
  expect missing.cells.keys() == gaps[..].map(((rain_mm, mm)) => {
    Conditions { on: :land, celsius: 26, rain_mm, driest_month_mm: mm }
  })

  expect "{missing}"
    == "the biome table has no row for "
      + "land at 26 °C with 930 mm of rain and a driest month of 53 mm, "
      + "in 1 cell, starting at (10, 0); "
      + "land at 26 °C with 906 mm of rain and a driest month of 58 mm, "
      + "in 1 cell, starting at (11, 0); "
      + "land at 26 °C with 890 mm of rain and a driest month of 64 mm, "
      + "in 1 cell, starting at (12, 0); and 4 more climates"
}

test "a band that excludes nothing still limits the driest month" {
  climate = year_of(coast([0, 0], 200.0), steady(east: 6.0))
  missing = try report(climate, [Rule { ..ocean, driest_month_mm: :at_least(0) }])
  expect "{missing}"
    == "the biome table has no row for "
      + "land at 24 °C with 170 mm of rain and a driest month of 14 mm, "
      + "in 1 cell, starting at (1, 0); "
      + "land at 24 °C with 155 mm of rain and a driest month of 12 mm, "
      + "in 1 cell, starting at (2, 0)"
}

test "if no row limits the driest month, a report leaves it out" {
  climate = isthmus([blowing(east: 6.0), blowing(east: -6.0)])
  missing = try report(climate, [ocean, Rule { biome: 'F', rain_mm: :at_least(900) }])
  expect "{missing}"
    == "the biome table has no row for "
      + "land at 26 °C with 890 mm of rain, in 2 cells, starting at (12, 0); "
      + "land at 26 °C with 882 mm of rain, in 2 cells, starting at (13, 0)"

  // Cells stay together though their driest months differ.
  expect climate.driest_month_mm(at(12)) != climate.driest_month_mm(at(15))

  // The report's climates have no driest month, so a cell's conditions still find its entry.
  MissingClimates { cells } = missing
  Conditions { on, celsius, rain_mm, .. } = climate.conditions(at(12))
  expect cells.get(Conditions { on, celsius, rain_mm }) == [at(12), at(15)]
}

test "of two cells with the same conditions, only one that has no row is reported" {
  climate = isthmus([blowing(east: 6.0), blowing(east: -6.0)])
  expect climate.conditions(at(12)) == climate.conditions(at(15))

  mm = climate.driest_month_mm(at(12))
  missing = try report(climate, [ocean, Rule { biome: 'F', driest_month_mm: :between(mm, mm + 1) }])
  expect missing.cells.values().all(places => not places.has(at(12)))

  gap = Conditions {
    ..climate.conditions(at(15)),
    driest_month_mm: climate.driest_month_mm(at(15)),
  }

  expect missing.cells.get(gap) == [at(15)]
}
