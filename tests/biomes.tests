import rainshadow { Band, Climate, Conditions, MissingClimates, Physics, Rule }
import ./maps { at, blowing, drawn }

type Biome = ocean | tundra | desert | forest

const ocean = Rule<Biome> { biome: :ocean, on: :water }
const tundra = Rule<Biome> { biome: :tundra, celsius: :below(0) }
const desert = Rule<Biome> { biome: :desert, rain_mm: :below(250) }
const forest = Rule<Biome> { biome: :forest }

fn report(climate: Climate<Char>, rules: [Rule<Biome>]) -> MissingClimates? {
  _ = climate.biomes(rules) catch missing { return missing }
  none
}

test "a desert lies behind the mountain, and the first row that fits wins" {
  climate = Climate.new(drawn(["sss050"]), [blowing(east: 6.0, days: 365)])
  expect climate.biomes([tundra, desert, forest, ocean]).cells
    == [:ocean, :ocean, :ocean, :forest, :tundra, :desert]

  expect climate.biomes([ocean, forest, desert]).at(at(5)) == :forest
}

test "each missing climate is reported with its cells" {
  missing = try report(Climate.new(drawn(["051", "100"]), [blowing()]), [tundra])
  expect missing.cells == Map.of_pairs([
    (Conditions { on: :land, celsius: 20, rain_mm: 0 }, copy [at(0, 0), at(1, 1), at(2, 1)][..]),
    (Conditions { on: :land, celsius: 13, rain_mm: 0 }, copy [at(2, 0), at(0, 1)][..]),
  ])
}

test "a row for land isn't used for the sea" {
  missing = try report(Climate.new(drawn(["0s"]), [blowing()]), [forest])
  expect missing.cells.values() == [[at(1)]]
}

test "the message names the first few climates, and counts the rest" {
  missing = try report(Climate.new(drawn(["00123"]), [blowing()]), [])
  expect "{missing}"
    == "the biome table has no row for "
      + "land at 20 °C with 0 mm of rain, in 2 cells, starting at (0, 0); "
      + "land at 13 °C with 0 mm of rain, in 1 cell, starting at (2, 0); "
      + "land at 7 °C with 0 mm of rain, in 1 cell, starting at (3, 0); and 1 more climate"
}

test "half a degree of frost is below zero" {
  physics = Physics { equator_celsius: -0.5, pole_celsius: -0.5 }
  expect Climate.new(drawn(["0"]), [blowing()], physics).biomes([tundra, forest]).cells == [:tundra]
}

test "bands that share their bounds have each value once" {
  bands: List<Band> = [:below(0), :between(0, 10), :at_least(10)]
  (value, expected) = each((-1, 0), (0, 1), (9, 1), (10, 2))
  expect bands.filter(band => band.has(value)) == [bands[expected]]
}
