import rainshadow { Band, Climate, Conditions, Grid, Physics, Rule, World }
import ./answers { report }
import ./maps { at, blowing, drawn }

type Biome = ocean | tundra | desert | forest

const ocean = Rule<Biome> { biome: :ocean, on: :water }
const tundra = Rule<Biome> { biome: :tundra, celsius: :below(0) }
const desert = Rule<Biome> { biome: :desert, rain_mm: :below(250) }
const forest = Rule<Biome> { biome: :forest }

test "a desert lies behind the mountain, and the first row that fits wins" {
  climate = Climate.new(drawn(["sss050"]), [blowing(east: 6.0, days: 365)])
  expect climate.biomes([tundra, desert, forest, ocean]).cells
    == [:ocean, :ocean, :ocean, :forest, :tundra, :desert]

  expect climate.biomes([ocean, forest, desert]).at(at(5)) == :forest
}

test "each missing climate is reported with its cells" {
  missing = try report(Climate.new(drawn(["051", "100"]), [blowing()]), [tundra])
  expect missing.cells == Map.of_pairs([
    (Conditions { on: :land, celsius: 20, rain_mm: 0 }, copy [at(0, 0), at(1, 1), at(2, 1)][..]),
    (Conditions { on: :land, celsius: 13, rain_mm: 0 }, copy [at(2, 0), at(0, 1)][..]),
  ])
}

test "a row for land isn't used for the sea" {
  missing = try report(Climate.new(drawn(["0s"]), [blowing()]), [forest])
  expect missing.cells.values() == [[at(1)]]
}

test "the message names the first few climates, and counts the rest" {
  missing = try report(Climate.new(drawn(["00123"]), [blowing()]), List<Rule<Biome>>())
  expect "{missing}"
    == "the biome table has no row for "
      + "land at 20 °C with 0 mm of rain, in 2 cells, starting at (0, 0); "
      + "land at 13 °C with 0 mm of rain, in 1 cell, starting at (2, 0); "
      + "land at 7 °C with 0 mm of rain, in 1 cell, starting at (3, 0); and 1 more climate"
}

test "half a degree of frost is below zero" {
  physics = Physics { equator_celsius: -0.5, pole_celsius: -0.5 }
  expect Climate.new(drawn(["0"]), [blowing()], physics).biomes([tundra, forest]).cells == [:tundra]
}

test "bands that share their bounds have each value once" {
  bands: List<Band> = [:below(0), :between(0, 10), :at_least(10)]
  (value, expected) = each((-1, 0), (0, 1), (9, 1), (10, 2))
  expect bands.filter(band => band.has(value)) == [bands[expected]]
}

test "a lake is water to the table, at any height" {
  surface = Grid<rainshadow.Surface<Char>>.filled_by(1, 1, _ => :lake('l', each(-400, 0, 3800)))
  climate = Climate.new(World { ..drawn(["0"]), surface }, [blowing()])
  expect climate.biomes([forest, ocean]).cells == [:ocean]
  expect report(climate, [forest]) is not none
}

test "rain that's just short of a band's bound is below it" {
  // In a calm, half of what the sea gives up in four days falls back on it.
  (evaporation_mm, units, biome) = each((124.9995, 249_999, Biome.desert), (125.0, 250_000, :ocean))
  physics = Physics { equator_celsius: 25.0, pole_celsius: 25.0, evaporation_mm }
  climate = Climate.new(drawn(["s"]), [blowing(days: 4)], physics)
  expect climate.rain(at(0)) == units
  expect climate.biomes([Rule { ..desert, on: :water }, ocean]).cells == [biome]
}

test "warmth that's just short of a degree is below it" {
  (celsius, whole) = each((-0.0001, -1), (0.0, 0), (9.9999, 9))
  physics = Physics { equator_celsius: celsius, pole_celsius: celsius }
  expect Climate.new(drawn(["0"]), [blowing()], physics).conditions(at(0)).celsius == whole
}
