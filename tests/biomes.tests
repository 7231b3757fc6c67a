// Which row of a table fits a cell.

import rainshadow { Band, Climate, Conditions, Grid, Physics, Rule, World }
import ./answers { report }
import ./maps { at, blowing, drawn, isthmus, monsoon, three_seasons }
import ./model
import ./tables { desert, forest, ocean, rainforest, savanna, tundra }

test "a desert lies behind the mountain, and the first row that fits wins" {
  climate = Climate.new(drawn(["sss050"]), [blowing(east: 6.0, days: 365)])
  expect climate.biomes([tundra, desert, forest, ocean]).cells == ['~', '~', '~', 'F', 'T', 'D']

  expect climate.biomes([ocean, forest, desert]).at(at(5)) == 'F'
}

test "half a degree of frost is below zero" {
  physics = Physics { equator_celsius: -0.5, pole_celsius: -0.5 }
  expect Climate.new(drawn(["0"]), [blowing()], physics).biomes([tundra, forest]).cells == ['T']
}

test "bands that share their bounds have each value once" {
  bands: List<Band> = [:below(0), :between(0, 10), :at_least(10)]
  (value, expected) = each((-1, 0), (0, 1), (9, 1), (10, 2))
  expect bands.filter(band => band.has(value)) == [bands[expected]]
}

test "a lake is water to the table, at any height" {
  surface = Grid<rainshadow.Surface<Char>>.filled_by(1, 1, _ => :lake('l', each(-400, 0, 3800)))
  climate = Climate.new(World { ..drawn(["0"]), surface }, [blowing()])
  expect climate.biomes([forest, ocean]).cells == ['~']
  expect report(climate, [forest]) is not none
}

test "rain that's just short of a band's bound is below it" {
  // In a calm, half of what the sea gives up in four days falls back on it.
  (evaporation_mm, units, biome) = each((124.9995, 249_999, 'D'), (125.0, 250_000, '~'))
  physics = Physics { equator_celsius: 25.0, pole_celsius: 25.0, evaporation_mm }
  climate = Climate.new(drawn(["s"]), [blowing(days: 4)], physics)
  expect climate.rain(at(0)) == units
  expect climate.biomes([Rule { ..desert, on: :water }, ocean]).cells == [biome]
}

test "warmth that's just short of a degree is below it" {
  (celsius, whole) = each((-0.0001, -1), (0.0, 0), (9.9999, 9))
  physics = Physics { equator_celsius: celsius, pole_celsius: celsius }
  expect Climate.new(drawn(["0"]), [blowing()], physics).conditions(at(0)).celsius == whole
}

// The biomes of the isthmus, with a cell of sea on each side.
fn painted(climate: Climate<Int>, rules: [Rule<Char>]) -> Text {
  climate.biomes(rules).cells[9..19].map(biome => "{biome}").join("")
}

test "a rainforest needs both enough rain and no dry season" {
  climate = monsoon()
  expect painted(climate, [ocean, rainforest, savanna]) == "~SSRRRSSS~"
  expect climate.conditions(at(10)).rain_mm == 1132
  expect climate.conditions(at(15)).rain_mm == 794
}

test "a band of driest months has its lower bound and not its upper one" {
  rules: List<Rule<Char>> = [
    ocean,
    Rule { biome: 'm', driest_month_mm: :between(60, 53) },
    Rule { biome: 's', driest_month_mm: :below(53) },
    Rule { biome: 'S', driest_month_mm: :between(53, 60) },
    Rule { biome: 'F', driest_month_mm: :at_least(60) },
  ]

  expect painted(monsoon(), rules) == "~SSFFFFSs~"
}

test "a row for water can go by the driest month" {
  lagoon = Rule<Char> { biome: 'L', on: :water, driest_month_mm: :below(60) }
  biomes = three_seasons().biomes([lagoon, ocean, rainforest, savanna])
  expect biomes.at(at(18)) == 'L' and biomes.at(at(9)) == '~'
}

test "one dry day rules out a rainforest" {
  (calm, windy) = (blowing(days: 1), blowing(east: 6.0, days: 364))
  expect painted(isthmus([calm, windy]), [ocean, rainforest, savanna]) == "~SSSSSSSS~"
  expect painted(isthmus([windy, calm]), [ocean, rainforest, savanna]) == "~RRRRSSSS~"
}

test "a row that limits the driest month fits only when one is given" {
  (celsius, rain_mm) = each((26, 1000), (20, 900))
  wet = Conditions { on: :land, celsius, rain_mm }
  expect savanna.fits(wet) and not ocean.fits(wet)
  expect Rule { ..rainforest, driest_month_mm: :all }.fits(wet) and not rainforest.fits(wet)
  expect rainforest.fits(wet, 60) and not rainforest.fits(wet, 59)

  never_dry = Conditions { ..wet, driest_month_mm: 60 }
  expect rainforest.fits(never_dry) and not rainforest.fits(never_dry, 59)
}

type Breeze = Int where -9 <= it <= 9
type SeasonLength = Int where 1 <= it <= 300
type Bound = Int where 0 <= it <= 100

test "each cell has the first row that allows its driest month, or is reported" (
  year: [(Breeze, SeasonLength); 3],
  rows: [(Bool, Bound, Bound); 4],
  has_catchall: Bool,
) {
  seasons = year.map(((east, days)) => blowing(east: F64(east), days: days))
  climate = isthmus(seasons)
  var rules = List.filled_by(rows.size, number => {
    (is_land, low, high) = rows[number]
    on: rainshadow.Cover = if is_land { :land } else { :water }
    Rule<Int> { biome: number, on, driest_month_mm: Band.between(low, high) }
  })

  if has_catchall {
    rules += [Rule { biome: -1 }, Rule { biome: -1, on: :water }]
  }

  firsts = List.filled_by(28, column => {
    mm = model.driest_month_mm(seasons, climate, at(column))
    rows.find_where(((is_land, low, high)) => is_land == (10 <= column <= 17) and low <= mm < high)
  })

  biomes = climate.biomes(rules) catch missing {
    reported = missing.cells.values().flat_map(places => places.map(place => place.column))
    expect not has_catchall
    expect reported.sorted() == List.filled_by(28, i => i).filter(column => firsts[column] is none)
    return
  }

  expect has_catchall or firsts.all(first => first is not none)
  expect biomes.cells == firsts.map(first => first else -1)
}
