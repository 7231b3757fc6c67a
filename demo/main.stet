// Draws the biomes of a continent with a mountain range near its west coast. Winter's wind comes
// from the western ocean, and summer's from the gulf in the southeast.

import rainshadow { Climate, Grid, Place, Rule, Season, Surface, Wind, World }

type Sea = western_ocean | warm_gulf

table Biome  | symbol: Char {
  water      | '~'
  tundra     | '^'
  desert     | '.'
  grassland  | ':'
  taiga      | 'A'
  forest     | 'T'
  rainforest | '#'
}

// The first row that fits a cell gives its biome.
const rules: List<Rule<Biome>> = [
  Rule { biome: :water, on: :water },
  Rule { biome: :tundra, celsius: :below(-2) },
  Rule { biome: :desert, rain_mm: :below(200) },
  Rule { biome: :grassland, rain_mm: :between(200, 450) },
  Rule { biome: :taiga, celsius: :below(4) },
  Rule { biome: :forest, rain_mm: :between(450, 1500) },
  Rule { biome: :rainforest, rain_mm: :at_least(1500) },
]

const seasons: List<Season> = [
  Season { days: 200, sun_latitude: -15.0, winds: :everywhere(Wind { east: 7.0, north: 1.0 }) },
  Season { days: 165, sun_latitude: 15.0, winds: :everywhere(Wind { east: -2.0, north: 1.0 }) },
]

const columns = 76
const rows = 26

fn surface_at(place: Place) -> Surface<Sea> {
  (x, y) = (F64(place.column), F64(place.row))
  west_coast = 17.0 + 2.5 * (y / 3.0).sin() + y / 6.0
  east_coast = 64.0 + 2.0 * (y / 2.2).cos() - y * y / 50.0
  if x < west_coast { return :sea(:western_ocean) }
  if x > east_coast { return :sea(:warm_gulf) }

  // The range has a low pass around row 16, which lets the ocean's rain through.
  crest = 26.0 + 1.5 * (y / 4.0).sin() + y / 5.0
  meters = 3600.0 * bump(x, crest, 3.5) * (1.0 - 0.9 * bump(y, 16.0, 3.0))
  :land(50 + (meters.to_int() else panic("a height is finite")))
}

// A bell curve, which is 1 at its center.
fn bump(at: F64, center: F64, width: F64) -> F64 { (-((at - center) / width).powi(2)).exp() }

fn draw(biomes: Grid<Biome>) {
  for row in biomes.cells.chunks(biomes.columns) {
    Console.print(row.map(biome => "{biome.symbol}").join(""))
  }

  Console.print(Biome.all.map(biome => "{biome.symbol} {biome}").join("  "))
}

fn explain(climate: Climate<Sea>, place: Place, biome: Biome) {
  winter = climate.rain_mm(place, season: 0).to_fixed(0)
  summer = climate.rain_mm(place, season: 1).to_fixed(0)
  celsius = climate.celsius(place).to_fixed(0)
  Console.print("\n{place} is {biome}: {celsius} °C, {winter} mm in winter, {summer} mm in summer")
  for source in climate.seas_watering(place) {
    percent = 100.0 * F64(source.rain) / F64(climate.rain(place))
    Console.print("  {percent.to_fixed(0)}% from {source.sea}")
  }
}

fn main() {
  world = World<Sea> {
    surface: Grid.filled_by(columns, rows, surface_at),
    latitudes: rainshadow.latitudes_between(42.0, 30.0, rows),
    cell_km: 50.0,
  }

  climate = Climate.new(world, seasons)
  biomes = climate.biomes(rules)
  draw(biomes)
  for column in [22, 42, 60] {
    place = Place { column, row: 6 }
    explain(climate, place, biomes.at(place))
  }

  Console.print("\n{climate.budget()}")
}
