// Times a year of four seasons on a square map, whose side may be given as an argument.

import rainshadow { Climate, Extent, Grid, Place, Season, Surface, Wind, World }
import random

type Scene = steady | many_lakes | globe | gusty | whirlwind | wavering

data BadSide {}

fn world_for(scene: Scene, side: Extent) -> World<Int> {
  lake_spacing = side.ceil_div(10)
  surface = Grid<Surface<Int>>.filled_by(side, side, place => {
    if place.column < side / 4 { return :sea(0) }
    if scene is :many_lakes and place.column % lake_spacing == 0 and place.row % lake_spacing == 0 {
      return :sea(place.row * side + place.column)
    }

    :land(((place.column + place.row) * 8000 / side % 4000 - 2000).abs() / 4)
  })

  latitudes = rainshadow.latitudes_between(50.0, 20.0, side)
  World { surface, latitudes, cell_km: 3000.0 / F64(side), wraps: scene is :globe | :wavering }
}

fn wind_at(scene: Scene, place: Place, side: Extent, edit rng: random.Rng) -> Wind {
  (x, y) = (F64(place.column) / F64(side) - 0.5, F64(place.row) / F64(side) - 0.5)
  match scene {
    :steady | :many_lakes => Wind { east: 6.0, north: 2.0 }
    :globe => Wind { east: -20.0 * y, north: (12.0 * x).sin() }
    :gusty => Wind { east: 10.0 * rng.float() - 1.0, north: 10.0 * rng.float() - 5.0 }
    :whirlwind => Wind { east: 20.0 * y, north: 20.0 * x }
    :wavering => Wind { east: 8.0, north: 0.02 * rng.float() - 0.01 }
  }
}

fn main() {
  side: Extent = match Env.args() {
    [] => 1000
    [given] => Extent.of(given.to_int() else fail BadSide {}) else fail BadSide {}
    else => fail BadSide {}
  }

  for scene in Scene.all {
    var rng = random.new(1)
    world = world_for(scene, side)
    winds = Grid<Wind>.filled_by(side, side, place => wind_at(scene, place, side, edit rng))
    seasons = List.filled(4, Season { days: 91, winds: :by_cell(winds) })

    start = Clock.monotonic()
    budget = Climate.new(world, seasons).budget()
    Console.print("{scene}: {(Clock.monotonic() - start).ms()} ms, {budget}")
  }
}
