// What raising one cell may do to the rain, on any land that a steady wind crosses.

import rainshadow { Climate, Height, Physics, World }
import ./maps { at, blowing, map_of, sea }

type Column = Int where 1 <= it <= 5
type Breeze = Int where 1 <= it <= 30

const cell_km = 50.0

// A sea, and then land of these heights.
fn coast(heights: [Height]) -> World<Int> {
  map_of(1 + heights.size, 1, cell_km, 20.0, place => {
    if place.column == 0 { sea } else { :land(heights[place.column - 1]) }
  })
}

// With smoothing, a higher cell lifts the air sooner, so its rain may fall upwind of it.
test "a cell that's felt at its own height is never drier for being higher" (
  heights: [Height; 5],
  column: Column,
  other: Height,
  speed: Breeze,
  settings: Physics,
) {
  physics = Physics { ..settings, height_smoothing_km: min(settings.height_smoothing_km, cell_km) }
  var raised = heights
  raised[column - 1] = max(heights[column - 1], other)

  seasons = [blowing(east: F64(speed))]
  expect Climate.new(coast(raised), seasons, physics).rain(at(column))
    >= Climate.new(coast(heights), seasons, physics).rain(at(column))
}

test "a mountain never makes the plain behind it wetter, beyond its reach" (
  level: Height,
  peak: Height,
  column: Column,
  speed: Breeze,
  settings: Physics,
) {
  seasons = [blowing(east: F64(speed))]
  for height_smoothing_km in [0.0, settings.height_smoothing_km] {
    var reach = 0
    while F64(reach + 1) * cell_km < height_smoothing_km { reach += 1 }

    // The mountain is far enough inland that no cell is near both it and the sea.
    (flat, summit) = (List.filled(5 + 3 * reach, level), column + 2 * reach)
    var heights = copy flat
    heights[summit - 1] = max(level, peak)

    physics = Physics { ..settings, height_smoothing_km }
    plain = Climate.new(coast(flat), seasons, physics)
    mountain = Climate.new(coast(heights), seasons, physics)
    for behind in summit + reach + 1..=flat.size {
      expect mountain.rain(at(behind)) <= plain.rain(at(behind))
    }
  }
}
