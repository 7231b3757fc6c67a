// What raising one cell may do to the rain, on any land that a steady wind crosses.

import rainshadow { Climate, Grid, Height, Physics, Surface, World }
import ./maps { at, blowing }

type Column = Int where 1 <= it <= 5
type Breeze = Int where 1 <= it <= 30

// A sea, and then land of these heights.
fn coast(heights: [Height; 5]) -> World<Int> {
  surface = Grid<Surface<Int>>.filled_by(6, 1, place => {
    if place.column == 0 { :sea(0) } else { :land(heights[place.column - 1]) }
  })

  World { surface, latitudes: [20.0], cell_km: 50.0 }
}

test "a cell is never drier for being higher" (
  heights: [Height; 5],
  column: Column,
  other: Height,
  speed: Breeze,
  physics: Physics,
) {
  var raised = heights
  raised[column - 1] = max(heights[column - 1], other)

  seasons = [blowing(east: F64(speed))]
  expect Climate.new(coast(raised), seasons, physics).rain(at(column))
    >= Climate.new(coast(heights), seasons, physics).rain(at(column))
}

test "a mountain never makes the plain behind it wetter" (
  level: Height,
  peak: Height,
  column: Column,
  speed: Breeze,
  physics: Physics,
) {
  var heights = [level; 5]
  heights[column - 1] = max(level, peak)

  seasons = [blowing(east: F64(speed))]
  plain = Climate.new(coast([level; 5]), seasons, physics)
  mountain = Climate.new(coast(heights), seasons, physics)
  for behind in column + 1..6 { expect mountain.rain(at(behind)) <= plain.rain(at(behind)) }
}
