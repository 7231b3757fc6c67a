// The example that README.md begins with, to the unit. test/readme_example.sh runs it as it's
// shown.

import rainshadow { Climate, Grid, Season, Surface, World }
import ./maps { at, blowing, sea }

test "the README's example gets the rain that it prints" {
  surface = Grid<Surface<Int>>.filled_by(12, 3, place => match place.column {
    0..=6 => sea
    9 => :land(3000)
    else => :land(100)
  })

  world = World { surface, latitudes: rainshadow.latitudes_between(36.0, 33.0, 3), cell_km: 100.0 }
  climate = Climate.new(world, [
    Season { ..blowing(east: 4.0, days: 183), sun_latitude: 15.0 },
    Season { ..blowing(east: 8.0, days: 182), sun_latitude: -15.0 },
  ])

  expect [8, 9, 10].map(column => climate.rain(at(column, 1))) == [468_023, 4_957_590, 184_215]
}
