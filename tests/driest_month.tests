// A place's driest month, in whole millimeters.

import rainshadow { Climate, Physics }
import ./answers { panics }
import ./maps { at, blowing, drawn, isthmus, map_of, monsoon, three_seasons }
import ./model

fn driest_months(climate: Climate<Int>, first: Int = 10, last: Int = 17) -> List<Int> {
  List.filled_by(last - first + 1, i => climate.driest_month_mm(at(first + i)))
}

test "the season with the least rain in all needn't be the driest" {
  climate = monsoon()
  expect driest_months(climate) == [53, 56, 60, 64, 68, 63, 58, 52]
  expect climate.rain(at(17), season: 0) == 529_206
  expect climate.rain(at(17), season: 1) == 178_203
}

test "a driest month is rounded down, on land and water alike" {
  climate = three_seasons()
  expect driest_months(climate, 9, 18) == [65, 47, 53, 60, 61, 47, 37, 28, 22, 59]

  // That's just short of 61 mm for each 30 days.
  expect climate.rain(at(12), season: 2) == 254_144
}

test "a lone season is scaled to 30 days, even if it's shorter" {
  (days, units, mm) = each((365, 1_238_238, 101), (7, 18_180, 77))
  climate = isthmus([blowing(east: 6.0, days: days)])
  expect climate.rain(at(10)) == units
  expect climate.driest_month_mm(at(10)) == mm
  expect panics(() => climate.driest_month_mm(at(28)))
}

test "a short first season reads too dry, since the year starts with dry air" {
  (count, mm) = each((1, 101), (12, 95), (360, 24))
  climate = isthmus(List.filled(count, blowing(east: 6.0, days: 360 / count)))
  expect climate.driest_month_mm(at(10)) == mm
}

test "a season of one day counts" {
  (calm, windy) = (blowing(days: 1), blowing(east: 6.0, days: 364))
  expect driest_months(isthmus([calm, windy]), 9, 17) == [37, 0, 0, 0, 0, 0, 0, 0, 0]

  // What's aloft when the wind drops falls in the calm.
  expect driest_months(isthmus([windy, calm])) == [81, 74, 67, 61, 56, 51, 46, 42]
}

test "a driest month of exactly 60 mm is 60, and a unit less is 59" {
  // In a calm, half of what the sea gives up in four days falls back on it.
  (evaporation_mm, units, mm) = each((4.0, 8000, 60), (3.9995, 7999, 59))
  physics = Physics { equator_celsius: 25.0, pole_celsius: 25.0, evaporation_mm }
  climate = Climate.new(drawn(["s"]), [blowing(days: 4)], physics)
  expect climate.rain(at(0)) == units
  expect climate.driest_month_mm(at(0)) == mm
}

test "rain that's too much to multiply by 30 in an Int still has a driest month" {
  // A long, steaming lake drops nearly all of its water on one cliff.
  shore = 20_000
  world = map_of(shore + 1, 1, 0.001, 0.0, place => {
    if place.column < shore { :lake(0, -100_000) } else { :land(100_000) }
  })

  seasons = [blowing(east: 1000.0, days: 1_000_000)]
  physics = Physics { evaporation_mm: 1000.0, height_smoothing_km: 0.0 }
  climate = Climate.new(world, seasons, physics)
  expect climate.rain(at(shore)) > Int.max_value() / 30
  expect climate.driest_month_mm(at(shore)) == model.driest_month_mm(seasons, climate, at(shore))
}
