// Which seas watered a place.

import rainshadow { Climate, Source }
import ./maps { at, blowing, drawn }

fn names(sources: [Source<Char>]) -> List<Char> { sources.map(source => source.sea) }

test "a place is watered by whichever sea is upwind in each season" {
  climate = Climate.new(drawn(["w000eee"]), [blowing(east: 6.0), blowing(east: -6.0)])
  expect names(climate.seas_watering(at(2), season: 0)) == ['w']
  expect names(climate.seas_watering(at(2))) == ['e', 'w']

  // A little of the west sea's water is still aloft when the wind turns.
  later = climate.seas_watering(at(2), season: 1)
  expect names(later) == ['e', 'w'] and later[0].rain > 100 * later[1].rain
}

test "water keeps its sea's name while it crosses another sea" {
  seasons = [blowing(east: 6.0)]
  near = Climate.new(drawn(["0n0"]), seasons).rain(at(2))
  far = Climate.new(drawn(["f00"]), seasons).rain(at(2))
  expect Climate.new(drawn(["fn0"]), seasons).seas_watering(at(2))
    == [Source { sea: 'n', rain: near }, Source { sea: 'f', rain: far }]
}

test "a sea that the wind never brings isn't named" {
  climate = Climate.new(drawn(["a0a0", "0b00"]), [blowing(east: 6.0)])
  expect names(climate.seas_watering(at(3, 0))) == ['a']
  expect climate.seas_watering(at(0, 1)).is_empty()
}

test "seas that tie are in the order that they appear on the map" {
  climate = Climate.new(drawn(["z0a"]), [blowing(east: 6.0), blowing(east: -6.0)])
  expect names(climate.seas_watering(at(1))) == ['z', 'a']
}
