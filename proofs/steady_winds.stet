// The promise about a wind that's the same in every cell, in terms of the calls that a mapmaker
// makes.

part of rainshadow

// Any of a year's winds that are given everywhere can be given by cell instead, and each sea's rain
// and the budget stay exactly the same.
pub proof fn one_wind_is_the_same_by_cell(
  map: World<Int>,
  seasons: [Season],
  spelled_out: [Season],
  physics: Physics,
) {
  require spelled_out.size == seasons.size
  require every number, season in seasons { spells_out(spelled_out[number], season) }
  claim if Climate.new(map, seasons, physics) returns usual
      and Climate.new(map, spelled_out, physics) returns other {
    other.seas == usual.seas and identical(other.year, usual.year)
  }

  if felt_heights(map, physics.height_smoothing_km) returns felt
      and weathers_of(map, felt, seasons, physics) returns usual
      and weathers_of(map, felt, spelled_out, physics) returns other {
    prove every number, season in seasons { other[number] == usual[number] } by {
      spelling_out_keeps_the_weather(map, felt, season, spelled_out[number], physics)
    }
  }
}

// The two seasons are the same, except that `other` may repeat the one wind in each of its cells.
spec fn spells_out(other: Season, season: Season) -> Bool {
  identical(other, season)
    or (identical(other, Season { ..season, winds: other.winds })
      and season.winds is :everywhere(steady)
      and other.winds is :by_cell(winds)
      and every wind in winds.cells { identical(wind, steady) })
}

proof fn spelling_out_keeps_the_weather(
  map: World<Int>,
  felt: Grid<FeltHeight>,
  season: Season,
  other: Season,
  physics: Physics,
) {
  require spells_out(other, season)
  claim if year.Weather.of(map, felt, season, physics) returns usual
      and year.Weather.of(map, felt, other, physics) returns weather {
    weather == usual
  }
}
