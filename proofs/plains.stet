// The promise about hills, in terms of the calls that a mapmaker makes.

part of rainshadow

// A cell of a level plain that was left alone gets no more rain for the hills that were raised on
// it, in any season or in the whole year.
pub proof fn hills_never_water_a_plain(
  plain: World<Int>,
  hilly: World<Int>,
  level: Height,
  seasons: [Season],
  physics: Physics,
  place: Place,
  season: Size?,
) {
  require is_plain_with_hills(plain, hilly, level)
  require plain.surface.has(place), hilly.surface.at(place) == plain.surface.at(place)
  claim if Climate.new(plain, seasons, physics) returns before
      and Climate.new(hilly, seasons, physics) returns after {
    if before.rain(place, season) returns usual and after.rain(place, season) returns now {
      now <= usual
    }
  }

  if Climate.new(plain, seasons, physics) returns before
      and Climate.new(hilly, seasons, physics) returns after {
    // Both maps have the same seas, and no sea sends more to this cell in any season.
    (cells, cell) = (plain.surface.cells, plain.surface.index(place))
    (steep, gentle) = (weathers_of(hilly, seasons, physics), weathers_of(plain, seasons, physics))
    hills.hills_only_steepen_the_year(plain, hilly, level, seasons, physics)
    seas.land_leaves_the_seas_alone(before.seas, after.seas, cells, hilly.surface.cells)
    prove every number in 0..seasons.size {
      after.year.seasons[number].by_cell[cell] <= before.year.seasons[number].by_cell[cell]
    } by {
      (less, more) = (after.year.seasons[number], before.year.seasons[number])
      prove every sea, name in before.seas { less.sent(sea, cell) <= more.sent(sea, cell) } by {
        seas.a_sea_has_no_land(name, cells)
        hills.seasons_keep_order(
          cells_of(name, cells),
          cells.size,
          steep,
          gentle,
          number + 1,
          left_alone(plain, hilly),
        )
        prove more.sent(sea, cell)
          == year.flow_from(cells_of(name, cells), cells.size, gentle, number + 1).rain[cell]
        prove left_alone(plain, hilly)[cell]
      }

      rainfall.less_from_each_sea_is_less_rain(less, more, cell)
    }
  }
}
