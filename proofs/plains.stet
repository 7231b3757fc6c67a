// The promise about hills, in terms of the calls that a mapmaker makes.

part of rainshadow

// A cell of a level plain that's felt as it was gets no more rain for the hills that were raised on
// the plain, in any season or in the whole year.
pub proof fn hills_never_water_a_plain(
  plain: World<Int>,
  hilly: World<Int>,
  level: Height,
  seasons: [Season],
  physics: Physics,
  place: Place,
  season: Size?,
) {
  require is_plain_with_hills(plain, hilly, level), plain.surface.has(place)
  claim if Climate.new(plain, seasons, physics) returns before
      and Climate.new(hilly, seasons, physics) returns after
      and Raising {
        plain,
        hilly,
        level,
        felt_plain: before.felt,
        felt_hilly: after.felt,
      }.fills_no_hollow()
      and after.felt.at(place) == before.felt.at(place) {
    if before.rain(place, season) returns usual and after.rain(place, season) returns now {
      now <= usual
    }
  }

  if Climate.new(plain, seasons, physics) returns before
      and Climate.new(hilly, seasons, physics) returns after {
    raising = Raising { plain, hilly, level, felt_plain: before.felt, felt_hilly: after.felt }
    if not raising.fills_no_hollow() or after.felt.at(place) != before.felt.at(place) { return }

    // Both maps have the same seas, and no sea sends more to this cell in any season.
    (cells, cell) = (plain.surface.cells, plain.surface.index(place))
    steep = weathers_of(hilly, after.felt, seasons, physics)
    gentle = weathers_of(plain, before.felt, seasons, physics)
    hills.hills_only_steepen_the_year(raising, seasons, physics)
    seas.land_leaves_the_seas_alone(before.seas, after.seas, cells, hilly.surface.cells)
    prove every number in 0..seasons.size {
      after.year.seasons[number].by_cell[cell] <= before.year.seasons[number].by_cell[cell]
    } by {
      (less, more) = (after.year.seasons[number], before.year.seasons[number])
      prove every sea, name in before.seas { less.sent(sea, cell) <= more.sent(sea, cell) } by {
        seas.a_sea_has_no_land(name, cells)
        hills.seasons_keep_order(
          cells_of(name, cells),
          cells.size,
          steep,
          gentle,
          number + 1,
          raising.spared(),
          raising.unraised(),
        )
        prove more.sent(sea, cell)
          == year.flow_from(cells_of(name, cells), cells.size, gentle, number + 1).rain[cell]
        prove raising.spared()[cell]
      }

      rainfall.less_from_each_sea_is_less_rain(less, more, cell)
    }
  }
}
