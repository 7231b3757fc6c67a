// Proves the rule about rising air of the water itself, on the routes that a season really has.

part of flow

// Whatever water leaves a cell for one that's felt as higher, the rain on that cell grows by at
// least what the same air would drop if the two were level. The rest travels on from there. Unless
// the latitude is warmer there, even a climb of a micrometer drops some share.
pub proof fn rising_air_rains_on_the_slope(
  world: World<Int>,
  felt: Grid<FeltHeight>,
  season: Season,
  physics: Physics,
  flow: Flow,
  cell: Size,
  side: Side,
  units: Units,
) {
  spec surface = world.surface

  require cell < surface.cells.size, world.latitudes.size == surface.rows
  require felt.columns == surface.columns, felt.rows == surface.rows
  require flow.rain.size == surface.cells.size, flow.moving.size == surface.cells.size

  claim if plan(world, felt, season, physics) returns routes {
    hop = routes[cell].hop(side)
    level = felt.cells[cell]
    if hop is :to(next, on_slope) and felt.cells[next] >= level {
      here = physics.sea_level_warmth(world.latitudes[surface.place(cell).row], season.sun_latitude)
      there =
        physics.sea_level_warmth(world.latitudes[surface.place(next).row], season.sun_latitude)
      if_level = physics.share_dropped(here, there, climb: 0)
      after = flow.crossed(units, hop)
      dropped = after.rain[next] - flow.rain[next]
      dropped >= nearest_part(units, if_level)
        and after.moving[next] == flow.moving[next] + units - dropped
        and if felt.cells[next] > level and there <= here { on_slope > 0 }
    }
  }
}
