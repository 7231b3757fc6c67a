// Carries water along one season's routes, a whole unit at a time.

import ./flow { Flow, dry_cell_is_skipped, dry_cells_are_skipped }
import ./routes { Hop, Route }
import ./schedule { Schedule }
import ./share { Share, Units, part_of, whole }

// Where the water ended up. The lists have an item for each cell.
pub data Outcome { rain: List<Units>, aloft: List<Units>, blown_off: Units }

pub spec fn Outcome.total(self) -> Int { @rain.sum() + @aloft.sum() + @blown_off }

spec fn Outcome.flow(self, water: [Units]) -> Flow {
  Flow { moving: water, rain: @rain, aloft: @aloft }
}

// Takes the water that starts above each cell, and moves it until none is left to move.
pub fn carry(routes: [Route], schedule: Schedule, take water: List<Units>) -> Outcome {
  require water.size == routes.size
  claim result.total() == (old water).sum()
  claim result.rain.size == routes.size and result.aloft.size == routes.size

  spec began = Flow.of(old water)
  spec ended = began.carried(schedule, schedule.group_ends.size, routes)

  claim result.rain == ended.rain and result.aloft == ended.aloft

  var outcome = Outcome { rain: dry(routes.size), aloft: dry(routes.size), blown_off: 0 }
  var start: Size = 0
  for number, end in schedule.group_ends {
    invariant start == (schedule.group_ends.get(number - 1) else 0)
    invariant outcome.flow(water) == began.carried(schedule, number, routes)

    outcome.empty_group(edit water, schedule.cells[start..end], routes)
    start = end
  }

  if water.any(units => units > 0) {
    panic("the schedule has every cell, and upwind groups first")
  }

  outcome
}

pub fn dry(cell_count: Size) -> List<Units> {
  claim result.size == cell_count and result.sum() == 0
  claim every units in result { units == 0 }

  List.filled(cell_count, Units(0))
}

const lookahead = 16

fn Outcome.empty_group(edit self, edit water: [Units], cells: [u32], routes: [Route]) {
  claim @total() + water.sum() == (old self).total() + (old water).sum()
  claim @flow(water) == (old self).flow(old water).drained(cells, routes)
  claim terminates

  while cells.any(cell => water[cell] > 0) {
    invariant @flow(water).drained(cells, routes)
      == (old self).flow(old water).drained(cells, routes)
    decreases water.sum()

    spec before = water
    spec unswept = @flow(water)
    for at, cell in cells {
      invariant water.sum() < before.sum()
        or (water == before and every done in cells[..at] { water.get(done) == 0 })
      invariant @flow(water) == unswept.swept(cells[..at], routes)

      prove if water.get(cell) == 0 { @flow(water).visited(cell, routes) == @flow(water) } by {
        dry_cell_is_skipped(@flow(water), cell, routes)
      }

      // A sweep by columns jumps through memory, and would wait for each route.
      if cells.get(at + lookahead) is some(later) { routes.prefetch(later) }
      if water[cell] > 0 { @empty_cell(edit water, cell, routes) }
    }
  }

  proof dry_cells_are_skipped(@flow(water), cells, routes)
}

fn Outcome.empty_cell(edit self, edit water: [Units], cell: Size, routes: [Route]) {
  require water[cell] > 0
  claim @total() + water.sum() == (old self).total() + (old water).sum()
  claim @flow(water) == (old self).flow(old water).visited(cell, routes)

  // Every visit takes something out of the wind, so water can't go around a loop forever.
  claim water.sum() < (old water).sum()

  Route { fates, hops } = routes[cell]
  arrived = replace(edit water[cell], 0)
  rained = max(part_of(arrived, fates.rained), 1)
  aloft = part_of(arrived - rained, fates.aloft)
  @rain[cell] += rained
  @aloft[cell] += aloft

  leaving = arrived - rained - aloft
  east_west = part_of(leaving, fates.east_west)
  @divide(edit water, east_west, fates.east, hops.east, hops.west)
  @divide(edit water, leaving - east_west, fates.north, hops.north, hops.south)
}

// Sends a share of the units across one hop, and the rest across the opposite one.
fn Outcome.divide(
  edit self,
  edit water: [Units],
  units: Units,
  share: Share,
  hop: Hop,
  opposite: Hop,
) {
  claim @total() + water.sum() == (old self).total() + (old water).sum() + units
  claim water.sum() <= (old water).sum() + units
  claim @flow(water) == (old self).flow(old water).divided(units, share, hop, opposite)

  // Nearly all air takes just one of the two, and skipping the other saves time.
  if share == whole { return @send(edit water, units, hop) }
  if share == 0 { return @send(edit water, units, opposite) }

  part = part_of(units, share)
  @send(edit water, part, hop)
  @send(edit water, units - part, opposite)
}

fn Outcome.send(edit self, edit water: [Units], units: Units, hop: Hop) {
  claim @total() + water.sum() == (old self).total() + (old water).sum() + units
  claim water.sum() <= (old water).sum() + units
  claim @flow(water) == (old self).flow(old water).crossed(units, hop)

  match hop {
    :off_map => @blown_off += units
    :to(cell, share) => {
      dropped = part_of(units, share)
      @rain[cell] += dropped
      water[cell] += units - dropped
    }
  }
}
