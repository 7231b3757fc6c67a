// The four sides of a cell, and how fast air leaves by each. Two cells share the wind at the side
// between them, so the air that leaves one is just the air that enters the other.

import ./grid { Place }
import ./world { Wind, Winds, World }

// Each has the step to the cell that's beyond it.
pub table Side | columns: Int | rows: Int {
  east         | 1            | 0
  west         | -1           | 0
  north        | 0            | -1
  south        | 0            | 1
}

pub table Side.opposite(self) -> Side {
  :east  => :west
  :west  => :east
  :north => :south
  :south => :north
}

// The part of a wind that blows out of this side, which is negative if it blows in.
pub fn Side.outward(self, wind: Wind) -> F64 {
  match self {
    :east => wind.east
    :west => -wind.east
    :north => wind.north
    :south => -wind.north
  }
}

// One value for each of a cell's sides.
pub data BySide<T: Owned> { east: T, west: T, north: T, south: T }

pub fn BySide.of(value_at: fn(Side) -> T) -> BySide<T> {
  BySide {
    east: value_at(:east),
    west: value_at(:west),
    north: value_at(:north),
    south: value_at(:south),
  }
}

pub fn BySide.at<T: Owned + Copy>(self, side: Side) -> T {
  match side {
    :east => @east
    :west => @west
    :north => @north
    :south => @south
  }
}

// Returns the place that's beyond a side, or none if that's off the map.
pub fn neighbor<Sea: Owned>(world: World<Sea>, place: Place, side: Side) -> Place? {
  var next = Place { column: place.column + side.columns, row: place.row + side.rows }
  if world.wraps and next.column == world.surface.columns { next.column = 0 }
  if world.wraps and next.column == -1 { next.column = world.surface.columns - 1 }
  if world.surface.has(next) { next } else { none }
}

// The wind at the side between two cells is the mean of theirs.
pub fn wind_between(winds: Winds, here: Place, there: Place) -> Wind {
  (one, other) = (winds.at(here), winds.at(there))
  if one == other { return one }
  Wind { east: (one.east + other.east) / 2.0, north: (one.north + other.north) / 2.0 }
}

// The speed at which air leaves a cell by each side, which is negative where it enters.
pub type Outflow = BySide<SideSpeed>

// At the map's edge, this can be up to twice the fastest Speed.
type SideSpeed = F64 where -2000.0 <= it <= 2000.0

pub fn outflow_at<Sea: Owned>(world: World<Sea>, winds: Winds, place: Place) -> Outflow {
  require world.surface.has(place)

  // Air only enters a neighbor if one of the two cells' winds blows that way.
  claim every side: Side {
    if result.at(side) > 0.0 and neighbor(world, place, side) is some(there) {
      side.outward(winds.at(place)) > 0.0 or side.outward(winds.at(there)) > 0.0
    }
  }

  // Where the neighbors have the same wind, air goes just as that blows, and none piles up.
  claim if is_even_around(world, winds, place) {
    piling_up(result) == 0.0
      and every side: Side { result.at(side) == side.outward(winds.at(place)) }
  }

  if winds is :everywhere(Wind { east, north }) {
    return Outflow { east, west: -east, north, south: -north }
  }

  var outflow = Outflow.of(side => speed_out(world, winds, place, side))

  // Winds that spread one way and meet the other would seem to pile air up all along the map's
  // edge, if they stopped spreading there.
  if piling_up(outflow) > 0.0 {
    outflow.east += min(gain_at_edge(world, winds, place, :east), piling_up(outflow))
    outflow.west += min(gain_at_edge(world, winds, place, :west), piling_up(outflow))
    outflow.north += min(gain_at_edge(world, winds, place, :north), piling_up(outflow))
    outflow.south += min(gain_at_edge(world, winds, place, :south), piling_up(outflow))
  }

  outflow
}

spec fn is_even_around<Sea: Owned>(world: World<Sea>, winds: Winds, place: Place) -> Bool {
  every side: Side {
    if neighbor(world, place, side) is some(there) { winds.at(there) == winds.at(place) }
  }
}

// How much faster air enters the cell than it leaves.
pub fn piling_up(outflow: Outflow) -> F64 {
  max(-((outflow.east + outflow.west) + (outflow.north + outflow.south)), 0.0)
}

// At the map's edge, the wind is the cell's own.
fn speed_out<Sea: Owned>(world: World<Sea>, winds: Winds, place: Place, side: Side) -> F64 {
  spec own = winds.at(place)
  spec other = winds.at(neighbor(world, place, side) else place)

  claim if result > 0.0 { side.outward(own) > 0.0 or side.outward(other) > 0.0 }
  claim if other == own { result == side.outward(own) }

  side.outward(wind_between(winds, place, neighbor(world, place, side) else place))
}

// How much faster the wind would blow out of the map if it went on gaining as far as the edge.
fn gain_at_edge<Sea: Owned>(world: World<Sea>, winds: Winds, place: Place, side: Side) -> F64 {
  if neighbor(world, place, side) is not none { return 0.0 }

  behind = neighbor(world, place, side.opposite()) else return 0.0
  max(side.outward(winds.at(place)) - side.outward(winds.at(behind)), 0.0) / 2.0
}
