// The map as the air meets it in one season, and what lies ahead of each cell.

import ./grid { Grid, Place }
import ./physics { Physics, SeaLevelWarmth, sea_level_warmth, warmth_per_degree }
import ./sides { Side, neighbor }
import ./world { FeltHeight, Latitude, Season, Winds, World, micrometers_per_meter }

pub data SeasonMap<Sea: Owned> {
  world: read World<Sea>,
  felt: read Grid<FeltHeight>,
  winds: read Winds,                // The prevailing ones.
  sea_level: List<SeaLevelWarmth>,  // One for each row.
}

pub fn SeasonMap.of(
  world: World<Sea>,
  felt: Grid<FeltHeight>,
  season: Season,
  physics: Physics,
) -> SeasonMap<Sea> {
  sea_level = row_warmths(world.latitudes, season, physics)
  SeasonMap { world, felt, winds: season.winds, sea_level }
}

pub fn row_warmths(
  latitudes: [Latitude],
  season: Season,
  physics: Physics,
) -> List<SeaLevelWarmth> {
  latitudes.map(latitude => sea_level_warmth(physics, latitude, season.sun_latitude))
}

// From one cell's felt height to the next's, in micrometers.
pub type Rise = Int where -200_000 * micrometers_per_meter <= it <= 200_000 * micrometers_per_meter

pub fn SeasonMap.rise_toward(self, here: Place, side: Side) -> Rise {
  // Beyond a hollow on the map's edge, the ground is taken as level. Otherwise a hill behind it
  // would look like a descent ahead, and let more water through to the plain.
  if neighbor(@world, here, side) is none and @may_be_hollow(here) { return 0 }

  (start, end) = @step_toward(here, side)
  @felt.at(end) - @felt.at(start)
}

fn SeasonMap.may_be_hollow(self, here: Place) -> Bool {
  :land(height) = @world.surface.at(here) else return true
  @felt.at(here) < height * micrometers_per_meter
}

// How much warmer the next row's latitude is, in the units of Warmth. It's 0 if that's colder.
pub type Warming = Int where 0 <= it <= 400 * warmth_per_degree

pub fn SeasonMap.warming_toward(self, here: Place, side: Side) -> Warming {
  (start, end) = @step_toward(here, side)
  max(@sea_level[end.row] - @sea_level[start.row], 0)
}

// Returns where the step toward a side starts and ends. At the map's edge, the step that led there
// stands in for it.
fn SeasonMap.step_toward(self, here: Place, side: Side) -> (Place, Place) {
  if neighbor(@world, here, side) is some(ahead) { return (here, ahead) }
  (neighbor(@world, here, side.opposite()) else here, here)
}
