// What a table of biomes needs to know of each cell, apart from its rain.

import ./biomes { Cover }
import ./grid { Grid }
import ./physics { Physics, Warmth }
import ./routes
import ./world { Season, Surface, World }

// `mean_warmth` is over the year, and is rounded down.
pub data Site { cover: Cover, mean_warmth: Warmth }

pub fn survey<Sea: Owned>(world: World<Sea>, seasons: [Season], physics: Physics) -> Grid<Site> {
  claim covers_match(result, world.surface)
  claim has_mean_warmths(result, world, seasons, physics)

  var warmth_days = List.filled(world.surface.cells.size, 0)
  for number, season in seasons {
    invariant every cell, total in warmth_days {
      total == warmth_by_days(cell, world, seasons[..number], physics)
    }

    for cell, warmth in routes.warmths(world, season, physics) {
      warmth_days[cell] += warmth * season.days
    }
  }

  days = seasons.sum(season => season.days)
  Grid<Site>.filled_by(world.surface.columns, world.surface.rows, place => {
    Site {
      cover: if world.surface.at(place) is :land(_) { :land } else { :water },
      mean_warmth: warmth_days[world.surface.index(place)].floor_div(days),
    }
  })
}

// There's a site for each cell, and seas and lakes are both water.
pub spec fn covers_match<Sea: Owned>(sites: Grid<Site>, surface: Grid<Surface<Sea>>) -> Bool {
  sites.columns == surface.columns
    and sites.rows == surface.rows
    and every cell, site in sites.cells {
      (site.cover is :water) == (surface.cells[cell] is :sea(_) | :lake(_, _))
    }
}

// Each site has the mean of its cell's warmth over the year's days, rounded down.
pub spec fn has_mean_warmths<Sea: Owned>(
  sites: Grid<Site>,
  world: World<Sea>,
  seasons: [Season],
  physics: Physics,
) -> Bool {
  days = seasons.sum(season => season.days)
  every cell, site in sites.cells {
    site.mean_warmth * days
      <= warmth_by_days(cell, world, seasons, physics)
      < (site.mean_warmth + 1) * days
  }
}

spec fn warmth_by_days<Sea: Owned>(
  cell: Int,
  world: World<Sea>,
  seasons: [Season],
  physics: Physics,
) -> Int {
  seasons.sum(season => (routes.warmths(world, season, physics).get(cell) else 0) * season.days)
}
