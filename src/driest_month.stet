// A cell's driest month, which tells a monsoon from steady rain.

import ./rainfall { Rainfall }
import ./share { Units, units_per_mm }
import ./world { Days }

const days_per_month = 30

// Returns the least rain that any season gives a cell for each month, in whole millimeters.
pub fn mm_at(cell: Size, seasons: [Rainfall], season_days: [Days]) -> Int {
  var driest = monthly_mm(seasons[0].by_cell[cell], season_days[0])
  for season in 1..season_days.size {
    invariant every done in 0..season {
      driest * units_per_mm * season_days[done] <= seasons[done].by_cell[cell] * days_per_month
    }

    driest = min(driest, monthly_mm(seasons[season].by_cell[cell], season_days[season]))
  }

  driest
}

fn monthly_mm(units: Units, days: Days) -> Int {
  units.mul_div(days_per_month, days * units_per_mm, :floor) else never
}
