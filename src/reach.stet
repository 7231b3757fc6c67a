// Which cells are near each other. The winds and the heights are smoothed in different ways, and by
// different settings, but both go by this.

import ./physics { SmoothingKm }
import ./world { Kilometers }

// Returns the most columns, or rows, that can be between the centers of cells that are near. At 0,
// a cell is only near itself.
pub fn reach_of(smoothing_km: SmoothingKm, cell_km: Kilometers) -> Size {
  claim if smoothing_km <= cell_km {
    result == 0
  } else {
    F64(result) * cell_km < smoothing_km <= F64(result + 1) * cell_km
  }

  if smoothing_km <= cell_km { return 0 }

  // The quotient is rounded, so it's the product that decides about a cell on the border.
  border = (smoothing_km / cell_km).round().to_int() else panic("a cell has some width")
  if F64(border) * cell_km < smoothing_km { border } else { border - 1 }
}
