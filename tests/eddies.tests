// Winds given by cell over level maps, which add rain only where they meet or slow down.

import rainshadow {
  Climate, Grid, Kilometers, Latitude, Physics, Place, Season, Surface, Wind, World,
}
import ./maps { at }

fn level(columns: Int, rows: Int, cell_km: Kilometers, is_sea: fn(Place) -> Bool) -> World<Int> {
  surface = Grid<Surface<Int>>.filled_by(columns, rows, place => {
    if is_sea(place) { :sea(0) } else { :land(0) }
  })

  World { surface, latitudes: List.filled(rows, Latitude(20.0)), cell_km }
}

fn year_of(
  world: World<Int>,
  wind_at: fn(Place) -> Wind,
  physics: Physics = Physics {},
) -> Climate<Int> {
  winds = Grid<Wind>.filled_by(world.surface.columns, world.surface.rows, wind_at)
  Climate.new(world, [Season { days: 365, winds: :by_cell(winds) }], physics)
}

test "an oval eddy draws no lines of rain" {
  world = level(301, 301, 10.0, _ => true)
  climate = year_of(world, place => {
    (x, y) = (F64(place.column - 150) / 100.0, F64(150 - place.row) / 100.0)
    Wind { east: 6.0 * x - 10.0 * y, north: 10.0 * x - 6.0 * y }
  })

  for cell in 0..world.surface.cells.size {
    place = world.surface.place(cell)
    if 10 * 10 <= (place.column - 150).pow(2) + (place.row - 150).pow(2) <= 70 * 70 {
      expect (climate.rain_mm(place) - 2107.0).abs() <= 210.7
    }
  }
}

test "winds that meet make a rain belt, with no stripe where they turn around" {
  climate = year_of(level(1, 601, 10.0, _ => true), place => {
    Wind { north: (F64(place.row - 300) / 20.0).clamp(-5.0, 5.0) }
  })

  rain = [299, 300, 301].map(row => climate.rain_mm(at(0, row)))
  expect rain.all(mm => mm > 5000.0 and rain.all(other => mm <= 1.05 * other))
}

test "land beside a slanting band of faster wind isn't flooded" {
  climate = year_of(level(60, 60, 200.0, place => place.column < place.row), place => {
    speed = if (place.column + place.row - 59).abs() <= 7 { 7.0 } else { 2.0 }
    Wind { east: speed, north: speed }
  })

  for place in [at(27, 22), at(28, 23), at(29, 24)] {
    expect 800.0 <= climate.rain_mm(place) <= 1600.0
  }
}
