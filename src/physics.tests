const earth = Physics {}

fn climb(meters: Int) -> Chill { meters * micrometers_per_meter * chill_per_micrometer }

test "warmth falls toward the poles and with height" {
  expect sea_level_warmth(earth, 0.0, 0.0) == 27_0000
  expect sea_level_warmth(earth, each(60.0, -60.0), 0.0) == 2_5000
  expect sea_level_warmth(earth, 90.0, each(0.0, -23.4)) == -22_0000
  expect warmth_at(2000, 27_0000) == 14_0000
}

test "summer is on the sun's side of the equator" {
  expect sea_level_warmth(earth, 45.0, 23.4) > sea_level_warmth(earth, 45.0, -23.4)
  expect sea_level_warmth(earth, 45.0, 23.4) == sea_level_warmth(earth, -45.0, -23.4)
}

test "a warm sea gives up more than a cold one, and a frozen one nothing" {
  expect evaporation_at(earth, 25_0000, 10) == 60_000
  expect evaporation_at(earth, 7_5000, 10) == 30_000
  expect evaporation_at(earth, each(-10_0000, -40_0000), 10) == 0
}

test "only a chill wrings water out" {
  expect share_dropped(earth, 20_0000, 5_0000, lift: 0) == whole / 2
  expect share_dropped(earth, 20_0000, each(20_0000, 30_0000), lift: 0) == 0
}

test "a lift's chill adds to a colder latitude's" {
  // Climbing 2 km chills air by 13 degrees.
  expect share_dropped(earth, 20_0000, 18_0000, lift: climb(2000)) == whole / 2
}

test "the slightest lift drops some share, and the greatest leaves some" {
  physics = Physics { halving_degrees: each(1, 15, 1000) }
  expect share_dropped(physics, 0, 0, lift: 1) > 0
  expect share_dropped(physics, 200_0000, -200_0000, lift: climb(200_000)) < whole
}

test "any settings give a warmth and an evaporation" (
  physics: Physics,
  latitude: Latitude,
  sun_latitude: Latitude,
  height: Height,
  days: Days,
) {
  warmth = warmth_at(height, sea_level_warmth(physics, latitude, sun_latitude))
  expect evaporation_at(physics, warmth, days) >= evaporation_at(physics, warmth, 1)
}
