const earth = Physics {}

test "warmth falls toward the poles and with height" {
  expect earth.sea_level_warmth(0.0, 0.0) == 27_0000
  expect earth.sea_level_warmth(each(60.0, -60.0), 0.0) == 2_5000
  expect earth.sea_level_warmth(90.0, each(0.0, -23.4)) == -22_0000
  expect warmth_at(2000, 27_0000) == 14_0000
}

test "summer is on the sun's side of the equator" {
  expect earth.sea_level_warmth(45.0, 23.4) > earth.sea_level_warmth(45.0, -23.4)
  expect earth.sea_level_warmth(45.0, 23.4) == earth.sea_level_warmth(-45.0, -23.4)
}

test "a warm sea gives up more than a cold one, and a frozen one nothing" {
  expect earth.evaporation(25_0000, 10) == 60_000
  expect earth.evaporation(7_5000, 10) == 30_000
  expect earth.evaporation(each(-10_0000, -40_0000), 10) == 0
}

test "only a chill wrings water out" {
  expect earth.share_dropped(20_0000, 5_0000, lift: 0) == whole / 2
  expect earth.share_dropped(20_0000, each(20_0000, 30_0000), lift: 0) == 0
}

test "a lift's chill adds to a colder latitude's" {
  // Climbing 2 km chills air by 13 degrees.
  expect earth.share_dropped(20_0000, 18_0000, lift: 2000 * per_meter * chill_per_meter)
    == whole / 2
}

test "the slightest lift drops some share, and the greatest leaves some" {
  physics = Physics { halving_degrees: each(1, 15, 1000) }
  expect physics.share_dropped(0, 0, lift: 1) > 0
  expect physics.share_dropped(200_0000, -200_0000, lift: 200_000 * per_meter * chill_per_meter)
    < whole
}

test "any settings give a warmth and an evaporation" (
  physics: Physics,
  latitude: Latitude,
  sun_latitude: Latitude,
  height: Height,
  days: Days,
) {
  warmth = warmth_at(height, physics.sea_level_warmth(latitude, sun_latitude))
  expect physics.evaporation(warmth, days) >= physics.evaporation(warmth, 1)
}
