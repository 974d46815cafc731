import ./fixtures { point, sea_level }

test "a wall is wet from the dew point down" {
  // Air at 10 °C holds 7.66 g/kg.
  expect Wall.between(point(20, 7.66), 0, 0.5, sea_level()) == Wall { surface: 10, is_wet: true }
  expect not Wall.between(point(20, 7.659), 0, 0.5, sea_level()).is_wet
}

test "a better wall is warmer" {
  room = point(20, 9.5)
  expect Wall.between(room, -20, 0, sea_level()) == Wall { surface: -20, is_wet: true }
  expect Wall.between(room, -5, 0.7, sea_level()) == Wall { surface: 12.5, is_wet: true }
  expect Wall.between(room, -5, 1, sea_level()) == Wall { surface: 20, is_wet: false }
}

test "when it's warmer outside, the wall is at the room's temperature, and only saturated air wets it" {
  (saturation, factor) = (sea_level(), each(Factor(0), Factor(0.7), Factor(1)))
  expect Wall.between(saturation.air_at(24, 100), 35, factor, saturation)
    == Wall { surface: 24, is_wet: true }
  expect Wall.between(saturation.air_at(24, 99.99), 35, factor, saturation)
    == Wall { surface: 24, is_wet: false }
}

test "colder weather never takes a warning away" {
  saturation = sea_level()
  var was_wet = false
  for hundredths in reverse -2000..=4000 {
    is_wet = Wall.between(point(21, 9), Temperature.units(hundredths), 0.7, saturation).is_wet
    expect is_wet or not was_wet
    was_wet = is_wet
  }

  expect was_wet
}
