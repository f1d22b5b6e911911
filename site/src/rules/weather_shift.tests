import ./samples { air_at }

test "shifted air keeps its moisture" {
  expect shifted_air(air_at(25.0, 7.9), 30) == air_at(28.0, 7.9)
  expect shifted_air(air_at(25.0, 7.9), -1) == air_at(24.9, 7.9)
}

// The handbook has 7.63 g/kg for saturated air at 10 °C.
test "air that's cooled past its dew point is saturated at its new temperature" {
  cooled = shifted_air(air_at(15.0, 10.0), -50)
  expect cooled.temperature == 1000 and cooled.is_saturated()
  expect (cooled.moisture - 7630).abs() <= 10
}

test "shifted air stops at −60 and 60 °C" {
  expect shifted_air(air_at(55.0, 5.0), 100) == air_at(60.0, 5.0)
  expect shifted_air(air_at(-55.0, 0.0), -100) == air_at(-60.0, 0.0)
}
