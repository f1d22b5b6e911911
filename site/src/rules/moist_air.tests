import ./samples { air_at }
import ./saturation { degree }

// The expected figures are from the ASHRAE Handbook's formulas for sea level.
test "saturated air matches the handbook to within a part in two hundred" {
  for (celsius, expected) in [(0, 3774), (10, 7630), (20, 14_695), (30, 27_202), (45, 65_040)] {
    expect (saturation(celsius * degree) - expected).abs() * 200 <= expected
  }
}

test "air at 25 °C and 50% has the handbook's moisture, enthalpy, dew point and wet bulb" {
  expect (moisture_at_humidity(2500, 50) - 9881).abs() <= 10
  room = air_at(25.0, 9.881)
  expect room.humidity().is_near(50.0, 0.05)
  expect room.enthalpy() / joule == 50_321
  expect (dew_point(room.moisture) - 1386).abs() <= 3

  // A line of constant enthalpy meets saturation about a tenth of a degree below the true wet bulb.
  expect (wet_bulb(room.enthalpy()) - 1789).abs() <= 12
}

test "full humidity is saturation, and none is dry" (temperature: Temperature) {
  expect moisture_at_humidity(temperature, 100) == saturation(temperature)
  expect moisture_at_humidity(temperature, 0) == 0
}

test "enthalpy can be solved for either input" (air: Air) {
  expect temperature_at(air.enthalpy(), air.moisture) == air.temperature
  expect moisture_at(air.enthalpy(), air.temperature) == air.moisture
}

test "the dew point, the wet bulb and the temperature come in that order" (air: Air) {
  expect dew_point(air.moisture) <= wet_bulb(air.enthalpy()) <= air.temperature
}

test "saved air that's above saturation isn't read" {
  expect json.try_decode<Air>(`{"temperature":2000,"moisture":14000}`) == air_at(20.0, 14.0)
  expect json.try_decode<Air>(`{"temperature":2000,"moisture":15000}`) is none
}
