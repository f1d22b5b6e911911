import ./samples { air_at }

// The expected figures are worked by hand from h = 1.006 t + w (2501 + 1.86 t).
test "mixing weighs the two airs by their shares" {
  leg = mix(air_at(0.0, 2.0), air_at(35.0, 10.0), 25)
  expect leg == Leg { air: air_at(8.84, 4.0) }
  expect mix(air_at(0.0, 2.0), air_at(35.0, 10.0), 100).air == air_at(35.0, 10.0)
}

test "two saturated airs mix into fog, which drains and warms the air" {
  leg = mix(air_at(0.0, 3.7), air_at(40.0, 48.0), 50)
  expect leg.air.moisture + leg.drained == 25_850

  // The parts average 86.56 kJ/kg, which saturated air has at 27.3 °C and 23.15 g/kg.
  expect (leg.air.temperature - 2730).abs() <= 5 and (leg.drained - 2700).abs() <= 30
}

test "a mixture has the enthalpy of its parts" (outside: Air, returned: Air, share: Percent) {
  parts = (outside.enthalpy() * (100 - share) + returned.enthalpy() * share) / 100

  // Near 60 °C, a hundredth of a degree of saturated air is 220 joules.
  leg = mix(outside, returned, share)
  allowed = if leg.air.is_saturated() { 250 } else { 20 }
  expect (leg.air.enthalpy() - parts).abs() < allowed * joule
}

test "evaporation cools desert air toward its wet bulb" {
  desert = air_at(40.0, 5.0)
  expect evaporate(desert, 1000, 90) == Leg { air: air_at(30.0, 8.97), evaporated: 3970 }
  expect (evaporate(desert, 9000, 50).air.temperature - 2940).abs() <= 5
  expect evaporate(desert, 9000, 100).air.humidity() > 99.8
}

test "saturated air takes up no more water" {
  expect evaporate(air_at(20.0, 99.0), 500, 100) == Leg { air: air_at(20.0, 99.0) }
}

test "chilling above the dew point drains nothing" {
  expect chill(air_at(30.0, 10.0), 1000, 500)
    == Leg { air: air_at(20.0, 10.0), heat_removed: 10_246 }
}

test "chilling below the dew point drains water, and pays for condensing it" {
  leg = chill(air_at(30.0, 18.0), 2000, 500)
  expect leg == Leg { air: air_at(10.0, 7.629), heat_removed: 46_920, drained: 10_371 }
}

test "a coil neither cools below its own temperature nor warms colder air" {
  expect chill(air_at(30.0, 2.0), 4000, 700).air == air_at(7.0, 2.0)
  expect chill(air_at(3.0, 2.0), 100, 700) == Leg { air: air_at(3.0, 2.0) }
}

test "reheating keeps the moisture" {
  expect reheat(air_at(12.0, 8.0), 800) == Leg { air: air_at(20.0, 8.0), heat_added: 8167 }
}

test "a make-up unit chills as the coil does, or heats up to 60 °C" {
  muggy = air_at(30.0, 18.0)
  expect pretreat(muggy, -2000, 500)
    == Leg { air: air_at(10.0, 7.629), heat_removed: 46_920, drained: 10_371 }
  expect pretreat(muggy, -9000, 1000).air == air_at(10.0, 7.629)
  expect pretreat(muggy, 9000, 500) == Leg { air: air_at(60.0, 18.0), heat_added: 31_184 }
}
