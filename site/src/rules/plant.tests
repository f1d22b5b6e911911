import ./samples { air_at }

test "a stage that's switched off stays idle, and the others keep to their limits" {
  wanted = Settings { return_share: 95, wetting: 100, chill: 300, reheat: 200 }
  var plant = Plant { most_return: 80 }
  expect plant.limit(wanted) == Settings { ..wanted, return_share: 80 }
  plant.switch(:mix, false)
  plant.switch(:reheat, false)
  plant.switch(:reheat, false)
  expect plant.limit(wanted) == Settings { wetting: 100, chill: 300 }
  plant.switch(:reheat, true)
  expect plant.switched_off == [Stage.mix]
}

test "chilling and reheating are paid for in electricity" {
  plant = Plant {}
  journey = plant.run(air_at(30.0, 10.0), Settings { chill: 1000, reheat: 200 })

  // 10,246 J at four to one, and 2,049 J, make 4,611 J. That's 0.001281 kWh, at 12 cents.
  expect plant.cost(journey) == 15_370_000
}

test "evaporation is paid for in water, and mixing is free" {
  plant = Plant {}
  journey = plant.run(air_at(40.0, 5.0), Settings { wetting: 1000 })
  expect plant.cost(journey) == journey.evaporated() * 250 and journey.evaporated() == 3970
  expect plant.cost(plant.run(air_at(0.0, 2.0), Settings { return_share: 60 })) == 0
}

test "return air is the intake's moisture, warmed by the servers" {
  plant = Plant {}
  expect plant.returned(air_at(5.0, 4.0), 2700) == air_at(37.0, 4.0)
  expect plant.returned(air_at(5.0, 4.0), 1850) == air_at(28.5, 4.0)
  expect plant.returned(air_at(5.0, 4.0), 5500) == air_at(60.0, 4.0)
  expect plant.returned(air_at(30.0, 20.0), 2700) == Air(3700, plant.outline.top())
  expect plant.returned(air_at(-20.0, 0.3), 2700) == Air(3700, plant.outline.least_moisture())
}

// At 37 °C, each hundredth of a degree evaporates 3.94 mg.
test "recirculated air may only get damper by the 50 mg that's allowed for rounding" {
  (plant, cold) = (Plant {}, air_at(5.0, 4.0))
  expect plant.can_sustain(plant.run(cold, Settings { return_share: 100, wetting: 12 }))
  expect not plant.can_sustain(plant.run(cold, Settings { return_share: 100, wetting: 13 }))
}

// Saturated air holds 10,646 mg at 15 °C, and 6.8 less for each hundredth of a degree below that.
test "recirculated air may only get drier by those 50 mg too" {
  (plant, muggy) = (Plant {}, air_at(28.0, 19.0))
  expect plant.can_sustain(plant.run(muggy, Settings { return_share: 100, chill: 2207 }))
  expect not plant.can_sustain(plant.run(muggy, Settings { return_share: 100, chill: 2208 }))
  expect plant.can_sustain(plant.run(muggy, Settings { chill: 2100 }))
}

test "the make-up unit needs its own switch, and the chiller to chill or the heater to heat" {
  for (off, chills, heats) in [
    (Stage.mix, -500, 500),
    (Stage.pretreat, 0, 0),
    (Stage.chill, 0, 500),
    (Stage.reheat, -500, 0),
  ] {
    plant = Plant { switched_off: [off] }
    expect [-500, 500].map(pretreat => plant.limit(Settings { pretreat }).pretreat)
      == [chills, heats]
  }
}

// Chilling a kilogram of this air to 10 °C takes 46,920 J, and drains 10,371 mg.
test "the make-up unit is billed for the outside air alone, and return air follows it" {
  (plant, muggy) = (Plant {}, air_at(30.0, 18.0))
  way = plant.run(muggy, Settings { pretreat: -2000, return_share: 75 })
  expect way.pretreated == Leg { air: air_at(10.0, 7.629), heat_removed: 46_920, drained: 10_371 }
  expect way.returned == air_at(37.0, 7.629) and way.mixed.air == air_at(30.25, 7.629)
  expect way.drained_hundredths() == 10_371 * 25 and plant.cost(way) == plant.price(2933, 0)

  closed = plant.run(muggy, Settings { pretreat: -2000, return_share: 100 })
  expect closed.pretreated == Leg { air: muggy } and closed.returned.moisture == plant.outline.top()
}
