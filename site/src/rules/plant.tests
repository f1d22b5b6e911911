import ./samples { air_at }

test "a stage that's switched off stays idle, and the others keep to their limits" {
  wanted = Settings { return_share: 95, wetting: 100, chill: 300, reheat: 200 }
  var plant = Plant { most_return: 80 }
  expect plant.limit(wanted) == Settings { ..wanted, return_share: 80 }
  plant.switch(:mix, false)
  plant.switch(:reheat, false)
  plant.switch(:reheat, false)
  expect plant.limit(wanted) == Settings { wetting: 100, chill: 300 }
  plant.switch(:reheat, true)
  expect plant.switched_off == [Stage.mix]
}

test "chilling and reheating are paid for in electricity" {
  plant = Plant {}
  journey = plant.run(air_at(30.0, 10.0), Settings { chill: 1000, reheat: 200 })

  // 10,246 J at four to one, and 2,049 J, make 4,611 J. That's 0.001281 kWh, at 12 cents.
  expect plant.cost(journey) == 15_370_000
}

test "evaporation is paid for in water, and mixing is free" {
  plant = Plant {}
  journey = plant.run(air_at(40.0, 5.0), Settings { wetting: 1000 })
  expect plant.cost(journey) == journey.evaporated() * 250 and journey.evaporated() == 3970
  expect plant.cost(plant.run(air_at(0.0, 2.0), Settings { return_share: 60 })) == 0
}

test "return air is the intake's moisture, warmed by the servers" {
  plant = Plant {}
  expect plant.returned(air_at(5.0, 4.0), 2700) == air_at(37.0, 4.0)
  expect plant.returned(air_at(5.0, 4.0), 1850) == air_at(28.5, 4.0)
  expect plant.returned(air_at(5.0, 4.0), 5500) == air_at(60.0, 4.0)
  expect plant.returned(air_at(30.0, 20.0), 2700) == Air(3700, plant.outline.top())
  expect plant.returned(air_at(-20.0, 0.3), 2700) == Air(3700, plant.outline.least_moisture())
}

// At 37 °C, each hundredth of a degree evaporates 3.94 mg.
test "recirculated air may only get damper by the 50 mg that's allowed for rounding" {
  (plant, cold) = (Plant {}, air_at(5.0, 4.0))
  expect plant.can_sustain(plant.run(cold, Settings { return_share: 100, wetting: 12 }))
  expect not plant.can_sustain(plant.run(cold, Settings { return_share: 100, wetting: 13 }))
}
