import ../weather/climates { Climate }
import ./demands { dollars_an_hour }
import ./samples { air_at }

test "hours are counted and added up under their treatments" {
  plant = Plant { switched_off: [:chill] }
  desert = air_at(37.0, 5.0)
  hours = [air_at(22.0, 7.0), desert, air_at(30.0, 25.0), air_at(5.0, 4.0), desert]
  outcomes = sort_hours(plant, hours)
  expect tally(outcomes).map(row => row.hours) == [1, 1, 2, 0, 0, 0, 0, 0, 0, 0, 0, 0, 1]
  expect free_cooling_hours(outcomes) == 4

  // Ten degrees of 1,015.3 J each evaporate 3,979 mg at 2,551.2 J a gram.
  expect tally(outcomes)[2].usage == Usage { evaporated: 2 * 3979, cost: 2 * 3979 * 250 }
}

// By hand: air at 30 °C and 18 g/kg is chilled to 15 °C and 10.646 g/kg, which takes 34,189 J, or
// 8,548 J of electricity. Warming it by 8.19 degrees takes 8,401 J more.
test "the year's electricity, drained water and cost are its hours' added up" {
  muggy = air_at(30.0, 18.0)
  hours = [muggy, air_at(37.0, 5.0), air_at(-20.0, 0.3), muggy]
  expect total_usage(tally(sort_hours(Plant { switched_off: [:pretreat, :mix] }, hours))) == Usage {
    electricity: 2 * 16_949,
    evaporated: 3979,
    drained_hundredths: 2 * 735_400,
    cost: 2 * 56_496_666 + 3979 * 250,
  }
}

test "no hours make empty tallies" {
  expect tally([]).size == 13 and tally([]).all(row => row.hours == 0 and row.usage == Usage {})
}

test "the headline only counts the cold hours that the servers keep warm" {
  set_time_limit(120s)
  (climate, most_return, free) = each(
    (Climate.maritime, 50, 5857),
    (Climate.subarctic, 70, 5546),
    (Climate.subarctic, 100, 8628),
    (Climate.continental, 100, 7722),
    (Climate.tropical, 99, 8),
  )

  outcomes = sort_hours(Plant { most_return }, climate.year().hours.map(hour => hour.air))
  expect free_cooling_hours(outcomes) == free and tally(outcomes).sum(row => row.hours) == 8760
}

fn sorted_year(climate: Climate, plant: Plant) -> List<Tally> {
  tally(sort_hours(plant, climate.year().hours.map(hour => hour.air)))
}

fn dollars(rows: [Tally]) -> F64 { dollars_an_hour(total_usage(rows).cost, 100) }

// These are from the page as it was before it had a make-up unit.
test "with the make-up unit off, a year's figures are just what they were" {
  set_time_limit(120s)
  (climate, most_return, counts, unreachable, usage) = each(
    (
      Climate.tropical,
      99,
      [3, 2, 3, 0, 0, 3, 2, 0, 8747],
      0,
      [113_221_275, 481, 477_242_100, 377_404_367_346],
    ),
    (
      Climate.subarctic,
      70,
      [411, 4863, 4, 268, 0, 0, 3, 309, 129],
      2773,
      [1_533_373, 20_245, 9_272_400, 5_116_304_456],
    ),
    (
      Climate.continental,
      100,
      [1483, 5771, 235, 233, 0, 957, 81, 0, 0],
      0,
      [2_481_492, 187_403, 0, 8_318_490_712],
    ),
  )

  rows = sorted_year(climate, Plant { most_return, switched_off: [:pretreat] })
  expect rows[..9].map(row => row.hours) == counts and rows.last()?.hours == unreachable
  total = total_usage(rows)
  expect [total.electricity, total.evaporated, total.drained_hundredths, total.cost] == usage
}

test "predrying makes the damp hours cheaper" {
  set_time_limit(120s)
  tropics = sorted_year(:tropical, Plant { most_return: 99 })
  expect tropics[Int(Treatment.predry_mix)].hours == 8750
    and dollars(tropics).is_near(252_000.0, 500.0)
  expect dollars(sorted_year(:continental, Plant {})).is_near(20_600.0, 50.0)
}

test "preheating reaches the cold, dry hours" {
  set_time_limit(120s)
  north = sorted_year(:subarctic, Plant { most_return: 70 })
  expect north[Int(Treatment.preheat_evaporate)].hours == 2773 and north.last()?.hours == 0
  expect dollars(north).is_near(86_000.0, 500.0)
}

test "free electricity doesn't take the Far north's hours out of the headline to save a rounding" {
  set_time_limit(120s)
  hours = Climate.subarctic.year().hours.map(hour => hour.air)
  expect free_cooling_hours(sort_hours(Plant { most_return: 70, electricity_price: 0 }, hours))
    == 5542
}
