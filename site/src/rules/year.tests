import ../weather/climates { Climate }
import ./samples { air_at }

test "hours are counted and added up under their treatments" {
  plant = Plant { switched_off: [:chill] }
  desert = air_at(37.0, 5.0)
  hours = [air_at(22.0, 7.0), desert, air_at(30.0, 25.0), air_at(5.0, 4.0), desert]
  outcomes = sort_hours(plant, hours)
  expect tally(outcomes).map(row => row.hours) == [1, 1, 2, 0, 0, 0, 0, 0, 0, 1]
  expect free_cooling_hours(outcomes) == 4

  // Ten degrees of 1,015.3 J each evaporate 3,979 mg at 2,551.2 J a gram.
  expect tally(outcomes)[2].usage == Usage { evaporated: 2 * 3979, cost: 2 * 3979 * 250 }
}

// By hand: air at 30 °C and 18 g/kg is chilled to 15 °C and 10.646 g/kg, which takes 34,189 J, or
// 8,548 J of electricity. Warming it by 8.19 degrees takes 8,401 J more.
test "the year's electricity, drained water and cost are its hours' added up" {
  muggy = air_at(30.0, 18.0)
  hours = [muggy, air_at(37.0, 5.0), air_at(-20.0, 0.3), muggy]
  expect total_usage(tally(sort_hours(Plant { switched_off: [:mix] }, hours))) == Usage {
    electricity: 2 * 16_949,
    evaporated: 3979,
    drained: 2 * 7354,
    cost: 2 * 56_496_666 + 3979 * 250,
  }
}

test "no hours make empty tallies" {
  expect tally([]).size == 10 and tally([]).all(row => row.hours == 0 and row.usage == Usage {})
}

test "the headline only counts the cold hours that the servers keep warm" {
  set_time_limit(120s)
  (climate, most_return, free) = each(
    (Climate.maritime, 50, 5857),
    (Climate.subarctic, 70, 5546),
    (Climate.subarctic, 100, 8628),
    (Climate.continental, 100, 7722),
  )

  outcomes = sort_hours(Plant { most_return }, climate.year().hours.map(hour => hour.air))
  expect free_cooling_hours(outcomes) == free and tally(outcomes).sum(row => row.hours) == 8760
}
