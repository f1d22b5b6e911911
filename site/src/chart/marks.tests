import ../rules/samples { air_at }

fn hours_at(positions: [Size]) -> List<Hour> {
  positions.map(position => Hour {
    position,
    when: weather.counted_time(position),
    air: air_at(9.0, 5.0),
  })
}

test "a run of like hours is one cell, which ends at a gap, a change or midnight" {
  hours = hours_at([0, 1, 3, 4, 23, 24, 25])
  outcomes = hours.map(hour => Outcome { treatment: if hour.position == 4 { none } else { :mix } })
  expect cells(hours, outcomes, :mix) == "M0 0h1v2h-1zM0 3h1v1h-1zM0 23h1v1h-1zM1 0h1v2h-1z"
  expect cells(hours, outcomes, none) == "M0 4h1v1h-1z"
  expect dots(Frame {}, hours, outcomes, none) == "M200 750h0"
}

test "days are labeled by their own hours" {
  expect day_labels(Weather { name: "", hours: hours_at([0, 25, 48]) })
    == [(0, "Day 1"), (1, "Day 2"), (2, "Day 3")]
}
