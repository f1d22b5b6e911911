import ./samples { air_at }

const recommended = Preset.recommended.outline

test "each edge of the recommended outline shuts air out" {
  expect recommended.holds(air_at(22.0, 7.0))
  for (edge, air) in [
    (Edge.coolest, air_at(17.99, 5.0)),
    (Edge.warmest, air_at(27.01, 5.0)),
    (Edge.driest, air_at(22.0, 1.9)),
    (Edge.dampest, air_at(26.0, 10.7)),
    (Edge.humidity, air_at(19.0, 8.3)),
  ] {
    expect not recommended.holds(air)
    expect Edge.all.filter(other => recommended.is_past(other, air)) == [edge]
  }
}

test "air on an edge is inside" {
  expect recommended.holds(air_at(18.0, 5.0)) and recommended.holds(air_at(27.0, 10.64))
}

test "damper air has to be warmer" {
  expect recommended.coolest_for(5000) == 1800
  expect (recommended.coolest_for(10_000) - 2215).abs() <= 5
}

test "an edge stops a degree short of the one opposite" {
  expect recommended.moved(:coolest, 2150).coolest == 2150
  expect recommended.moved(:coolest, 4000).coolest == 2600
  expect recommended.moved(:dampest, Int.min_value()).dampest == -800
  expect recommended.moved(:humidity, 100).humidity == 95
}

test "however the edges are moved, some air is inside" (moves: List<(Edge, Temperature)>) {
  var outline = recommended
  for (edge, goal) in moves {
    before = outline
    outline = outline.moved(edge, goal)
    expect Edge.all.all(other => other == edge or outline.at(other) == before.at(other))
    expect outline.holds(Air.capped(outline.warmest, outline.least_moisture()))
  }
}
