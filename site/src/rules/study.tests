import ./samples { air_at }

test "a study follows the cheapest plan until a stage is set by hand" {
  desert = Study { outside: air_at(34.0, 4.0) }
  expect desert.journey().settings == Settings { wetting: 700 }
  expect desert.with_amount(:chill, 300).journey().settings == Settings { wetting: 700, chill: 300 }
}

test "a stage can't be set past its reach" {
  mild = Study { outside: air_at(22.0, 7.0) }
  expect mild.with_amount(:mix, 500).journey().done(:mix) == 100
  expect mild.with_amount(:chill, 99_999).journey().intake().temperature == 700
  expect mild.with_amount(:reheat, -5).journey().intake() == mild.outside
}
