import ./samples { air_at }

test "a study follows the cheapest plan until a stage is set by hand" {
  desert = Study { outside: air_at(34.0, 4.0) }
  expect desert.journey().settings == Settings { wetting: 700, room: 2700 }
  expect desert.with_amount(:chill, 300).journey().settings
    == Settings { wetting: 700, chill: 300, room: 2700 }
}

test "a stage can't be set past its reach" {
  mild = Study { outside: air_at(22.0, 7.0) }
  expect mild.with_amount(:mix, 500).journey().done(:mix) == 100
  expect mild.with_amount(:chill, 99_999).journey().intake().temperature == 700
  expect mild.with_amount(:reheat, -5).journey().intake() == mild.outside
}

test "the return air stays put when a person takes over, and dragging it sets the rise" {
  cold = Study { plant: Plant { most_return: 50 }, outside: air_at(0.0, 3.0) }
  expect cold.journey().returned == air_at(28.0, 3.0)
  expect cold.with_amount(:reheat, 600).journey().returned == air_at(28.0, 3.0)
  expect cold.with_return_at(3000).plant.server_rise == 1200
  expect cold.with_return_at(3000).journey().returned == air_at(30.0, 3.0)
}

test "unreachable air comes back warmed, but doesn't leave a person with nothing to mix" {
  frozen = Study {
    plant: Plant { most_return: 70, switched_off: [:pretreat] },
    outside: air_at(-20.0, 0.5),
  }

  expect frozen.journey().returned.temperature == -1000
  expect frozen.with_amount(:mix, 50).journey().returned.temperature == 2800
}

test "a study that was saved with no room has its return air where it was" {
  saved = `{"by_hand":{"return_share":35,"wetting":1000,"chill":1750,"reheat":1000}}`
  opened = json.decode<Study>(saved)
  expect opened == Study {
    plant: Plant { switched_off: [:pretreat] },
    by_hand: Settings { return_share: 35, wetting: 1000, chill: 1750, reheat: 1000 },
  }

  expect opened.journey().returned.temperature == 3700
}

test "Pretreat keeps its setting while 100% return air idles it" {
  muggy = Study { outside: air_at(30.0, 18.0), by_hand: Settings { pretreat: -2000 } }
  closed = muggy.with_amount(:mix, 100)
  expect closed.journey().done(:pretreat) == 0
  expect closed.with_amount(:mix, 50).journey().done(:pretreat) == -2000
}
