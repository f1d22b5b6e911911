import ../rules/journey { Settings }
import ../rules/outline { Preset }
import ../rules/samples { air_at }

// In this frame, a degree is 2 across and a gram is 5 up. The expected places were worked out
// from Buck's formula, apart from this code.
const even = Frame { coldest: 0, hottest: 5000, dampest: 20_000 }

test "a frame grows to the next grid line" {
  grown = Frame {}.including_all([air_at(-11.0, 1.0), air_at(45.0, 20.1)])
  expect grown == Frame { coldest: -1500, hottest: 4500, dampest: 22_000 }
  expect Frame { coldest: -2500 }.temperature_lines() == [-2000, -1000, 0, 1000, 2000, 3000, 4000]
}

test "the outline is drawn through its corners" {
  shape = outline_shape(even, Preset.recommended.outline)
  expect shape.starts_with("M36.00 90.45L36.00 61.52L")
  expect shape.ends_with("L54.00 46.77L54.00 90.45Z")
}

test "the chiller's path runs level to the dew point, and then down the saturation curve" {
  humid = Study { outside: air_at(22.5, 14.69), by_hand: Settings { chill: 400 } }
  expect track(even, humid, humid.journey(), :chill, 400)
    == "M45.00 26.55L43.00 26.55L41.00 26.55L40.00 26.55L39.00 28.81L37.00 33.20"
}

test "Pretreat chills along the chiller's path, and Mix starts from its end unless it's idle" {
  humid = Study { outside: air_at(22.5, 14.69), by_hand: Settings { pretreat: -400 } }
  expect track(even, humid, humid.journey(), :pretreat, -400)
    == "M45.00 26.55L43.00 26.55L41.00 26.55L40.00 26.55L39.00 28.81L37.00 33.20"
  for (share, start) in [(99, "M37.00 33.20L"), (100, "M45.00 26.55L")] {
    mixing = humid.with_amount(:mix, share)
    expect track(even, mixing, mixing.journey(), :mix, share).starts_with(start)
  }
}
