import ../rules/journey { Settings }
import ../rules/samples { air_at }

// In this frame, a degree is 2 across and a gram is 5 up.
const even = Frame { coldest: 0, hottest: 5000, dampest: 20_000 }
const mild = Study { outside: air_at(25.0, 10.0), by_hand: Settings {} }

fn drag(grip: Grip, x: F64, y: F64) -> Study { grip.dragged(mild, even, Spot { x, y }, 1.0) }

test "air that's dragged above saturation stays on the curve" {
  expect drag(:outside, 60.0, 75.0).outside == air_at(30.0, 5.0)
  expect drag(:outside, 20.0, 0.0).outside == Air(1000, saturation(1000))
  expect drag(:outside, 900.0, 900.0).outside == air_at(50.0, 0.0)
}

test "the return air moves only in temperature, and stays warmer than the outline" {
  expect drag(:returned, 80.0, 90.0).journey().returned == air_at(40.0, 10.0)
  expect drag(:returned, 0.0, 50.0).journey().returned == air_at(29.0, 10.0)
}

test "a stage's point goes to the nearest place on its path" {
  expect drag(:stage(:reheat), 60.0, 5.0).by_hand == Settings { reheat: 500 }
  expect drag(:stage(:reheat), 10.0, 50.0).by_hand == Settings {}
  expect drag(:stage(:mix), 62.0, 20.0).by_hand == Settings { return_share: 50 }
  expect drag(:stage(:chill), 20.0, 61.85).by_hand == Settings { chill: 1500 }
}

test "an edge follows the pointer, by half degrees" {
  expect drag(:edge(:warmest), 61.2, 0.0).plant.outline.warmest == 3050
  expect drag(:edge(:dampest), 50.0, 61.85).plant.outline.dampest == 1000
  expect drag(:edge(:humidity), 50.0, 50.5).plant.outline.humidity == 50
}

test "the arrow keys move a point the way that they point" {
  expect Grip.outside.nudged(mild, 1, 0).outside == air_at(25.5, 10.0)
  expect Grip.outside.nudged(mild, 0, -1).outside == air_at(25.0, 9.75)
  expect Grip.stage(:chill).nudged(mild, -1, 0).by_hand == Settings { chill: 50 }
  expect Grip.stage(:mix).nudged(mild, 1, 0).by_hand == Settings { return_share: 5 }
  expect Grip.edge(:driest).nudged(mild, 0, 1).plant.outline.driest == -850
}

type Place = Int where -20 <= it <= 120

test "no dragging breaks the chart" (start: Air, moves: List<(Grip, Place, Place)>) {
  var study = Study { outside: start }
  for (grip, x, y) in moves {
    journey = study.journey()
    frame = Frame {}.including_all(all_grips(study).map(other => other.air(study, journey)))
    expect shapes.outline_shape(frame, study.plant.outline).ends_with("Z")
    study = grip.nudged(grip.dragged(study, frame, Spot { x: F64(x), y: F64(y) }, 1.6), 1, 0)
  }
}

test "Pretreat goes either way, and the keys stop at idle" {
  pretreat = Grip.stage(:pretreat)
  expect drag(pretreat, 60.0, 5.0).by_hand == Settings { pretreat: 500 }
  expect drag(pretreat, 20.0, 61.85).by_hand == Settings { pretreat: -1500 }
  expect drag(pretreat, -50.0, 90.0).by_hand == Settings { pretreat: -1800 }
  expect drag(pretreat, 900.0, 50.0).by_hand == Settings { pretreat: 3500 }
  expect pretreat.nudged(mild, -1, 0).by_hand == Settings { pretreat: -50 }
  expect pretreat.nudged(mild.with_amount(:pretreat, -20), 1, 0).by_hand == Settings {}
}
