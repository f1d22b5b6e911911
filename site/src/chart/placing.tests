import ../rules/journey { Settings }
import ../rules/moist_air { Air, Percent }
import ../rules/outline { Preset }
import ../rules/plant { Plant }
import ../rules/study { example }

const laptop = Plot { width: 762.0, height: 432.0 }
const phone = Plot { width: 302.0, height: 320.0 }

fn frame_for(study: Study) -> Frame {
  journey = study.journey()
  Frame {}.including_all(all_grips(study).map(grip => grip.air(study, journey)))
}

// How many pairs of buttons and labels overlap.
fn overlaps(study: Study, plot: Plot) -> Int {
  (journey, frame) = (study.journey(), frame_for(study))
  placing = place_all(study, journey, frame, plot, none)
  foot = plot.pixel(frame.spot(Grip.edge(:driest).air(study, journey)))
  var patches: List<Patch> = [foot.plus(placing.caption).patch(caption_width, 16.0)]
  for place in placing.places {
    middle = plot.pixel(frame.spot(place.grip.air(study, journey))).plus(place.offset)
    patches.push(button_patch(place.grip, middle, place.grip.is_idle(journey)))
    if place.label is some(label) {
      patches.push(middle.plus(label).patch(label_width(place.grip), 16.0))
    }
  }

  var count = 0
  for at, patch in patches {
    count += patches[..at].count(other => patch.overlap(other, 0.0) > 0.0)
  }

  count
}

test "with room to spare, a grip has its usual place" {
  placing = place_all(example, example.journey(), frame_for(example), laptop, none)
  expect placing.of(:stage(:chill)) == Place {
    grip: :stage(:chill),
    offset: Offset { x: -24.0, y: -24.0 },
    label: Offset { y: -24.0 },
  }

  expect placing.of(:edge(:warmest))?.offset == Offset {}
}

test "a held grip keeps its place" {
  held = Place { grip: :stage(:reheat), offset: Offset { x: 5.0, y: 5.0 } }
  placing = place_all(example, example.journey(), frame_for(example), laptop, held)
  expect placing.of(held.grip)?.offset == held.offset
}

test "no grip or label hides another in any cheapest journey" {
  set_time_limit(120s)
  (plot, most_return) = (each(laptop, phone), each(0, 50, 100))
  for temperature in -3000..=5000 by 400 {
    for humidity in [0.0, 8.0, 25.0, 50.0, 80.0, 100.0] {
      study = Study {
        plant: Plant { most_return },
        outside: Air.at_humidity(temperature, humidity),
      }

      expect (temperature, humidity, overlaps(study, plot)) == (temperature, humidity, 0)
    }
  }
}

type Celsius = Int where -30 <= it <= 50
type Nudge = Int where 0 <= it <= 600

test "nor in a journey of short legs" (
  celsius: Celsius,
  humidity: Percent,
  preset: Preset,
  share: Percent,
  amounts: [Nudge; 4],
) {
  study = Study {
    plant: Plant { outline: preset.outline },
    outside: Air.at_humidity(celsius * 100, F64(humidity)),
    by_hand: Settings {
      pretreat: amounts[0] - 300,
      return_share: share,
      wetting: amounts[1],
      chill: amounts[2],
      reheat: amounts[3],
    },
  }

  expect overlaps(study, laptop) == 0
}
