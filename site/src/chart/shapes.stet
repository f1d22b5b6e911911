// The chart's lines, as SVG paths in a square of 100 by 100.
import ../rules/journey { Journey, Stage }
import ../rules/moist_air { Air, Percent, dew_point, moisture_at_humidity }
import ../rules/outline { Outline }
import ../rules/saturation { Temperature, degree }
import ../rules/study { Study }
import ./frame { Frame, Spot }

fn point(spot: Spot) -> Text { "{spot.x.to_fixed(2)} {spot.y.to_fixed(2)}" }

pub fn line(spots: [Spot]) -> Text { "M" + spots.map(spot => point(spot)).join("L") }

// From `low` to `high`, with both ends, and no more than `stride` apart.
pub fn steps(low: Int, high: Int, stride: Int) -> List<Int> {
  List.filled_by((high - low).ceil_div(stride) + 1, at => min(low + at * stride, high))
}

// The same, for a range that has zero in it, with zero as one of the steps.
pub fn steps_around_zero(low: Int, high: Int, stride: Int) -> List<Int> {
  steps(0, -low, stride)[1..].map(step => -step).reversed() + steps(0, high, stride)
}

// The humidities whose curves are printed on the chart.
pub const humidities: List<Percent> = [20, 40, 60, 80]

// At 100% this is the saturation curve.
pub fn humidity_curve(frame: Frame, humidity: Percent) -> Text {
  line(steps(frame.coldest, frame.hottest, degree).map(temperature => {
    Spot { x: frame.x(temperature), y: frame.y(moisture_at_humidity(temperature, humidity)) }
  }))
}

// All the air that can exist, which is everything under the saturation curve.
pub fn possible_air(frame: Frame) -> Text { humidity_curve(frame, 100) + "V100H0Z" }

// Where a humidity curve leaves the frame, or nearly.
pub fn humidity_label(frame: Frame, humidity: Percent) -> Spot {
  height = frame.dampest * 96 / 100
  crossing = moist_air.coolest_where(at => moisture_at_humidity(at, humidity) >= height)
  temperature = min(crossing, frame.hottest - (frame.hottest - frame.coldest) * 4 / 100)
  Spot { x: frame.x(temperature), y: frame.y(moisture_at_humidity(temperature, humidity)) }
}

pub fn outline_shape(frame: Frame, outline: Outline) -> Text {
  left = outline.coolest_for(outline.least_moisture())
  shoulder = outline.coolest_for(outline.top())
  top = (steps(left, shoulder, degree / 2) + [outline.warmest]).map(temperature => {
    Spot { x: frame.x(temperature), y: frame.y(outline.most_moisture(temperature)) }
  })

  bottom = frame.y(outline.least_moisture())
  line(
    [Spot { x: frame.x(left), y: bottom }] + top + [Spot { x: frame.x(outline.warmest), y: bottom }]
  ) + "Z"
}

// The way that a stage takes the air, from idle as far as `amount`.
pub fn track(frame: Frame, study: Study, journey: Journey, stage: Stage, amount: Int) -> Text {
  var amounts = steps(0, amount.abs(), if stage == :mix { 5 } else { degree })

  // A coil's path turns a sharp corner at the dew point.
  entering = journey.entering(stage)
  corner = entering.temperature - dew_point(entering.moisture)
  if (stage == :chill or amount < 0) and 0 < corner < amount.abs() { amounts.push(corner) }

  // 100% return air idles Pretreat, and then Mix's path starts from the outside air.
  as_run = Journey {
    ..journey,
    settings: journey.settings.with_amount(:pretreat, journey.done(:pretreat)),
  }

  line(amounts.sorted().map(step => {
    frame.spot(study.air_after(as_run, stage, if amount < 0 { -step } else { step }))
  }))
}
