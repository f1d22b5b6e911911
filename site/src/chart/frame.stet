// The part of the chart that's on show, and where air lies in it.
import ../rules/moist_air { Air }
import ../rules/saturation { Moisture, Temperature, degree }

// A place on the chart, in percent of its width from the left and of its height from the top.
pub data Spot { x: F64, y: F64 }

// In hundredths of the plot's height, where `aspect` is its width over its height.
pub fn Spot.distance(self, other: Spot, aspect: F64) -> F64 {
  ((@x - other.x) * aspect).hypot(@y - other.y)
}

pub data Frame {
  coldest: Temperature = 0,
  hottest: Temperature = 45 * degree,
  dampest: Moisture = 20_000,
}

const temperature_step = 5 * degree
const moisture_step = 2000

// Grows by whole grid lines until the air is on show.
pub fn Frame.including(self, air: Air) -> Frame {
  Frame {
    coldest: min(@coldest, air.temperature.floor_div(temperature_step) * temperature_step),
    hottest: max(@hottest, air.temperature.ceil_div(temperature_step) * temperature_step),
    dampest: max(@dampest, air.moisture.ceil_div(moisture_step) * moisture_step),
  }
}

pub fn Frame.including_all(self, airs: [Air]) -> Frame {
  var frame = self
  for air in airs { frame = frame.including(air) }
  frame
}

pub fn Frame.x(self, temperature: Int) -> F64 {
  100.0 * F64(temperature - @coldest) / F64(@hottest - @coldest)
}

pub fn Frame.y(self, moisture: Int) -> F64 { 100.0 - 100.0 * F64(moisture) / F64(@dampest) }

pub fn Frame.spot(self, air: Air) -> Spot { Spot { x: @x(air.temperature), y: @y(air.moisture) } }

// The air at a spot, to a tenth of a degree and of a gram. A spot that's off the chart, or above
// saturation, is brought back to the edge.
pub fn Frame.air_at(self, spot: Spot) -> Air {
  temperature = F64(@coldest) + spot.x / 100.0 * F64(@hottest - @coldest)
  moisture = (1.0 - spot.y / 100.0) * F64(@dampest)
  Air.capped(
    (temperature / 10.0).round().to_int_clamped(@coldest / 10, @hottest / 10) * 10,
    (moisture / 100.0).round().to_int_clamped(0, @dampest / 100) * 100,
  )
}

pub fn Frame.temperature_lines(self) -> List<Int> {
  gap = if @hottest - @coldest > 60 * degree { 2 * temperature_step } else { temperature_step }
  multiples(gap, @coldest, @hottest)
}

pub fn Frame.moisture_lines(self) -> List<Int> {
  multiples(moisture_step * @dampest.ceil_div(30_000), 0, @dampest)
}

fn multiples(gap: Int, low: Int, high: Int) -> List<Int> {
  first = low.ceil_div(gap)
  List.filled_by(high.floor_div(gap) - first + 1, at => (first + at) * gap)
}
