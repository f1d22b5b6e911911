// Turns the two figures on a line into air.
import ../rules/moist_air { Air }
import ../rules/saturation { Temperature, degree, lowest_temperature, saturation }
import ./cells { number }
import ./columns { Columns }
import ./faults { Fault }

// A little past 1, as a percentage may be a little past 100.
const largest_fraction = 1.05

// Gives the air as it's written, and as it would be if its humidity could be a fraction.
pub fn read_air(cells: [Text], found: Columns) -> (Air, Air?) {
  dry = number(cells.get(found.temperature) else "") else fail Fault.no_temperature
  written = cells.get(found.moisture) else ""
  damp = number(written.replace("%", "").trim()) else fail Fault.no_moisture
  if found.wrong_unit is some(column) { fail Fault.wrong_unit(column) }

  temperature =
    Temperature.of(found.unit.to_celsius_hundredths(dry)) else fail Fault.temperature_range
  if found.measure == :dew_point {
    return (at_dew_point(temperature, found.dew_unit.to_celsius_hundredths(damp)), none)
  }

  air = at_humidity(temperature, damp)
  if damp > largest_fraction or written.has('%') { return (air, none) }
  (air, Air.at_humidity(temperature, 100.0 * damp))
}

// Instruments in fog read a little past saturation, so these two take that as saturated.
fn at_humidity(temperature: Temperature, percent: F64) -> Air {
  if not (0.0 <= percent <= 105.0) { fail Fault.humidity_range }
  Air.at_humidity(temperature, percent)
}

// A dew point may be below the coldest temperature that the rules know, where air is all but dry.
fn at_dew_point(temperature: Temperature, dew_point: Int) -> Air {
  if not (-90 * degree <= dew_point <= temperature + degree) { fail Fault.dew_point_range }
  Air.capped(temperature, saturation(dew_point.clamp(lowest_temperature, temperature)))
}
