// Moist air, which is one point on the chart.
import json { Json }
import ./saturation {
  Moisture, Temperature, highest_temperature, lowest_temperature, saturation, water_per_air,
}

pub type Percent = Int where 0 <= it <= 100

pub type Air { pub readonly temperature: Temperature, pub readonly moisture: Moisture }
  // No air, anywhere in the program, holds more moisture than saturated air.
  claim @moisture <= saturation(@temperature)

pub Air is Json

pub fn Air.new(temperature: Temperature, moisture: Moisture) -> Air {
  proved require moisture <= saturation(temperature)

  Air { temperature, moisture }
}

// The nearest air that can exist at this temperature.
pub fn Air.capped(temperature: Temperature, moisture: Moisture) -> Air {
  claim result.temperature == temperature
  claim result.moisture == min(moisture, saturation(temperature))

  Air { temperature, moisture: min(moisture, saturation(temperature)) }
}

pub fn Air.is_saturated(self) -> Bool { @moisture == saturation(@temperature) }

// Enthalpy is the heat in a kilogram of dry air and its moisture, above dry air at 0 °C. It's
// counted in ten-millionths of a joule, which makes the usual formula exact in whole numbers.
pub const joule = 10_000_000

pub const air_heat = 100_600_000    // 1.006 kJ warms a kilogram of dry air by a degree.
pub const vapor_heat = 186          // 1.86 kJ warms a kilogram of vapor by a degree.
pub const latent_heat = 25_010_000  // 2,501 kJ evaporates a kilogram of water.

pub fn enthalpy(temperature: Temperature, moisture: Moisture) -> Int {
  (air_heat + vapor_heat * moisture) * temperature + latent_heat * moisture
}

pub fn Air.enthalpy(self) -> Int { enthalpy(@temperature, @moisture) }

// The enthalpy that this air gains for each step in its temperature.
pub fn Air.heat_capacity(self) -> Int { air_heat + vapor_heat * @moisture }

// These two solve the formula for one of its inputs, rounding down.
pub fn temperature_at(heat: Int, moisture: Moisture) -> Int {
  (heat - latent_heat * moisture).floor_div(air_heat + vapor_heat * moisture)
}

pub fn moisture_at(heat: Int, temperature: Temperature) -> Int {
  (heat - air_heat * temperature).floor_div(latent_heat + vapor_heat * temperature)
}

// The moisture of air that has this relative humidity, rounded down.
pub fn moisture_at_humidity(temperature: Temperature, humidity: Percent) -> Int {
  full = saturation(temperature)
  humidity * full * water_per_air / (100 * water_per_air + (100 - humidity) * full)
}

// Air at a relative humidity that needn't be a whole percentage.
pub fn Air.at_humidity(temperature: Temperature, percent: F64) -> Air {
  if percent >= 100.0 { return Air(temperature, saturation(temperature)) }
  vapor = percent / 100.0 * vapor_share(saturation(temperature))
  Air.capped(temperature, (F64(water_per_air) * vapor / (1.0 - vapor)).to_int_clamped(0, 200_000))
}

// Relative humidity, in percent.
pub fn Air.humidity(self) -> F64 {
  100.0 * vapor_share(@moisture) / vapor_share(saturation(@temperature))
}

fn vapor_share(moisture: Moisture) -> F64 { F64(moisture) / F64(water_per_air + moisture) }

// Finds by halving where a test starts to pass, given that every temperature above that passes too.
pub fn coolest_where(passes: pure fn(Temperature) -> Bool) -> Temperature {
  claim result == highest_temperature or passes(result)
  claim result == lowest_temperature or not passes(result - 1)

  var low: Temperature = lowest_temperature
  var high: Temperature = highest_temperature
  while low < high {
    middle = low + (high - low) / 2
    if passes(middle) { high = middle } else { low = middle + 1 }
  }

  high
}

// The temperature at which this much moisture saturates the air.
pub fn dew_point(moisture: Moisture) -> Temperature {
  coolest_where(temperature => saturation(temperature) >= moisture)
}

// Where air of this enthalpy ends up if water evaporates into it until it's saturated.
pub fn wet_bulb(heat: Int) -> Temperature {
  claim result == highest_temperature or enthalpy(result, saturation(result)) >= heat
  claim result == lowest_temperature or enthalpy(result - 1, saturation(result - 1)) < heat

  coolest_where(temperature => enthalpy(temperature, saturation(temperature)) >= heat)
}
