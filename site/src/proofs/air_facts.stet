// Facts about moist air that the other proofs use. Each holds in spite of rounding.
import ../rules/moist_air { Percent, enthalpy, moisture_at, moisture_at_humidity, temperature_at }
import ../rules/saturation {
  Moisture, Temperature, saturation, warmer_air_holds_more, water_per_air,
}

pub proof fn humidity_edge_rises(cooler: Temperature, warmer: Temperature, humidity: Percent) {
  require cooler <= warmer
  claim moisture_at_humidity(cooler, humidity) <= moisture_at_humidity(warmer, humidity)

  warmer_air_holds_more(cooler, warmer)
  (less, more) = (saturation(cooler), saturation(warmer))
  fractions_keep_order(
    humidity * less * water_per_air,
    100 * water_per_air + (100 - humidity) * less,
    humidity * more * water_per_air,
    100 * water_per_air + (100 - humidity) * more,
  )
}

proof fn fractions_keep_order(top: Int, bottom: Int, other_top: Int, other_bottom: Int) {
  require top >= 0, other_top >= 0, bottom > 0, other_bottom > 0
  require top * other_bottom <= other_top * bottom
  claim top / bottom <= other_top / other_bottom

  prove top / bottom * bottom * other_bottom <= top * other_bottom
}

pub proof fn outline_is_below_saturation(temperature: Temperature, humidity: Percent) {
  require humidity < 100, saturation(temperature) > 0
  claim moisture_at_humidity(temperature, humidity) < saturation(temperature)
}

pub proof fn warmer_air_has_more_heat(
  cooler: Temperature,
  warmer: Temperature,
  moisture: Moisture,
) {
  require cooler <= warmer
  claim enthalpy(cooler, moisture) <= enthalpy(warmer, moisture)
}

pub proof fn enthalpy_solved(heat: Int, temperature: Temperature, moisture: Moisture) {
  require heat.abs() <= 1_000_000 * moist_air.joule
  claim (enthalpy(temperature, moisture) <= heat) == (moisture <= moisture_at(heat, temperature))
  claim (enthalpy(temperature, moisture) <= heat) == (temperature <= temperature_at(heat, moisture))
}
