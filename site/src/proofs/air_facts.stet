// Facts about moist air that the other proofs use. Each holds in spite of rounding.
import ../rules/moist_air {
  Percent, enthalpy, moisture_at, moisture_at_humidity, temperature_at, wet_bulb,
}
import ../rules/saturation {
  Moisture, Temperature, saturation, warmer_air_holds_more, water_per_air,
}

pub proof fn humidity_edge_rises(cooler: Temperature, warmer: Temperature, humidity: Percent) {
  require cooler <= warmer
  claim moisture_at_humidity(cooler, humidity) <= moisture_at_humidity(warmer, humidity)

  warmer_air_holds_more(cooler, warmer)
  (less, more) = (saturation(cooler), saturation(warmer))
  fractions_keep_order(
    humidity * less * water_per_air,
    100 * water_per_air + (100 - humidity) * less,
    humidity * more * water_per_air,
    100 * water_per_air + (100 - humidity) * more,
  )
}

pub proof fn curves_rise(humidity: Percent) {
  claim every cooler: Temperature, warmer: Temperature {
    if cooler <= warmer {
      saturation(cooler) <= saturation(warmer)
        and moisture_at_humidity(cooler, humidity) <= moisture_at_humidity(warmer, humidity)
    }
  } by {
    warmer_air_holds_more(cooler, warmer)
    humidity_edge_rises(cooler, warmer, humidity)
  }
}

pub proof fn products_keep_order(a: Int, b: Int, more_a: Int, more_b: Int) {
  require 0 <= a <= more_a, 0 <= b <= more_b
  claim a * b <= more_a * more_b
}

pub proof fn fractions_keep_order(top: Int, bottom: Int, other_top: Int, other_bottom: Int) {
  require top >= 0, other_top >= 0, bottom > 0, other_bottom > 0
  require top * other_bottom <= other_top * bottom
  claim top / bottom <= other_top / other_bottom

  prove top / bottom * bottom * other_bottom <= top * other_bottom
}

pub proof fn outline_is_below_saturation(temperature: Temperature, humidity: Percent) {
  require humidity < 100, saturation(temperature) > 0
  claim moisture_at_humidity(temperature, humidity) < saturation(temperature)
}

pub proof fn warmer_air_has_more_heat(
  cooler: Temperature,
  warmer: Temperature,
  moisture: Moisture,
) {
  require cooler <= warmer
  claim enthalpy(cooler, moisture) <= enthalpy(warmer, moisture)
}

pub proof fn enthalpy_solved(heat: Int, temperature: Temperature, moisture: Moisture) {
  // No air on the chart has as much as a million joules.
  require heat.abs() <= 1_000_000 * moist_air.joule
  claim (enthalpy(temperature, moisture) <= heat) == (moisture <= moisture_at(heat, temperature))
  claim (enthalpy(temperature, moisture) <= heat) == (temperature <= temperature_at(heat, moisture))
}

pub proof fn damper_air_has_more_heat(temperature: Temperature, drier: Moisture, damper: Moisture) {
  require drier <= damper
  claim enthalpy(temperature, drier) <= enthalpy(temperature, damper)
  claim drier == damper or enthalpy(temperature, drier) < enthalpy(temperature, damper)
}

pub proof fn saturated_heat_rises(cooler: Temperature, warmer: Temperature) {
  require cooler <= warmer
  claim enthalpy(cooler, saturation(cooler)) <= enthalpy(warmer, saturation(warmer))

  warmer_air_holds_more(cooler, warmer)
}

// Condensing its surplus warms foggy air, but not past a temperature that could hold all of it.
pub proof fn fog_warms_the_air(
  temperature: Temperature,
  moisture: Moisture,
  clear_at: Temperature,
) {
  require temperature <= clear_at, saturation(temperature) < moisture <= saturation(clear_at)

  spec heat = enthalpy(temperature, moisture)
  spec fogged = wet_bulb(heat)
  claim temperature < fogged <= clear_at
  claim saturation(fogged - 1) < moisture
  claim enthalpy(fogged, min(moisture, saturation(fogged))) >= heat

  warmer_air_has_more_heat(temperature, clear_at, moisture)
  if fogged <= temperature { saturated_heat_rises(fogged, temperature) }
  if fogged > clear_at { saturated_heat_rises(clear_at, fogged - 1) }
}
