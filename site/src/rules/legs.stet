// The four things that an air handler can do to air, each along its own physical path.
import ./moist_air { Air, Percent, enthalpy, joule, moisture_at, wet_bulb }
import ./saturation {
  Moisture, Temperature, highest_temperature, lowest_temperature, saturation, warmer_air_holds_more,
}

// How far to cool or warm, in hundredths of a degree.
pub type Drop = Int where 0 <= it <= highest_temperature - lowest_temperature

// No two airs on the chart are further apart than this.
pub type Joules = Int where 0 <= it <= 1_000_000

// The air that leaves a stage, and what it took for each kilogram of dry air. Heat is in joules and
// water in milligrams.
pub data Leg {
  air: Air,
  heat_removed: Joules = 0,
  heat_added: Joules = 0,
  evaporated: Moisture = 0,
  drained: Moisture = 0,
}

// The water that two streams bring when `share` percent of the mixture is return air.
pub fn blended_moisture(outside: Air, returned: Air, share: Percent) -> Moisture {
  (outside.moisture * (100 - share) + returned.moisture * share) / 100
}

// Each stream counts by its heat capacity, so that the mixture has the enthalpy of its parts.
fn blended_temperature(outside: Air, returned: Air, share: Percent) -> Temperature {
  outside_weight = outside.heat_capacity() * (100 - share)
  return_weight = returned.heat_capacity() * share
  gap = returned.temperature - outside.temperature
  outside.temperature + gap * return_weight / (outside_weight + return_weight)
}

// Mixing follows the line between the two airs. Where that line crosses saturation the mixture
// fogs: the surplus condenses and drains, and its latent heat warms the air.
pub fn mix(outside: Air, returned: Air, share: Percent) -> Leg {
  claim result.air.moisture + result.drained == blended_moisture(outside, returned, share)
  claim result.drained == 0 or result.air.is_saturated()
  claim result == Leg { air: result.air, drained: result.drained }
  claim if share == 0 { result == Leg { air: outside } }

  moisture = blended_moisture(outside, returned, share)
  temperature = blended_temperature(outside, returned, share)
  if moisture <= saturation(temperature) { return Leg { air: Air(temperature, moisture) } }

  fogged = Air.capped(wet_bulb(enthalpy(temperature, moisture)), moisture)
  Leg { air: fogged, drained: moisture - fogged.moisture }
}

// The coolest that a pad can make this air, if it goes `efficiency` percent of the way to the wet
// bulb.
pub fn pad_limit(entering: Air, efficiency: Percent) -> Temperature {
  claim result <= entering.temperature
  claim result == entering.temperature or result >= wet_bulb(entering.enthalpy())

  depression = max(entering.temperature - wet_bulb(entering.enthalpy()), 0)
  entering.temperature - depression * efficiency / 100
}

// Evaporation trades temperature for moisture at constant enthalpy.
pub fn evaporate(entering: Air, drop: Drop, efficiency: Percent) -> Leg {
  claim result.air.moisture == entering.moisture + result.evaporated
  claim result.air.temperature == max(entering.temperature - drop, pad_limit(entering, efficiency))
  claim 0 <= entering.enthalpy() - result.air.enthalpy() < 3 * joule
  claim result == Leg { air: result.air, evaporated: result.evaporated }
  claim if drop == 0 { result == Leg { air: entering } }

  if drop == 0 { return Leg { air: entering } }
  temperature = max(entering.temperature - drop, pad_limit(entering, efficiency))
  if temperature == entering.temperature { return Leg { air: entering } }

  moisture = moisture_at(entering.enthalpy(), temperature)
  proof warmer_air_holds_more(wet_bulb(entering.enthalpy()), temperature)
  Leg { air: Air(temperature, moisture), evaporated: moisture - entering.moisture }
}

// A coil cools air at constant moisture until it's saturated, and then takes it down the saturation
// curve, draining what it can no longer hold. It can't cool below its own temperature.
pub fn chill(entering: Air, drop: Drop, coil: Temperature) -> Leg {
  claim result.air.moisture + result.drained == entering.moisture
  claim result.drained == 0 or result.air.is_saturated()
  claim result.air.temperature == min(entering.temperature, max(entering.temperature - drop, coil))
  claim result.heat_removed == (entering.enthalpy() - result.air.enthalpy()) / joule
  claim result.heat_added == 0 and result.evaporated == 0

  if entering.temperature <= coil { return Leg { air: entering } }
  leaving = Air.capped(max(entering.temperature - drop, coil), entering.moisture)
  Leg {
    air: leaving,
    heat_removed: (entering.enthalpy() - leaving.enthalpy()) / joule,
    drained: entering.moisture - leaving.moisture,
  }
}

// A heater warms air at constant moisture.
pub fn reheat(entering: Air, rise: Drop) -> Leg {
  claim result.air.moisture == entering.moisture
  claim result.air.temperature == min(entering.temperature + rise, highest_temperature)
  claim result.heat_added == (result.air.enthalpy() - entering.enthalpy()) / joule
  claim result == Leg { air: result.air, heat_added: result.heat_added }

  temperature = min(entering.temperature + rise, highest_temperature)
  proof warmer_air_holds_more(entering.temperature, temperature)
  leaving = Air(temperature, entering.moisture)
  Leg { air: leaving, heat_added: (leaving.enthalpy() - entering.enthalpy()) / joule }
}
