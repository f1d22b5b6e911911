// The things that an air handler can do to air, each along its own physical path.
import ../proofs/air_facts { fog_warms_the_air }
import ./moist_air {
  Air, Percent, air_heat, enthalpy, joule, latent_heat, moisture_at, vapor_heat, wet_bulb,
}
import ./saturation {
  Moisture, Temperature, highest_temperature, lowest_temperature, saturation, warmer_air_holds_more,
}

// How far to cool or warm, in hundredths of a degree.
pub type Drop = Int where 0 <= it <= highest_temperature - lowest_temperature

pub fn as_drop(difference: Int) -> Drop {
  difference.clamp(0, highest_temperature - lowest_temperature)
}

// How far to warm, or if it's negative, to cool.
pub type Warming = Int
  where lowest_temperature - highest_temperature <= it <= highest_temperature - lowest_temperature

// No two airs on the chart are further apart than this.
pub type Joules = Int where 0 <= it <= 1_000_000

// The air that leaves a stage, and what it took for each kilogram of dry air. Heat is in joules and
// water in milligrams.
pub data Leg {
  air: Air,
  heat_removed: Joules = 0,
  heat_added: Joules = 0,
  evaporated: Moisture = 0,
  drained: Moisture = 0,
}

// The water that two streams bring when `share` percent of the mixture is return air.
pub fn blended_moisture(outside: Air, returned: Air, share: Percent) -> Moisture {
  (outside.moisture * (100 - share) + returned.moisture * share) / 100
}

// A hundred times the enthalpy that the two streams bring.
pub spec fn heat_of_parts(outside: Air, returned: Air, share: Percent) -> Int {
  outside.enthalpy() * (100 - share) + returned.enthalpy() * share
}

// What rounding a mixture to a hundredth of a degree and a milligram can do to its enthalpy.
const mixing_error = 17 * joule

pub spec fn is_between(temperature: Temperature, one: Air, other: Air) -> Bool {
  min(one.temperature, other.temperature) <= temperature <= max(one.temperature, other.temperature)
}

// Each stream counts by its heat capacity, so that the mixture has the enthalpy of its parts.
pub fn blended_temperature(outside: Air, returned: Air, share: Percent) -> Temperature {
  claim is_between(result, outside, returned)
  claim if share == 100 { result == returned.temperature }
  claim (
    enthalpy(result, blended_moisture(outside, returned, share)) * 100
      - heat_of_parts(outside, returned, share)
  ).abs() < 100 * mixing_error

  outside_weight = outside.heat_capacity() * (100 - share)
  return_weight = returned.heat_capacity() * share
  gap = returned.temperature - outside.temperature
  weight = outside_weight + return_weight
  temperature = outside.temperature + gap * return_weight / weight

  // The parts' enthalpy is the mixture's, but for what the two divisions drop.
  spec water = outside.moisture * (100 - share) + returned.moisture * share
  spec dropped = gap * return_weight % weight
  prove heat_of_parts(outside, returned, share)
    == 100 * enthalpy(temperature, blended_moisture(outside, returned, share))
      + dropped
      + water % 100 * (latent_heat + vapor_heat * temperature)
  temperature
}

// Mixing follows the line between the two airs. Where that line crosses saturation the mixture
// fogs: the surplus condenses and drains, and its latent heat warms the air.
pub fn mix(outside: Air, returned: Air, share: Percent) -> Leg {
  claim result.air.moisture + result.drained == blended_moisture(outside, returned, share)
  claim result.drained == 0 or result.air.is_saturated()
  claim result == Leg { air: result.air, drained: result.drained }
  claim if share == 0 { result == Leg { air: outside } }
  claim if share == 100 { result == Leg { air: returned } }
  claim is_between(result.air.temperature, outside, returned)

  // The mixture has the enthalpy of its parts. Fog is warmed to the first hundredth of a degree at
  // which saturated air has that much.
  spec parts = heat_of_parts(outside, returned, share)
  spec cooler = max(result.air.temperature - 1, lowest_temperature)
  claim 100 * (result.air.enthalpy() + mixing_error) > parts
  claim 100 * (result.air.enthalpy() - mixing_error) < parts
    or (blended_moisture(outside, returned, share) > saturation(cooler)
      and 100 * (enthalpy(cooler, saturation(cooler)) - mixing_error) < parts)

  moisture = blended_moisture(outside, returned, share)
  temperature = blended_temperature(outside, returned, share)
  if moisture <= saturation(temperature) { return Leg { air: Air(temperature, moisture) } }

  proof warmer_air_holds_more(
    min(outside.temperature, returned.temperature),
    max(outside.temperature, returned.temperature),
  )
  proof fog_warms_the_air(temperature, moisture, max(outside.temperature, returned.temperature))
  fogged = Air.capped(wet_bulb(enthalpy(temperature, moisture)), moisture)
  Leg { air: fogged, drained: moisture - fogged.moisture }
}

// The coolest that a pad can make this air, if it goes `efficiency` percent of the way to the wet
// bulb.
pub fn pad_limit(entering: Air, efficiency: Percent) -> Temperature {
  claim result <= entering.temperature
  claim result == entering.temperature or result >= wet_bulb(entering.enthalpy())

  spec cooled = entering.temperature - result
  spec most = entering.temperature - wet_bulb(entering.enthalpy())
  claim most < 0 or cooled * 100 <= most * efficiency < (cooled + 1) * 100

  depression = max(entering.temperature - wet_bulb(entering.enthalpy()), 0)
  entering.temperature - depression * efficiency / 100
}

// Evaporation trades temperature for moisture at constant enthalpy.
pub fn evaporate(entering: Air, drop: Drop, efficiency: Percent) -> Leg {
  claim result.air.moisture == entering.moisture + result.evaporated
  claim result.air.temperature == max(entering.temperature - drop, pad_limit(entering, efficiency))
  claim 0 <= entering.enthalpy() - result.air.enthalpy() < 3 * joule
  claim result == Leg { air: result.air, evaporated: result.evaporated }
  claim if drop == 0 { result == Leg { air: entering } }

  if drop == 0 { return Leg { air: entering } }
  temperature = max(entering.temperature - drop, pad_limit(entering, efficiency))
  if temperature == entering.temperature { return Leg { air: entering } }

  moisture = moisture_at(entering.enthalpy(), temperature)
  proof warmer_air_holds_more(wet_bulb(entering.enthalpy()), temperature)
  Leg { air: Air(temperature, moisture), evaporated: moisture - entering.moisture }
}

// A coil cools air at constant moisture until it's saturated, and then takes it down the saturation
// curve, draining what it can no longer hold. It can't cool below its own temperature.
pub fn chill(entering: Air, drop: Drop, coil: Temperature) -> Leg {
  claim result.air.moisture + result.drained == entering.moisture
  claim result.drained == 0 or result.air.is_saturated()
  claim result.air.temperature == min(entering.temperature, max(entering.temperature - drop, coil))
  claim result.heat_removed == (entering.enthalpy() - result.air.enthalpy()) / joule
  claim result.heat_added == 0 and result.evaporated == 0

  if entering.temperature <= coil { return Leg { air: entering } }
  leaving = Air.capped(max(entering.temperature - drop, coil), entering.moisture)
  Leg {
    air: leaving,
    heat_removed: (entering.enthalpy() - leaving.enthalpy()) / joule,
    drained: entering.moisture - leaving.moisture,
  }
}

// A heater warms air at constant moisture.
pub fn reheat(entering: Air, rise: Drop) -> Leg {
  claim result.air.moisture == entering.moisture
  claim result.air.temperature == min(entering.temperature + rise, highest_temperature)
  claim result.heat_added == (result.air.enthalpy() - entering.enthalpy()) / joule
  claim result == Leg { air: result.air, heat_added: result.heat_added }

  temperature = min(entering.temperature + rise, highest_temperature)
  proof warmer_air_holds_more(entering.temperature, temperature)
  leaving = Air(temperature, entering.moisture)
  Leg { air: leaving, heat_added: (leaving.enthalpy() - entering.enthalpy()) / joule }
}

// A make-up unit has a coil and a heater, and runs one or the other.
pub fn pretreat(entering: Air, warming: Warming, coil: Temperature) -> Leg {
  claim if warming <= 0 { result == chill(entering, -warming, coil) }
  claim if warming >= 0 { result == reheat(entering, warming) }
  claim if warming == 0 { result == Leg { air: entering } }

  if warming == 0 { return Leg { air: entering } }
  if warming < 0 { chill(entering, -warming, coil) } else { reheat(entering, warming) }
}
