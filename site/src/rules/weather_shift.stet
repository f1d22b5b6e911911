// Trying the same weather warmer or cooler.
import ./moist_air { Air }
import ./saturation {
  degree, highest_temperature, lowest_temperature, saturation, warmer_air_holds_more,
}

// In tenths of a degree. Below zero is cooler.
pub type WeatherShift = Int where -widest_shift <= it <= widest_shift

pub const widest_shift = 100

pub fn shift_in_hundredths(shift: WeatherShift) -> Int { shift * degree / 10 }

// The moisture stays, unless the air is cooled past its dew point and can't hold it all.
pub fn shifted_air(air: Air, shift: WeatherShift) -> Air {
  // The numbers are written out to check the code's: tenths of a degree, from −60 to 60 °C.
  claim result.temperature == max(-6000, min(air.temperature + 10 * shift, 6000))
  claim result.moisture == min(air.moisture, saturation(result.temperature))

  // A shift never adds water, and only takes any from air that it has cooled to saturation.
  claim result.moisture <= air.moisture
  claim result.moisture == air.moisture or (shift < 0 and result.is_saturated())

  wanted = air.temperature + shift_in_hundredths(shift)
  temperature = wanted.clamp(lowest_temperature, highest_temperature)
  proof warmer_air_holds_more(air.temperature, max(air.temperature, temperature))
  Air.capped(temperature, air.moisture)
}
