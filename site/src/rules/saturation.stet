// How much moisture air can hold, at sea level. The rules count in whole numbers, so that nothing
// is lost to rounding unseen and their claims can be exact.

// Temperatures are in hundredths of a degree Celsius.
pub const degree = 100
pub const lowest_temperature = -60 * degree
pub const highest_temperature = 60 * degree

pub type Temperature = Int where lowest_temperature <= it <= highest_temperature

// Moisture is in milligrams of water for each kilogram of dry air.
pub type Moisture = Int where 0 <= it <= 200_000

// A kilogram of dry air has as many molecules as this many milligrams of water.
pub const water_per_air = 621_945

const sea_level_pascals = 101_325.0

type Curve = List<Moisture>
  where it.size == 122 and every high in 0..it.size {
    every low in 0..high { it[low] < it[high] }
  }

// What saturated air holds at each whole degree, from the lowest to one past the highest.
const curve: Curve = List.filled_by(122, at => saturation_by_formula(F64(at - 60)))

// Buck's formula, over liquid water. Weather stations report against water even in a frost.
fn saturation_by_formula(celsius: F64) -> Moisture {
  pascals = 611.21 * ((18.678 - celsius / 234.5) * (celsius / (257.14 + celsius))).exp()
  (F64(water_per_air) * pascals / (sea_level_pascals - pascals)).round().to_int_clamped(0, 200_000)
}

// The most moisture that air of this temperature can hold.
pub fn saturation(temperature: Temperature) -> Moisture {
  above_lowest = temperature - lowest_temperature
  at = above_lowest / degree
  curve[at] + (curve[at + 1] - curve[at]) * (above_lowest % degree) / degree
}

pub proof fn warmer_air_holds_more(cooler: Temperature, warmer: Temperature) {
  require cooler <= warmer
  claim saturation(cooler) <= saturation(warmer)
}

// A hundredth of a degree never makes room for more milligrams than this.
pub const steepest_saturation = 92

pub proof fn saturation_is_gradual(cooler: Temperature, warmer: Temperature) {
  require cooler <= warmer
  claim saturation(warmer) - saturation(cooler) <= steepest_saturation * (warmer - cooler)
  decreases warmer - cooler

  if cooler < warmer {
    // The curve is steepest at its warm end, where a degree makes room for under 9.1 g.
    prove every at in 0..121 { curve[at + 1] - curve[at] <= 9100 }
    saturation_is_gradual(cooler + 1, warmer)
  }
}

// Above freezing, two degrees always make room for more than 100 mg.
pub proof fn two_degrees_hold_more(temperature: Temperature) {
  require 0 <= temperature <= highest_temperature - 2 * degree
  claim saturation(temperature + 2 * degree) - saturation(temperature) > 100

  prove every at in 60..121 { curve[at + 1] - curve[at] > 100 }
}
