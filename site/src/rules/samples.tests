// Air for the tests, in the units that people use.
import ./moist_air { Air }

pub fn air_at(celsius: F64, grams: F64) -> Air {
  Air.capped(
    (celsius * 100.0).round().to_int_clamped(-6000, 6000),
    (grams * 1000.0).round().to_int_clamped(0, 200_000),
  )
}
