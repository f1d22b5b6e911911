// The page runs this module as Wasm, which sorts a year about twice as fast as JavaScript does.
import ./moist_air { Air }
import ./plant { Plant }
import ./saturation { Moisture, Temperature }
import ./year { Outcome, sort_hours }

// An Air guards its parts, so it crosses into Wasm as a plain pair.
export fn sort_pairs(plant: Plant, hours: [(Temperature, Moisture)]) -> List<Outcome> {
  sort_hours(plant, hours.map(((temperature, moisture)) => Air.capped(temperature, moisture)))
}
