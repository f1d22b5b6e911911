// The page runs this module as Wasm, which sorts a year about twice as fast as JavaScript does.
import ./moist_air { Air }
import ./plant { Plant }
import ./saturation { Moisture, Temperature }
import ./year { Outcome, is_outcome_of, sort_hours }

// An Air guards its parts, so it crosses into Wasm as a plain pair.
pub fn as_pairs(hours: [Air]) -> List<(Temperature, Moisture)> {
  claim result.size == hours.size
  claim every at, air in hours { Air.capped(result[at].0, result[at].1) == air }

  hours.map(air => (air.temperature, air.moisture))
}

export fn sort_pairs(plant: Plant, hours: [(Temperature, Moisture)]) -> List<Outcome> {
  claim result.size == hours.size
  claim every at, pair in hours { is_outcome_of(result[at], plant, Air.capped(pair.0, pair.1)) }

  sort_hours(plant, hours.map(((temperature, moisture)) => Air.capped(temperature, moisture)))
}
