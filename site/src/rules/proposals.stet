// The least work by which each treatment could take mixed air into the outline. These are only
// proposals, which the search then runs through the plant.
import ./moist_air { Air, coolest_where, temperature_at }
import ./journey { Settings }
import ./legs { Drop }
import ./outline { Outline }
import ./plant { Plant }
import ./saturation { highest_temperature, lowest_temperature, saturation }
import ./treatment { Treatment }

// It's none where it's plain that the treatment can't help, which saves running the plant.
pub fn proposal(treatment: Treatment, plant: Plant, mixed: Air) -> Settings? {
  outline = plant.outline
  if outline.holds(mixed) { return Settings {} }
  if mixed.moisture > outline.top() {
    return if treatment == :chill_reheat { dry_then_warm(outline, mixed) } else { none }
  }

  if mixed.moisture < outline.least_moisture() and not treatment.may_use(:evaporate) { return none }
  match treatment {
    :untreated | :mix | :chill_reheat => none
    :evaporate | :mix_evaporate => Settings {
      wetting: max(least_wetting(outline, mixed), excess_heat(outline, mixed)),
    }
    :chill | :mix_chill => Settings { chill: excess_heat(outline, mixed) }
    :evaporate_chill => wet_then_chill(plant, mixed, least_wetting(outline, mixed))
    :reheat => Settings { reheat: as_drop(outline.coolest_for(mixed.moisture) - mixed.temperature) }
  }
}

fn as_drop(difference: Int) -> Drop {
  difference.clamp(0, highest_temperature - lowest_temperature)
}

fn excess_heat(outline: Outline, air: Air) -> Drop { as_drop(air.temperature - outline.warmest) }

// The wetting that just lifts air over the driest edge.
fn least_wetting(outline: Outline, air: Air) -> Drop {
  as_drop(air.temperature - temperature_at(air.enthalpy(), outline.least_moisture()))
}

// The wetting that takes air to the warmest edge, or to the top of the outline if that comes first.
pub fn most_wetting(outline: Outline, air: Air) -> Drop {
  too_damp_at = temperature_at(air.enthalpy(), outline.top() + 1)
  min(excess_heat(outline, air), as_drop(air.temperature - too_damp_at - 1))
}

pub fn wet_then_chill(plant: Plant, air: Air, wetting: Drop) -> Settings {
  wetted = legs.evaporate(air, wetting, plant.pad).air
  Settings {
    wetting: as_drop(air.temperature - wetted.temperature),
    chill: excess_heat(plant.outline, wetted),
  }
}

// Condenses just enough water to get under the top of the outline, and warms the air back into it.
fn dry_then_warm(outline: Outline, air: Air) -> Settings {
  top = outline.top()
  dried_at =
    max(coolest_where(temperature => saturation(temperature) > top) - 1, lowest_temperature)
  Settings {
    chill: as_drop(air.temperature - dried_at),
    reheat: as_drop(outline.coolest_for(saturation(dried_at)) - dried_at),
  }
}
