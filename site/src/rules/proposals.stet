// The least work by which each treatment could take mixed air into the outline. These are only
// proposals, which the search then runs through the plant.
import ./drying { Drying }
import ./moist_air { Air, enthalpy, joule, moisture_at, temperature_at }
import ./journey { Settings }
import ./legs { Drop }
import ./outline { Outline }
import ./plant { Plant }
import ./saturation { highest_temperature, lowest_temperature }
import ./treatment { Treatment, token_amount }

// It's none where it's plain that the treatment can't help, which saves running the plant.
pub fn proposal(treatment: Treatment, plant: Plant, drying: Drying, mixed: Air) -> Settings? {
  outline = plant.outline
  if outline.holds(mixed) { return Settings {} }
  if mixed.moisture > outline.top() {
    return if treatment == :chill_reheat { drying.proposal(plant, mixed) } else { none }
  }

  if mixed.moisture < outline.least_moisture() and not treatment.may_use(:evaporate) { return none }
  match treatment {
    :untreated | :mix => none
    :evaporate | :mix_evaporate => Settings {
      wetting: max(least_wetting(outline, mixed), excess_heat(outline, mixed)),
    }
    :chill | :mix_chill => Settings { chill: excess_heat(outline, mixed) }
    :evaporate_chill => wet_then_chill(plant, mixed)
    :reheat => Settings { reheat: as_drop(outline.coolest_for(mixed.moisture) - mixed.temperature) }
    :chill_reheat if mixed.temperature > outline.warmest => none
    :chill_reheat => drying.proposal(plant, mixed)
  }
}

fn as_drop(difference: Int) -> Drop {
  difference.clamp(0, highest_temperature - lowest_temperature)
}

fn excess_heat(outline: Outline, air: Air) -> Drop { as_drop(air.temperature - outline.warmest) }

// The wetting that just lifts air over the driest edge.
fn least_wetting(outline: Outline, air: Air) -> Drop {
  as_drop(air.temperature - temperature_at(air.enthalpy(), outline.least_moisture()))
}

// The wetting that takes air to the warmest edge, or to the top of the outline if that comes first.
fn most_wetting(outline: Outline, air: Air) -> Drop {
  too_damp_at = temperature_at(air.enthalpy(), outline.top() + 1)
  min(excess_heat(outline, air), as_drop(air.temperature - too_damp_at - 1))
}

// Each degree that the pad takes off the chiller saves about the same. But when water and
// electricity cost about the same too, rounding can favor any split, so this prices them all.
fn wet_then_chill(plant: Plant, air: Air) -> Settings? {
  outline = plant.outline
  least = least_wetting(outline, air)
  most = min(most_wetting(outline, air), air.temperature - legs.pad_limit(air, plant.pad))
  if least > most { return none }

  var best = least, lowest = split_cost(plant, air, least)
  for wetting in max(least, min(token_amount, most))..=most {
    cost = split_cost(plant, air, wetting)
    if cost < lowest { (best, lowest) = (wetting, cost) }
  }

  Settings { wetting: best, chill: as_drop(air.temperature - best - outline.warmest) }
}

// What it costs to wet air this much and chill it to the warmest edge, without running the plant.
fn split_cost(plant: Plant, air: Air, wetting: Drop) -> Int {
  temperature = air.temperature - wetting
  moisture = moisture_at(air.enthalpy(), temperature)
  heat = (enthalpy(temperature, moisture) - enthalpy(plant.outline.warmest, moisture)) / joule
  plant.price(plant.chiller_electricity(heat), moisture - air.moisture)
}
