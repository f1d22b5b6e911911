// If some amount of one stage takes mixed air into the outline, then the amount that's proposed
// does too, and takes no more water or energy.
import ../rules/drying { Drying }
import ../rules/journey { Settings }
import ../rules/legs { Drop, evaporate }
import ../rules/moist_air { Air, moisture_at_humidity }
import ../rules/plant { Plant }
import ../rules/proposals { proposal }
import ../rules/saturation { Temperature, warmer_air_holds_more }
import ../rules/treatment { Treatment }
import ./air_facts {
  enthalpy_solved, humidity_edge_rises, outline_is_below_saturation, warmer_air_has_more_heat,
}

pub proof fn least_evaporation(treatment: Treatment, plant: Plant, mixed: Air, drop: Drop) {
  require treatment == :evaporate or treatment == :mix_evaporate
  require plant.outline.holds(evaporate(mixed, drop, plant.pad).air)
  claim proposal(treatment, plant, Drying(plant), mixed) is some(proposed)
    and proposed == Settings { wetting: proposed.wetting }
    and proposed.wetting <= drop
    and plant.outline.holds(evaporate(mixed, proposed.wetting, plant.pad).air)
    and evaporate(mixed, proposed.wetting, plant.pad).evaporated
      <= evaporate(mixed, drop, plant.pad).evaporated

  theirs = evaporate(mixed, drop, plant.pad).air
  outline = plant.outline
  humidity_edge_rises(theirs.temperature, outline.warmest, outline.humidity)
  if not outline.holds(mixed) {
    proposed = proposal(treatment, plant, Drying(plant), mixed) else Settings {}
    enthalpy_solved(mixed.enthalpy(), theirs.temperature, outline.least_moisture())
    prove proposed.wetting <= mixed.temperature - theirs.temperature
    ours = evaporate(mixed, proposed.wetting, plant.pad).air
    prove ours.temperature == mixed.temperature - proposed.wetting
    enthalpy_solved(mixed.enthalpy(), ours.temperature, outline.least_moisture())
    prove outline.least_moisture() <= ours.moisture <= theirs.moisture
    humidity_edge_rises(theirs.temperature, ours.temperature, outline.humidity)
  }
}

pub proof fn least_chilling(treatment: Treatment, plant: Plant, mixed: Air, drop: Drop) {
  require treatment == :chill or treatment == :mix_chill
  require plant.outline.holds(legs.chill(mixed, drop, plant.coil).air)
  claim legs.chill(mixed, drop, plant.coil).air.moisture == mixed.moisture
  claim proposal(treatment, plant, Drying(plant), mixed) is some(proposed)
    and proposed == Settings { chill: proposed.chill }
    and proposed.chill <= drop
    and plant.outline.holds(legs.chill(mixed, proposed.chill, plant.coil).air)
    and legs.chill(mixed, proposed.chill, plant.coil).heat_removed
      <= legs.chill(mixed, drop, plant.coil).heat_removed

  theirs = legs.chill(mixed, drop, plant.coil).air
  outline = plant.outline
  outline_is_below_saturation(theirs.temperature, outline.humidity)
  humidity_edge_rises(theirs.temperature, outline.warmest, outline.humidity)
  humidity_edge_rises(theirs.temperature, mixed.temperature, outline.humidity)
  if mixed.temperature > outline.warmest {
    warmer_air_holds_more(theirs.temperature, outline.warmest)
    warmer_air_has_more_heat(theirs.temperature, outline.warmest, mixed.moisture)
  }
}

pub proof fn least_reheating(plant: Plant, mixed: Air, rise: Drop) {
  require plant.outline.holds(legs.reheat(mixed, rise).air)
  claim proposal(:reheat, plant, Drying(plant), mixed) is some(proposed)
    and proposed == Settings { reheat: proposed.reheat }
    and proposed.reheat <= rise
    and plant.outline.holds(legs.reheat(mixed, proposed.reheat).air)
    and legs.reheat(mixed, proposed.reheat).heat_added <= legs.reheat(mixed, rise).heat_added

  theirs = legs.reheat(mixed, rise).air
  outline = plant.outline
  humidity_edge_rises(theirs.temperature, outline.warmest, outline.humidity)
  enough = max(outline.coolest_for(mixed.moisture), mixed.temperature)
  prove every cooler: Temperature, warmer: Temperature {
    if cooler <= warmer {
      moisture_at_humidity(cooler, outline.humidity)
        <= moisture_at_humidity(warmer, outline.humidity)
    }
  } by {
    humidity_edge_rises(cooler, warmer, outline.humidity)
  }

  prove mixed.moisture <= moisture_at_humidity(enough, outline.humidity)
  warmer_air_has_more_heat(enough, theirs.temperature, mixed.moisture)
}
