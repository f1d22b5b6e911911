// Proves that an hour is only marked unreachable if no settings of any listed treatment reach the
// outline. cheapest_plan has that for most treatments, which leaves the two that pay for two
// stages.
import ../rules/drying { Drying }
import ../rules/journey { Settings }
import ../rules/legs { Drop, chill, evaporate, reheat }
import ../rules/moist_air { Air, moisture_at_humidity }
import ../rules/plant { Plant }
import ../rules/proposals { proposal }
import ../rules/saturation { Temperature, saturation, warmer_air_holds_more }
import ../rules/search { cheapest, cheapest_by, cheapest_with_share, is_no_dearer }
import ../rules/treatment { Treatment }
import ./air_facts { enthalpy_solved, humidity_edge_rises, outline_is_below_saturation }
import ./cheapest_plan {
  idle_stages_do_nothing, mixed_air, mixture_is_sustained, nothing_is_cheaper, reaches, rival,
  rival_is_tried,
}

pub proof fn unreachable_means_unreachable(
  treatment: Treatment,
  plant: Plant,
  outside: Air,
  settings: Settings,
) {
  require treatment.is_listed(plant), reaches(treatment, plant, outside, settings)
  claim cheapest(plant, outside) is not none

  match treatment {
    :evaporate_chill => wet_and_chilled(plant, outside, settings)
    :chill_reheat => chilled_and_reheated(plant, outside, settings)
    else => nothing_is_cheaper(treatment, plant, outside, settings)
  }
}

proof fn found_by_rival(treatment: Treatment, plant: Plant, outside: Air, settings: Settings) {
  require treatment.is_listed(plant)
  require proposal(treatment, plant, Drying(plant), mixed_air(plant, outside, settings)) is not none
  require reaches(treatment, plant, outside, rival(treatment, plant, outside, settings))
  claim cheapest(plant, outside) is not none

  rival_is_tried(treatment, plant, outside, settings)
  prove is_no_dearer(
    cheapest_by(treatment, plant, Drying(plant), outside),
    cheapest_with_share(treatment, plant, Drying(plant), outside, settings.return_share),
  )
  prove Treatment.all[Int(treatment)] == treatment
}

proof fn wet_and_chilled(plant: Plant, outside: Air, settings: Settings) {
  require Treatment.evaporate_chill.is_listed(plant),
    reaches(:evaporate_chill, plant, outside, settings)
  claim cheapest(plant, outside) is not none

  idle_stages_do_nothing(plant, outside, settings)
  if plant.coil > plant.outline.warmest {
    // Such a coil can't have helped, so evaporation alone will do.
    alone = Settings { wetting: settings.wetting }
    idle_stages_do_nothing(plant, outside, alone)
    nothing_is_cheaper(:evaporate, plant, outside, alone)
  } else {
    least_wetting_will_do(plant, outside, settings.wetting, settings.chill)
    idle_stages_do_nothing(plant, outside, rival(:evaporate_chill, plant, outside, settings))
    found_by_rival(:evaporate_chill, plant, outside, settings)
  }
}

proof fn least_wetting_will_do(plant: Plant, air: Air, wetting: Drop, drop: Drop) {
  require plant.coil <= plant.outline.warmest
  require plant.outline.holds(chill(evaporate(air, wetting, plant.pad).air, drop, plant.coil).air)
  claim proposal(:evaporate_chill, plant, Drying(plant), air) is some(proposed)
    and proposed.reheat == 0
    and plant.outline.holds(
      chill(evaporate(air, proposed.wetting, plant.pad).air, proposed.chill, plant.coil).air
    )

  outline = plant.outline
  wetted = evaporate(air, wetting, plant.pad).air
  theirs = chill(wetted, drop, plant.coil).air
  outline_is_below_saturation(theirs.temperature, outline.humidity)
  humidity_edge_rises(theirs.temperature, outline.warmest, outline.humidity)
  prove theirs.moisture == wetted.moisture
  if not outline.holds(air) {
    proposed = proposal(:evaporate_chill, plant, Drying(plant), air) else Settings {}
    enthalpy_solved(air.enthalpy(), wetted.temperature, outline.least_moisture())
    prove proposed.wetting <= air.temperature - wetted.temperature
    ours = evaporate(air, proposed.wetting, plant.pad).air
    enthalpy_solved(air.enthalpy(), ours.temperature, outline.least_moisture())
    enthalpy_solved(air.enthalpy(), ours.temperature, ours.moisture)
    enthalpy_solved(air.enthalpy(), wetted.temperature, ours.moisture)
    prove outline.least_moisture() <= ours.moisture <= wetted.moisture
    ending = min(ours.temperature, outline.warmest)
    humidity_edge_rises(theirs.temperature, ending, outline.humidity)
  }
}

// Air that isn't too damp needs only one of the two stages.
proof fn chilled_and_reheated(plant: Plant, outside: Air, settings: Settings) {
  require Treatment.chill_reheat.is_listed(plant), reaches(:chill_reheat, plant, outside, settings)
  claim cheapest(plant, outside) is not none

  outline = plant.outline
  mixed = mixed_air(plant, outside, settings)
  idle_stages_do_nothing(plant, outside, settings)
  mixture_is_sustained(plant, outside, settings)
  if mixed.moisture > outline.top() {
    drying_will_do(plant, mixed, settings.chill, settings.reheat)
    idle_stages_do_nothing(plant, outside, rival(:chill_reheat, plant, outside, settings))
    found_by_rival(:chill_reheat, plant, outside, settings)
  } else if mixed.temperature > outline.warmest {
    alone = Settings {
      return_share: settings.return_share,
      chill: mixed.temperature - outline.warmest,
    }

    outline_is_below_saturation(outline.warmest, outline.humidity)
    nothing_is_cheaper(
      if settings.return_share == 0 { :chill } else { :mix_chill },
      plant,
      outside,
      alone,
    )
  } else {
    alone = Settings {
      return_share: settings.return_share,
      reheat: outline.warmest - mixed.temperature,
    }

    nothing_is_cheaper(:reheat, plant, outside, alone)
  }
}

proof fn drying_will_do(plant: Plant, air: Air, drop: Drop, rise: Drop) {
  require air.moisture > plant.outline.top()
  require plant.outline.holds(reheat(chill(air, drop, plant.coil).air, rise).air)
  claim proposal(:chill_reheat, plant, Drying(plant), air) is some(proposed)
    and proposed.wetting == 0
    and plant.outline.holds(reheat(chill(air, proposed.chill, plant.coil).air, proposed.reheat).air)
    and chill(air, proposed.chill, plant.coil).air.moisture <= plant.outline.top()

  outline = plant.outline
  prove every cooler: Temperature, warmer: Temperature {
    if cooler <= warmer {
      saturation(cooler) <= saturation(warmer)
        and moisture_at_humidity(cooler, outline.humidity)
          <= moisture_at_humidity(warmer, outline.humidity)
    }
  } by {
    warmer_air_holds_more(cooler, warmer)
    humidity_edge_rises(cooler, warmer, outline.humidity)
  }

  theirs = chill(air, drop, plant.coil).air
  prove not outline.holds(air)
  prove theirs.moisture == saturation(theirs.temperature) and theirs.moisture <= outline.top()
  proposed = proposal(:chill_reheat, plant, Drying(plant), air) else Settings {}
  ours = chill(air, proposed.chill, plant.coil).air
  prove ours.temperature == air.temperature - proposed.chill
    and ours.temperature >= theirs.temperature
  prove ours.moisture == saturation(ours.temperature)
    and theirs.moisture <= ours.moisture <= outline.top()
  outline_is_below_saturation(ours.temperature, outline.humidity)
  prove ours.temperature < outline.coolest_for(ours.moisture) <= outline.warmest
  prove reheat(ours, proposed.reheat).air.temperature == outline.coolest_for(ours.moisture)
}
