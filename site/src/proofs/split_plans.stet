// Proves that the search matches any settings of Evaporate + chill. Either the pad would have done
// alone, or they split the cooling in one of the ways that the search prices.
import ../promises/terms { costs_at_most, reaches }
import ../rules/journey { Settings }
import ../rules/legs { Drop, evaporate }
import ../rules/moist_air { Air, enthalpy, joule, moisture_at }
import ../rules/plan { is_as_good }
import ../rules/plant { Plant }
import ../rules/proposals { least_wetting, most_wetting, split_cost, wet_then_chill }
import ../rules/search { cheapest }
import ../rules/treatment { Treatment }
import ./air_facts {
  enthalpy_solved, humidity_edge_rises, outline_is_below_saturation, warmer_air_has_more_heat,
}
import ./least_work { wetting_follows_enthalpy }
import ./prices { dearer_with_more, more_costs_more }
import ./rivals { is_matched, one_stage_is_matched, rival, rival_is_matched }
import ./stages { idle_stages_do_nothing }

pub proof fn wet_and_chilled(plant: Plant, outside: Air, settings: Settings) {
  require Treatment.evaporate_chill.is_listed(plant),
    reaches(:evaporate_chill, plant, outside, settings)
  claim is_matched(:evaporate_chill, plant, outside, settings)

  // The least and the most are tried, even where they're token amounts.
  claim if settings.wetting == least_wetting(plant.outline, outside)
      or settings.wetting == most_wetting(plant, outside) {
    costs_at_most(cheapest(plant, outside), plant.cost(plant.run(outside, settings)))
  }

  if evaporate(outside, settings.wetting, plant.pad).air.temperature <= plant.outline.warmest {
    wetting_alone_will_do(plant, outside, settings)
  } else {
    split_is_priced(plant, outside, settings)
    best = wet_then_chill(plant, outside) else Settings {}
    split_works(plant, outside, best.wetting)
    prove rival(:evaporate_chill, plant, outside, settings) == best
    rival_is_matched(:evaporate_chill, plant, outside, settings)
  }
}

proof fn wetting_alone_will_do(plant: Plant, outside: Air, settings: Settings) {
  require Treatment.evaporate_chill.is_listed(plant),
    reaches(:evaporate_chill, plant, outside, settings)
  require evaporate(outside, settings.wetting, plant.pad).air.temperature <= plant.outline.warmest
  claim is_as_good(cheapest(plant, outside), :evaporate, plant.cost(plant.run(outside, settings)))

  alone = Settings {
    wetting: settings.wetting,
    room: evaporate(outside, settings.wetting, plant.pad).air.temperature,
  }

  idle_stages_do_nothing(plant, outside, settings)
  idle_stages_do_nothing(plant, outside, alone)
  theirs = plant.run(outside, settings)
  outline_is_below_saturation(theirs.intake().temperature, plant.outline.humidity)
  humidity_edge_rises(
    theirs.intake().temperature,
    theirs.wetted.air.temperature,
    plant.outline.humidity,
  )
  one_stage_is_matched(:evaporate, plant, outside, alone)
  dearer_with_more(plant, plant.run(outside, alone), theirs)
}

// Settings that need both stages wet the air by an amount that the search knows, and cost no less
// than it reckons.
proof fn split_is_priced(plant: Plant, air: Air, settings: Settings) {
  require reaches(:evaporate_chill, plant, air, settings)

  spec wetted = evaporate(air, settings.wetting, plant.pad).air
  spec done = air.temperature - wetted.temperature

  require wetted.temperature > plant.outline.warmest

  claim plant.coil <= plant.outline.warmest
  claim plant.outline.least_moisture() <= wetted.moisture <= plant.outline.top()
    and air.moisture <= wetted.moisture
  claim least_wetting(plant.outline, air) <= done <= most_wetting(plant, air)
  claim done == settings.wetting or done == most_wetting(plant, air)
  claim split_cost(plant, air, done) <= plant.cost(plant.run(air, settings))

  outline = plant.outline
  idle_stages_do_nothing(plant, air, settings)
  theirs = plant.run(air, settings)
  outline_is_below_saturation(theirs.intake().temperature, outline.humidity)
  humidity_edge_rises(theirs.intake().temperature, outline.warmest, outline.humidity)
  prove theirs.intake().moisture == wetted.moisture
  wetting_follows_enthalpy(air, settings.wetting, plant.pad)
  enthalpy_solved(air.enthalpy(), wetted.temperature, outline.least_moisture())
  enthalpy_solved(air.enthalpy(), wetted.temperature, outline.top() + 1)
  warmer_air_has_more_heat(theirs.intake().temperature, outline.warmest, wetted.moisture)
  heat = (wetted.enthalpy() - enthalpy(outline.warmest, wetted.moisture)) / joule
  warmer_air_has_more_heat(outline.warmest, wetted.temperature, wetted.moisture)
  prove theirs.evaporated() == wetted.moisture - air.moisture
  split_cost_is_of(plant, air, wetted)
  prove heat <= theirs.chilled.heat_removed
  prove plant.total_electricity(theirs) == plant.chiller_electricity(theirs.chilled.heat_removed)
  more_costs_more(
    plant,
    plant.chiller_electricity(heat),
    plant.chiller_electricity(theirs.chilled.heat_removed),
    theirs.evaporated(),
  )
}

proof fn split_cost_is_of(plant: Plant, air: Air, wetted: Air) {
  require 0 <= air.temperature - wetted.temperature <= most_wetting(plant, air)
  require wetted.moisture == moisture_at(air.enthalpy(), wetted.temperature)

  spec heat = (wetted.enthalpy() - enthalpy(plant.outline.warmest, wetted.moisture)) / joule
  claim split_cost(plant, air, air.temperature - wetted.temperature)
    == plant.price(plant.chiller_electricity(heat), wetted.moisture - air.moisture)
}

// Each split that the search prices reaches the outline, at just that price.
proof fn split_works(plant: Plant, air: Air, wetting: Drop) {
  require Treatment.evaporate_chill.is_listed(plant),
    plant.coil <= plant.outline.warmest < air.temperature
  require air.moisture <= plant.outline.top()
  require least_wetting(plant.outline, air) <= wetting <= most_wetting(plant, air)

  spec ours = Settings { wetting, chill: max(air.temperature - wetting - plant.outline.warmest, 0) }
  claim reaches(:evaporate_chill, plant, air, ours)
  claim plant.cost(plant.run(air, ours)) == split_cost(plant, air, wetting)

  outline = plant.outline
  idle_stages_do_nothing(plant, air, ours)
  wetted = evaporate(air, wetting, plant.pad).air
  prove wetted.temperature == air.temperature - wetting and wetted.temperature >= outline.warmest
  wetting_follows_enthalpy(air, wetting, plant.pad)
  enthalpy_solved(air.enthalpy(), wetted.temperature, outline.least_moisture())
  enthalpy_solved(air.enthalpy(), wetted.temperature, outline.top() + 1)
  outline_is_below_saturation(outline.warmest, outline.humidity)
  prove plant.run(air, ours).intake() == Air.capped(outline.warmest, wetted.moisture)
  prove plant.run(air, ours).intake().moisture == wetted.moisture
  split_cost_is_of(plant, air, wetted)
  prove plant.run(air, ours).evaporated() == wetted.moisture - air.moisture
  prove plant.run(air, ours).chilled.heat_removed
    == (wetted.enthalpy() - enthalpy(outline.warmest, wetted.moisture)) / joule
  prove plant.total_electricity(plant.run(air, ours))
    == plant.chiller_electricity(plant.run(air, ours).chilled.heat_removed)
}
