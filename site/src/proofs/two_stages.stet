// Proves that the search matches any settings of the two treatments that pay for two stages. Either
// one stage would have done alone, or the settings are among those that the search prices.
import ../rules/drying {
  Depth, Drying, beats, coldest_drying, has_or_beats, has_the_best, warmest_drying,
}
import ../rules/journey { Settings }
import ../rules/legs { Drop, chill, evaporate, reheat }
import ../rules/moist_air {
  Air, Percent, dew_point, enthalpy, joule, moisture_at, moisture_at_humidity,
}
import ../rules/plant { Plant }
import ../rules/proposals { least_wetting, most_wetting, proposal, split_cost, wet_then_chill }
import ../rules/saturation { Moisture, Temperature, saturation, warmer_air_holds_more }
import ../rules/search { cheapest }
import ../rules/treatment { Treatment }
import ./air_facts {
  damper_air_has_more_heat, enthalpy_solved, humidity_edge_rises, outline_is_below_saturation,
  warmer_air_has_more_heat,
}
import ./cheapest_plan { is_as_good, is_token, reaches }
import ./rivals {
  dearer_with_more, idle_stages_do_nothing, mixed_air, mixture_is_sustained, one_stage_is_matched,
  rival, rival_is_matched,
}

pub spec fn is_matched(
  treatment: Treatment,
  plant: Plant,
  outside: Air,
  settings: Settings,
) -> Bool {
  cheapest(plant, outside) is not none
    and (is_token(treatment, settings)
      or is_as_good(cheapest(plant, outside), treatment, plant.cost(plant.run(outside, settings))))
}

pub proof fn wet_and_chilled(plant: Plant, outside: Air, settings: Settings) {
  require Treatment.evaporate_chill.is_listed(plant),
    reaches(:evaporate_chill, plant, outside, settings)
  claim is_matched(:evaporate_chill, plant, outside, settings)

  if evaporate(outside, settings.wetting, plant.pad).air.temperature <= plant.outline.warmest {
    wetting_alone_will_do(plant, outside, settings)
  } else {
    split_is_priced(plant, outside, settings)
    best = wet_then_chill(plant, outside) else Settings {}
    split_works(plant, outside, best.wetting)
    prove rival(:evaporate_chill, plant, outside, settings) == best
    rival_is_matched(:evaporate_chill, plant, outside, settings)
  }
}

proof fn wetting_alone_will_do(plant: Plant, outside: Air, settings: Settings) {
  require Treatment.evaporate_chill.is_listed(plant),
    reaches(:evaporate_chill, plant, outside, settings)
  require evaporate(outside, settings.wetting, plant.pad).air.temperature <= plant.outline.warmest
  claim is_as_good(cheapest(plant, outside), :evaporate, plant.cost(plant.run(outside, settings)))

  alone = Settings { wetting: settings.wetting }
  idle_stages_do_nothing(plant, outside, settings)
  idle_stages_do_nothing(plant, outside, alone)
  theirs = plant.run(outside, settings)
  outline_is_below_saturation(theirs.intake().temperature, plant.outline.humidity)
  humidity_edge_rises(
    theirs.intake().temperature,
    theirs.wetted.air.temperature,
    plant.outline.humidity,
  )
  one_stage_is_matched(:evaporate, plant, outside, alone)
  dearer_with_more(plant, plant.run(outside, alone), theirs)
}

// Settings that need both stages wet the air by an amount that the search knows, and cost no less
// than it reckons.
proof fn split_is_priced(plant: Plant, air: Air, settings: Settings) {
  require reaches(:evaporate_chill, plant, air, settings)

  spec wetted = evaporate(air, settings.wetting, plant.pad).air
  spec done = air.temperature - wetted.temperature

  require wetted.temperature > plant.outline.warmest

  claim plant.coil <= plant.outline.warmest
  claim plant.outline.least_moisture() <= wetted.moisture <= plant.outline.top()
    and air.moisture <= wetted.moisture
  claim least_wetting(plant.outline, air) <= done <= most_wetting(plant, air)
  claim done == settings.wetting or done == most_wetting(plant, air)
  claim split_cost(plant, air, done) <= plant.cost(plant.run(air, settings))

  outline = plant.outline
  idle_stages_do_nothing(plant, air, settings)
  theirs = plant.run(air, settings)
  outline_is_below_saturation(theirs.intake().temperature, outline.humidity)
  humidity_edge_rises(theirs.intake().temperature, outline.warmest, outline.humidity)
  prove theirs.intake().moisture == wetted.moisture
  wetting_follows_enthalpy(air, settings.wetting, plant.pad)
  enthalpy_solved(air.enthalpy(), wetted.temperature, outline.least_moisture())
  enthalpy_solved(air.enthalpy(), wetted.temperature, outline.top() + 1)
  warmer_air_has_more_heat(theirs.intake().temperature, outline.warmest, wetted.moisture)
  heat = (wetted.enthalpy() - enthalpy(outline.warmest, wetted.moisture)) / joule
  warmer_air_has_more_heat(outline.warmest, wetted.temperature, wetted.moisture)
  prove theirs.evaporated() == wetted.moisture - air.moisture
  split_cost_is_of(plant, air, wetted)
  prove heat <= theirs.chilled.heat_removed
  more_costs_more(
    plant,
    plant.chiller_electricity(heat),
    plant.chiller_electricity(theirs.chilled.heat_removed),
    theirs.evaporated(),
  )
}

proof fn split_cost_is_of(plant: Plant, air: Air, wetted: Air) {
  require 0 <= air.temperature - wetted.temperature <= most_wetting(plant, air)
  require wetted.moisture == moisture_at(air.enthalpy(), wetted.temperature)

  spec heat = (wetted.enthalpy() - enthalpy(plant.outline.warmest, wetted.moisture)) / joule
  claim split_cost(plant, air, air.temperature - wetted.temperature)
    == plant.price(plant.chiller_electricity(heat), wetted.moisture - air.moisture)
}

proof fn more_costs_more(plant: Plant, joules: Int, more_joules: Int, water: Moisture) {
  require 0 <= joules <= more_joules <= 4_000_000
  claim plant.price(joules, water) <= plant.price(more_joules, water)
}

proof fn wetting_follows_enthalpy(air: Air, wetting: Drop, pad: Percent) {
  spec wetted = evaporate(air, wetting, pad).air
  claim wetted.moisture == moisture_at(air.enthalpy(), wetted.temperature)
}

// Each split that the search prices reaches the outline, at just that price.
proof fn split_works(plant: Plant, air: Air, wetting: Drop) {
  require Treatment.evaporate_chill.is_listed(plant),
    plant.coil <= plant.outline.warmest < air.temperature
  require air.moisture <= plant.outline.top()
  require least_wetting(plant.outline, air) <= wetting <= most_wetting(plant, air)

  spec ours = Settings { wetting, chill: max(air.temperature - wetting - plant.outline.warmest, 0) }
  claim reaches(:evaporate_chill, plant, air, ours)
  claim plant.cost(plant.run(air, ours)) == split_cost(plant, air, wetting)

  outline = plant.outline
  idle_stages_do_nothing(plant, air, ours)
  wetted = evaporate(air, wetting, plant.pad).air
  prove wetted.temperature == air.temperature - wetting and wetted.temperature >= outline.warmest
  wetting_follows_enthalpy(air, wetting, plant.pad)
  enthalpy_solved(air.enthalpy(), wetted.temperature, outline.least_moisture())
  enthalpy_solved(air.enthalpy(), wetted.temperature, outline.top() + 1)
  outline_is_below_saturation(outline.warmest, outline.humidity)
  prove plant.run(air, ours).intake() == Air.capped(outline.warmest, wetted.moisture)
  prove plant.run(air, ours).intake().moisture == wetted.moisture
}

pub proof fn chilled_and_reheated(plant: Plant, outside: Air, settings: Settings) {
  require Treatment.chill_reheat.is_listed(plant), reaches(:chill_reheat, plant, outside, settings)
  claim is_matched(:chill_reheat, plant, outside, settings)

  outline = plant.outline
  mixed = mixed_air(plant, outside, settings)
  is_dried = chill(mixed, settings.chill, plant.coil).drained > 0
  if mixed.moisture > outline.top() {
    drying_is_matched(plant, outside, settings)
  } else if mixed.temperature > outline.warmest {
    chilling_alone_will_do(plant, outside, settings)
  } else if is_dried and not is_token(:chill_reheat, settings) and not outline.holds(mixed) {
    drying_is_matched(plant, outside, settings)
  } else {
    reheating_alone_will_do(plant, outside, settings)
  }
}

proof fn chilling_alone_will_do(plant: Plant, outside: Air, settings: Settings) {
  require Treatment.chill_reheat.is_listed(plant), reaches(:chill_reheat, plant, outside, settings)

  spec mixed = mixed_air(plant, outside, settings)

  require mixed.moisture <= plant.outline.top(), mixed.temperature > plant.outline.warmest

  claim is_as_good(cheapest(plant, outside), :mix_chill, plant.cost(plant.run(outside, settings)))

  outline = plant.outline
  alone = Settings {
    return_share: settings.return_share,
    chill: mixed.temperature - outline.warmest,
  }

  idle_stages_do_nothing(plant, outside, settings)
  idle_stages_do_nothing(plant, outside, alone)
  mixture_is_sustained(plant, outside, settings)
  outline_is_below_saturation(outline.warmest, outline.humidity)
  one_stage_is_matched(
    if settings.return_share == 0 { :chill } else { :mix_chill },
    plant,
    outside,
    alone,
  )
  theirs = plant.run(outside, settings).chilled.air
  warmer_air_has_more_heat(theirs.temperature, outline.warmest, theirs.moisture)
  damper_air_has_more_heat(outline.warmest, theirs.moisture, mixed.moisture)
  dearer_with_more(plant, plant.run(outside, alone), plant.run(outside, settings))
}

proof fn reheating_alone_will_do(plant: Plant, outside: Air, settings: Settings) {
  require Treatment.chill_reheat.is_listed(plant), reaches(:chill_reheat, plant, outside, settings)

  spec mixed = mixed_air(plant, outside, settings)
  spec theirs = plant.run(outside, settings)

  require mixed.moisture <= plant.outline.top(), mixed.temperature <= plant.outline.warmest

  claim cheapest(plant, outside) is not none
  claim if theirs.chilled.drained == 0 or plant.outline.holds(mixed) {
    is_as_good(cheapest(plant, outside), :reheat, plant.cost(theirs))
  }

  outline = plant.outline
  idle_stages_do_nothing(plant, outside, settings)
  mixture_is_sustained(plant, outside, settings)
  ending = if outline.holds(mixed) {
    mixed.temperature
  } else if theirs.chilled.drained == 0 {
    max(theirs.intake().temperature, mixed.temperature)
  } else {
    outline.warmest
  }

  alone = Settings { return_share: settings.return_share, reheat: ending - mixed.temperature }
  idle_stages_do_nothing(plant, outside, alone)
  if theirs.intake().temperature <= ending {
    humidity_edge_rises(theirs.intake().temperature, ending, outline.humidity)
  }

  one_stage_is_matched(:reheat, plant, outside, alone)
  if theirs.chilled.drained == 0 or outline.holds(mixed) {
    warmer_air_has_more_heat(theirs.chilled.air.temperature, mixed.temperature, mixed.moisture)
    dearer_with_more(plant, plant.run(outside, alone), theirs)
  }
}

// The search proposes to dry this air, and these settings are among those that it weighs.
spec fn needs_drying(plant: Plant, air: Air, drop: Drop) -> Bool {
  air.moisture > plant.outline.top()
    or (air.temperature <= plant.outline.warmest
      and not plant.outline.holds(air)
      and drop >= 10
      and chill(air, drop, plant.coil).drained > 0)
}

proof fn drying_is_matched(plant: Plant, outside: Air, settings: Settings) {
  require Treatment.chill_reheat.is_listed(plant), reaches(:chill_reheat, plant, outside, settings)
  require needs_drying(plant, mixed_air(plant, outside, settings), settings.chill)
  claim is_as_good(
    cheapest(plant, outside),
    :chill_reheat,
    plant.cost(plant.run(outside, settings)),
  )

  mixed = mixed_air(plant, outside, settings)
  ours = rival(:chill_reheat, plant, outside, settings)
  idle_stages_do_nothing(plant, outside, settings)
  mixture_is_sustained(plant, outside, settings)
  drying_will_do(plant, Drying(plant), mixed, settings.chill, settings.reheat)
  idle_stages_do_nothing(plant, outside, ours)
  rival_is_matched(:chill_reheat, plant, outside, settings)
  only_electricity_is_paid(plant, outside, ours)
  only_electricity_is_paid(plant, outside, settings)
  more_costs_more(
    plant,
    electricity(plant, mixed, ours.chill, ours.reheat),
    electricity(plant, mixed, settings.chill, settings.reheat),
    0,
  )
}

spec fn electricity(plant: Plant, air: Air, drop: Drop, rise: Drop) -> Int {
  chilled = chill(air, drop, plant.coil)
  plant.electricity(chilled) + plant.electricity(reheat(chilled.air, rise))
}

proof fn only_electricity_is_paid(plant: Plant, outside: Air, settings: Settings) {
  require plant.allows(settings), settings.wetting == 0

  spec joules =
    electricity(plant, mixed_air(plant, outside, settings), settings.chill, settings.reheat)
  claim 0 <= joules <= 4_000_000
  claim plant.cost(plant.run(outside, settings)) == plant.price(joules, 0)

  idle_stages_do_nothing(plant, outside, settings)
}

proof fn drying_will_do(plant: Plant, drying: Drying, air: Air, drop: Drop, rise: Drop) {
  require drying.suits(plant), needs_drying(plant, air, drop)
  require plant.outline.holds(reheat(chill(air, drop, plant.coil).air, rise).air)
  claim proposal(:chill_reheat, plant, drying, air) is some(proposed)
    and proposed.wetting == 0
    and plant.outline.holds(reheat(chill(air, proposed.chill, plant.coil).air, proposed.reheat).air)
    and chill(air, proposed.chill, plant.coil).air.moisture <= plant.outline.top()
    and electricity(plant, air, proposed.chill, proposed.reheat)
      <= electricity(plant, air, drop, rise)

  theirs = chill(air, drop, plant.coil).air
  limit = drying.limit(plant, air)
  depth_is_weighed(plant, drying, air, drop, rise)
  depths = drying.contenders[limit - drying.coldest]
  best = depths.min_by(depth => depth.electricity(plant, air)) else Depth(plant.outline, limit)
  best_depth_is_found(plant, depths, air, limit, theirs.temperature)
  warmer_air_holds_more(best.temperature, limit)
  depth_works(plant, air, best.temperature)
  prove proposal(:chill_reheat, plant, drying, air) == drying.proposal(plant, air)
}

// Settings that dry air chill it to a depth that the search knows, and cost no less than it
// reckons.
proof fn depth_is_weighed(plant: Plant, drying: Drying, air: Air, drop: Drop, rise: Drop) {
  require drying.coldest == coldest_drying(plant), needs_drying(plant, air, drop)
  require plant.outline.holds(reheat(chill(air, drop, plant.coil).air, rise).air)

  spec theirs = chill(air, drop, plant.coil).air
  spec limit = drying.limit(plant, air)
  claim not plant.outline.holds(air) and air.moisture >= plant.outline.least_moisture()
  claim coldest_drying(plant) <= theirs.temperature <= limit <= air.temperature
  claim limit <= warmest_drying(plant.outline.top())
  claim saturation(limit) <= min(air.moisture, plant.outline.top())
  claim Depth(plant.outline, theirs.temperature).electricity(plant, air)
    <= electricity(plant, air, drop, rise)

  outline = plant.outline
  curves_rise(outline.humidity)
  prove theirs.moisture == saturation(theirs.temperature) and theirs.moisture <= outline.top()
  prove theirs.moisture < air.moisture and theirs.temperature >= plant.coil
  rewarming_is_least(plant, theirs, rise)
  prove plant.electricity(reheat(theirs, rise)) == reheat(theirs, rise).heat_added
}

proof fn rewarming_is_least(plant: Plant, dried: Air, rise: Drop) {
  require dried.is_saturated()
  require plant.outline.coolest_for(dried.moisture) <= reheat(dried, rise).air.temperature
  claim Depth(plant.outline, dried.temperature).heat_added <= reheat(dried, rise).heat_added

  depth = Depth(plant.outline, dried.temperature)
  warmer_air_has_more_heat(
    reheat(dried, depth.reheat).air.temperature,
    reheat(dried, rise).air.temperature,
    dried.moisture,
  )
}

proof fn best_depth_is_found(
  plant: Plant,
  depths: [Depth],
  air: Air,
  limit: Temperature,
  other: Temperature,
) {
  require has_the_best(plant, depths, limit), coldest_drying(plant) <= other <= limit
  require limit <= air.temperature, saturation(limit) <= air.moisture
  claim depths.min_by(depth => depth.electricity(plant, air)) is some(best)
    and coldest_drying(plant) <= best.temperature <= limit
    and best == Depth(plant.outline, best.temperature)
    and best.electricity(plant, air) <= Depth(plant.outline, other).electricity(plant, air)

  theirs = Depth(plant.outline, other)
  prove has_or_beats(plant, depths, theirs)
  prove every depth in depths {
    if beats(plant, depth, theirs) {
      depth.electricity(plant, air) <= theirs.electricity(plant, air)
    }
  } by {
    warmer_air_holds_more(depth.temperature, limit)
    warmer_air_holds_more(other, limit)
    beaten_for_any_air(plant, depth, theirs, air)
  }
}

proof fn beaten_for_any_air(plant: Plant, one: Depth, other: Depth, air: Air) {
  require beats(plant, one, other)
  require one.temperature <= air.temperature, saturation(one.temperature) <= air.moisture
  require other.temperature <= air.temperature, saturation(other.temperature) <= air.moisture
  claim one.electricity(plant, air) <= other.electricity(plant, air)

  warmer_air_has_more_heat(one.temperature, air.temperature, air.moisture)
  damper_air_has_more_heat(one.temperature, saturation(one.temperature), air.moisture)
  warmer_air_has_more_heat(other.temperature, air.temperature, air.moisture)
  damper_air_has_more_heat(other.temperature, saturation(other.temperature), air.moisture)
  load = (air.enthalpy() - one.enthalpy()) / joule
  other_load = (air.enthalpy() - other.enthalpy()) / joule
  prove 10 * load + one.heat_added * plant.performance
    <= 10 * other_load + other.heat_added * plant.performance
}

// Each depth that the search weighs reaches the outline, for just the electricity that it reckons.
proof fn depth_works(plant: Plant, air: Air, temperature: Temperature) {
  require coldest_drying(plant) <= temperature <= air.temperature
  require saturation(temperature) <= min(air.moisture, plant.outline.top())

  spec depth = Depth(plant.outline, temperature)
  spec ours = chill(air, air.temperature - temperature, plant.coil).air
  claim ours.moisture <= plant.outline.top() and plant.outline.holds(reheat(ours, depth.reheat).air)
  claim electricity(plant, air, air.temperature - temperature, depth.reheat)
    == depth.electricity(plant, air)

  outline = plant.outline
  curves_rise(outline.humidity)
  prove ours.temperature == temperature and ours.moisture == saturation(temperature)
  prove ours.moisture >= outline.least_moisture()
  outline_is_below_saturation(temperature, outline.humidity)
  prove temperature < outline.coolest_for(ours.moisture) <= outline.warmest
  prove reheat(ours, depth.reheat).air.temperature == outline.coolest_for(ours.moisture)
}

proof fn curves_rise(humidity: Percent) {
  claim every cooler: Temperature, warmer: Temperature {
    if cooler <= warmer {
      saturation(cooler) <= saturation(warmer)
        and moisture_at_humidity(cooler, humidity) <= moisture_at_humidity(warmer, humidity)
    }
  } by {
    warmer_air_holds_more(cooler, warmer)
    humidity_edge_rises(cooler, warmer, humidity)
  }
}
