// Proves that no settings cost less than the plan that the search gives. It compares any settings
// that work with their rival, which is what the search proposes in their place.
import ../rules/drying { Drying }
import ../rules/journey { Journey, Settings }
import ../rules/legs { Leg, evaporate }
import ../rules/moist_air { Air, Percent }
import ../rules/plant { Plant }
import ../rules/proposals { proposal }
import ../rules/search { Plan, cheapest, cheapest_by, cheapest_with_share }
import ../rules/treatment { Treatment }
import ../rules/saturation { warmer_air_holds_more }
import ./air_facts { humidity_edge_rises, outline_is_below_saturation }
import ./least_work { least_chilling, least_evaporation, least_reheating }

// These settings are a way of giving this treatment, and they bring the air into the outline.
pub spec fn reaches(treatment: Treatment, plant: Plant, outside: Air, settings: Settings) -> Bool {
  plant.allows(settings)
    and treatment.permits(settings)
    and plant.outline.holds(plant.run(outside, settings).intake())
    and plant.can_sustain(plant.run(outside, settings))
}

pub spec fn costs_at_most(found: Plan?, most: Int) -> Bool {
  found is some(plan) and plan.cost <= most
}

// Two treatments trade one paid stage against another, where rounding can favor some other split by
// a hair. Those are left to the tests.
pub spec fn pays_for_one_stage(treatment: Treatment) -> Bool {
  treatment != :evaporate_chill and treatment != :chill_reheat
}

// An hour is never charged more than a listed treatment could have done it for.
pub proof fn nothing_is_cheaper(
  treatment: Treatment,
  plant: Plant,
  outside: Air,
  settings: Settings,
) {
  require treatment.is_listed(plant), pays_for_one_stage(treatment)
  require reaches(treatment, plant, outside, settings)
  claim costs_at_most(cheapest(plant, outside), plant.cost(plant.run(outside, settings)))

  rival_is_as_good(treatment, plant, outside, settings)
  rival_is_tried(treatment, plant, outside, settings)
  prove search.is_no_dearer(
    cheapest_by(treatment, plant, Drying(plant), outside),
    cheapest_with_share(treatment, plant, Drying(plant), outside, settings.return_share),
  )
  prove Treatment.all[Int(treatment)] == treatment
}

// An hour only gets a later treatment if that's cheaper than any way of giving an earlier one.
pub proof fn a_tie_goes_to_the_earlier(
  treatment: Treatment,
  plant: Plant,
  outside: Air,
  settings: Settings,
) {
  require treatment.is_listed(plant), pays_for_one_stage(treatment)
  require reaches(treatment, plant, outside, settings)
  claim cheapest(plant, outside) is some(plan)
    and (Int(plan.treatment) <= Int(treatment)
      or plan.cost < plant.cost(plant.run(outside, settings)))

  rival_is_as_good(treatment, plant, outside, settings)
  rival_is_tried(treatment, plant, outside, settings)
  prove search.is_no_dearer(
    cheapest_by(treatment, plant, Drying(plant), outside),
    cheapest_with_share(treatment, plant, Drying(plant), outside, settings.return_share),
  )
  prove Treatment.all[Int(treatment)] == treatment
}

// The headline never misses an hour that outside air can do for nothing, whatever the prices.
pub proof fn free_hours_are_counted(plant: Plant, outside: Air, share: Percent) {
  require plant.allows(Settings { return_share: share })
  require plant.outline.holds(legs.mix(outside, plant.returned(outside), share).air)
  claim cheapest(plant, outside) is some(plan)
    and (plan.treatment == :untreated or (plan.treatment == :mix and share > 0))

  mixing = Settings { return_share: share }
  idle_stages_do_nothing(plant, outside, mixing)
  mixture_is_sustained(plant, outside, mixing)
  humidity_edge_rises(
    mixed_air(plant, outside, mixing).temperature,
    plant.outline.warmest,
    plant.outline.humidity,
  )
  a_tie_goes_to_the_earlier(if share == 0 { :untreated } else { :mix }, plant, outside, mixing)
}

// The headline never counts an hour in which the chiller or the heater runs.
pub proof fn free_cooling_uses_no_electricity(plant: Plant, outside: Air) {
  claim if cheapest(plant, outside) is some(plan) and plan.treatment.is_free_cooling() {
    plan.journey.chilled.heat_removed == 0 and plan.journey.reheated.heat_added == 0
  }

  if cheapest(plant, outside) is some(plan) {
    idle_stages_do_nothing(plant, outside, plan.journey.settings)
  }
}

pub spec fn mixed_air(plant: Plant, outside: Air, settings: Settings) -> Air {
  legs.mix(outside, plant.returned(outside), settings.return_share).air
}

// What the search proposes, at the same share of return air as these settings.
pub spec fn rival(
  treatment: Treatment,
  plant: Plant,
  outside: Air,
  settings: Settings,
) -> Settings {
  proposed = proposal(treatment, plant, Drying(plant), mixed_air(plant, outside, settings))
    else Settings {}
  Settings { ..proposed, return_share: settings.return_share }
}

pub proof fn rival_is_tried(treatment: Treatment, plant: Plant, outside: Air, settings: Settings) {
  require proposal(treatment, plant, Drying(plant), mixed_air(plant, outside, settings)) is not none
  require reaches(treatment, plant, outside, rival(treatment, plant, outside, settings))
  claim costs_at_most(
    cheapest_with_share(treatment, plant, Drying(plant), outside, settings.return_share),
    plant.cost(plant.run(outside, rival(treatment, plant, outside, settings))),
  )
}

proof fn rival_is_as_good(treatment: Treatment, plant: Plant, outside: Air, settings: Settings) {
  require pays_for_one_stage(treatment), reaches(treatment, plant, outside, settings)

  spec ours = rival(treatment, plant, outside, settings)
  claim proposal(treatment, plant, Drying(plant), mixed_air(plant, outside, settings)) is not none
  claim reaches(treatment, plant, outside, ours)
  claim plant.cost(plant.run(outside, ours)) <= plant.cost(plant.run(outside, settings))

  mixed = mixed_air(plant, outside, settings)
  idle_stages_do_nothing(plant, outside, settings)
  match treatment {
    :evaporate | :mix_evaporate => least_evaporation(treatment, plant, mixed, settings.wetting)
    :chill | :mix_chill => least_chilling(treatment, plant, mixed, settings.chill)
    :reheat => least_reheating(plant, mixed, settings.reheat)
    else => {}
  }

  idle_stages_do_nothing(plant, outside, ours)
  dearer_with_more(plant, plant.run(outside, ours), plant.run(outside, settings))
}

pub proof fn idle_stages_do_nothing(plant: Plant, outside: Air, settings: Settings) {
  require plant.allows(settings)

  spec way = plant.run(outside, settings)
  claim way.outside == outside and way.settings == settings
  claim way.wetted == evaporate(mixed_air(plant, outside, settings), settings.wetting, plant.pad)
  claim way.chilled == legs.chill(way.wetted.air, settings.chill, plant.coil)
  claim way.reheated == legs.reheat(way.chilled.air, settings.reheat)
  claim if settings.wetting == 0 {
    way.wetted == Leg { air: mixed_air(plant, outside, settings) }
  }

  claim if settings.chill == 0 { way.chilled == Leg { air: way.wetted.air } }
  claim if settings.reheat == 0 { way.reheated == Leg { air: way.chilled.air } }
}

proof fn dearer_with_more(plant: Plant, less: Journey, more: Journey) {
  require less.evaporated() <= more.evaporated()
  require less.chilled.heat_removed <= more.chilled.heat_removed, less.chilled.heat_added == 0
  require less.reheated.heat_added <= more.reheated.heat_added, less.reheated.heat_removed == 0
  claim plant.cost(less) <= plant.cost(more)
}

// Return air is as damp as the mixture, up to the top of the outline.
pub proof fn mixture_is_sustained(plant: Plant, outside: Air, settings: Settings) {
  claim min(mixed_air(plant, outside, settings).moisture, plant.outline.top())
    <= plant.returned(outside).moisture

  outline = plant.outline
  returned = plant.returned(outside)
  outline_is_below_saturation(outline.warmest, outline.humidity)
  warmer_air_holds_more(outline.warmest, returned.temperature)
}
