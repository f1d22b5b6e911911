// Compares any settings that work with their rival, which is what the search proposes in their
// place.
import ../rules/drying { Drying }
import ../rules/journey { Journey, Settings }
import ../rules/legs { Leg, evaporate }
import ../rules/moist_air { Air }
import ../rules/plant { Plant }
import ../rules/proposals { proposal }
import ../rules/saturation { warmer_air_holds_more }
import ../rules/search { cheapest, cheapest_by, cheapest_with_share, is_no_dearer }
import ../rules/treatment { Treatment }
import ./air_facts { outline_is_below_saturation }
import ./cheapest_plan { costs_at_most, is_as_good, reaches }
import ./least_work { least_chilling, least_evaporation, least_reheating }

pub spec fn pays_for_one_stage(treatment: Treatment) -> Bool {
  treatment != :evaporate_chill and treatment != :chill_reheat
}

pub proof fn one_stage_is_matched(
  treatment: Treatment,
  plant: Plant,
  outside: Air,
  settings: Settings,
) {
  require treatment.is_listed(plant), pays_for_one_stage(treatment)
  require reaches(treatment, plant, outside, settings)
  claim is_as_good(cheapest(plant, outside), treatment, plant.cost(plant.run(outside, settings)))

  rival_is_as_good(treatment, plant, outside, settings)
  rival_is_matched(treatment, plant, outside, settings)
}

pub proof fn rival_is_matched(
  treatment: Treatment,
  plant: Plant,
  outside: Air,
  settings: Settings,
) {
  require treatment.is_listed(plant)
  require proposal(treatment, plant, Drying(plant), mixed_air(plant, outside, settings)) is not none
  require reaches(treatment, plant, outside, rival(treatment, plant, outside, settings))
  claim is_as_good(
    cheapest(plant, outside),
    treatment,
    plant.cost(plant.run(outside, rival(treatment, plant, outside, settings))),
  )

  rival_is_tried(treatment, plant, outside, settings)
  prove is_no_dearer(
    cheapest_by(treatment, plant, Drying(plant), outside),
    cheapest_with_share(treatment, plant, Drying(plant), outside, settings.return_share),
  )
  prove Treatment.all[Int(treatment)] == treatment
}

pub spec fn mixed_air(plant: Plant, outside: Air, settings: Settings) -> Air {
  legs.mix(outside, plant.returned(outside), settings.return_share).air
}

// What the search proposes, at the same share of return air as these settings.
pub spec fn rival(
  treatment: Treatment,
  plant: Plant,
  outside: Air,
  settings: Settings,
) -> Settings {
  proposed = proposal(treatment, plant, Drying(plant), mixed_air(plant, outside, settings))
    else Settings {}
  Settings { ..proposed, return_share: settings.return_share }
}

proof fn rival_is_tried(treatment: Treatment, plant: Plant, outside: Air, settings: Settings) {
  require proposal(treatment, plant, Drying(plant), mixed_air(plant, outside, settings)) is not none
  require reaches(treatment, plant, outside, rival(treatment, plant, outside, settings))
  claim costs_at_most(
    cheapest_with_share(treatment, plant, Drying(plant), outside, settings.return_share),
    plant.cost(plant.run(outside, rival(treatment, plant, outside, settings))),
  )
}

proof fn rival_is_as_good(treatment: Treatment, plant: Plant, outside: Air, settings: Settings) {
  require pays_for_one_stage(treatment), reaches(treatment, plant, outside, settings)

  spec ours = rival(treatment, plant, outside, settings)
  claim proposal(treatment, plant, Drying(plant), mixed_air(plant, outside, settings)) is not none
  claim reaches(treatment, plant, outside, ours)
  claim plant.cost(plant.run(outside, ours)) <= plant.cost(plant.run(outside, settings))

  mixed = mixed_air(plant, outside, settings)
  idle_stages_do_nothing(plant, outside, settings)
  match treatment {
    :evaporate | :mix_evaporate => least_evaporation(treatment, plant, mixed, settings.wetting)
    :chill | :mix_chill => least_chilling(treatment, plant, mixed, settings.chill)
    :reheat => least_reheating(plant, mixed, settings.reheat)
    else => {}
  }

  idle_stages_do_nothing(plant, outside, ours)
  dearer_with_more(plant, plant.run(outside, ours), plant.run(outside, settings))
}

pub proof fn idle_stages_do_nothing(plant: Plant, outside: Air, settings: Settings) {
  require plant.allows(settings)

  spec way = plant.run(outside, settings)
  claim way.outside == outside and way.settings == settings
  claim way.mixed == legs.mix(outside, plant.returned(outside), settings.return_share)
  claim way.wetted == evaporate(mixed_air(plant, outside, settings), settings.wetting, plant.pad)
  claim way.chilled == legs.chill(way.wetted.air, settings.chill, plant.coil)
  claim way.reheated == legs.reheat(way.chilled.air, settings.reheat)
  claim if settings.wetting == 0 {
    way.wetted == Leg { air: mixed_air(plant, outside, settings) }
  }

  claim if settings.chill == 0 { way.chilled == Leg { air: way.wetted.air } }
  claim if settings.reheat == 0 { way.reheated == Leg { air: way.chilled.air } }
}

pub proof fn dearer_with_more(plant: Plant, less: Journey, more: Journey) {
  require less.evaporated() <= more.evaporated()
  require less.chilled.heat_removed <= more.chilled.heat_removed, less.chilled.heat_added == 0
  require less.reheated.heat_added <= more.reheated.heat_added, less.reheated.heat_removed == 0
  claim plant.cost(less) <= plant.cost(more)
}

// Return air is as damp as the mixture, up to the top of the outline.
pub proof fn mixture_is_sustained(plant: Plant, outside: Air, settings: Settings) {
  claim min(mixed_air(plant, outside, settings).moisture, plant.outline.top())
    <= plant.returned(outside).moisture

  outline = plant.outline
  returned = plant.returned(outside)
  outline_is_below_saturation(outline.warmest, outline.humidity)
  warmer_air_holds_more(outline.warmest, returned.temperature)
}
