// Proves that the search matches any way of predrying. Predried air is treated as if it were the
// weather, so what's proved of one stage holds for it too.
import ../promises/terms { reaches }
import ../rules/journey { Settings }
import ../rules/legs
import ../rules/moist_air { Air }
import ../rules/plan { is_as_good }
import ../rules/plant { Plant }
import ../rules/predrying { Predrying, finish_for, predried, rest_of }
import ../rules/search { cheapest }
import ../rules/treatment { Treatment }
import ./air_facts { curves_rise }
import ./prices { more_costs_more }
import ./rivals { rival, rival_is_as_good, rival_is_matched }
import ./stages { later_stages, treated_air_is_the_weather }

pub spec fn predries(treatment: Treatment) -> Bool { treatment is :predry_mix | :predry_reheat }

pub proof fn predried_and_mixed(
  treatment: Treatment,
  plant: Plant,
  outside: Air,
  settings: Settings,
) {
  require predries(treatment),
    treatment.is_listed(plant),
    reaches(treatment, plant, outside, settings)
  claim is_as_good(cheapest(plant, outside), treatment, plant.cost(plant.run(outside, settings)))

  (air, share) = (predried(plant.outline), settings.return_share)
  predrying_has_one_end(treatment, plant, outside, settings)
  treated_air_is_the_weather(plant, outside, settings)
  finish_works(treatment, plant, outside, settings)
  rival_is_matched(treatment, plant, outside, settings)
  more_costs_more(
    plant,
    plant.total_electricity(plant.run(outside, rival(treatment, plant, outside, settings))),
    plant.total_electricity(plant.run(outside, settings)),
    0,
  )
}

// Just far enough is the same place for any weather.
proof fn predrying_has_one_end(
  treatment: Treatment,
  plant: Plant,
  outside: Air,
  settings: Settings,
) {
  require predries(treatment), reaches(treatment, plant, outside, settings)

  spec air = predried(plant.outline)
  spec unit = legs.pretreat(outside, air.temperature - outside.temperature, plant.coil)
  claim plant.coil <= air.temperature < outside.temperature
  claim plant.run(outside, settings).pretreated == unit and unit.air == air
  claim reaches(rest_of(treatment), plant, air, later_stages(settings))
  claim plant.run(outside, settings).evaporated() == 0

  treated_air_is_the_weather(plant, outside, settings)
  curves_rise(plant.outline.humidity)
  prove plant.run(outside, settings).pretreated.air == air
}

proof fn finish_is_no_dearer(treatment: Treatment, plant: Plant, settings: Settings) {
  spec air = predried(plant.outline)

  require predries(treatment), plant.coil <= air.temperature
  require reaches(rest_of(treatment), plant, air, settings)

  claim finish_for(treatment, plant, settings.return_share) is some(finish)
    and finish.settings.return_share == settings.return_share
    and reaches(rest_of(treatment), plant, air, finish.settings)
    and finish.electricity == plant.total_electricity(plant.run(air, finish.settings))
    and finish.electricity <= plant.total_electricity(plant.run(air, settings))

  rival_is_as_good(rest_of(treatment), plant, air, settings)
}

// The search's own settings reach the outline, at just the cost that it reckons.
proof fn finish_works(treatment: Treatment, plant: Plant, outside: Air, settings: Settings) {
  require predries(treatment),
    treatment.is_listed(plant),
    reaches(treatment, plant, outside, settings)

  spec share = settings.return_share
  spec ours = rival(treatment, plant, outside, settings)
  claim Predrying(plant).proposal(treatment, outside, share) is not none
  claim reaches(treatment, plant, outside, ours) and plant.run(outside, ours).evaporated() == 0
  claim Predrying(plant).cost(treatment, plant, outside, share)
    == plant.cost(plant.run(outside, ours))
  claim plant.total_electricity(plant.run(outside, ours))
    <= plant.total_electricity(plant.run(outside, settings))

  predrying_has_one_end(treatment, plant, outside, settings)
  treated_air_is_the_weather(plant, outside, settings)
  finish_is_no_dearer(treatment, plant, later_stages(settings))
  prove Predrying(plant).finish(treatment, share) == finish_for(treatment, plant, share)
  prove finish_for(treatment, plant, share)?.settings == later_stages(ours)
  treated_air_is_the_weather(plant, outside, ours)
  prove plant.run(outside, ours).pretreated == plant.run(outside, settings).pretreated
}
