// Proves that the search matches any settings of Preheat + evaporate. It does as well at their room
// with the least heat, or else at the warmest room that needs no more.
import ../promises/terms { is_kept_in_the_headline, is_token, reaches }
import ../rules/blend { Blend }
import ../rules/groundwork { Groundwork }
import ../rules/journey { Settings }
import ../rules/legs { Drop, evaporate }
import ../rules/moist_air { Air, Percent }
import ../rules/plan { Plan, is_as_good }
import ../rules/plant { Plant }
import ../rules/preheating {
  cheapest_preheating, cheapest_room, heated_for, least_preheating_cost, preheat_then_wet,
  preheated_by, preheating_joules, room_cost, settings_for, water_for,
}
import ../rules/saturation { Temperature, highest_temperature }
import ../rules/search { cheapest, cheapest_before, rounding_water }
import ../rules/shares { beats_every_share, improved_by }
import ../rules/treatment { Treatment, token_amount }
import ./least_work { air_of }
import ./preheated_rooms {
  least_heat_is_found, less_heat_will_do, more_heat_takes_more_joules, room_is_within_reach,
  warmest_room_will_do, wetting_takes_heat,
}
import ./prices { free_cooling_pays_for_water, more_water_costs_more }
import ./rivals { blend_is_clear, is_matched, nothing_condenses, rival, rival_is_tried }
import ./stages { idle_stages_do_nothing, later_stages, treated_air_is_the_weather }

pub proof fn preheated_and_wetted(plant: Plant, outside: Air, settings: Settings) {
  require Treatment.preheat_evaporate.is_listed(plant),
    reaches(:preheat_evaporate, plant, outside, settings)

  spec cost = plant.cost(plant.run(outside, settings))
  claim is_matched(:preheat_evaporate, plant, outside, settings)
    or is_kept_in_the_headline(cheapest(plant, outside), plant, cost)

  unpreheated = cheapest_before(:preheat_evaporate, plant, Groundwork(plant), outside)
  cheapest_of_all = improved_by(unpreheated, :preheat_evaporate, plant, Groundwork(plant), outside)
  preheating_is_weighed(plant, outside, settings, cheapest_of_all)
  if cheapest(plant, outside) != cheapest_of_all
      and unpreheated is some(kept)
      and cheapest_of_all is some(heated) {
    free_cooling_pays_for_water(plant, outside, kept)
    prove kept.journey.evaporated() * plant.water_price
      <= (heated.journey.evaporated() + rounding_water) * plant.water_price
    prove heated.cost >= heated.journey.evaporated() * plant.water_price
  }
}

// What beats the search's own ways of preheating beats any.
proof fn preheating_is_weighed(plant: Plant, outside: Air, settings: Settings, found: Plan?) {
  require Treatment.preheat_evaporate.is_listed(plant),
    reaches(:preheat_evaporate, plant, outside, settings)
  require beats_every_share(found, :preheat_evaporate, plant, Groundwork(plant), outside)
  claim found is not none
  claim is_token(:preheat_evaporate, settings)
    or is_as_good(found, :preheat_evaporate, plant.cost(plant.run(outside, settings)))

  share = settings.return_share
  least_cost_is_a_floor(plant, outside, settings)
  preheating_is_matched(plant, outside, settings, 1)
  if settings.pretreat >= token_amount {
    preheating_is_matched(plant, outside, settings, token_amount)
  } else if cheapest_preheating(plant, outside, share, token_amount) is not none {
    proposal_works(plant, outside, share, token_amount)
  }

  prove preheat_then_wet(plant, outside, share) is some(proposed)
    and rival(:preheat_evaporate, plant, outside, settings)
      == Settings { ..proposed, return_share: share }
  rival_is_tried(:preheat_evaporate, plant, outside, settings)
}

// The settings that heat by `least` or more are matched by the search that starts from there.
proof fn preheating_is_matched(plant: Plant, outside: Air, settings: Settings, least: Drop) {
  require Treatment.preheat_evaporate.is_listed(plant),
    reaches(:preheat_evaporate, plant, outside, settings)
  require 0 < least <= settings.pretreat

  spec share = settings.return_share
  spec ours = proposed(plant, outside, share, least)
  claim cheapest_preheating(plant, outside, share, least) is not none
  claim reaches(:preheat_evaporate, plant, outside, ours)
  claim plant.cost(plant.run(outside, ours)) <= plant.cost(plant.run(outside, settings))

  way = plant.run(outside, settings)
  settings_are_a_blend(plant, outside, settings)
  some_room_is_no_dearer(
    plant,
    outside,
    share,
    preheated_by(plant, outside, share, least),
    way.pretreated.air.temperature,
    way.intake().temperature,
  )
  proposal_works(plant, outside, share, least)
}

spec fn proposed(plant: Plant, outside: Air, share: Percent, least: Drop) -> Settings {
  found = cheapest_preheating(plant, outside, share, least) else Settings {}
  Settings { ..found, return_share: share }
}

proof fn settings_are_a_blend(plant: Plant, outside: Air, settings: Settings) {
  require reaches(:preheat_evaporate, plant, outside, settings)

  spec way = plant.run(outside, settings)
  spec share = settings.return_share
  spec heated = way.pretreated.air.temperature
  spec mixture = Blend(plant, outside, share).heated_to(heated)
  claim outside.moisture < plant.outline.least_moisture() and share < 100 and settings.pretreat > 0
  claim outside.temperature < heated
    and heated == min(outside.temperature + settings.pretreat, highest_temperature)
  claim mixture.moisture < plant.outline.least_moisture()
  claim water_for(plant, mixture, share, way.intake().temperature) == way.evaporated()
  claim plant.cost(way)
    == plant.price(preheating_joules(plant, outside, share, heated), way.evaporated())

  (treated, rest) = (way.pretreated.air, later_stages(settings))
  treated_air_is_the_weather(plant, outside, settings)
  prove way.pretreated == legs.reheat(outside, heated - outside.temperature)
  prove Blend(plant, treated, share) == mixture
  idle_stages_do_nothing(plant, treated, rest)
  nothing_condenses(:mix_evaporate, plant, treated, rest)
  room = way.intake().temperature
  prove evaporate(air_of(mixture, room), mixture.excess(room), plant.pad)
    == plant.run(treated, rest).wetted
}

proof fn least_cost_is_a_floor(plant: Plant, outside: Air, settings: Settings) {
  require reaches(:preheat_evaporate, plant, outside, settings)
  claim least_preheating_cost(plant, outside, settings.return_share)
    <= plant.cost(plant.run(outside, settings))

  (outline, share, way) = (plant.outline, settings.return_share, plant.run(outside, settings))
  (heated, room) = (way.pretreated.air.temperature, way.intake().temperature)
  mixture = preheated_by(plant, outside, share, 1)
  settings_are_a_blend(plant, outside, settings)
  wetting_takes_heat(plant, mixture.heated_to(heated), share, room)
  least_heat_is_found(outline, mixture, heated, room, outline.coolest)
  least = heated_for(outline, mixture, outline.coolest).outside
  more_heat_takes_more_joules(plant, outside, share, least, heated)
  more_water_costs_more(
    plant,
    preheating_joules(plant, outside, share, least),
    preheating_joules(plant, outside, share, heated),
    outline.least_moisture() - mixture.moisture,
    way.evaporated(),
  )
}

proof fn some_room_is_no_dearer(
  plant: Plant,
  outside: Air,
  share: Percent,
  mixture: Blend,
  heated: Temperature,
  room: Temperature,
) {
  spec theirs = water_for(plant, mixture.heated_to(heated), share, room)

  require mixture.outside <= heated,
    mixture.moisture < plant.outline.least_moisture(),
    theirs is not none

  claim cheapest_room(plant, outside, share, mixture) is some(best)
    and room_cost(plant, outside, share, mixture, best) is some(cost)
    and cost <= plant.price(preheating_joules(plant, outside, share, heated), theirs else 0)

  outline = plant.outline
  wetting_takes_heat(plant, mixture.heated_to(heated), share, room)
  room_is_within_reach(plant, mixture, heated, share, room)
  tried = max(room, mixture.warmest_room(outline) else room)
  ours = heated_for(outline, mixture, tried)
  if tried == room {
    less_heat_will_do(plant, ours, heated, share, room)
  } else {
    least_heat_is_found(outline, mixture, mixture.outside, tried, tried)
    less_heat_will_do(plant, mixture, heated, share, room)
    warmest_room_will_do(plant, mixture, share, room)
  }

  more_heat_takes_more_joules(plant, outside, share, ours.outside, heated)
  more_water_costs_more(
    plant,
    preheating_joules(plant, outside, share, ours.outside),
    preheating_joules(plant, outside, share, heated),
    water_for(plant, ours, share, tried) else 0,
    theirs else 0,
  )
  prove room_cost(plant, outside, share, mixture, tried) is not none
}

// What the search proposes reaches the outline, at just the cost that it reckons.
proof fn proposal_works(plant: Plant, outside: Air, share: Percent, least: Drop) {
  require Treatment.preheat_evaporate.is_listed(plant),
    plant.allows(Settings { return_share: share })
  require least > 0,
    share < 100,
    outside.temperature < highest_temperature,
    outside.moisture < plant.outline.least_moisture()
  require cheapest_preheating(plant, outside, share, least) is not none

  spec mixture = preheated_by(plant, outside, share, least)
  spec ours = proposed(plant, outside, share, least)
  claim reaches(:preheat_evaporate, plant, outside, ours)
  claim cheapest_room(plant, outside, share, mixture) is some(room)
    and room_cost(plant, outside, share, mixture, room) == plant.cost(plant.run(outside, ours))

  best = cheapest_room(plant, outside, share, mixture) else 0
  blend_is_run(plant, outside, share, heated_for(plant.outline, mixture, best).outside, best)
}

proof fn blend_is_run(
  plant: Plant,
  outside: Air,
  share: Percent,
  heated: Temperature,
  room: Temperature,
) {
  spec mixture = Blend(plant, outside, share).heated_to(heated)
  spec water = water_for(plant, mixture, share, room)

  require Treatment.preheat_evaporate.is_listed(plant),
    plant.allows(Settings { return_share: share })
  require share < 100,
    outside.temperature < heated,
    outside.moisture < plant.outline.least_moisture()
  require mixture.moisture < plant.outline.least_moisture(), water is not none

  spec ours = Settings { ..settings_for(outside, mixture, room), return_share: share }
  claim reaches(:preheat_evaporate, plant, outside, ours)
  claim plant.cost(plant.run(outside, ours))
    == plant.price(preheating_joules(plant, outside, share, heated), water else 0)

  unit = legs.reheat(outside, heated - outside.temperature)
  wetting_takes_heat(plant, mixture, share, room)
  prove plant.allows(ours)
  treated_air_is_the_weather(plant, outside, ours)
  prove plant.run(outside, ours).pretreated == unit
  prove Blend(plant, unit.air, share) == mixture
  blend_is_clear(plant, unit.air, share, room)
  idle_stages_do_nothing(plant, unit.air, later_stages(ours))
  prove plant.run(unit.air, later_stages(ours)).wetted
    == evaporate(air_of(mixture, room), mixture.excess(room), plant.pad)
}
