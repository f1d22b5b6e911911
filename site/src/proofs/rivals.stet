// Compares any settings that work with their rival, which is what the search proposes in their
// place.
import ../promises/terms { costs_at_most, is_token, reaches }
import ../rules/blend { Blend }
import ../rules/groundwork { Groundwork }
import ../rules/journey { Settings }
import ../rules/moist_air { Air, Percent }
import ../rules/one_stage { one_stage }
import ../rules/plan { is_as_good }
import ../rules/plant { Plant }
import ../rules/proposals { proposal }
import ../rules/saturation { Temperature, saturation, warmer_air_holds_more }
import ../rules/search { cheapest }
import ../rules/shares { beats_every_share, cheapest_with_share, is_priced_out }
import ../rules/treatment { Treatment }
import ./air_facts { fog_warms_the_air, humidity_edge_rises, outline_is_below_saturation }
import ./least_work {
  air_of, is_clear, least_chilling, least_evaporation, least_mixing, least_reheating,
  smaller_step_is_less_heat,
}
import ./prices { dearer_with_more }
import ./rooms { mixture_is_as_damp, mixture_is_the_blend }
import ./stages { idle_stages_do_nothing, mixed_air }

// The search reaches this air, and does as well as these settings unless they have a token amount.
pub spec fn is_matched(
  treatment: Treatment,
  plant: Plant,
  outside: Air,
  settings: Settings,
) -> Bool {
  cheapest(plant, outside) is not none
    and (is_token(treatment, settings)
      or is_as_good(cheapest(plant, outside), treatment, plant.cost(plant.run(outside, settings))))
}

pub spec fn pays_for_one_stage(treatment: Treatment) -> Bool {
  treatment != :evaporate_chill and treatment != :chill_reheat and not treatment.may_use(:pretreat)
}

pub proof fn one_stage_is_matched(
  treatment: Treatment,
  plant: Plant,
  outside: Air,
  settings: Settings,
) {
  require treatment.is_listed(plant), pays_for_one_stage(treatment)
  require reaches(treatment, plant, outside, settings)
  claim is_as_good(cheapest(plant, outside), treatment, plant.cost(plant.run(outside, settings)))

  rival_is_as_good(treatment, plant, outside, settings)
  rival_is_matched(treatment, plant, outside, settings)
}

pub proof fn rival_is_matched(
  treatment: Treatment,
  plant: Plant,
  outside: Air,
  settings: Settings,
) {
  require treatment.is_listed(plant), treatment != :preheat_evaporate
  require proposal(treatment, plant, Groundwork(plant), outside, settings.return_share) is not none
  require reaches(treatment, plant, outside, rival(treatment, plant, outside, settings))
  claim is_priced_out(
    cheapest(plant, outside),
    treatment,
    plant,
    Groundwork(plant),
    outside,
    settings.return_share,
  )
    or is_as_good(
      cheapest(plant, outside),
      treatment,
      plant.cost(plant.run(outside, rival(treatment, plant, outside, settings))),
    )

  rival_is_tried(treatment, plant, outside, settings)
  prove beats_every_share(cheapest(plant, outside), treatment, plant, Groundwork(plant), outside)
}

// What the search proposes, at the same share of return air as these settings.
pub spec fn rival(
  treatment: Treatment,
  plant: Plant,
  outside: Air,
  settings: Settings,
) -> Settings {
  proposed = proposal(treatment, plant, Groundwork(plant), outside, settings.return_share)
    else Settings {}
  Settings { ..proposed, return_share: settings.return_share }
}

pub proof fn rival_is_tried(treatment: Treatment, plant: Plant, outside: Air, settings: Settings) {
  require proposal(treatment, plant, Groundwork(plant), outside, settings.return_share) is not none
  require reaches(treatment, plant, outside, rival(treatment, plant, outside, settings))
  claim costs_at_most(
    cheapest_with_share(treatment, plant, Groundwork(plant), outside, settings.return_share),
    plant.cost(plant.run(outside, rival(treatment, plant, outside, settings))),
  )
}

pub proof fn rival_is_as_good(
  treatment: Treatment,
  plant: Plant,
  outside: Air,
  settings: Settings,
) {
  require pays_for_one_stage(treatment), reaches(treatment, plant, outside, settings)

  spec ours = rival(treatment, plant, outside, settings)
  claim proposal(treatment, plant, Groundwork(plant), outside, settings.return_share) is not none
  claim reaches(treatment, plant, outside, ours)
  claim plant.cost(plant.run(outside, ours)) <= plant.cost(plant.run(outside, settings))
  claim plant.total_electricity(plant.run(outside, ours))
    <= plant.total_electricity(plant.run(outside, settings))

  share = settings.return_share
  mixture = Blend(plant, outside, share)
  room = plant.run(outside, settings).intake().temperature
  idle_stages_do_nothing(plant, outside, settings)
  nothing_condenses(treatment, plant, outside, settings)
  prove proposal(treatment, plant, Groundwork(plant), outside, share)
    == one_stage(treatment, plant.outline, mixture)
  match treatment {
    :evaporate | :mix_evaporate =>
      least_evaporation(treatment, plant, mixture, room, settings.wetting)
    :chill | :mix_chill => least_chilling(treatment, plant, mixture, room, settings.chill)
    :reheat => least_reheating(plant.outline, mixture, room)
    else => least_mixing(treatment, plant.outline, mixture, room)
  }

  prove plant.allows(ours) and treatment.permits(ours)
  blend_is_clear(plant, outside, share, plant.room(ours))
  idle_stages_do_nothing(plant, outside, ours)
  prove mixed_air(plant, outside, ours) == air_of(mixture, plant.room(ours))
  prove plant.run(outside, ours).intake().temperature == plant.room(ours)
  prove plant.outline.holds(plant.run(outside, ours).intake())
  if treatment == :reheat {
    smaller_step_is_less_heat(
      mixture.moisture,
      mixture.temperature(plant.room(ours)),
      plant.room(ours),
      mixture.temperature(room),
      room,
    )
  }

  dearer_with_more(plant, plant.run(outside, ours), plant.run(outside, settings))
}

// Air that reaches the outline by one stage was never saturated, as return air or as a mixture.
pub proof fn nothing_condenses(
  treatment: Treatment,
  plant: Plant,
  outside: Air,
  settings: Settings,
) {
  require pays_for_one_stage(treatment), reaches(treatment, plant, outside, settings)

  spec theirs = plant.run(outside, settings)
  spec room = theirs.intake().temperature
  spec mixture = Blend(plant, outside, settings.return_share)
  claim is_clear(mixture, room) and mixed_air(plant, outside, settings) == air_of(mixture, room)
  claim theirs.returned.moisture == plant.return_moisture(outside)
  claim mixture.moisture <= theirs.intake().moisture

  mixed = mixed_air(plant, outside, settings)
  idle_stages_do_nothing(plant, outside, settings)
  prove theirs.returned == plant.returned(outside, room)
  outline_is_below_saturation(room, plant.outline.humidity)
  warmer_air_holds_more(room, theirs.returned.temperature)
  prove mixed.moisture <= theirs.intake().moisture < saturation(room)
  mixture_is_as_damp(outside, theirs.returned, settings.return_share)
  mixture_is_the_blend(plant, outside, settings.return_share, room)
  if not is_clear(mixture, room) {
    fog_is_too_dry(plant, outside, settings.return_share, room)
    prove settings.wetting > 0 and settings.reheat == 0
  }
}

// Fog that's dry enough for a room is below the outline, and too cold for the pad to help.
proof fn fog_is_too_dry(plant: Plant, outside: Air, share: Percent, room: Temperature) {
  spec mixture = Blend(plant, outside, share)
  spec mixed = plant.mixed(outside, share, room)

  require room <= plant.outline.warmest,
    plant.return_moisture(outside) <= saturation(plant.return_temperature(room))
  require not is_clear(mixture, room), mixed.moisture < saturation(room)
  require plant.outline.least_moisture() <= saturation(room)

  claim mixed.moisture < plant.outline.least_moisture() and mixed.temperature <= room

  (returned, unfogged) = (plant.returned(outside, room), mixture.temperature(room))
  (cooler, warmer) =
    (min(outside.temperature, returned.temperature), max(outside.temperature, returned.temperature))
  mixture_is_the_blend(plant, outside, share, room)
  warmer_air_holds_more(cooler, warmer)
  fog_warms_the_air(unfogged, mixture.moisture, warmer)
  warmer_air_holds_more(unfogged, mixed.temperature)
  warmer_air_holds_more(min(room, unfogged), unfogged)
  prove outside.temperature <= unfogged < room
  warmer_air_holds_more(outside.temperature, unfogged)
  prove outside.moisture < mixture.moisture < plant.outline.least_moisture()
  if mixed.temperature > room { warmer_air_holds_more(room, mixed.temperature - 1) }
}

// A blend that the outline could hold, once it's at the room's temperature, is the real mixture.
pub proof fn blend_is_clear(plant: Plant, outside: Air, share: Percent, room: Temperature) {
  spec mixture = Blend(plant, outside, share)
  spec outline = plant.outline

  require outline.coolest <= room <= outline.warmest
  require max(mixture.moisture, outline.least_moisture()) <= outline.most_moisture(room)
  require is_clear(mixture, room) or mixture.moisture >= outline.least_moisture()

  claim is_clear(mixture, room) and plant.mixed(outside, share, room) == air_of(mixture, room)
  claim plant.returned(outside, room).moisture == plant.return_moisture(outside)

  returned = plant.returned(outside, room)
  humidity_edge_rises(room, outline.warmest, outline.humidity)
  outline_is_below_saturation(room, outline.humidity)
  warmer_air_holds_more(room, returned.temperature)
  prove plant.return_moisture(outside) <= max(mixture.moisture, outline.least_moisture())
  mixture_is_the_blend(plant, outside, share, room)
  warmer_air_holds_more(min(outside.temperature, returned.temperature), mixture.temperature(room))
}

// Return air is as damp as the mixture, up to the top of the outline, and no damper above its foot.
pub proof fn mixture_is_sustained(plant: Plant, outside: Air, share: Percent, room: Temperature) {
  require plant.outline.coolest <= room <= plant.outline.warmest
  claim min(plant.mixed(outside, share, room).moisture, plant.outline.most_moisture(room))
    <= plant.returned(outside, room).moisture
  claim plant.returned(outside, room).moisture
    <= max(plant.mixed(outside, share, room).moisture, plant.outline.least_moisture())

  outline = plant.outline
  mixture_is_as_damp(outside, plant.returned(outside, room), share)
  humidity_edge_rises(room, outline.warmest, outline.humidity)
  outline_is_below_saturation(room, outline.humidity)
  warmer_air_holds_more(room, plant.return_temperature(room))
}
