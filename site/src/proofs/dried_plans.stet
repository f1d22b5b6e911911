// Proves that the search matches any settings of Chill + reheat. Either one stage would have done
// alone, or they dry the air to one of the depths that the search weighs.
import ../promises/terms { costs_at_most, is_token, reaches }
import ../rules/drying { Depth, Drying, coldest_drying, warmest_drying }
import ../rules/journey { Settings }
import ../rules/legs { Drop, chill, reheat }
import ../rules/moist_air { Air, Percent, enthalpy }
import ../rules/outline { warmest_intake }
import ../rules/plan { is_as_good }
import ../rules/plant { Plant, least_rise, most_leg_electricity, settling_margin }
import ../rules/saturation {
  Moisture, Temperature, saturation, saturation_is_gradual, two_degrees_hold_more,
  warmer_air_holds_more,
}
import ../rules/search { cheapest }
import ../rules/treatment { Treatment }
import ./air_facts {
  curves_rise, damper_air_has_more_heat, outline_is_below_saturation, warmer_air_has_more_heat,
}
import ./depths { none_is_cheaper }
import ./prices { dearer_with_more, more_costs_more }
import ./rivals { is_matched, mixture_is_sustained, one_stage_is_matched, rival, rival_is_matched }
import ./rooms { mixture_is_as_damp, warmer_room_has_more_heat }
import ./stages { idle_stages_do_nothing, mixed_air }

pub proof fn chilled_and_reheated(plant: Plant, outside: Air, settings: Settings) {
  require Treatment.chill_reheat.is_listed(plant), reaches(:chill_reheat, plant, outside, settings)
  claim is_matched(:chill_reheat, plant, outside, settings)
  claim if is_weighed(plant, outside, settings) {
    costs_at_most(cheapest(plant, outside), plant.cost(plant.run(outside, settings)))
  }

  outline = plant.outline
  room = plant.run(outside, settings).intake().temperature
  if mixed_air(plant, outside, settings).moisture <= outline.most_moisture(room) {
    drying_is_needless(plant, outside, settings)
  } else if outside.moisture > outline.top() or not is_token(:chill_reheat, settings) {
    depth_is_tried(plant, Drying(plant), outside, settings)
    drying_is_matched(plant, outside, settings)
  } else if is_weighed(plant, outside, settings) {
    drying_is_matched(plant, outside, settings)
  } else {
    a_warmer_room_will_do(plant, outside, settings)
  }
}

// These settings chill the mixture to one of the depths that the search weighs for this air.
pub spec fn is_weighed(plant: Plant, outside: Air, settings: Settings) -> Bool {
  drying = Drying(plant)
  dried = chill(mixed_air(plant, outside, settings), settings.chill, plant.coil).air
  drying.range_start(plant, outside, settings.return_share)
    <= dried.temperature - drying.coldest
    < drying.range_end(plant, outside, settings.return_share)
    <= drying.depths.size
}

// Takes the mixture straight to the room's temperature.
spec fn straight_to(plant: Plant, outside: Air, share: Percent, room: Temperature) -> Settings {
  excess = plant.mixed(outside, share, room).temperature - room
  Settings { return_share: share, chill: max(excess, 0), reheat: max(-excess, 0), room }
}

proof fn one_stage_will_do(plant: Plant, outside: Air, share: Percent, room: Temperature) {
  spec mixed = plant.mixed(outside, share, room)
  spec outline = plant.outline
  spec alone = straight_to(plant, outside, share, room)

  require Treatment.chill_reheat.is_listed(plant), plant.allows(Settings { return_share: share })
  require outline.coolest <= room <= outline.warmest, min(plant.coil, mixed.temperature) <= room
  require outline.least_moisture() <= mixed.moisture <= outline.most_moisture(room)

  claim plant.allows(alone)
  claim plant.run(outside, alone).intake().temperature == room
  claim plant.run(outside, alone).intake().moisture == mixed.moisture
  claim is_as_good(cheapest(plant, outside), :reheat, plant.cost(plant.run(outside, alone)))

  idle_stages_do_nothing(plant, outside, alone)
  mixture_is_sustained(plant, outside, share, room)
  outline_is_below_saturation(room, outline.humidity)
  treatment: Treatment = if alone.chill == 0 {
    :reheat
  } else if share == 0 {
    :chill
  } else {
    :mix_chill
  }

  one_stage_is_matched(treatment, plant, outside, alone)
}

// The mixture was dry enough for this room already.
proof fn drying_is_needless(plant: Plant, outside: Air, settings: Settings) {
  require Treatment.chill_reheat.is_listed(plant), reaches(:chill_reheat, plant, outside, settings)

  spec theirs = plant.run(outside, settings)
  spec room = theirs.intake().temperature
  spec mixed = mixed_air(plant, outside, settings)

  require mixed.moisture <= plant.outline.most_moisture(room)

  claim is_as_good(cheapest(plant, outside), :reheat, plant.cost(theirs))

  alone = straight_to(plant, outside, settings.return_share, room)
  idle_stages_do_nothing(plant, outside, settings)
  prove mixed == plant.mixed(outside, settings.return_share, room)
  one_stage_will_do(plant, outside, settings.return_share, room)
  idle_stages_do_nothing(plant, outside, alone)
  chilled = theirs.chilled.air
  if mixed.temperature > room {
    warmer_air_has_more_heat(chilled.temperature, room, chilled.moisture)
    damper_air_has_more_heat(room, chilled.moisture, mixed.moisture)
  } else {
    chilled_air_takes_more_warming(mixed, settings.chill, plant.coil, room)
  }

  dearer_with_more(plant, plant.run(outside, alone), theirs)
}

// Drier air is a little easier to warm, but not by enough to make up for being colder.
proof fn chilled_air_takes_more_warming(
  air: Air,
  drop: Drop,
  coil: Temperature,
  room: Temperature,
) {
  require 0 <= coil, air.temperature <= room <= warmest_intake

  spec chilled = chill(air, drop, coil).air
  claim enthalpy(room, air.moisture) - air.enthalpy()
    <= enthalpy(room, chilled.moisture) - chilled.enthalpy()

  saturation_is_gradual(chilled.temperature, air.temperature)
}

// Air that's under the top of the outline can reach its warmest edge with no drying.
proof fn a_warmer_room_will_do(plant: Plant, outside: Air, settings: Settings) {
  require Treatment.chill_reheat.is_listed(plant), reaches(:chill_reheat, plant, outside, settings)
  require needs_drying(plant, outside, settings), outside.moisture <= plant.outline.top()
  claim cheapest(plant, outside) is not none

  outline = plant.outline
  air_is_dried(plant, outside, settings)
  outline_is_below_saturation(outline.warmest, outline.humidity)
  warmer_air_holds_more(outline.warmest, plant.return_temperature(outline.warmest))
  mixture_is_as_damp(outside, plant.returned(outside, outline.warmest), settings.return_share)
  one_stage_will_do(plant, outside, settings.return_share, outline.warmest)
}

// The mixture is too damp for the room that these settings keep.
spec fn needs_drying(plant: Plant, outside: Air, settings: Settings) -> Bool {
  mixed_air(plant, outside, settings).moisture
    > plant.outline.most_moisture(plant.run(outside, settings).intake().temperature)
}

proof fn air_is_dried(plant: Plant, outside: Air, settings: Settings) {
  require reaches(:chill_reheat, plant, outside, settings), needs_drying(plant, outside, settings)

  spec intake = plant.run(outside, settings).intake()
  spec mixed = mixed_air(plant, outside, settings)
  spec dried = chill(mixed, settings.chill, plant.coil).air
  claim mixed == plant.mixed(outside, settings.return_share, intake.temperature)
  claim intake == reheat(dried, settings.reheat).air and settings.wetting == 0
  claim dried.is_saturated() and intake.moisture == dried.moisture
  claim dried.moisture < mixed.moisture <= outside.moisture
  claim settings.chill > 0
    and dried.temperature == max(mixed.temperature - settings.chill, plant.coil)

  idle_stages_do_nothing(plant, outside, settings)
}

proof fn drying_is_matched(plant: Plant, outside: Air, settings: Settings) {
  require Treatment.chill_reheat.is_listed(plant), reaches(:chill_reheat, plant, outside, settings)
  require needs_drying(plant, outside, settings), is_weighed(plant, outside, settings)
  claim is_as_good(
    cheapest(plant, outside),
    :chill_reheat,
    plant.cost(plant.run(outside, settings)),
  )

  (share, drying) = (settings.return_share, Drying(plant))
  mixed = mixed_air(plant, outside, settings)
  theirs = chill(mixed, settings.chill, plant.coil).air.temperature
  depth_is_no_dearer(plant, outside, settings)
  best = drying.depths[
    drying.cheapest_of(
      drying.range_start(plant, outside, share),
      drying.range_end(plant, outside, share),
      plant,
      outside,
      share,
    )
  ]
  best_depth_is_proposed(plant, drying, outside, share, theirs)
  depth_works(plant, outside, share, best.temperature)
  prove rival(:chill_reheat, plant, outside, settings) == drying_to(plant, outside, share, best)
  rival_is_matched(:chill_reheat, plant, outside, settings)
  only_electricity_is_paid(plant, outside, settings)
  none_is_cheaper(drying, 0, drying.depths.size, plant, outside, share)
  more_costs_more(
    plant,
    max(drying.least_for(0, drying.depths.size, plant, outside, share), 0),
    best.electricity_with(plant, outside, share),
    0,
  )
  more_costs_more(
    plant,
    best.electricity_with(plant, outside, share),
    electricity(plant, mixed, settings.chill, settings.reheat),
    0,
  )
}

spec fn drying_to(plant: Plant, outside: Air, share: Percent, depth: Depth) -> Settings {
  Settings {
    return_share: share,
    chill: max(plant.mixed(outside, share, depth.room).temperature - depth.temperature, 0),
    reheat: depth.room - depth.temperature,
    room: depth.room,
  }
}

spec fn electricity(plant: Plant, air: Air, drop: Drop, rise: Drop) -> Int {
  chilled = chill(air, drop, plant.coil)
  plant.electricity(chilled) + plant.electricity(reheat(chilled.air, rise))
}

proof fn only_electricity_is_paid(plant: Plant, outside: Air, settings: Settings) {
  require plant.allows(settings), settings.pretreat == 0, settings.wetting == 0

  spec joules =
    electricity(plant, mixed_air(plant, outside, settings), settings.chill, settings.reheat)
  claim 0 <= joules <= 2 * most_leg_electricity
  claim plant.cost(plant.run(outside, settings)) == plant.price(joules, 0)

  idle_stages_do_nothing(plant, outside, settings)
}

// Settings that dry air chill it to a depth that the search knows.
proof fn depth_is_tried(plant: Plant, drying: Drying, outside: Air, settings: Settings) {
  require drying.suits(plant)
  require reaches(:chill_reheat, plant, outside, settings), needs_drying(plant, outside, settings)
  require outside.moisture > plant.outline.top() or not is_token(:chill_reheat, settings)

  spec theirs = chill(mixed_air(plant, outside, settings), settings.chill, plant.coil).air
  claim settings.pretreat == 0 and settings.wetting == 0
  claim drying.range_start(plant, outside, settings.return_share)
    <= theirs.temperature - drying.coldest
    < drying.range_end(plant, outside, settings.return_share)
    <= drying.depths.size

  outline = plant.outline
  room = plant.run(outside, settings).intake().temperature
  air_is_dried(plant, outside, settings)
  curves_rise(outline.humidity)
  return_air_has_room(plant, outside, room, theirs.moisture)
  prove outline.least_moisture() <= theirs.moisture <= outline.top()
  prove coldest_drying(plant) <= theirs.temperature <= warmest_drying(outline.top())
  if outside.moisture <= outline.top() {
    prove outside.moisture > outline.most_moisture(outline.coolest)
    warmer_room_has_more_heat(
      plant,
      outside,
      settings.return_share,
      room,
      outline.coolest_for(outside.moisture),
    )
    prove theirs.temperature <= min(warmest_drying(outside.moisture), outside.temperature)
  }
}

// Return air is at least two degrees warmer than its room, which makes room for far more than the
// margin. So if it's about as dry as the intake, that isn't for being saturated.
proof fn return_air_has_room(plant: Plant, outside: Air, room: Temperature, intake: Moisture) {
  require 0 <= room <= warmest_intake, intake <= saturation(room)
  claim if plant.returned(outside, room).moisture <= intake + settling_margin {
    plant.return_moisture(outside) <= intake + settling_margin
  }

  two_degrees_hold_more(room)
  warmer_air_holds_more(room + least_rise, plant.return_temperature(room))
}

// They cost no less than the search reckons for that depth, whose room is the coolest that will do.
proof fn depth_is_no_dearer(plant: Plant, outside: Air, settings: Settings) {
  require reaches(:chill_reheat, plant, outside, settings), needs_drying(plant, outside, settings)

  spec mixed = mixed_air(plant, outside, settings)
  spec dried = chill(mixed, settings.chill, plant.coil).air
  spec depth = Depth(plant.outline, dried.temperature)
  claim depth.electricity_with(plant, outside, settings.return_share)
    <= electricity(plant, mixed, settings.chill, settings.reheat)

  room = plant.run(outside, settings).intake().temperature
  air_is_dried(plant, outside, settings)
  rewarming_is_least(plant, dried, settings.reheat)
  warmer_room_has_more_heat(plant, outside, settings.return_share, depth.room, room)
  prove depth.electricity_with(plant, outside, settings.return_share)
    <= depth.electricity(plant, mixed)
  prove plant.electricity(reheat(dried, settings.reheat))
    == reheat(dried, settings.reheat).heat_added
}

proof fn rewarming_is_least(plant: Plant, dried: Air, rise: Drop) {
  require dried.is_saturated(), plant.outline.holds(reheat(dried, rise).air)

  spec depth = Depth(plant.outline, dried.temperature)
  claim 0 <= depth.room <= reheat(dried, rise).air.temperature
  claim depth.heat_added <= reheat(dried, rise).heat_added

  curves_rise(plant.outline.humidity)
  warmer_air_has_more_heat(depth.room, reheat(dried, rise).air.temperature, dried.moisture)
}

proof fn best_depth_is_proposed(
  plant: Plant,
  drying: Drying,
  outside: Air,
  share: Percent,
  other: Temperature,
) {
  spec first = drying.range_start(plant, outside, share)
  spec end = drying.range_end(plant, outside, share)

  require drying.suits(plant), first <= other - drying.coldest < end <= drying.depths.size

  spec best = drying.depths[drying.cheapest_of(first, end, plant, outside, share)]
  claim best == Depth(plant.outline, best.temperature)
  claim coldest_drying(plant) <= best.temperature <= outside.temperature
  claim saturation(best.temperature) <= min(outside.moisture, plant.outline.top())
  claim share == 0
    or plant.return_moisture(outside) <= saturation(best.temperature) + settling_margin
  claim best.electricity_with(plant, outside, share)
    <= Depth(plant.outline, other).electricity_with(plant, outside, share)
  claim drying.proposal(plant, outside, share)
    == Settings { ..drying_to(plant, outside, share, best), return_share: 0 }

  curves_rise(plant.outline.humidity)
  prove drying.depths[other - drying.coldest] == Depth(plant.outline, other)
  prove best.temperature == drying.coldest + drying.cheapest_of(first, end, plant, outside, share)
  prove saturation(best.temperature) <= plant.outline.top()
}

// Each depth that the search weighs reaches the outline, for just the electricity that it reckons.
proof fn depth_works(plant: Plant, outside: Air, share: Percent, temperature: Temperature) {
  require Treatment.chill_reheat.is_listed(plant), plant.allows(Settings { return_share: share })
  require coldest_drying(plant) <= temperature <= outside.temperature
  require saturation(temperature) <= min(outside.moisture, plant.outline.top())
  require share == 0 or plant.return_moisture(outside) <= saturation(temperature) + settling_margin

  spec depth = Depth(plant.outline, temperature)
  spec ours = drying_to(plant, outside, share, depth)
  claim reaches(:chill_reheat, plant, outside, ours)
  claim depth.electricity_with(plant, outside, share) >= 0
  claim plant.cost(plant.run(outside, ours))
    == plant.price(depth.electricity_with(plant, outside, share), 0)

  returned = plant.returned(outside, depth.room)
  mixed = plant.mixed(outside, share, depth.room)
  warmer_air_holds_more(temperature, returned.temperature)
  prove returned.moisture >= saturation(temperature)
  mixture_is_as_damp(outside, returned, share)
  air_is_dried_and_warmed(plant, mixed, temperature)
  idle_stages_do_nothing(plant, outside, ours)
  only_electricity_is_paid(plant, outside, ours)
}

proof fn air_is_dried_and_warmed(plant: Plant, air: Air, temperature: Temperature) {
  require coldest_drying(plant) <= temperature <= air.temperature
  require saturation(temperature) <= min(air.moisture, plant.outline.top())

  spec depth = Depth(plant.outline, temperature)
  spec ours = chill(air, air.temperature - temperature, plant.coil).air
  spec intake = reheat(ours, depth.room - temperature).air
  claim intake.temperature == depth.room and intake.moisture == saturation(temperature)
  claim plant.outline.holds(intake)
  claim electricity(plant, air, air.temperature - temperature, depth.room - temperature)
    == depth.electricity(plant, air)

  outline = plant.outline
  curves_rise(outline.humidity)
  prove ours.temperature == temperature and ours.moisture == saturation(temperature)
  prove ours.moisture >= outline.least_moisture()
  outline_is_below_saturation(temperature, outline.humidity)
  prove temperature < outline.coolest_for(ours.moisture) <= outline.warmest
}
