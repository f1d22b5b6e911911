// What it takes to keep a room by preheating and evaporating, at one share of return air. This is
// why the search can skip the rooms that it does.
import ../rules/blend { Blend }
import ../rules/legs { evaporate, pad_limit }
import ../rules/moist_air { Air, Percent, enthalpy, wet_bulb }
import ../rules/outline { Outline }
import ../rules/plant { Plant, most_leg_electricity }
import ../rules/preheating {
  first_room, heated_for, least_drop, least_water, pad_reaches, preheating_joules, room_cost,
  rooms_take, water_for,
}
import ../rules/saturation {
  Moisture, Temperature, highest_temperature, saturation, warmer_air_holds_more,
}
import ./air_facts {
  curves_rise, damper_air_has_more_heat, enthalpy_solved, outline_is_below_saturation,
  saturated_heat_rises, warmer_air_has_more_heat,
}
import ./least_work {
  air_of, is_clear, least_evaporation, pad_reaches_further, wetting_follows_enthalpy,
}
import ./prices { more_water_costs_more }
import ./rooms { cooler_rooms_keep_warm, share_of_a_gap }

pub proof fn preheating_warms_the_mixture(
  mixture: Blend,
  cooler: Temperature,
  warmer: Temperature,
  room: Temperature,
) {
  require cooler <= warmer
  claim mixture.heated_to(cooler).temperature(room) <= mixture.heated_to(warmer).temperature(room)

  returned = min(room + mixture.server_rise, highest_temperature)
  share_of_a_gap(returned - warmer, returned - cooler, mixture.return_weight, mixture.weight)
}

// If some preheating keeps a room warm, the search finds no more than that for it, or a cooler one.
pub proof fn least_heat_is_found(
  outline: Outline,
  mixture: Blend,
  heated: Temperature,
  room: Temperature,
  cooler: Temperature,
) {
  require mixture.outside <= heated,
    cooler <= room,
    mixture.heated_to(heated).keeps_warm(outline, room)

  spec ours = heated_for(outline, mixture, cooler)
  claim ours.outside <= heated and ours.keeps_warm(outline, cooler)

  theirs = mixture.heated_to(heated)
  cooler_rooms_keep_warm(outline, theirs, cooler, room)
  if ours.outside > heated {
    just_under = mixture.heated_to(ours.outside - 1)
    preheating_warms_the_mixture(mixture, heated, just_under.outside, cooler)
    warmer_air_has_more_heat(
      theirs.temperature(cooler),
      just_under.temperature(cooler),
      mixture.moisture,
    )
  }
}

pub proof fn more_heat_takes_more_joules(
  plant: Plant,
  outside: Air,
  share: Percent,
  cooler: Temperature,
  warmer: Temperature,
) {
  require cooler <= warmer
  claim 0
    <= preheating_joules(plant, outside, share, cooler)
    <= preheating_joules(plant, outside, share, warmer)
    <= most_leg_electricity

  (less, more) = (max(cooler, outside.temperature), max(warmer, outside.temperature))
  (ours, theirs) = (
    legs.reheat(outside, less - outside.temperature),
    legs.reheat(outside, more - outside.temperature),
  )
  prove plant.electricity(ours) <= plant.electricity(theirs)
}

// A mixture that the pad can bring into the outline is warm enough, and takes the water it lacks.
pub proof fn wetting_takes_heat(plant: Plant, mixture: Blend, share: Percent, room: Temperature) {
  spec outline = plant.outline

  require mixture.moisture < outline.least_moisture(),
    water_for(plant, mixture, share, room) is not none

  spec water = water_for(plant, mixture, share, room) else 0
  claim is_clear(mixture, room) and mixture.keeps_warm(outline, room)
  claim outline.coolest_for(outline.least_moisture()) <= room <= outline.warmest
  claim mixture.moisture < saturation(room)
  claim 0 <= least_drop(outline, mixture.moisture, room) <= mixture.excess(room)
  claim outline.least_moisture() - mixture.moisture
    <= least_water(outline, mixture.moisture, room)
    <= water

  mixed = air_of(mixture, room)
  wetted = evaporate(mixed, max(mixture.excess(room), 0), plant.pad).air
  curves_rise(outline.humidity)
  outline_is_below_saturation(room, outline.humidity)
  prove is_clear(mixture, room)
  damper_air_has_more_heat(room, outline.least_moisture(), wetted.moisture)
  wetting_follows_enthalpy(mixed, mixture.excess(room), plant.pad)
  enthalpy_solved(mixed.enthalpy(), room, wetted.moisture + 1)
  prove wetted.moisture == mixture.moisture + water
    and mixed.enthalpy() == enthalpy(room + mixture.excess(room), mixture.moisture)
  drop_takes_water(outline, mixture.moisture, room, mixture.excess(room), water)
}

proof fn drop_takes_water(
  outline: Outline,
  moisture: Moisture,
  room: Temperature,
  drop: legs.Drop,
  water: Moisture,
) {
  spec lacking = outline.least_moisture() - moisture

  // The 200,000 is the top of Moisture's range, which has to have room for one more milligram.
  require lacking > 0, room + drop <= highest_temperature, moisture + water < 200_000
  require enthalpy(room, outline.least_moisture())
    <= enthalpy(room + drop, moisture)
    < enthalpy(room, moisture + water + 1)

  claim 0 <= least_drop(outline, moisture, room) <= drop
  claim lacking <= least_water(outline, moisture, room) <= water
}

pub proof fn warmer_rooms_take_more(
  plant: Plant,
  outside: Air,
  share: Percent,
  mixture: Blend,
  cooler: Temperature,
) {
  require mixture.moisture < plant.outline.least_moisture()

  spec heated = heated_for(plant.outline, mixture, cooler)
  spec joules = preheating_joules(plant, outside, share, heated.outside)
  claim 0 <= joules <= most_leg_electricity
    and rooms_take(joules, cooler, plant, outside, share, mixture)
  claim heated.keeps_warm(plant.outline, cooler) or every room: Temperature {
    room < cooler or room_cost(plant, outside, share, mixture, room) is none
  }

  more_heat_takes_more_joules(plant, outside, share, heated.outside, heated.outside)
  prove every room: Temperature {
    if room >= cooler and room_cost(plant, outside, share, mixture, room) is some(cost) {
      heated.keeps_warm(plant.outline, cooler)
        and plant.price(joules, plant.outline.least_moisture() - mixture.moisture) <= cost
        and plant.price(joules, least_water(plant.outline, mixture.moisture, room)) <= cost
    }
  } by {
    theirs = heated_for(plant.outline, mixture, room)
    if room >= cooler and water_for(plant, theirs, share, room) is some(water) {
      wetting_takes_heat(plant, theirs, share, room)
      least_heat_is_found(plant.outline, mixture, theirs.outside, room, cooler)
      more_heat_takes_more_joules(plant, outside, share, heated.outside, theirs.outside)
      more = preheating_joules(plant, outside, share, theirs.outside)
      more_water_costs_more(
        plant,
        joules,
        more,
        plant.outline.least_moisture() - mixture.moisture,
        water,
      )
      more_water_costs_more(
        plant,
        joules,
        more,
        least_water(plant.outline, mixture.moisture, room),
        water,
      )
    }
  }
}

// A pad can take cooler air to any temperature that it can take warmer air to.
proof fn pad_limit_rises(cooler: Air, warmer: Air, pad: Percent) {
  require cooler.moisture == warmer.moisture, cooler.temperature <= warmer.temperature
  claim pad_limit(cooler, pad) <= pad_limit(warmer, pad)

  (low, high) = (wet_bulb(cooler.enthalpy()), wet_bulb(warmer.enthalpy()))
  if high < low { saturated_heat_rises(high, low - 1) }
}

// Heat that a room doesn't need only takes more water.
pub proof fn less_heat_will_do(
  plant: Plant,
  mixture: Blend,
  heated: Temperature,
  share: Percent,
  room: Temperature,
) {
  spec theirs = mixture.heated_to(heated)

  require mixture.outside <= heated, mixture.moisture < plant.outline.least_moisture()
  require mixture.keeps_warm(plant.outline, room), water_for(plant, theirs, share, room) is not none

  claim water_for(plant, mixture, share, room) is some(water)
    and water <= (water_for(plant, theirs, share, room) else 0)

  wetting_takes_heat(plant, theirs, share, room)
  preheating_warms_the_mixture(mixture, mixture.outside, heated, room)
  warmer_air_holds_more(room, mixture.temperature(room))
  (cooler, warmer) = (air_of(mixture, room), air_of(theirs, room))
  pad_limit_rises(cooler, warmer, plant.pad)
  ours = evaporate(cooler, mixture.excess(room), plant.pad).air
  prove ours.temperature == room
  wetting_follows_enthalpy(cooler, mixture.excess(room), plant.pad)
  wetting_follows_enthalpy(warmer, theirs.excess(room), plant.pad)
  warmer_air_has_more_heat(cooler.temperature, warmer.temperature, mixture.moisture)
  enthalpy_solved(cooler.enthalpy(), room, plant.outline.least_moisture())
  enthalpy_solved(warmer.enthalpy(), room, ours.moisture)
}

// With no more preheating, the warmest room that the mixture can keep takes the least water.
pub proof fn warmest_room_will_do(plant: Plant, mixture: Blend, share: Percent, room: Temperature) {
  require mixture.moisture < plant.outline.least_moisture(),
    water_for(plant, mixture, share, room) is not none
  claim mixture.warmest_room(plant.outline) is some(warmest)
    and room <= warmest
    and water_for(plant, mixture, share, warmest) is some(water)
    and water <= (water_for(plant, mixture, share, room) else 0)

  wetting_takes_heat(plant, mixture, share, room)
  least_evaporation(:evaporate, plant, mixture, room, mixture.excess(room))
}

// A room that's kept is within the pad's reach, so only warmest_room puts the first room above it.
pub proof fn room_is_within_reach(
  plant: Plant,
  mixture: Blend,
  heated: Temperature,
  share: Percent,
  room: Temperature,
) {
  require mixture.moisture < plant.outline.least_moisture()
  require water_for(plant, mixture.heated_to(heated), share, room) is not none
  claim first_room(plant, mixture) <= max(room, mixture.warmest_room(plant.outline) else room)

  (outline, theirs, moisture) = (plant.outline, mixture.heated_to(heated), mixture.moisture)
  coolest = outline.coolest_for(outline.least_moisture())
  drop = least_drop(outline, moisture, coolest)
  wetting_takes_heat(plant, theirs, share, room)
  warmer_room_needs_more_drop(outline, moisture, coolest, room)
  warmer_air_holds_more(room, room + drop)
  pad_limit_rises(Air.capped(room + drop, moisture), air_of(theirs, room), plant.pad)
  prove pad_reaches(plant, moisture, drop, room)
  prove every warmer: Temperature {
    warmer < room or pad_reaches(plant, moisture, drop, warmer)
  } by {
    if warmer >= room {
      entering = min(warmer + drop, highest_temperature)
      warmer_air_holds_more(room, entering)
      pad_reaches_further(
        Air.capped(room + drop, moisture),
        Air.capped(entering, moisture),
        plant.pad,
      )
    }
  }
}

proof fn warmer_room_needs_more_drop(
  outline: Outline,
  moisture: Moisture,
  cooler: Temperature,
  warmer: Temperature,
) {
  require cooler <= warmer
  claim 0 <= least_drop(outline, moisture, cooler) <= least_drop(outline, moisture, warmer)
}
