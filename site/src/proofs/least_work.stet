// If one stage can keep a room inside the outline, then the room and the amount that are proposed
// do too, and take no more water or energy.
import ../rules/blend { Blend }
import ../rules/legs { Drop, evaporate, pad_limit }
import ../rules/moist_air { Air, Percent, enthalpy, moisture_at, moisture_at_humidity, wet_bulb }
import ../rules/one_stage { one_stage }
import ../rules/outline { Outline }
import ../rules/plant { Plant }
import ../rules/saturation { Temperature, saturation, warmer_air_holds_more }
import ../rules/treatment { Treatment }
import ./air_facts {
  damper_air_has_more_heat, enthalpy_solved, humidity_edge_rises, outline_is_below_saturation,
  products_keep_order, saturated_heat_rises,
}
import ./rooms { mixture_follows_the_room, warmest_room_is_found }
import ../rules/journey { Settings }

// The mixture, when it's clear of fog.
pub spec fn air_of(mixture: Blend, room: Temperature) -> Air {
  Air.capped(mixture.temperature(room), mixture.moisture)
}

pub spec fn is_clear(mixture: Blend, room: Temperature) -> Bool {
  mixture.moisture <= saturation(mixture.temperature(room))
}

pub proof fn least_mixing(
  treatment: Treatment,
  outline: Outline,
  mixture: Blend,
  room: Temperature,
) {
  require treatment == :untreated or treatment == :mix
  require is_clear(mixture, room), mixture.excess(room) == 0, outline.holds(air_of(mixture, room))
  claim one_stage(treatment, outline, mixture) is some(proposed)
    and proposed.room is some(ours)
    and proposed == Settings { room: ours }
    and room <= ours
    and is_clear(mixture, ours)
    and mixture.excess(ours) == 0
    and outline.holds(air_of(mixture, ours))

  humidity_edge_rises(room, outline.warmest, outline.humidity)
  damper_air_has_more_heat(room, outline.least_moisture(), mixture.moisture)
  warmest_room_is_found(outline, mixture, room)
  ours = mixture.warmest_room(outline) else room
  mixture_follows_the_room(mixture, room, ours)
  warmer_air_holds_more(room, ours)
  humidity_edge_rises(room, ours, outline.humidity)
}

pub proof fn least_evaporation(
  treatment: Treatment,
  plant: Plant,
  mixture: Blend,
  room: Temperature,
  drop: Drop,
) {
  spec theirs = evaporate(air_of(mixture, room), drop, plant.pad)

  require treatment == :evaporate or treatment == :mix_evaporate
  require is_clear(mixture, room), plant.outline.holds(theirs.air), theirs.air.temperature == room

  claim one_stage(treatment, plant.outline, mixture) is some(proposed)
    and proposed.room is some(ours)
    and proposed == Settings { wetting: proposed.wetting, room: ours }
    and proposed.wetting <= drop
    and room <= ours
    and is_clear(mixture, ours)
    and evaporate(air_of(mixture, ours), proposed.wetting, plant.pad).air.temperature == ours
    and plant.outline.holds(evaporate(air_of(mixture, ours), proposed.wetting, plant.pad).air)
    and evaporate(air_of(mixture, ours), proposed.wetting, plant.pad).evaporated
      <= theirs.evaporated

  outline = plant.outline
  humidity_edge_rises(room, outline.warmest, outline.humidity)
  damper_air_has_more_heat(room, outline.least_moisture(), theirs.air.moisture)
  warmest_room_is_found(outline, mixture, room)
  ours = mixture.warmest_room(outline) else room
  mixture_follows_the_room(mixture, room, ours)
  warmer_air_holds_more(mixture.temperature(room), mixture.temperature(ours))
  warmer_air_wets_less(
    air_of(mixture, room),
    air_of(mixture, ours),
    drop,
    mixture.excess(ours),
    plant.pad,
  )
  enthalpy_solved(air_of(mixture, ours).enthalpy(), ours, outline.least_moisture())
  humidity_edge_rises(room, ours, outline.humidity)
}

// Air that's warmer, and is cooled by no more, takes up no more water, and the pad can manage it.
proof fn warmer_air_wets_less(cooler: Air, warmer: Air, drop: Drop, less: Drop, pad: Percent) {
  spec theirs = evaporate(cooler, drop, pad).air
  spec ours = evaporate(warmer, less, pad).air

  require cooler.moisture == warmer.moisture, cooler.temperature <= warmer.temperature
  require less <= cooler.temperature - theirs.temperature

  claim ours.temperature == warmer.temperature - less and ours.moisture <= theirs.moisture
  claim ours.moisture == moisture_at(warmer.enthalpy(), ours.temperature)

  pad_reaches_further(cooler, warmer, pad)
  wetting_follows_enthalpy(cooler, drop, pad)
  enthalpy_solved(cooler.enthalpy(), theirs.temperature, ours.moisture)
  fall = cooler.temperature - theirs.temperature
  products_keep_order(less, cooler.moisture, fall, cooler.moisture)
  if theirs.temperature <= ours.temperature {
    products_keep_order(
      0,
      0,
      ours.temperature - theirs.temperature,
      ours.moisture - cooler.moisture,
    )
  }
}

pub proof fn wetting_follows_enthalpy(air: Air, wetting: Drop, pad: Percent) {
  spec wetted = evaporate(air, wetting, pad).air
  claim wetted.moisture == moisture_at(air.enthalpy(), wetted.temperature)
}

// Warming air raises its wet bulb by no more than its temperature.
pub proof fn pad_reaches_further(cooler: Air, warmer: Air, pad: Percent) {
  require cooler.moisture == warmer.moisture, cooler.temperature <= warmer.temperature
  claim cooler.temperature - pad_limit(cooler, pad) <= warmer.temperature - pad_limit(warmer, pad)

  bulb = wet_bulb(cooler.enthalpy())
  if bulb < cooler.temperature {
    raised = bulb + warmer.temperature - cooler.temperature

    prove enthalpy(raised, saturation(bulb)) >= warmer.enthalpy()
    warmer_air_holds_more(bulb, raised)
    damper_air_has_more_heat(raised, saturation(bulb), saturation(raised))
    if wet_bulb(warmer.enthalpy()) > raised {
      saturated_heat_rises(raised, wet_bulb(warmer.enthalpy()) - 1)
    }
  }
}

pub proof fn least_chilling(
  treatment: Treatment,
  plant: Plant,
  mixture: Blend,
  room: Temperature,
  drop: Drop,
) {
  spec theirs = legs.chill(air_of(mixture, room), drop, plant.coil)

  require treatment == :chill or treatment == :mix_chill
  require is_clear(mixture, room), plant.outline.holds(theirs.air), theirs.air.temperature == room

  claim one_stage(treatment, plant.outline, mixture) is some(proposed)
    and proposed.room is some(ours)
    and proposed == Settings { chill: proposed.chill, room: ours }
    and proposed.chill <= drop
    and room <= ours
    and is_clear(mixture, ours)
    and legs.chill(air_of(mixture, ours), proposed.chill, plant.coil).air.temperature == ours
    and plant.outline.holds(legs.chill(air_of(mixture, ours), proposed.chill, plant.coil).air)
    and legs.chill(air_of(mixture, ours), proposed.chill, plant.coil).heat_removed
      <= theirs.heat_removed

  outline = plant.outline
  outline_is_below_saturation(room, outline.humidity)
  prove theirs.air.moisture == mixture.moisture
  humidity_edge_rises(room, outline.warmest, outline.humidity)
  damper_air_has_more_heat(room, outline.least_moisture(), mixture.moisture)
  warmest_room_is_found(outline, mixture, room)
  ours = mixture.warmest_room(outline) else room
  mixture_follows_the_room(mixture, room, ours)
  warmer_air_holds_more(mixture.temperature(room), mixture.temperature(ours))
  warmer_air_holds_more(room, ours)
  humidity_edge_rises(room, ours, outline.humidity)
  prove legs.chill(air_of(mixture, ours), mixture.excess(ours), plant.coil).air
    == Air.capped(ours, mixture.moisture)
  smaller_step_is_less_heat(
    mixture.moisture,
    ours,
    mixture.temperature(ours),
    room,
    mixture.temperature(room),
  )
}

pub proof fn smaller_step_is_less_heat(
  moisture: saturation.Moisture,
  low: Temperature,
  high: Temperature,
  other_low: Temperature,
  other_high: Temperature,
) {
  require high - low <= other_high - other_low
  claim enthalpy(high, moisture) - enthalpy(low, moisture)
    <= enthalpy(other_high, moisture) - enthalpy(other_low, moisture)
}

pub proof fn least_reheating(outline: Outline, mixture: Blend, room: Temperature) {
  require outline.coolest <= room <= outline.warmest, mixture.excess(room) <= 0
  require outline.least_moisture() <= mixture.moisture <= outline.most_moisture(room)
  claim one_stage(:reheat, outline, mixture) is some(proposed)
    and proposed.room is some(ours)
    and proposed == Settings { reheat: proposed.reheat, room: ours }
    and proposed.reheat == -mixture.excess(ours)
    and proposed.reheat <= -mixture.excess(room)
    and outline.coolest <= ours <= outline.warmest
    and mixture.moisture <= outline.most_moisture(ours)

  humidity_edge_rises(room, outline.warmest, outline.humidity)
  coolest = outline.coolest_for(mixture.moisture)
  prove every cooler: Temperature, warmer: Temperature {
    if cooler <= warmer {
      moisture_at_humidity(cooler, outline.humidity)
        <= moisture_at_humidity(warmer, outline.humidity)
    }
  } by {
    humidity_edge_rises(cooler, warmer, outline.humidity)
  }

  prove coolest <= room
  prove every other: Temperature {
    mixture.keeps_warm(outline, other) == (mixture.excess(other) >= 0)
  }

  ours = max(mixture.warmest_room(outline) else outline.coolest, coolest)
  mixture_follows_the_room(mixture, min(ours, room), max(ours, room))
  if mixture.keeps_warm(outline, coolest) {
    warmest_room_is_found(outline, mixture, coolest)
    if ours < outline.warmest { mixture_follows_the_room(mixture, ours, ours + 1) }
    prove mixture.excess(ours) == 0
  } else if mixture.warmest_room(outline) is some(unheated) and unheated > coolest {
    mixture_follows_the_room(mixture, coolest, unheated)
  }

  prove mixture.moisture <= moisture_at_humidity(ours, outline.humidity)
}
