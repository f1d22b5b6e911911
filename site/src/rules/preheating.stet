// How far to heat dry outside air, so that the pad can lift it over the driest edge. The coolest
// room takes the least heat. But a weak pad may need a warmer one, and where water is dear beside
// electricity, rounding can favor any room, so this weighs them all.
import ../proofs/preheated_rooms { warmer_rooms_take_more }
import ./blend { Blend }
import ./journey { Settings }
import ./legs { Drop, evaporate, pad_limit, reheat }
import ./moist_air { Air, Percent, air_heat, coolest_where, latent_heat, vapor_heat }
import ./outline { Outline }
import ./plant { Plant, most_leg_electricity, settling_margin }
import ./saturation { Moisture, Temperature, highest_temperature }
import ./treatment { token_amount }

// A token amount is only proposed for air that's too cold without it, or if no other will do.
pub fn preheat_then_wet(plant: Plant, outside: Air, share: Percent) -> Settings? {
  best = try cheapest_preheating(plant, outside, share, 1)
  if best.pretreat >= token_amount
      or Blend(plant, outside, share).warmest_room(plant.outline) is none {
    return best
  }

  cheapest_preheating(plant, outside, share, token_amount) else best
}

// The cheapest settings that heat the outside air by `least` or more.
pub fn cheapest_preheating(plant: Plant, outside: Air, share: Percent, least: Drop) -> Settings? {
  mixture = preheated_by(plant, outside, share, least)
  if mixture.moisture >= plant.outline.least_moisture() { return none }
  room = try cheapest_room(plant, outside, share, mixture)
  settings_for(outside, heated_for(plant.outline, mixture, room), room)
}

pub fn cheapest_room(plant: Plant, outside: Air, share: Percent, mixture: Blend) -> Temperature? {
  proved require mixture.moisture < plant.outline.least_moisture()
  claim never panics
  claim if result is some(room) { room_cost(plant, outside, share, mixture, room) is not none }
  claim every room in first_room(plant, mixture)..plant.outline.warmest + 1 {
    if room_cost(plant, outside, share, mixture, room) is some(cost) {
      result is some(best)
        and room_cost(plant, outside, share, mixture, best) is some(least)
        and least <= cost
    }
  }

  (outline, first) = (plant.outline, first_room(plant, mixture))
  lacking = outline.least_moisture() - mixture.moisture
  var best: Temperature? = none
  var lowest = 0, joules = 0
  for room in first..=outline.warmest {
    invariant 0 <= joules <= most_leg_electricity
    invariant if best is some(found) { room_cost(plant, outside, share, mixture, found) == lowest }
    invariant every cooler in first..room {
      if room_cost(plant, outside, share, mixture, cooler) is some(cost) {
        best is not none and lowest <= cost
      }
    }

    // A warmer room never takes fewer joules than the last that was tried.
    invariant best is none or rooms_take(joules, room, plant, outside, share, mixture)

    if best is not none {
      if lowest <= plant.price(joules, lacking) { break }
      if lowest <= plant.price(joules, least_water(outline, mixture.moisture, room)) { continue }
    }

    heated = heated_for(outline, mixture, room)
    proof warmer_rooms_take_more(plant, outside, share, mixture, room)
    if not heated.keeps_warm(outline, room) { break }
    joules = preheating_joules(plant, outside, share, heated.outside)
    cost = plant.price(joules, water_for(plant, heated, share, room) else continue)
    if best is none or cost < lowest { (best, lowest) = (room, cost) }
  }

  best
}

// What it costs to keep this room, with no more preheating than that takes.
pub spec fn room_cost(
  plant: Plant,
  outside: Air,
  share: Percent,
  mixture: Blend,
  room: Temperature,
) -> Int? {
  heated = heated_for(plant.outline, mixture, room)
  water = try water_for(plant, heated, share, room)
  plant.price(preheating_joules(plant, outside, share, heated.outside), water)
}

// Each room from `coolest` on takes these joules at least, and the water that the mixture lacks.
pub spec fn rooms_take(
  joules: Int,
  coolest: Int,
  plant: Plant,
  outside: Air,
  share: Percent,
  mixture: Blend,
) -> Bool {
  every room: Temperature {
    if room >= coolest and room_cost(plant, outside, share, mixture, room) is some(cost) {
      plant.price(joules, plant.outline.least_moisture() - mixture.moisture) <= cost
        and plant.price(joules, least_water(plant.outline, mixture.moisture, room)) <= cost
    }
  }
}

// No settings at this share that reach the outline cost less.
pub fn least_preheating_cost(plant: Plant, outside: Air, share: Percent) -> Int {
  claim never panics

  outline = plant.outline
  heated = heated_for(outline, preheated_by(plant, outside, share, 1), outline.coolest)
  joules = preheating_joules(plant, outside, share, heated.outside)
  plant.price(joules, max(outline.least_moisture() - heated.moisture, 0))
}

pub fn preheated_by(plant: Plant, outside: Air, share: Percent, rise: Drop) -> Blend {
  Blend(plant, outside, share).heated_to(min(outside.temperature + rise, highest_temperature))
}

// The mixture, with its outside air heated no further than it takes to keep this room warm.
pub fn heated_for(outline: Outline, mixture: Blend, room: Temperature) -> Blend {
  claim result == mixture.heated_to(result.outside) and result.outside >= mixture.outside
  claim result.outside == highest_temperature or result.keeps_warm(outline, room)
  claim result == mixture or not mixture.heated_to(result.outside - 1).keeps_warm(outline, room)

  mixture.heated_to(
    coolest_where(
      heated => heated >= mixture.outside and mixture.heated_to(heated).keeps_warm(outline, room)
    )
  )
}

pub fn preheating_joules(plant: Plant, outside: Air, share: Percent, heated: Temperature) -> Int {
  plant.make_up_electricity(reheat(outside, max(heated - outside.temperature, 0)), share)
}

pub fn settings_for(outside: Air, heated: Blend, room: Temperature) -> Settings {
  Settings {
    pretreat: heated.outside - outside.temperature,
    wetting: max(heated.excess(room), 0),
    room,
  }
}

// The water that takes the mixture to the room's temperature. It's none if the pad can't go so far,
// or if that leaves the air outside the outline, or too damp to send round again.
pub fn water_for(plant: Plant, mixture: Blend, share: Percent, room: Temperature) -> Moisture? {
  mixed = Air.capped(mixture.temperature(room), mixture.moisture)
  wetted = evaporate(mixed, max(mixture.excess(room), 0), plant.pad)
  if wetted.air.temperature != room or not plant.outline.holds(wetted.air) { return none }
  if share > 0 and wetted.air.moisture > plant.outline.least_moisture() + settling_margin {
    return none
  }

  wetted.evaporated
}

// How far the pad has to cool air of this moisture, to leave it at `room` and over the driest edge.
pub fn least_drop(outline: Outline, moisture: Moisture, room: Temperature) -> Int {
  lacking = max(outline.least_moisture() - moisture, 0)
  (lacking * (latent_heat + vapor_heat * room)).ceil_div(air_heat + vapor_heat * moisture)
}

// The water that evaporates in that drop, which rounding makes a few milligrams more than it lacks.
pub fn least_water(outline: Outline, moisture: Moisture, room: Temperature) -> Int {
  heat = least_drop(outline, moisture, room) * (air_heat + vapor_heat * moisture)
  heat / (latent_heat + vapor_heat * room)
}

// A cooler room is out of the pad's reach, or is one that the mixture is too warm for already.
pub fn first_room(plant: Plant, mixture: Blend) -> Temperature {
  outline = plant.outline
  coolest = outline.coolest_for(outline.least_moisture())
  drop = Drop.of(least_drop(outline, mixture.moisture, coolest)) else return highest_temperature
  within_reach = if pad_reaches(plant, mixture.moisture, drop, coolest) {
    coolest
  } else if not pad_reaches(plant, mixture.moisture, drop, outline.warmest) {
    highest_temperature
  } else {
    coolest_where(room => room >= coolest and pad_reaches(plant, mixture.moisture, drop, room))
  }

  max(within_reach, mixture.warmest_room(outline) else coolest)
}

pub fn pad_reaches(plant: Plant, moisture: Moisture, drop: Drop, room: Temperature) -> Bool {
  pad_limit(Air.capped(min(room + drop, highest_temperature), moisture), plant.pad) <= room
}
