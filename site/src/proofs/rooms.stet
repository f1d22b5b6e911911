// How the mixture changes with the room that its return air comes from. Each fact holds in spite of
// rounding.
import ../rules/blend { Blend }
import ../rules/legs { blended_moisture, blended_temperature, mix }
import ../rules/moist_air { Air, Percent }
import ../rules/outline { Outline }
import ../rules/plant { Plant, least_rise }
import ../rules/saturation {
  Temperature, highest_temperature, saturation, saturation_is_gradual, steepest_saturation,
  warmer_air_holds_more,
}
import ./air_facts {
  damper_air_has_more_heat, fog_warms_the_air, fractions_keep_order, products_keep_order,
  saturated_heat_rises, warmer_air_has_more_heat,
}

// A warmer room warms the mixture, but by no more than it's warmer itself.
pub proof fn mixture_follows_the_room(mixture: Blend, cooler: Temperature, warmer: Temperature) {
  require cooler <= warmer
  claim 0 <= mixture.temperature(warmer) - mixture.temperature(cooler) <= warmer - cooler

  share_of_a_gap(
    min(cooler + mixture.server_rise, highest_temperature) - mixture.outside,
    min(warmer + mixture.server_rise, highest_temperature) - mixture.outside,
    mixture.return_weight,
    mixture.weight,
  )
}

pub proof fn share_of_a_gap(gap: Int, wider: Int, part: Int, whole: Int) {
  require gap <= wider, 0 <= part <= whole, whole > 0
  claim 0 <= wider * part / whole - gap * part / whole <= wider - gap
}

pub proof fn warmest_room_is_found(outline: Outline, mixture: Blend, room: Temperature) {
  require outline.coolest <= room <= outline.warmest, mixture.keeps_warm(outline, room)
  claim mixture.warmest_room(outline) is some(found) and room <= found

  cooler_rooms_keep_warm(outline, mixture, outline.coolest, room)

  // The halving stops just below a room that doesn't keep warm, so it can't stop short of this one.
  if mixture.warmest_room(outline) is some(found) and found < room {
    cooler_rooms_keep_warm(outline, mixture, found + 1, room)
  }
}

pub proof fn cooler_rooms_keep_warm(
  outline: Outline,
  mixture: Blend,
  cooler: Temperature,
  warmer: Temperature,
) {
  require cooler <= warmer, mixture.keeps_warm(outline, warmer)
  claim mixture.keeps_warm(outline, cooler)

  mixture_follows_the_room(mixture, cooler, warmer)
  (least, moisture) = (outline.least_moisture(), mixture.moisture)
  if moisture >= least {
    damper_air_has_more_heat(cooler, least, moisture)
    warmer_air_has_more_heat(cooler, mixture.temperature(cooler), moisture)
  } else {
    prove moisture * (mixture.temperature(warmer) - mixture.temperature(cooler))
      <= least * (warmer - cooler)
  }
}

// Fog or no fog, a mixture is as warm as the cooler of its parts, and as damp as the drier.
pub proof fn mixture_is_as_damp(outside: Air, returned: Air, share: Percent) {
  spec mixed = mix(outside, returned, share).air
  claim mixed.moisture >= min(outside.moisture, returned.moisture)

  warmer_air_holds_more(min(outside.temperature, returned.temperature), mixed.temperature)
}

// With room for its moisture in both the return air and the mixture, the mixture is the blend.
pub proof fn mixture_is_the_blend(plant: Plant, outside: Air, share: Percent, room: Temperature) {
  spec mixture = Blend(plant, outside, share)

  require plant.return_moisture(outside) <= saturation(plant.return_temperature(room))

  claim mixture.moisture == blended_moisture(outside, plant.returned(outside, room), share)
  claim mixture.temperature(room)
    == blended_temperature(outside, plant.returned(outside, room), share)
  claim if mixture.moisture <= saturation(mixture.temperature(room)) {
    plant.mixed(outside, share, room) == Air.capped(mixture.temperature(room), mixture.moisture)
  }
}

// This holds even where the return air is too cool for all of its moisture, or the mixture fogs.
pub proof fn warmer_room_has_more_heat(
  plant: Plant,
  outside: Air,
  share: Percent,
  cooler: Temperature,
  warmer: Temperature,
) {
  require 0 <= cooler <= warmer

  spec less = plant.mixed(outside, share, cooler)
  spec more = plant.mixed(outside, share, warmer)
  claim less.temperature <= more.temperature and less.enthalpy() <= more.enthalpy()

  (first, second) = (plant.returned(outside, cooler), plant.returned(outside, warmer))
  warmer_air_holds_more(first.temperature, second.temperature)
  saturation_is_gradual(first.temperature, second.temperature)

  blend_is_warmer(outside, first, second, share)
  fog_keeps_the_order(outside, first, second, share)
}

// Damper return air counts for a little more in the mixture, but not enough to outweigh its warmth.
proof fn blend_is_warmer(outside: Air, first: Air, second: Air, share: Percent) {
  require least_rise <= first.temperature <= second.temperature
  require 0
    <= second.moisture - first.moisture
    <= steepest_saturation * (second.temperature - first.temperature)
  claim blended_temperature(outside, first, share) <= blended_temperature(outside, second, share)

  rest = outside.heat_capacity() * (100 - share)
  (weight, more_weight) = (first.heat_capacity() * share, second.heat_capacity() * share)
  (gap, wider) = (first.temperature - outside.temperature, second.temperature - outside.temperature)
  prove weight <= more_weight
  if gap >= 0 {
    products_keep_order(gap, weight * (rest + more_weight), wider, more_weight * (rest + weight))
    fractions_keep_order(gap * weight, rest + weight, wider * more_weight, rest + more_weight)
  } else if wider < 0 {
    // The return air is the cooler, and its shortfall shrinks faster than its weight grows.
    prove -wider * second.heat_capacity() <= -gap * first.heat_capacity()
    products_keep_order(-wider * second.heat_capacity(), share, -gap * first.heat_capacity(), share)
  }
}

proof fn fog_keeps_the_order(outside: Air, first: Air, second: Air, share: Percent) {
  spec cooler = blended_temperature(outside, first, share)
  spec warmer = blended_temperature(outside, second, share)

  require cooler <= warmer, first.moisture <= second.moisture

  spec less = mix(outside, first, share).air
  spec more = mix(outside, second, share).air
  claim less.temperature <= more.temperature and less.moisture <= more.moisture

  (drier, damper) =
    (blended_moisture(outside, first, share), blended_moisture(outside, second, share))
  prove drier <= damper
  if damper > saturation(warmer) {
    warmer_air_holds_more(
      min(outside.temperature, second.temperature),
      max(outside.temperature, second.temperature),
    )
    fog_warms_the_air(warmer, damper, max(outside.temperature, second.temperature))
  }

  prove warmer <= more.temperature
  if drier > saturation(cooler) {
    if damper <= saturation(warmer) {
      fog_warms_the_air(cooler, drier, warmer)
    } else if less.temperature > more.temperature {
      warmer_air_has_more_heat(cooler, warmer, drier)
      damper_air_has_more_heat(warmer, drier, damper)
      saturated_heat_rises(more.temperature, less.temperature - 1)
    }
  }

  warmer_air_holds_more(less.temperature, more.temperature)
}
