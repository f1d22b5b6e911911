// Proves that the search can rule out a run of depths by looking at its ends.
import ../rules/drying { Depth, Drying, Effort, least_electricity }
import ../rules/moist_air { Air, Percent }
import ../rules/outline { Outline }
import ../rules/plant { Plant }
import ../rules/saturation { Temperature }
import ./air_facts { curves_rise }
import ./rooms { warmer_room_has_more_heat }

pub proof fn none_is_cheaper(
  drying: Drying,
  start: Int,
  end: Int,
  plant: Plant,
  outside: Air,
  share: Percent,
) {
  require 0 <= start < end <= drying.depths.size

  spec least = drying.least_for(start, end, plant, outside, share)
  claim if drying.suits(plant) { drying.none_beats(least, start, end, plant, outside, share) }

  if drying.suits(plant) {
    first = drying.depths[start]
    prove every at in start..end {
      least <= drying.depths[at].electricity_with(plant, outside, share)
    } by {
      depth = drying.depths[at]
      prove first == Depth(plant.outline, drying.coldest + start)
      prove depth == Depth(plant.outline, drying.coldest + at)
      damper_air_needs_a_warmer_room(plant.outline, first.temperature, depth.temperature)
      warmer_room_has_more_heat(plant, outside, share, first.room, depth.room)
      more_heat_takes_more(
        plant,
        depth,
        drying.least_efforts[end - 1],
        plant.mixed(outside, share, first.room),
        plant.mixed(outside, share, depth.room),
      )
    }
  }
}

proof fn damper_air_needs_a_warmer_room(
  outline: Outline,
  colder: Temperature,
  warmer: Temperature,
) {
  require colder <= warmer
  claim 0 <= Depth(outline, colder).room <= Depth(outline, warmer).room

  curves_rise(outline.humidity)
}

proof fn more_heat_takes_more(plant: Plant, depth: Depth, effort: Effort, less: Air, more: Air) {
  require effort <= depth.effort(plant), less.enthalpy() <= more.enthalpy()
  claim least_electricity(plant, less, effort) <= depth.electricity(plant, more)
}
