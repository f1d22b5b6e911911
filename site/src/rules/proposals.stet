// The least work by which each treatment could keep the intake inside the outline. These are only
// proposals, which the search then runs through the plant.
import ../proofs/air_facts { enthalpy_solved }
import ./blend { Blend }
import ./groundwork { Groundwork }
import ./moist_air { Air, Percent, enthalpy, joule, moisture_at, temperature_at }
import ./journey { Settings }
import ./legs { Drop, as_drop }
import ./one_stage { one_stage }
import ./outline { Outline }
import ./plant { Plant }
import ./preheating { least_preheating_cost, preheat_then_wet }
import ./treatment { Treatment, token_amount }

// It's none where it's plain that the treatment can't help, which saves running the plant.
pub fn proposal(
  treatment: Treatment,
  plant: Plant,
  groundwork: Groundwork,
  outside: Air,
  share: Percent,
) -> Settings? {
  match treatment {
    :evaporate_chill if outside.moisture > plant.outline.top() => none
    :evaporate_chill => wet_then_chill(plant, outside)
    :chill_reheat => groundwork.drying.proposal(plant, outside, share)
    :predry_mix | :predry_reheat => groundwork.predrying.proposal(treatment, outside, share)
    :preheat_evaporate => preheat_then_wet(plant, outside, share)
    else => one_stage(treatment, plant.outline, Blend(plant, outside, share))
  }
}

// The proposal can't cost less than this. It's none where that takes as long to tell as the plan.
pub fn least_cost(
  treatment: Treatment,
  plant: Plant,
  groundwork: Groundwork,
  outside: Air,
  share: Percent,
) -> Int? {
  drying = groundwork.drying
  match treatment {
    :chill_reheat if not drying.depths.is_empty() =>
      plant.price(max(drying.least_for(0, drying.depths.size, plant, outside, share), 0), 0)
    :predry_mix | :predry_reheat => groundwork.predrying.cost(treatment, plant, outside, share)
    :preheat_evaporate => least_preheating_cost(plant, outside, share)
    else => none
  }
}

// The wetting that just lifts air over the driest edge.
pub fn least_wetting(outline: Outline, air: Air) -> Drop {
  as_drop(air.temperature - temperature_at(air.enthalpy(), outline.least_moisture()))
}

// The wetting that takes air to the warmest edge, the top of the outline or the pad's limit,
// whichever comes first.
pub fn most_wetting(plant: Plant, air: Air) -> Drop {
  too_damp_at = temperature_at(air.enthalpy(), plant.outline.top() + 1)
  coolest = max(max(plant.outline.warmest, too_damp_at + 1), legs.pad_limit(air, plant.pad))
  as_drop(air.temperature - coolest)
}

// Each degree that the pad takes off the chiller saves about the same. But when water and
// electricity cost about the same too, rounding can favor any split, so this prices them all.
pub fn wet_then_chill(plant: Plant, air: Air) -> Settings? {
  claim never panics

  spec fewest = least_wetting(plant.outline, air)
  spec utmost = most_wetting(plant, air)
  claim (result is none) == (fewest > utmost)
  claim if result is some(best) {
    fewest <= best.wetting <= utmost
      and (best.wetting == fewest or best.wetting >= min(token_amount, utmost))
      and best == Settings {
        wetting: best.wetting,
        chill: max(air.temperature - best.wetting - plant.outline.warmest, 0),
      }
      and every other in fewest..utmost + 1 {
        fewest < other < min(token_amount, utmost)
          or split_cost(plant, air, best.wetting) <= split_cost(plant, air, other)
      }
  }

  (least, most) = (least_wetting(plant.outline, air), most_wetting(plant, air))
  if least > most { return none }

  var best = least, lowest = split_cost(plant, air, least)
  start = max(least, min(token_amount, most))
  for wetting in start..=most {
    invariant least <= best <= most and lowest == split_cost(plant, air, best)
    invariant lowest <= split_cost(plant, air, least) and (best == least or best >= start)
    invariant every other in start..wetting { lowest <= split_cost(plant, air, other) }

    cost = split_cost(plant, air, wetting)
    if cost < lowest { (best, lowest) = (wetting, cost) }
  }

  Settings { wetting: best, chill: as_drop(air.temperature - best - plant.outline.warmest) }
}

// What it costs to wet air this much and chill it to the warmest edge, without running the plant.
pub fn split_cost(plant: Plant, air: Air, wetting: Drop) -> Int {
  proved require wetting <= most_wetting(plant, air)
  claim never panics

  temperature = air.temperature - wetting
  moisture = moisture_at(air.enthalpy(), temperature)
  proof enthalpy_solved(air.enthalpy(), temperature, plant.outline.top() + 1)
  prove air.moisture <= moisture <= 200_000
  heat = (enthalpy(temperature, moisture) - enthalpy(plant.outline.warmest, moisture)) / joule
  plant.price(plant.chiller_electricity(heat), moisture - air.moisture)
}
