// What's promised of the make-up unit: it keeps to its limits, and nobody loses by switching it on.
import ../proofs/air_facts { curves_rise }
import ../proofs/prices { free_cooling_pays_for_water }
import ../proofs/switching { free_cooling_is_still_tried, plan_is_matched }
import ../rules/groundwork { Groundwork }
import ../rules/journey { Settings }
import ../rules/legs { Leg }
import ../rules/moist_air { Air }
import ../rules/plant { Plant }
import ../rules/search { cheapest, cheapest_before }
import ./terms { costs_at_most, differ_in_the_unit }

// However it's set, the unit does nothing that the plant can't.
pub proof fn the_unit_keeps_to_its_limits(plant: Plant, outside: Air, wanted: Settings) {
  spec way = plant.run(outside, wanted)
  spec treated = way.pretreated.air
  claim if treated.temperature < outside.temperature {
    plant.has(:pretreat) and plant.has(:chill) and treated.temperature >= plant.coil
  }

  claim if treated.temperature > outside.temperature {
    plant.has(:pretreat) and plant.has(:reheat) and treated.moisture == outside.moisture
  }

  claim outside.moisture == treated.moisture + way.pretreated.drained
  claim if way.settings.return_share == 100 { way.pretreated == Leg { air: outside } }
}

// Switching it on never makes an hour dearer or unreachable.
pub proof fn the_unit_never_costs_more(off: Plant, on: Plant, outside: Air) {
  require differ_in_the_unit(off, on)
  claim if cheapest(off, outside) is some(before) {
    costs_at_most(cheapest(on, outside), before.cost)
  }

  if cheapest(off, outside) is some(before) { plan_is_matched(off, on, outside, before) }
}

// It only takes an hour out of the headline by preheating if that saves more than 5 mg of water.
// The 5 is written out to check the search's `rounding_water`.
pub proof fn preheating_earns_its_hours(off: Plant, on: Plant, outside: Air) {
  require differ_in_the_unit(off, on)
  claim if cheapest(off, outside) is some(before)
      and before.treatment.is_free_cooling()
      and cheapest(on, outside) is some(after)
      and after.treatment == :preheat_evaporate {
    before.journey.evaporated() - after.journey.evaporated() > 5
  }

  // What preheating had to beat is in the headline too, and takes as much water.
  if cheapest(off, outside) is some(before)
      and before.treatment.is_free_cooling()
      and cheapest(on, outside) is some(after)
      and after.treatment == :preheat_evaporate {
    free_cooling_is_still_tried(off, on, outside, before)
    unpreheated = cheapest_before(:preheat_evaporate, on, Groundwork(on), outside) else before
    curves_rise(on.outline.humidity)
    prove on.outline.least_moisture() <= on.outline.top()
    prove after.cost < unpreheated.cost and not unpreheated.treatment.may_use(:pretreat)
    plan_is_matched(on, off, outside, unpreheated)
    prove unpreheated.cost == before.cost and unpreheated.treatment.is_free_cooling()
    free_cooling_pays_for_water(off, outside, before)
    free_cooling_pays_for_water(on, outside, unpreheated)
    prove unpreheated.journey.evaporated() == before.journey.evaporated()
  }
}

// With the unit off, an hour gets one of the first nine treatments, and those never use it. The 9
// is written out to check the order of the list.
pub proof fn only_the_last_three_pretreat(plant: Plant, outside: Air) {
  claim if cheapest(plant, outside) is some(plan) {
    if Int(plan.treatment) < 9 {
      plan.journey.pretreated == Leg { air: outside }
    } else {
      plant.has(:pretreat)
    }
  }
}
