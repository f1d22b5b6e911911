// Proves that nobody loses by switching the make-up unit on.
import ../rules/drying { Depth, Drying }
import ../rules/journey { Settings, Stage }
import ../rules/legs { Leg }
import ../rules/moist_air { Air }
import ../rules/plant { Plant }
import ../rules/proposals { least_wetting, most_wetting, wet_then_chill }
import ../rules/search { Plan, cheapest, cheapest_with_share }
import ../rules/treatment { Treatment }
import ./cheapest_plan { costs_at_most, is_token, nothing_is_cheaper, reaches }
import ./two_stages { chilled_and_reheated, is_weighed, wet_and_chilled }

pub spec fn differ_in_the_unit(off: Plant, on: Plant) -> Bool {
  off == Plant { ..on, switched_off: off.switched_off }
    and not off.has(:pretreat)
    and every stage: Stage { stage == :pretreat or off.has(stage) == on.has(stage) }
}

// Switching it on never makes an hour dearer or unreachable. Token amounts are no exception, since
// any that the search tries without the unit, it also tries with it.
pub proof fn the_unit_never_costs_more(off: Plant, on: Plant, outside: Air) {
  require differ_in_the_unit(off, on)
  claim if cheapest(off, outside) is some(before) {
    costs_at_most(cheapest(on, outside), before.cost)
  }

  if cheapest(off, outside) is some(before) {
    settings = before.journey.settings
    plan_still_works(before.treatment, off, on, outside, settings)
    if not is_token(before.treatment, settings) {
      nothing_is_cheaper(before.treatment, on, outside, settings)
    } else if before.treatment == :evaporate_chill {
      split_is_still_tried(off, on, outside, before)
      wet_and_chilled(on, outside, settings)
    } else {
      depth_is_still_tried(off, on, outside, before)
      chilled_and_reheated(on, outside, settings)
    }
  }
}

// It only takes an hour out of the headline by preheating if that saves more than 5 mg of water.
pub proof fn preheating_earns_its_hours(off: Plant, on: Plant, outside: Air) {
  require differ_in_the_unit(off, on)
  claim if cheapest(off, outside) is some(before)
      and before.treatment.is_free_cooling()
      and cheapest(on, outside) is some(after)
      and after.treatment == :preheat_evaporate {
    before.journey.evaporated() - after.journey.evaporated() > 5
  }
}

// With the unit off, an hour gets one of the first nine treatments, and those never use it.
pub proof fn only_the_last_three_pretreat(plant: Plant, outside: Air) {
  claim if cheapest(plant, outside) is some(plan) {
    if Int(plan.treatment) < 9 {
      plan.journey.pretreated == Leg { air: outside }
    } else {
      plant.has(:pretreat)
    }
  }
}

proof fn plan_still_works(
  treatment: Treatment,
  off: Plant,
  on: Plant,
  outside: Air,
  settings: Settings,
) {
  require differ_in_the_unit(off, on),
    treatment.is_listed(off),
    reaches(treatment, off, outside, settings)
  claim treatment.is_listed(on) and not treatment.may_use(:pretreat)
  claim reaches(treatment, on, outside, settings)
  claim on.cost(on.run(outside, settings)) == off.cost(off.run(outside, settings))

  prove on.allows(settings)
  prove on.run(outside, settings) == off.run(outside, settings)
}

proof fn split_is_still_tried(off: Plant, on: Plant, outside: Air, plan: Plan) {
  spec settings = plan.journey.settings

  require differ_in_the_unit(off, on), 0 < settings.wetting < 10
  require cheapest_with_share(:evaporate_chill, off, Drying(off), outside, settings.return_share)
    == plan

  claim settings.wetting == least_wetting(on.outline, outside)
    or settings.wetting == most_wetting(on, outside)

  prove wet_then_chill(off, outside)?.wetting == settings.wetting
}

proof fn depth_is_still_tried(off: Plant, on: Plant, outside: Air, plan: Plan) {
  spec settings = plan.journey.settings
  spec share = settings.return_share

  require differ_in_the_unit(off, on), settings.chill > 0
  require cheapest_with_share(:chill_reheat, off, Drying(off), outside, share) == plan

  claim is_weighed(on, outside, settings)

  (drying, count) = (Drying(off), Drying(off).worth_trying(off, outside, share))
  prove drying.coldest == Drying(on).coldest and drying.depths.size == Drying(on).depths.size
  prove count == Drying(on).worth_trying(on, outside, share) and 0 < count <= drying.depths.size
  first = drying.too_dry(off, outside, share)
  prove first == Drying(on).too_dry(on, outside, share)
  at = drying.cheapest_of(first, count, off, outside, share)
  best = drying.depths[at]
  prove best == Depth(off.outline, drying.coldest + at)
  prove settings.room == best.room
    and settings.chill == on.mixed(outside, share, best.room).temperature - best.temperature
}
