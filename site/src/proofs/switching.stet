// Proves that a plan which doesn't use the make-up unit is still found when that's switched.
import ../promises/cheapest_plan { nothing_is_cheaper }
import ../promises/terms {
  are_alike_but_for_the_unit, costs_at_most, differ_in_the_unit, is_token, reaches,
}
import ../rules/drying { Depth, Drying }
import ../rules/groundwork { Groundwork }
import ../rules/journey { Settings }
import ../rules/moist_air { Air }
import ../rules/plan { Plan, is_as_good, is_sound }
import ../rules/plant { Plant }
import ../rules/proposals { least_wetting, most_wetting, wet_then_chill }
import ../rules/search { cheapest, cheapest_before }
import ../rules/shares { beats_every_share, cheapest_with_share, is_proposed }
import ../rules/treatment { Treatment }
import ./dried_plans { chilled_and_reheated, is_weighed }
import ./rivals { rival_is_as_good, rival_is_tried }
import ./split_plans { wet_and_chilled }

// A plan that doesn't use the unit is matched whichever way that's switched. Token amounts are no
// exception, since the search tries the same ones.
pub proof fn plan_is_matched(one: Plant, other: Plant, outside: Air, plan: Plan) {
  require are_alike_but_for_the_unit(one, other), not plan.treatment.may_use(:pretreat)
  require is_sound(plan, one, outside),
    plan.treatment.is_listed(one),
    is_proposed(plan, one, Groundwork(one), outside)
  claim costs_at_most(cheapest(other, outside), plan.cost)

  settings = plan.journey.settings
  plan_still_works(plan.treatment, one, other, outside, settings)
  if not is_token(plan.treatment, settings) {
    nothing_is_cheaper(plan.treatment, other, outside, settings)
  } else if plan.treatment == :evaporate_chill {
    split_is_still_tried(one, other, outside, plan)
    wet_and_chilled(other, outside, settings)
  } else {
    depth_is_still_tried(one, other, outside, plan)
    chilled_and_reheated(other, outside, settings)
  }
}

pub proof fn free_cooling_is_still_tried(off: Plant, on: Plant, outside: Air, plan: Plan) {
  require differ_in_the_unit(off, on), plan.treatment.is_free_cooling()
  require is_sound(plan, off, outside), plan.treatment.is_listed(off)
  claim is_as_good(
    cheapest_before(:preheat_evaporate, on, Groundwork(on), outside),
    plan.treatment,
    plan.cost,
  )

  (treatment, settings) = (plan.treatment, plan.journey.settings)
  plan_still_works(treatment, off, on, outside, settings)
  rival_is_as_good(treatment, on, outside, settings)
  rival_is_tried(treatment, on, outside, settings)
  prove beats_every_share(
    cheapest_before(:preheat_evaporate, on, Groundwork(on), outside),
    treatment,
    on,
    Groundwork(on),
    outside,
  )
}

proof fn plan_still_works(
  treatment: Treatment,
  one: Plant,
  other: Plant,
  outside: Air,
  settings: Settings,
) {
  require are_alike_but_for_the_unit(one, other),
    treatment.is_listed(one),
    not treatment.may_use(:pretreat),
    reaches(treatment, one, outside, settings)
  claim treatment.is_listed(other)
  claim reaches(treatment, other, outside, settings)
  claim other.cost(other.run(outside, settings)) == one.cost(one.run(outside, settings))

  prove other.run(outside, settings) == one.run(outside, settings)
}

proof fn split_is_still_tried(one: Plant, other: Plant, outside: Air, plan: Plan) {
  spec settings = plan.journey.settings

  require are_alike_but_for_the_unit(one, other), is_token(:evaporate_chill, settings)
  require cheapest_with_share(
    :evaporate_chill,
    one,
    Groundwork(one),
    outside,
    settings.return_share,
  ) == plan

  claim settings.wetting == least_wetting(other.outline, outside)
    or settings.wetting == most_wetting(other, outside)

  prove wet_then_chill(one, outside)?.wetting == settings.wetting
}

proof fn depth_is_still_tried(one: Plant, other: Plant, outside: Air, plan: Plan) {
  spec settings = plan.journey.settings
  spec share = settings.return_share

  require are_alike_but_for_the_unit(one, other), settings.chill > 0
  require cheapest_with_share(:chill_reheat, one, Groundwork(one), outside, share) == plan

  claim is_weighed(other, outside, settings)

  (drying, end) = (Drying(one), Drying(one).range_end(one, outside, share))
  prove drying.coldest == Drying(other).coldest and drying.depths.size == Drying(other).depths.size
  prove end == Drying(other).range_end(other, outside, share) and 0 < end <= drying.depths.size
  first = drying.range_start(one, outside, share)
  at = drying.cheapest_of(first, end, one, outside, share)
  best = drying.depths[at]
  prove best == Depth(one.outline, drying.coldest + at)
  prove drying.proposal(one, outside, share) is some(proposed)
    and settings == one.limit(Settings { ..proposed, return_share: share })
  prove settings.room == best.room
    and settings.chill == other.mixed(outside, share, best.room).temperature - best.temperature
}
