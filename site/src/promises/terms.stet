// The terms in which this folder's promises are made. Here and in the promises, a limit that
// README.md gives is written out as a number on purpose. If it were the code's own constant, a slip
// in that would change the promise along with the code.
import ../rules/journey { Settings, Stage }
import ../rules/moist_air { Air }
import ../rules/plan { Plan }
import ../rules/plant { Plant }
import ../rules/treatment { Treatment }

// These settings are a way of giving this treatment, and they keep the intake inside the outline.
pub spec fn reaches(treatment: Treatment, plant: Plant, outside: Air, settings: Settings) -> Bool {
  plant.allows(settings)
    and treatment.permits(settings)
    and treatment.pretreats_like(plant.outline, plant.run(outside, settings))
    and plant.outline.holds(plant.run(outside, settings).intake())
    and plant.can_sustain(plant.run(outside, settings))
    and plant.is_settled(plant.run(outside, settings))
}

pub spec fn costs_at_most(found: Plan?, most: Int) -> Bool {
  found is some(plan) and plan.cost <= most
}

// The first of two paid stages runs, but by less than a tenth of a degree. The search may skip
// that. The 10 checks `token_amount`.
pub spec fn is_token(treatment: Treatment, settings: Settings) -> Bool {
  (treatment == :evaporate_chill and 0 < settings.wetting < 10)
    or (treatment == :chill_reheat and 0 < settings.chill < 10)
    or (treatment == :preheat_evaporate and 0 < settings.pretreat < 10)
}

// The hour is in the headline, for no more than this cost and 5 mg of water besides. The 5 checks
// the search's `rounding_water`.
pub spec fn is_kept_in_the_headline(found: Plan?, plant: Plant, cost: Int) -> Bool {
  found is some(plan)
    and plan.treatment.is_free_cooling()
    and plan.cost <= cost + 5 * plant.water_price
}

pub spec fn are_alike_but_for_the_unit(one: Plant, other: Plant) -> Bool {
  one == Plant { ..other, switched_off: one.switched_off }
    and every stage: Stage { stage == :pretreat or one.has(stage) == other.has(stage) }
}

pub spec fn differ_in_the_unit(off: Plant, on: Plant) -> Bool {
  are_alike_but_for_the_unit(off, on) and not off.has(:pretreat)
}
