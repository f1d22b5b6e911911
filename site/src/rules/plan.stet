// A plan is one way of bringing an hour's air into the outline, and what that costs.
import ./journey { Journey, Settings }
import ./moist_air { Air }
import ./plant { Plant }
import ./treatment { Treatment }

pub data Plan { treatment: Treatment, journey: Journey, cost: Int }

// The plan is what the plant would really do to this air, and it ends inside the outline.
pub spec fn is_sound(plan: Plan, plant: Plant, outside: Air) -> Bool {
  plan.journey == plant.run(outside, plan.journey.settings)
    and plant.allows(plan.journey.settings)
    and plan.treatment.permits(plan.journey.settings)
    and plan.treatment.pretreats_like(plant.outline, plan.journey)
    and plant.outline.holds(plan.journey.intake())
    and plant.can_sustain(plan.journey)
    and plant.is_settled(plan.journey)
    and plan.cost == plant.cost(plan.journey)
    and plan.cost >= 0
}

// The plan costs less, or else costs the same and has a treatment that's no later in the list.
pub spec fn is_as_good(found: Plan?, treatment: Treatment, cost: Int) -> Bool {
  found is some(plan)
    and (plan.cost < cost or (plan.cost == cost and Int(plan.treatment) <= Int(treatment)))
}

// The search only proposes settings. Running them through the plant decides.
pub fn checked(treatment: Treatment, plant: Plant, outside: Air, settings: Settings) -> Plan? {
  claim never panics
  claim if result is some(plan) {
    is_sound(plan, plant, outside) and plan.treatment == treatment
  }

  journey = plant.run(outside, settings)
  if not treatment.permits(journey.settings) or not plant.can_sustain(journey) { return none }
  if not plant.outline.holds(journey.intake()) or not plant.is_settled(journey) { return none }
  if not treatment.pretreats_like(plant.outline, journey) { return none }
  Plan { treatment, journey, cost: plant.cost(journey) }
}

pub fn is_free(plan: Plan?) -> Bool { plan is some(found) and found.cost == 0 }

// On a tie, the first wins.
pub fn cheaper(take first: Plan?, take second: Plan?) -> Plan? {
  if first is some(one) and second is some(other) and other.cost < one.cost { return second }
  if first is none { second } else { first }
}
