// Finds the cheapest treatment that brings outside air into the outline.
import ./drying { Drying }
import ./moist_air { Air, Percent }
import ./journey { Journey, Settings }
import ./plant { Plant }
import ./proposals { proposal }
import ./saturation { highest_temperature }
import ./treatment { Treatment }

pub data Plan { treatment: Treatment, journey: Journey, cost: Int }

// The plan is what the plant would really do to this air, and it ends inside the outline.
pub spec fn is_sound(plan: Plan, plant: Plant, outside: Air) -> Bool {
  plan.journey == plant.run(outside, plan.journey.settings)
    and plant.allows(plan.journey.settings)
    and plan.treatment.permits(plan.journey.settings)
    and plant.outline.holds(plan.journey.intake())
    and plant.can_sustain(plan.journey)
    and plant.is_settled(plan.journey)
    and plan.cost == plant.cost(plan.journey)
    and plan.cost >= 0
}

// Having no plan is dearer than any plan.
pub spec fn is_no_dearer(first: Plan?, second: Plan?) -> Bool {
  if second is some(other) { first is some(plan) and plan.cost <= other.cost } else { true }
}

// It's none if the air is unreachable.
pub fn cheapest(plant: Plant, outside: Air) -> Plan? {
  claim never panics
  claim if result is some(plan) {
    is_sound(plan, plant, outside) and plan.treatment.is_listed(plant)
  }

  // No plan counts on heat that the servers didn't give.
  claim if result is some(plan) {
    plan.journey.returned.temperature
      == min(plan.journey.intake().temperature + plant.server_rise, highest_temperature)
  }

  cheapest_given(plant, Drying(plant), outside)
}

// The hours of a year share one `drying`.
pub fn cheapest_given(plant: Plant, drying: Drying, outside: Air) -> Plan? {
  claim if result is some(plan) {
    is_sound(plan, plant, outside) and plan.treatment.is_listed(plant)
  }

  claim never panics
  claim every treatment in Treatment.all {
    if treatment.is_listed(plant) {
      is_no_dearer(result, cheapest_by(treatment, plant, drying, outside))
    }
  }

  // A tie goes to the earlier treatment.
  claim every treatment in Treatment.all {
    if treatment.is_listed(plant)
        and result is some(plan)
        and Int(treatment) < Int(plan.treatment) {
      not is_no_dearer(cheapest_by(treatment, plant, drying, outside), plan)
    }
  }

  var best: Plan? = none
  for treatment in Treatment.all {
    if not treatment.is_listed(plant) { continue }
    best = cheaper(best, cheapest_by(treatment, plant, drying, outside))
    if is_free(best) { break }
  }

  best
}

fn is_free(plan: Plan?) -> Bool { plan is some(found) and found.cost == 0 }

// On a tie, the first wins.
fn cheaper(take first: Plan?, take second: Plan?) -> Plan? {
  if first is some(one) and second is some(other) and other.cost < one.cost { return second }
  if first is none { second } else { first }
}

pub fn most_return(treatment: Treatment, plant: Plant) -> Percent {
  if treatment.may_use(:mix) and plant.has(:mix) { plant.most_return } else { 0 }
}

// Tries every whole percentage of return air. It starts from the most, so that of two plans that
// cost the same, it gives the one that demands less outside air.
pub fn cheapest_by(treatment: Treatment, plant: Plant, drying: Drying, outside: Air) -> Plan? {
  claim if result is some(plan) {
    is_sound(plan, plant, outside) and plan.treatment == treatment
  }

  claim never panics
  claim every share in 0..most_return(treatment, plant) + 1 {
    is_no_dearer(result, cheapest_with_share(treatment, plant, drying, outside, share))
  }

  var best: Plan? = none
  for share in reverse 0..most_return(treatment, plant) + 1 {
    best = cheaper(best, cheapest_with_share(treatment, plant, drying, outside, share))
    if is_free(best) { break }
  }

  best
}

pub fn cheapest_with_share(
  treatment: Treatment,
  plant: Plant,
  drying: Drying,
  outside: Air,
  share: Percent,
) -> Plan? {
  claim never panics
  claim if result is some(plan) {
    is_sound(plan, plant, outside) and plan.treatment == treatment
  }

  settings = try proposal(treatment, plant, drying, outside, share)
  checked(treatment, plant, outside, Settings { ..settings, return_share: share })
}

// The search only proposes settings. Running them through the plant decides.
fn checked(treatment: Treatment, plant: Plant, outside: Air, settings: Settings) -> Plan? {
  claim never panics

  journey = plant.run(outside, settings)
  if not treatment.permits(journey.settings) or not plant.can_sustain(journey) { return none }
  if not plant.outline.holds(journey.intake()) or not plant.is_settled(journey) { return none }
  Plan { treatment, journey, cost: plant.cost(journey) }
}
