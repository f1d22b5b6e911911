// Tries one treatment at every whole percentage of return air.
import ./groundwork { Groundwork }
import ./journey { Settings }
import ./moist_air { Air, Percent }
import ./plan { Plan, cheaper, checked, is_as_good, is_free, is_sound }
import ./plant { Plant }
import ./proposals { least_cost, proposal }
import ./treatment { Treatment }

// It's `earlier`, unless this treatment costs less. It starts from the most return air, so that of
// two plans that cost the same, it gives the one that demands less outside air.
pub fn improved_by(
  earlier: Plan?,
  treatment: Treatment,
  plant: Plant,
  groundwork: Groundwork,
  outside: Air,
) -> Plan? {
  proved require if earlier is some(plan) { Int(plan.treatment) <= Int(treatment) }
  claim result == earlier
    or (result is some(plan)
      and is_sound(plan, plant, outside)
      and plan.treatment == treatment
      and treatment.is_listed(plant)
      and is_proposed(plan, plant, groundwork, outside)
      and if earlier is some(other) { plan.cost < other.cost })
  claim never panics
  claim if is_tried(treatment, plant, outside) {
    beats_every_share(result, treatment, plant, groundwork, outside)
  }

  if is_free(earlier) or not is_tried(treatment, plant, outside) { return earlier }
  var best = earlier
  for share in reverse 0..most_return(treatment, plant) + 1 {
    if is_priced_out(best, treatment, plant, groundwork, outside, share) { continue }
    best = cheaper(best, cheapest_with_share(treatment, plant, groundwork, outside, share))
    if is_free(best) { break }
  }

  best
}

pub fn is_tried(treatment: Treatment, plant: Plant, outside: Air) -> Bool {
  treatment.is_listed(plant) and treatment.is_for(plant.outline, outside)
}

pub fn most_return(treatment: Treatment, plant: Plant) -> Percent {
  if treatment.may_use(:mix) and plant.has(:mix) { plant.most_return } else { 0 }
}

// The treatment can't cost less than `found` at this share. That's quick to see, and usually saves
// most of the search's work.
pub fn is_priced_out(
  found: Plan?,
  treatment: Treatment,
  plant: Plant,
  groundwork: Groundwork,
  outside: Air,
  share: Percent,
) -> Bool {
  plan = found else return false
  least = least_cost(treatment, plant, groundwork, outside, share) else return false
  plan.cost < least or (plan.cost == least and Int(plan.treatment) <= Int(treatment))
}

pub fn cheapest_with_share(
  treatment: Treatment,
  plant: Plant,
  groundwork: Groundwork,
  outside: Air,
  share: Percent,
) -> Plan? {
  claim never panics
  claim if result is some(plan) {
    is_sound(plan, plant, outside) and plan.treatment == treatment
  }

  claim if result is some(plan) and share <= most_return(treatment, plant) {
    plan.journey.settings.return_share == share
  }

  settings = try proposal(treatment, plant, groundwork, outside, share)
  checked(treatment, plant, outside, Settings { ..settings, return_share: share })
}

pub spec fn is_proposed(plan: Plan, plant: Plant, groundwork: Groundwork, outside: Air) -> Bool {
  share = plan.journey.settings.return_share
  cheapest_with_share(plan.treatment, plant, groundwork, outside, share) == plan
}

// At each share of return air, the treatment is priced out, or gives nothing better than `found`.
pub spec fn beats_every_share(
  found: Plan?,
  treatment: Treatment,
  plant: Plant,
  groundwork: Groundwork,
  outside: Air,
) -> Bool {
  every share in 0..most_return(treatment, plant) + 1 {
    is_priced_out(found, treatment, plant, groundwork, outside, share)
      or if cheapest_with_share(treatment, plant, groundwork, outside, share) is some(other) {
        is_as_good(found, treatment, other.cost)
      }
  }
}
