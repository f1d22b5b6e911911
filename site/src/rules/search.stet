// Finds the cheapest treatment that brings outside air into the outline.
import ./groundwork { Groundwork }
import ./moist_air { Air, Percent }
import ./journey { Journey, Settings }
import ./plant { Plant }
import ./preheating { least_preheating_cost }
import ./proposals { proposal }
import ./saturation { highest_temperature }
import ./treatment { Treatment }

pub data Plan { treatment: Treatment, journey: Journey, cost: Int }

// The plan is what the plant would really do to this air, and it ends inside the outline.
pub spec fn is_sound(plan: Plan, plant: Plant, outside: Air) -> Bool {
  plan.journey == plant.run(outside, plan.journey.settings)
    and plant.allows(plan.journey.settings)
    and plan.treatment.permits(plan.journey.settings)
    and plan.treatment.pretreats_like(plant.outline, plan.journey)
    and plant.outline.holds(plan.journey.intake())
    and plant.can_sustain(plan.journey)
    and plant.is_settled(plan.journey)
    and plan.cost == plant.cost(plan.journey)
    and plan.cost >= 0
}

// The plan costs less, or else costs the same and has a treatment that's no later in the list.
pub spec fn is_as_good(found: Plan?, treatment: Treatment, cost: Int) -> Bool {
  found is some(plan)
    and (plan.cost < cost or (plan.cost == cost and Int(plan.treatment) <= Int(treatment)))
}

// It's none if the air is unreachable.
pub fn cheapest(plant: Plant, outside: Air) -> Plan? {
  claim never panics
  claim if result is some(plan) {
    is_sound(plan, plant, outside) and plan.treatment.is_listed(plant)
  }

  // No plan counts on heat that the servers didn't give.
  claim if result is some(plan) {
    plan.journey.returned.temperature
      == min(plan.journey.intake().temperature + plant.server_rise, highest_temperature)
  }

  cheapest_given(plant, Groundwork(plant), outside)
}

// The hours of a year share one `groundwork`.
pub fn cheapest_given(plant: Plant, groundwork: Groundwork, outside: Air) -> Plan? {
  claim if result is some(plan) {
    is_sound(plan, plant, outside) and plan.treatment.is_listed(plant)
  }

  claim if result is some(plan) { is_proposed(plan, plant, groundwork, outside) }
  claim never panics
  claim beats_all_but_preheating(result, plant, groundwork, outside)

  plain = without_preheating(plant, groundwork, outside)
  least = with_preheating(plain, plant, groundwork, outside)
  if saves_a_rounding(plain, least) { plain } else { least }
}

// Milligrams of water that rounding the pad's drop to a hundredth of a degree can waste.
pub const rounding_water = 5

// With electricity that's free, or nearly, running the heater to trim that waste costs less. But it
// isn't a reason to say that outside air can't do the job.
pub fn saves_a_rounding(plain: Plan?, least: Plan?) -> Bool {
  plain is some(kept)
    and kept.treatment.is_free_cooling()
    and least is some(heated)
    and kept.journey.evaporated() - heated.journey.evaporated() <= rounding_water
}

pub spec fn beats_all_but_preheating(
  found: Plan?,
  plant: Plant,
  groundwork: Groundwork,
  outside: Air,
) -> Bool {
  every treatment: Treatment {
    if treatment != :preheat_evaporate and is_tried(treatment, plant, outside) {
      beats_every_share(found, treatment, plant, groundwork, outside)
    }
  }
}

pub fn is_tried(treatment: Treatment, plant: Plant, outside: Air) -> Bool {
  treatment.is_listed(plant) and treatment.is_for(plant.outline, outside)
}

// It's `plain`, unless preheating costs less.
pub fn with_preheating(
  take plain: Plan?,
  plant: Plant,
  groundwork: Groundwork,
  outside: Air,
) -> Plan? {
  claim never panics
  claim result == plain
    or (result is some(plan)
      and is_sound(plan, plant, outside)
      and plan.treatment == :preheat_evaporate)
  claim if is_tried(:preheat_evaporate, plant, outside) {
    beats_every_share(result, :preheat_evaporate, plant, groundwork, outside)
  }

  if is_free(plain) or not is_tried(:preheat_evaporate, plant, outside) { return plain }
  improved_by(plain, :preheat_evaporate, plant, groundwork, outside)
}

pub fn without_preheating(plant: Plant, groundwork: Groundwork, outside: Air) -> Plan? {
  claim if result is some(plan) {
    is_sound(plan, plant, outside)
      and plan.treatment.is_listed(plant)
      and plan.treatment != :preheat_evaporate
      and is_proposed(plan, plant, groundwork, outside)
  }

  claim never panics
  claim beats_all_but_preheating(result, plant, groundwork, outside)

  var best: Plan? = none
  for done, treatment in Treatment.all {
    invariant every earlier: Treatment {
      if Int(earlier) < done
          and earlier != :preheat_evaporate
          and is_tried(earlier, plant, outside) {
        beats_every_share(best, earlier, plant, groundwork, outside)
      }
    }

    prove Int(treatment) == done
    if treatment == :preheat_evaporate or not is_tried(treatment, plant, outside) { continue }
    best = improved_by(best, treatment, plant, groundwork, outside)
    if is_free(best) { break }
  }

  best
}

pub spec fn is_proposed(plan: Plan, plant: Plant, groundwork: Groundwork, outside: Air) -> Bool {
  cheapest_with_share(
    plan.treatment, plant, groundwork, outside, plan.journey.settings.return_share,
  ) == plan
}

// At each share of return air, the treatment is priced out, or gives nothing better than `found`.
pub spec fn beats_every_share(
  found: Plan?,
  treatment: Treatment,
  plant: Plant,
  groundwork: Groundwork,
  outside: Air,
) -> Bool {
  every share in 0..most_return(treatment, plant) + 1 {
    is_priced_out(found, treatment, plant, groundwork, outside, share)
      or if cheapest_with_share(treatment, plant, groundwork, outside, share) is some(other) {
        is_as_good(found, treatment, other.cost)
      }
  }
}

// The treatment can't cost less than `found` at this share. That's quick to see, and usually saves
// most of the search's work.
pub fn is_priced_out(
  found: Plan?,
  treatment: Treatment,
  plant: Plant,
  groundwork: Groundwork,
  outside: Air,
  share: Percent,
) -> Bool {
  plan = found else return false
  least = least_cost(treatment, plant, groundwork, outside, share) else return false
  plan.cost < least or (plan.cost == least and Int(plan.treatment) <= Int(treatment))
}

// It's none where that takes as long to tell as the plan does.
fn least_cost(
  treatment: Treatment,
  plant: Plant,
  groundwork: Groundwork,
  outside: Air,
  share: Percent,
) -> Int? {
  match treatment {
    :chill_reheat if not groundwork.drying.depths.is_empty() => plant.price(
      max(groundwork.drying.least_for(0, groundwork.drying.depths.size, plant, outside, share), 0),
      0,
    )
    :predry_mix | :predry_reheat => groundwork.predrying.cost(treatment, plant, outside, share)
    :preheat_evaporate => least_preheating_cost(plant, outside, share)
    else => none
  }
}

fn is_free(plan: Plan?) -> Bool { plan is some(found) and found.cost == 0 }

// On a tie, the first wins.
fn cheaper(take first: Plan?, take second: Plan?) -> Plan? {
  if first is some(one) and second is some(other) and other.cost < one.cost { return second }
  if first is none { second } else { first }
}

pub fn most_return(treatment: Treatment, plant: Plant) -> Percent {
  if treatment.may_use(:mix) and plant.has(:mix) { plant.most_return } else { 0 }
}

// Tries every whole percentage of return air. It starts from the most, so that of two plans that
// cost the same, it gives the one that demands less outside air.
fn improved_by(
  earlier: Plan?,
  treatment: Treatment,
  plant: Plant,
  groundwork: Groundwork,
  outside: Air,
) -> Plan? {
  proved require if earlier is some(plan) { Int(plan.treatment) <= Int(treatment) }
  claim result == earlier
    or (result is some(plan)
      and is_sound(plan, plant, outside)
      and plan.treatment == treatment
      and is_proposed(plan, plant, groundwork, outside)
      and if earlier is some(other) { plan.cost < other.cost })
  claim never panics
  claim beats_every_share(result, treatment, plant, groundwork, outside)

  var best = earlier
  for share in reverse 0..most_return(treatment, plant) + 1 {
    if is_priced_out(best, treatment, plant, groundwork, outside, share) { continue }
    best = cheaper(best, cheapest_with_share(treatment, plant, groundwork, outside, share))
    if is_free(best) { break }
  }

  best
}

pub fn cheapest_with_share(
  treatment: Treatment,
  plant: Plant,
  groundwork: Groundwork,
  outside: Air,
  share: Percent,
) -> Plan? {
  claim never panics
  claim if result is some(plan) {
    is_sound(plan, plant, outside) and plan.treatment == treatment
  }

  claim if result is some(plan) and share <= most_return(treatment, plant) {
    plan.journey.settings.return_share == share
  }

  settings = try proposal(treatment, plant, groundwork, outside, share)
  checked(treatment, plant, outside, Settings { ..settings, return_share: share })
}

// The search only proposes settings. Running them through the plant decides.
fn checked(treatment: Treatment, plant: Plant, outside: Air, settings: Settings) -> Plan? {
  claim never panics

  journey = plant.run(outside, settings)
  if not treatment.permits(journey.settings) or not plant.can_sustain(journey) { return none }
  if not plant.outline.holds(journey.intake()) or not plant.is_settled(journey) { return none }
  if not treatment.pretreats_like(plant.outline, journey) { return none }
  Plan { treatment, journey, cost: plant.cost(journey) }
}
