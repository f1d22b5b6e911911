// Finds the cheapest treatment that brings outside air into the outline. It goes down the list, and
// only takes a treatment that costs less than those before it. The last has one more test to pass.
import ./groundwork { Groundwork }
import ./moist_air { Air }
import ./plan { Plan, is_free, is_sound }
import ./plant { Plant }
import ./saturation { highest_temperature }
import ./shares { beats_every_share, improved_by, is_proposed, is_tried }
import ./treatment { Treatment }

// It's none if the air is unreachable.
pub fn cheapest(plant: Plant, outside: Air) -> Plan? {
  claim never panics
  claim if result is some(plan) {
    is_sound(plan, plant, outside) and plan.treatment.is_listed(plant)
  }

  // No plan counts on heat that the servers didn't give.
  claim if result is some(plan) {
    plan.journey.returned.temperature
      == min(plan.journey.intake().temperature + plant.server_rise, highest_temperature)
  }

  cheapest_given(plant, Groundwork(plant), outside)
}

// The hours of a year share one `groundwork`.
pub fn cheapest_given(plant: Plant, groundwork: Groundwork, outside: Air) -> Plan? {
  claim if result is some(plan) {
    is_sound(plan, plant, outside) and plan.treatment.is_listed(plant)
  }

  claim if result is some(plan) { is_proposed(plan, plant, groundwork, outside) }
  claim never panics
  claim beats_all_before(result, :preheat_evaporate, plant, groundwork, outside)

  unpreheated = cheapest_before(:preheat_evaporate, plant, groundwork, outside)
  preheated_if_worthwhile(unpreheated, plant, groundwork, outside)
}

// The cheapest of the treatments that come before `end` in the list.
pub fn cheapest_before(
  end: Treatment,
  plant: Plant,
  groundwork: Groundwork,
  outside: Air,
) -> Plan? {
  claim if result is some(plan) {
    is_sound(plan, plant, outside)
      and plan.treatment.is_listed(plant)
      and Int(plan.treatment) < Int(end)
      and is_proposed(plan, plant, groundwork, outside)
  }

  claim never panics
  claim beats_all_before(result, end, plant, groundwork, outside)

  var best: Plan? = none
  for at in 0..Int(end) {
    invariant beats_all_before(best, Treatment.all[at], plant, groundwork, outside)

    best = improved_by(best, Treatment.all[at], plant, groundwork, outside)
    if is_free(best) { break }
  }

  best
}

spec fn beats_all_before(
  found: Plan?,
  end: Treatment,
  plant: Plant,
  groundwork: Groundwork,
  outside: Air,
) -> Bool {
  every treatment: Treatment {
    if Int(treatment) < Int(end) and is_tried(treatment, plant, outside) {
      beats_every_share(found, treatment, plant, groundwork, outside)
    }
  }
}

// Milligrams of water that rounding the pad's drop to a hundredth of a degree can waste.
pub const rounding_water = 5

// This is the only place where a cheaper plan is passed over. With electricity that's free, or
// nearly, running the heater to trim that waste costs less. But it isn't a reason to say that
// outside air can't do the job, so an hour in the headline keeps its plan unless preheating saves
// more water than that.
fn preheated_if_worthwhile(
  take unpreheated: Plan?,
  plant: Plant,
  groundwork: Groundwork,
  outside: Air,
) -> Plan? {
  claim never panics
  claim result == unpreheated
    or (result is some(plan)
      and is_sound(plan, plant, outside)
      and plan.treatment == :preheat_evaporate)

  cheapest_of_all = improved_by(unpreheated, :preheat_evaporate, plant, groundwork, outside)
  if unpreheated is some(kept)
      and kept.treatment.is_free_cooling()
      and cheapest_of_all is some(rival)
      and kept.journey.evaporated() - rival.journey.evaporated() <= rounding_water {
    return unpreheated
  }

  cheapest_of_all
}
