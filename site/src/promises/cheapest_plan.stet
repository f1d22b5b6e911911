// What's promised of the plan that the search gives, against any settings at all.
import ../proofs/any_settings { any_settings_are_matched }
import ../proofs/rivals { mixture_is_sustained }
import ../proofs/stages { idle_stages_do_nothing }
import ../rules/journey { Journey, Settings }
import ../rules/legs { Leg }
import ../rules/moist_air { Air, Percent }
import ../rules/plan { is_as_good }
import ../rules/plant { Plant }
import ../rules/saturation { Temperature }
import ../rules/search { cheapest }
import ../rules/treatment { Treatment }
import ./terms { is_kept_in_the_headline, is_token, reaches }

// An hour is never charged more than a listed treatment could have done it for, and a tie goes to
// the earlier treatment. But preheating may be passed over where it saves next to nothing.
pub proof fn nothing_is_cheaper(
  treatment: Treatment,
  plant: Plant,
  outside: Air,
  settings: Settings,
) {
  require treatment.is_listed(plant), reaches(treatment, plant, outside, settings)
  require not is_token(treatment, settings)

  spec cost = plant.cost(plant.run(outside, settings))
  claim is_as_good(cheapest(plant, outside), treatment, cost)
    or (treatment == :preheat_evaporate
      and is_kept_in_the_headline(cheapest(plant, outside), plant, cost))

  any_settings_are_matched(treatment, plant, outside, settings)
}

pub proof fn unreachable_means_unreachable(
  treatment: Treatment,
  plant: Plant,
  outside: Air,
  settings: Settings,
) {
  require treatment.is_listed(plant), reaches(treatment, plant, outside, settings)
  claim cheapest(plant, outside) is not none

  any_settings_are_matched(treatment, plant, outside, settings)
}

// The headline never misses an hour that outside air can do for nothing, whatever the prices.
pub proof fn free_hours_are_counted(plant: Plant, outside: Air, share: Percent, room: Temperature) {
  require plant.allows(Settings { return_share: share })
  require plant.outline.holds(plant.mixed(outside, share, room))
  require plant.mixed(outside, share, room).temperature == room
  claim cheapest(plant, outside) is some(plan)
    and (plan.treatment == :untreated or (plan.treatment == :mix and share > 0))

  mixing = Settings { return_share: share, room }
  idle_stages_do_nothing(plant, outside, mixing)
  mixture_is_sustained(plant, outside, share, room)
  nothing_is_cheaper(if share == 0 { :untreated } else { :mix }, plant, outside, mixing)
}

// The headline never counts an hour in which the chiller, the heater or the make-up unit runs.
pub proof fn free_cooling_uses_no_electricity(plant: Plant, outside: Air) {
  claim if cheapest(plant, outside) is some(plan) and plan.treatment.is_free_cooling() {
    plan.journey.chilled.heat_removed == 0
      and plan.journey.reheated.heat_added == 0
      and plan.journey.pretreated == Leg { air: outside }
  }

  if cheapest(plant, outside) is some(plan) and plan.treatment.is_free_cooling() {
    idle_stages_do_nothing(plant, outside, plan.journey.settings)
  }
}

// The room lets out as much air as it takes in, and that's as moist as the intake. So this is what
// the outside air and the pad leave behind, in hundredths of a milligram, whatever the return air
// is taken to hold.
spec fn water_left_behind(way: Journey) -> Int {
  (way.outside.moisture - way.intake().moisture) * (100 - way.settings.return_share)
    + 100 * way.evaporated()
}

// No plan drains water that never came in, but for 0.05 g/kg. Those 50 mg are written out to check
// `settling_margin`.
pub proof fn plans_only_drain_what_came_in(plant: Plant, outside: Air) {
  claim if cheapest(plant, outside) is some(plan) {
    plan.journey.drained_hundredths() <= water_left_behind(plan.journey) + 100 * 50
  }

  // The return air brings back no more than the intake took in, but for that much.
  if cheapest(plant, outside) is some(plan) {
    (way, share) = (plan.journey, plan.journey.settings.return_share)
    prove way.returned.moisture * share <= (way.intake().moisture + 50) * share
  }
}
