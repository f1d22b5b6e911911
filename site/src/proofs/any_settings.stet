// Proves that the search matches any settings that work, by a different argument for each kind of
// treatment. This is the place to start reading the proofs from.
import ../promises/terms { is_kept_in_the_headline, reaches }
import ../rules/journey { Settings }
import ../rules/moist_air { Air }
import ../rules/plant { Plant }
import ../rules/search { cheapest }
import ../rules/treatment { Treatment }
import ./dried_plans { chilled_and_reheated }
import ./predried_plans { predried_and_mixed }
import ./preheated_plans { preheated_and_wetted }
import ./rivals { is_matched, one_stage_is_matched }
import ./split_plans { wet_and_chilled }

pub proof fn any_settings_are_matched(
  treatment: Treatment,
  plant: Plant,
  outside: Air,
  settings: Settings,
) {
  require treatment.is_listed(plant), reaches(treatment, plant, outside, settings)

  spec cost = plant.cost(plant.run(outside, settings))
  claim is_matched(treatment, plant, outside, settings)
    or (treatment == :preheat_evaporate
      and is_kept_in_the_headline(cheapest(plant, outside), plant, cost))

  match treatment {
    :evaporate_chill => wet_and_chilled(plant, outside, settings)
    :chill_reheat => chilled_and_reheated(plant, outside, settings)
    :predry_mix | :predry_reheat => predried_and_mixed(treatment, plant, outside, settings)
    :preheat_evaporate => preheated_and_wetted(plant, outside, settings)
    else => one_stage_is_matched(treatment, plant, outside, settings)
  }
}
