// Facts about what a plant charges. Each holds in spite of rounding.
import ../rules/journey { Journey }
import ../rules/legs { Leg }
import ../rules/moist_air { Air }
import ../rules/plan { Plan, is_sound }
import ../rules/plant { Plant, most_leg_electricity }
import ../rules/saturation { Moisture }
import ./stages { idle_stages_do_nothing }

// Three of a journey's legs can take electricity, so this covers any journey.
pub proof fn more_costs_more(plant: Plant, joules: Int, more_joules: Int, water: Moisture) {
  require 0 <= joules <= more_joules <= 3 * most_leg_electricity
  claim plant.price(joules, water) <= plant.price(more_joules, water)
}

pub proof fn more_water_costs_more(
  plant: Plant,
  joules: Int,
  more_joules: Int,
  water: Int,
  more_water: Moisture,
) {
  require 0 <= joules <= more_joules <= most_leg_electricity, 0 <= water <= more_water
  claim plant.price(joules, water) <= plant.price(more_joules, more_water)

  // More joules cost more for the same water, and more water only adds to that.
  more_costs_more(plant, joules, more_joules, water)
}

pub proof fn dearer_with_more(plant: Plant, less: Journey, more: Journey) {
  require less.pretreated == Leg { air: less.outside }, less.evaporated() <= more.evaporated()
  require less.chilled.heat_removed <= more.chilled.heat_removed, less.chilled.heat_added == 0
  require less.reheated.heat_added <= more.reheated.heat_added, less.reheated.heat_removed == 0
  claim plant.total_electricity(less) <= plant.total_electricity(more)
  claim plant.cost(less) <= plant.cost(more)
}

// An hour in the headline pays for its water and nothing else.
pub proof fn free_cooling_pays_for_water(plant: Plant, outside: Air, plan: Plan) {
  require is_sound(plan, plant, outside), plan.treatment.is_free_cooling()
  claim plan.cost == plan.journey.evaporated() * plant.water_price

  idle_stages_do_nothing(plant, outside, plan.journey.settings)
}
