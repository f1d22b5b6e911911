// Drying outside air in the make-up unit. It comes out the same whatever the weather, and is then
// treated as if it were the weather.
import ./blend { Blend }
import ./drying { warmest_drying }
import ./journey { Settings }
import ./legs
import ./moist_air { Air, Percent }
import ./one_stage { one_stage }
import ./outline { Outline }
import ./plant { Plant, most_leg_electricity }
import ./saturation { saturation }
import ./treatment { Treatment }

// The warmest saturated air that's no damper than the outline.
pub fn predried(outline: Outline) -> Air {
  temperature = warmest_drying(outline.top())
  Air(temperature, saturation(temperature))
}

// The treatment that predried air goes on to get.
pub fn rest_of(treatment: Treatment) -> Treatment {
  if treatment == :predry_mix { :mix_chill } else { :reheat }
}

// Three of a journey's legs can take electricity.
type Electricity = Int where 0 <= it <= 3 * most_leg_electricity

// The settings for the stages after Pretreat, and the joules that those take.
pub data Finish { settings: Settings, electricity: Electricity }

pub fn finish_for(treatment: Treatment, plant: Plant, share: Percent) -> Finish? {
  air = predried(plant.outline)
  if air.temperature < plant.coil { return none }
  proposed = try one_stage(rest_of(treatment), plant.outline, Blend(plant, air, share))
  settings = Settings { ..proposed, return_share: share }
  Finish { settings, electricity: plant.total_electricity(plant.run(air, settings)) }
}

// Each treatment's finish at each share of return air, which are found once for a plant.
pub data Predrying { air: Air, mixing: List<Finish?>, reheating: List<Finish?> }
  where mixing.size == 101 and reheating.size == 101

pub fn Predrying.new(plant: Plant) -> Predrying {
  claim never panics
  claim result.suits(plant)

  Predrying {
    air: predried(plant.outline),
    mixing: List.filled_by(101, share => finish_for(:predry_mix, plant, share)),
    reheating: List.filled_by(101, share => finish_for(:predry_reheat, plant, share)),
  }
}

pub spec fn Predrying.suits(self, plant: Plant) -> Bool {
  @air == predried(plant.outline) and every share: Percent {
    @mixing[share] == finish_for(:predry_mix, plant, share)
      and @reheating[share] == finish_for(:predry_reheat, plant, share)
  }
}

pub fn Predrying.finish(self, treatment: Treatment, share: Percent) -> Finish? {
  if treatment == :predry_mix { @mixing[share] } else { @reheating[share] }
}

pub fn Predrying.proposal(self, treatment: Treatment, outside: Air, share: Percent) -> Settings? {
  finish = try @finish(treatment, share)
  Settings { ..finish.settings, pretreat: @air.temperature - outside.temperature }
}

// What the proposal costs, without running the plant.
pub fn Predrying.cost(
  self,
  treatment: Treatment,
  plant: Plant,
  outside: Air,
  share: Percent,
) -> Int? {
  claim never panics

  finish = try @finish(treatment, share)
  unit = legs.pretreat(outside, @air.temperature - outside.temperature, plant.coil)
  plant.price(plant.make_up_electricity(unit, share) + finish.electricity, 0)
}
