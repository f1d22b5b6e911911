// Everything that a person sets on the page, as one value that can be saved and undone.
import json { Json }
import ./journey { Journey, Settings, Stage }
import ./legs
import ./moist_air { Air }
import ./outline { Edge }
import ./plan { Plan }
import ./plant { Plant, least_rise, most_rise }
import ./saturation { degree, highest_temperature }
import ./search
import ./weather_shift { WeatherShift }

// Kilograms of dry air each second.
pub type Airflow = Int where 1 <= it <= 100_000, "Give from 1 to 100,000 kg/s."

// While `by_hand` is none, the journey is the cheapest one.
pub data Study {
  plant: Plant = Plant {},
  airflow: Airflow = 100,
  outside: Air = Air.capped(42 * degree, 15_000),
  by_hand: Settings? = none,
  weather_shift: WeatherShift = 0,
}

pub Study is Json {
  is_saved = true
  version = 2

  // A study that was saved before there was a make-up unit has it off, and so keeps its figures.
  fn upgrade(take old: StudyV1) -> Study {
    var plant = old.plant
    plant.switch(:pretreat, false)
    Study { plant, airflow: old.airflow, outside: old.outside, by_hand: old.by_hand }
  }
}

data StudyV1 {
  plant: Plant = Plant {},
  airflow: Airflow = 100,
  outside: Air = Air.capped(42 * degree, 15_000),
  by_hand: Settings? = none,
}

pub StudyV1 is Json

// The first journey that people see is a wasteful one, so that it shows all five legs. It ends at
// its room's temperature and its return air's moisture, so there's nothing to warn them of.
pub const example = Study {
  by_hand: Settings {
    pretreat: -500,
    return_share: 50,
    wetting: 800,
    chill: 1301,
    reheat: 1000,
    room: 2500,
  },
}

const hottest_reheat = 50 * degree

pub fn Study.cheapest(self) -> Plan? { search.cheapest(@plant, @outside) }

// Unreachable air is left untreated.
pub fn Study.journey(self) -> Journey {
  // The chart shows the very journey that the year's figures count for this air.
  claim if @by_hand is none and search.cheapest(@plant, @outside) is some(plan) {
    result == plan.journey
  }

  claim if @by_hand is none { @plant.is_settled(result) }
  claim result.outside == @outside and @plant.allows(result.settings)

  if @by_hand is some(settings) { return @run_by_hand(settings) }
  @cheapest()?.journey else @plant.run(@outside, Settings { room: @outside.temperature })
}

// Return air stays where it was when the person took over, so that a leg doesn't move the points
// before it. But it comes from a room that's within the outline, or mixing might never get there.
fn Study.run_by_hand(self, settings: Settings) -> Journey {
  (coolest, warmest) = (@plant.outline.coolest, @plant.outline.warmest)
  @plant.run(@outside, Settings {
    ..settings,
    room: settings.room.map(room => room.clamp(coolest, warmest)),
  })
}

// How far a stage can take the air that now enters it.
pub fn Study.reach(self, journey: Journey, stage: Stage) -> Int {
  if not @plant.has(stage) { return 0 }
  entering = journey.entering(stage)
  match stage {
    :pretreat if @can_pretreat(journey, 1) => highest_temperature - entering.temperature
    :pretreat => 0
    :mix => @plant.most_return
    :evaporate => entering.temperature - legs.pad_limit(entering, @plant.pad)
    :chill => max(entering.temperature - @plant.coil, 0)
    :reheat => max(hottest_reheat - entering.temperature, journey.done(:reheat))
  }
}

// Only Pretreat can be set below zero, which chills.
pub fn Study.reach_below(self, journey: Journey, stage: Stage) -> Int {
  if stage != :pretreat or not @can_pretreat(journey, -1) { return 0 }
  min(@plant.coil - journey.outside.temperature, 0)
}

fn Study.can_pretreat(self, journey: Journey, warming: Int) -> Bool {
  @plant.can_pretreat(warming) and journey.settings.return_share < 100
}

// Takes over one stage by hand, and leaves the others as they were.
pub fn Study.with_amount(self, stage: Stage, amount: Int) -> Study {
  journey = @journey()
  within_reach = amount.clamp(@reach_below(journey, stage), @reach(journey, stage))
  Study { ..self, by_hand: journey.settings.with_amount(stage, within_reach) }
}

pub fn Study.with_return_at(self, temperature: Int) -> Study {
  server_rise = (temperature - @plant.room(@journey().settings)).clamp(least_rise, most_rise)
  Study { ..self, plant: Plant { ..@plant, server_rise } }
}

pub fn Study.with_edge(self, edge: Edge, goal: Int) -> Study {
  Study { ..self, plant: Plant { ..@plant, outline: @plant.outline.moved(edge, goal) } }
}

// Where a stage would leave the air if it were set to `amount`.
pub fn Study.air_after(self, journey: Journey, stage: Stage, amount: Int) -> Air {
  @run_by_hand(journey.settings.with_amount(stage, amount)).leg(stage).air
}
