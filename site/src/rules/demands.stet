// Turns what a kilogram of air takes into what the whole airflow does.
import ./journey { Journey, Stage }
import ./moist_air { Air, joule }
import ./study { Airflow, Study }

const seconds_in_an_hour = 3600.0

// Over an hour, these three are kilowatt-hours, liters and dollars.
pub fn kilowatts(joules: Int, airflow: Airflow) -> F64 { F64(joules) * F64(airflow) / 1000.0 }

pub fn liters_an_hour(milligrams: Int, airflow: Airflow) -> F64 {
  F64(milligrams) * F64(airflow) * seconds_in_an_hour / 1e6
}

pub fn dollars_an_hour(cost: Int, airflow: Airflow) -> F64 {
  F64(cost) * F64(airflow) * seconds_in_an_hour / 1e11
}

pub table Quantity  | label: Str          | unit: Str {
  outside_air       | "Outside air"       | "kg/s"
  cooling           | "Cooling"           | "kW"
  heat_from_outside | "Heat from outside" | "kW"
  heating           | "Heating"           | "kW"
  electricity       | "Electricity"       | "kW"
  water             | "Water used"        | "L/h"
  drained           | "Drained"           | "L/h"
}

pub data Demand { key quantity: Quantity, amount: F64 }

fn power(quantity: Quantity, joules: Int, airflow: F64) -> Demand {
  Demand { quantity, amount: kilowatts(joules, 1) * airflow }
}

fn water(quantity: Quantity, milligrams: Int, airflow: F64) -> Demand {
  Demand { quantity, amount: liters_an_hour(milligrams, 1) * airflow }
}

// The kilograms a second that pass through a stage.
fn flow_through(study: Study, journey: Journey, stage: Stage) -> F64 {
  F64(study.airflow * journey.percent_through(stage)) / 100.0
}

// What one leg of a journey demands.
pub fn demands(study: Study, journey: Journey, stage: Stage) -> List<Demand> {
  // Water that a leg drains is always listed with it.
  spec drained = journey.leg(stage).drained
  claim if journey.keeps_to_its_jobs() and drained > 0 {
    any demand in result {
      identical(demand, water(:drained, drained, flow_through(study, journey, stage)))
    }
  }

  (leg, airflow) = (journey.leg(stage), flow_through(study, journey, stage))
  electricity = power(:electricity, study.plant.electricity(leg), airflow)
  match stage {
    :mix => mixing_demands(study, journey)
    :evaporate => [
      power(:cooling, sensible_cooling(journey.entering(stage), leg.air), airflow),
      water(:water, leg.evaporated, airflow),
    ]
    _ if stage == :reheat or leg.heat_added > 0 => [
      power(:heating, leg.heat_added, airflow),
      electricity,
    ]
    else => [
      power(:cooling, leg.heat_removed, airflow),
      electricity,
      water(:drained, leg.drained, airflow),
    ]
  }
}

// Outside air's cooling is measured against sending all the return air round again.
fn mixing_demands(study: Study, journey: Journey) -> List<Demand> {
  airflow = flow_through(study, journey, :mix)
  cooling = sensible_cooling(journey.returned, journey.mixed.air)
  var found: List<Demand> = [
    Demand { quantity: :outside_air, amount: flow_through(study, journey, :pretreat) },
    power(if cooling < 0 { :heat_from_outside } else { :cooling }, cooling.abs(), airflow),
  ]

  if journey.mixed.drained > 0 { found.push(water(:drained, journey.mixed.drained, airflow)) }

  found
}

// The joules that the fall in temperature alone stands for.
fn sensible_cooling(from: Air, to: Air) -> Int {
  from.heat_capacity() * (from.temperature - to.temperature) / joule
}
