import ./journey { Stage }
import ./outline { Preset }
import ./samples { air_at }

fn treatment_for(plant: Plant, celsius: F64, grams: F64) -> Treatment? {
  cheapest(plant, air_at(celsius, grams))?.treatment
}

test "each kind of weather gets the treatment that an engineer would pick" {
  plant = Plant {}
  expect treatment_for(plant, 22.0, 7.0) == :untreated
  expect treatment_for(plant, 5.0, 4.0) == :mix
  expect treatment_for(plant, 34.0, 4.0) == :evaporate
  expect treatment_for(Plant { switched_off: [:evaporate] }, 29.0, 9.0) == :chill
  expect treatment_for(plant, 42.0, 7.0) == :evaporate_chill
  expect treatment_for(plant, 30.0, 18.0) == :mix_chill
  expect treatment_for(plant, -10.0, 1.0) == :mix_evaporate
  expect treatment_for(Plant { most_return: 30 }, 0.0, 3.0) == :reheat
  expect treatment_for(Plant { most_return: 30 }, 30.0, 18.0) == :chill_reheat
}

test "a plan does no more than it has to" {
  // A quarter of air at −3 °C is the least that brings return air from 37 °C down to 27 °C.
  expect cheapest(Plant {}, air_at(-3.0, 3.0))?.journey.settings == Settings { return_share: 75 }
  expect cheapest(Plant {}, air_at(34.0, 4.0))?.journey.settings == Settings { wetting: 700 }
  at_the_top = Air.capped(2900, Plant {}.outline.top())
  expect cheapest(Plant {}, at_the_top)?.journey.settings == Settings { chill: 200 }
}

test "the pad relieves the chiller right up to the top of the outline" {
  plan = cheapest(Plant {}, air_at(42.0, 7.0)) else panic("this air can be reached")
  expect Plant {}.outline.top() - plan.journey.intake().moisture <= 4
}

test "return air neither dries nor dampens the room for free" {
  expect treatment_for(Plant { switched_off: [:chill] }, 19.0, 12.0) is none
  expect treatment_for(Plant { switched_off: [:evaporate, :chill] }, -10.0, 1.0) is none
  expect cheapest(Plant {}, air_at(45.0, 2.5))?.journey.settings == Settings { wetting: 1800 }
}

test "dear water makes the chiller cheaper than evaporation" {
  expect treatment_for(Plant { water_price: 10_000 }, 34.0, 4.0) == :chill
}

test "a tie goes to the earlier treatment" {
  expect treatment_for(Plant { water_price: 0, electricity_price: 0 }, 34.0, 4.0) == :evaporate
}

test "air that no listed treatment can bring in is unreachable" {
  expect treatment_for(Plant { switched_off: [:chill] }, 30.0, 18.0) is none
  expect treatment_for(Plant { switched_off: [:mix] }, -20.0, 0.3) is none
  expect treatment_for(Plant { most_return: 0, coil: 1600 }, 30.0, 18.0) is none
  expect treatment_for(Plant { switched_off: Stage.all }, 22.0, 7.0) == :untreated
}

type Celsius = Int where -20 <= it <= 48
type Fifths = Int where 0 <= it <= 5

data Trial {
  celsius: Celsius,
  humidity: Percent,
  server_rise: Fifths,
  preset: Preset,
  switched_off: Stage?,
  most_return: Fifths,
  water_price: Fifths,
}

// This knows nothing of how the search works. It tries settings on a grid, and keeps the least cost
// of those that some listed treatment permits.
fn least_cost_on_a_grid(plant: Plant, outside: Air) -> Int? {
  listed = Treatment.all.filter(treatment => treatment.is_listed(plant))
  var costs = List<Int>()
  for return_share in 0..=plant.most_return by 10 {
    for wetting in 0..=3000 by 100 {
      for chill in 0..=4000 by 100 {
        for reheat in 0..=4000 by 100 {
          settings = Settings { return_share, wetting, chill, reheat }
          if not listed.any(treatment => treatment.permits(settings)) { break }
          journey = plant.run(outside, settings)
          if plant.outline.holds(journey.intake()) and plant.can_sustain(journey) {
            costs.push(plant.cost(journey))
          }
        }
      }
    }
  }

  costs.min()
}

test "no settings on a grid beat the search, or reach what it calls unreachable" (trial: Trial) {
  set_time_limit(120s)
  temperature = trial.celsius * 100
  outside = Air.capped(temperature, moist_air.moisture_at_humidity(temperature, trial.humidity))
  plant = Plant {
    server_rise: 200 + trial.server_rise * 400,
    outline: trial.preset.outline,
    switched_off: Stage.all.filter(stage => trial.switched_off == stage),
    most_return: trial.most_return * 20,
    water_price: trial.water_price.pow(3) * 80,
  }

  least = least_cost_on_a_grid(plant, outside) else return
  expect cheapest(plant, outside) is some(plan) and plan.cost <= least
}
