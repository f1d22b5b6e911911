// What the reader's tests share. They all go through `read_weather`, as a paste does.
import random
import ../rules/moist_air { Air, moisture_at_humidity }
import ../rules/saturation { saturation }
import ./columns { Defaults }
import ./faults { Fault }
import ./reading { read_weather }

pub fn airs(text: Str, defaults: Defaults = Defaults {}) -> List<Air> {
  read_weather(text, defaults).hours.map(hour => hour.air)
}

pub fn faults_in(text: Str) -> List<(Int, Fault)> {
  read_weather(text, Defaults {}).problems.map(problem => (problem.line_number, problem.fault))
}

pub const room = Air.capped(2500, moisture_at_humidity(2500, 50))
pub const dewy = Air.capped(2500, saturation(1000))

// Each hour's place in the calendar, and its whole degrees.
pub fn calendar(text: Str) -> List<(Int, Int)> {
  read_weather(text, Defaults {}).hours
    .map(hour => (Int(hour.position), hour.air.temperature / 100))
}

pub fn one_of(edit dice: random.Rng, choices: [Str]) -> Text { choices[dice.below(choices.size)] }
