// Made-up years of weather, so that there's something to try before pasting a real one.
import math { tau }
import random
import ../rules/moist_air { Air }
import ../rules/saturation { Temperature, highest_temperature, lowest_temperature, saturation }
import ./weather { Hour, Weather, calendar_time, hours_in_a_day }

// All in degrees Celsius: the year's mean, how far the seasons, the time of day and passing spells
// take it from that, and how far the dew point lies below the day's mean.
pub table Climate | label: Str      | mean: F64 | seasons: F64 | days: F64 | spells: F64 | dryness: F64 {
  continental     | "Four seasons"  | 13.0      | 13.0         | 5.5       | 3.2         | 8.0
  desert          | "Hot desert"    | 23.5      | 11.0         | 7.0       | 2.2         | 20.0
  maritime        | "Cool coast"    | 10.5      | 5.5          | 3.5       | 2.4         | 4.0
  tropical        | "Humid tropics" | 26.5      | 2.0          | 3.5       | 1.0         | 5.0
  subarctic       | "Far north"     | 1.0       | 15.0         | 4.0       | 4.0         | 5.0
}

const days_in_months = [31, 28, 31, 30, 31, 30, 31, 31, 30, 31, 30, 31]
const hottest_day = 203.0
const hottest_hour = 15.0

// The same climate always gives the same year.
pub fn Climate.year(self) -> Weather {
  var dice = random.new(Int(self) + 1)
  var warm_spell = 0.0, damp_spell = 0.0
  var hours = List<Hour>()
  for position, when in times_of_the_year() {
    warm_spell = drift(warm_spell, dice.normal())
    damp_spell = drift(damp_spell, dice.normal())
    hours.push(Hour { position, when, air: @air_at(position, warm_spell, damp_spell) })
  }

  Weather { name: @label, hours }
}

fn times_of_the_year() -> List<Text> {
  var times = List<Text>()
  for month, length in days_in_months {
    for day in 1..=length {
      for hour in 0..hours_in_a_day {
        times.push(calendar_time(month + 1, day, hour) else panic("there are twelve months"))
      }
    }
  }

  times
}

// A random walk that's pulled back toward zero, so that a spell lasts a few days and has a spread
// of about 1.
fn drift(spell: F64, nudge: F64) -> F64 { spell * 0.98 + nudge * 0.2 }

fn Climate.air_at(self, position: Size, warm_spell: F64, damp_spell: F64) -> Air {
  season = (tau * (F64(position) / 24.0 - hottest_day) / 365.0).cos()
  time_of_day = (tau * (F64(position) - hottest_hour) / 24.0).cos()
  daily_mean = @mean + @seasons * season + @spells * warm_spell
  dew_point = daily_mean - @dryness - @seasons * season * 0.15 + @dryness.sqrt() * damp_spell * 0.9
  Air.capped(
    nearest_temperature(daily_mean + @days * time_of_day),
    saturation(nearest_temperature(dew_point)),
  )
}

fn nearest_temperature(celsius: F64) -> Temperature {
  (celsius * 100.0).round().to_int_clamped(lowest_temperature, highest_temperature)
}

test "each sample is a whole year, around its climate's mean" {
  for climate in Climate.all {
    hours = climate.year().hours
    expect hours.size == 8760
    expect (hours[0].when, hours[8759].when) == ("1 Jan, 00:00", "31 Dec, 23:00")
    expect (F64(hours.sum(hour => hour.air.temperature)) / 876_000.0).is_near(climate.mean, 1.0)
  }
}
