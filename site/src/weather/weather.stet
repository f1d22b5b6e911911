// A run of hourly weather.
import json { Json }
import ../rules/moist_air { Air }
import ../rules/weather_shift { WeatherShift, shifted_air }

pub const hours_in_a_day = 24

// `position` counts hours from the first, including any that couldn't be read, so that a gap in the
// data stays a gap in the calendar. `when` is for people to read.
pub data Hour { position: Size, when: Text, air: Air }

// `left_out` is how many lines of a pasted text couldn't be read.
pub data Weather { name: Text, hours: List<Hour>, left_out: Size = 0 }

pub Weather is Json

pub fn Weather.days(self) -> Int { (@hours.last() else return 0).position / hours_in_a_day + 1 }

pub fn Weather.first_from(self, position: Int) -> Hour? {
  @hours.get(@hours.partition_point(hour => hour.position < position))
}

pub fn Weather.last_until(self, position: Int) -> Hour? {
  @hours.get(@hours.partition_point(hour => hour.position <= position) - 1)
}

pub fn Weather.at(self, position: Int) -> Hour? {
  found = try @first_from(position)
  if found.position == position { found } else { none }
}

pub fn Weather.shifted(self, shift: WeatherShift) -> Weather {
  claim result.name == @name and result.left_out == @left_out and result.hours.size == @hours.size
  claim every at, hour in @hours {
    result.hours[at] == Hour { ..hour, air: shifted_air(hour.air, shift) }
  }

  // The real year's figures don't change for there being a shift to try.
  claim if shift == 0 { result == self }

  Weather { ..self, hours: @hours.map(hour => Hour { ..hour, air: shifted_air(hour.air, shift) }) }
}

const month_names: List<Text> = [
  "Jan", "Feb", "Mar", "Apr", "May", "Jun", "Jul", "Aug", "Sep", "Oct", "Nov", "Dec",
]

pub fn calendar_time(month: Int, day: Int, hour: Int) -> Text? {
  "{day} {try month_names.get(month - 1)}, {hour.zero_pad(2)}:00"
}

// For an hour that came with no date.
pub fn counted_time(position: Size) -> Text {
  "Day {position / hours_in_a_day + 1}, {(position % hours_in_a_day).zero_pad(2)}:00"
}
