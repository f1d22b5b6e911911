// The marks that stand for hours of weather. All the hours of one treatment make one SVG path.
import ../rules/treatment { Treatment }
import ../rules/year { Outcome }
import ../weather/weather { Hour, Weather, hours_in_a_day }
import ./frame { Frame, Spot }

// In a square of 1,000 by 1,000, each dot is a line of no length, which a round cap makes visible.
pub fn dots(frame: Frame, hours: [Hour], outcomes: [Outcome], treatment: Treatment?) -> Text {
  var path = ""
  for at, hour in hours {
    if outcomes[at].treatment != treatment { continue }
    spot = frame.spot(hour.air)
    path.add("M{(spot.x * 10.0).round()} {(spot.y * 10.0).round()}h0")
  }

  path
}

// The hour whose dot is nearest a spot, if that's within a fingertip of it.
pub fn hour_near(frame: Frame, hours: [Hour], spot: Spot, aspect: F64) -> Hour? {
  nearest = try hours.min_by(hour => frame.spot(hour.air).distance(spot, aspect))
  if frame.spot(nearest.air).distance(spot, aspect) <= 3.0 { nearest } else { none }
}

// On the calendar a day is 1 wide and an hour is 1 high. A run of like hours is one rectangle.
pub fn cells(hours: [Hour], outcomes: [Outcome], treatment: Treatment?) -> Text {
  var runs = List<(Int, Int)>()
  for at, hour in hours {
    if outcomes[at].treatment != treatment { continue }
    is_midnight = hour.position % hours_in_a_day == 0
    if not is_midnight
        and runs.last() is some((start, length))
        and start + length == hour.position {
      runs[runs.size - 1].1 += 1
    } else {
      runs.push((hour.position, 1))
    }
  }

  runs
    .map(((start, length)) => "M{start / hours_in_a_day} {start % hours_in_a_day}h1v{length}h-1z")
    .join("")
}

const every_other_month: List<Int> = [0, 59, 120, 181, 243, 304]

// Up to six days to label, each with the date of its first hour.
pub fn day_labels(year: Weather) -> List<(Int, Text)> {
  days = year.days()
  gap = max(days.ceil_div(6), 1)
  labeled = if days == 365 {
    every_other_month
  } else {
    List.filled_by(days.ceil_div(gap), at => at * gap)
  }

  labeled.filter_map(day => {
    hour = try year.first_from(day * hours_in_a_day)
    if hour.position / hours_in_a_day == day { (day, date_of(hour.when)) } else { none }
  })
}

// Takes the time of day off the end of a text such as "4 Jul, 15:00" or "2026-07-04T15:00".
fn date_of(when: Str) -> Text {
  (before, some(_)) = when.cut(':') else return when
  before.trim_end_chars(ascii_set("0123456789")).trim_end_chars(ascii_set("T, "))
}
