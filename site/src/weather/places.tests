import ./columns { Defaults }
import ./reading { read_weather }
import ./samples { calendar, faults_in }

const quarter_hours = """
  time,temp,rh
  2026-07-01 00:00,20,40
  2026-07-01 00:15,21,40
  2026-07-01 00:30,22,40
  2026-07-01 00:45,23,40
  2026-07-01 01:00,24,40
  2026-07-01 01:15,25,40
  """

test "readings every fifteen minutes aren't four hours" {
  expect calendar(quarter_hours) == [(0, 20), (1, 24)] and faults_in(quarter_hours) == []
  expect read_weather(quarter_hours, Defaults {}).further_readings == [3, 4, 5, 7]
}

test "a time that repeats exactly is still an hour" {
  expect calendar(
    "time,temp,rh\n2026-11-01 01:00,20,40\n2026-11-01 01:00,21,40\n2026-11-01 02:00,22,40"
  ) == [(0, 20), (1, 21), (2, 22)]
}

// How loggers write a time. H is the hour, T is the same on a twelve-hour clock, and A is AM or PM.
table Stamp   | headings: Str             | pattern: Str {
  plain       | "time,temp,rh\n"          | "2026-07-D H:N"
  seconds     | "Timestamp,temp,rh\n"     | "2026-07-DTH:N:S.S0-04:00"
  apart       | "Date,Time,temp,rh\n"     | "7/D/2026,T:N:S A"
  hour_column | "Date,Hour,temp,rh\n"     | "D.07.2026,H:N"
  unnamed     | "station,valid,temp,rh\n" | "KPIX,2026-07-D H:N"
  joined      | "time,temp,rh\n"          | "D/07/26:H:N:S"
  bare        | ""                        | "2026-07-D H:N"
}

fn Stamp.of(self, hour: Int, minute: Int) -> Text {
  @pattern
    .replace("DT", "D#")
    .replace("D", (hour / 24 + 1).zero_pad(2))
    .replace("H", (hour % 24).zero_pad(2))
    .replace("T", "{(hour + 11) % 12 + 1}")
    .replace("N", minute.zero_pad(2))
    .replace("S", (minute * 7 % 60).zero_pad(2))
    .replace("A", if hour % 24 < 12 { "AM" } else { "PM" })
    .replace("#", "T")
}

// Each reading is true if the logger managed to take it.
type HourOfReadings = List<Bool> where 1 <= it.size <= 6

test "however often it's read, an hour is counted once, in its own place" (
  stamp: Stamp,
  log: List<HourOfReadings>,
) {
  var text = "{stamp.headings}{stamp.of(10, 0)},-1,40\n", hours: List<(Int, Int)> = [(0, -1)]
  for at, readings in log {
    for nth, is_taken in readings {
      text.add("{stamp.of(at + 11, 3 + 10 * nth)},{if is_taken { "{nth}" } else { "M" }},40\n")
    }

    if readings.find(true) is some(first) { hours.push((at + 1, first)) }
  }

  expect calendar(text) == hours
  expect faults_in(text).size == log.sum(readings => readings.count(is_taken => not is_taken))
}

test "hours aren't left out for a colon that isn't before their minutes" {
  expect calendar(
    each(
      "time(UTC),T2m,RH\n20050101:0010,20,40\n20050101:0110,21,40",
      "time,temp,rh\n2026-11-01T01:00-04:00,20,40\n2026-11-01T01:00-05:00,21,40",
      "time,temp,rh\n2026:07:01 12:00,20,40\n2026:07:02 12:00,21,40",
      "time,temp,rh\n01/Jul/2026:12:00,20,40\n01/Jul/2026:13:00,21,40",
      "temp,rh,sunrise\n20,40,05:31\n21,40,05:32",
    )
  ) == [(0, 20), (1, 21)]
}
