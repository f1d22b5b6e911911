import ../rules/moist_air { Percent, moisture_at_humidity }

fn airs(text: Str, defaults: Defaults = Defaults {}) -> List<Air> {
  read_weather(text, defaults).hours.map(hour => hour.air)
}

fn faults(text: Str) -> List<(Int, Fault)> {
  read_weather(text, Defaults {}).problems.map(problem => (problem.line_number, problem.fault))
}

const room = Air.capped(2500, moisture_at_humidity(2500, 50))
const dewy = Air.capped(2500, saturation(1000))

test "the same hour can be written in many ways" {
  for text in [
    "25,50",
    "25 50",
    "\u{feff}25.0\t50%\r\n",
    "25,0;50,0",
    "2026-01-01 00:00 25 50",
    "RH (%),Wind,Dry bulb (°C)\n50,3,25",
    "station,valid,tmpf,dwpf,relh\nDEN,x,77,50,50",
    `"Date","Apparent temperature","Temperature (°F)","Humidity"` + "\n" + `"Jan 1, 2026",1,77,50`,
    "latitude,longitude\n52.5,13.4\n\ntime,temperature_2m (°C),relative_humidity_2m (%)\nx,25,50",
  ] {
    expect airs(text) == [room] and faults(text) == []
  }
}

test "a dew point can stand for the humidity" {
  expect airs("Dew point temperature,Wet bulb temp,Temp\n10,16,25") == [dewy]
  expect airs("temp_f,dew\n77,50") == [dewy]
  expect airs("77,50", defaults: Defaults { unit: :fahrenheit, measure: :dew_point }) == [dewy]
  expect airs("temp (C),dew\n25,10", defaults: Defaults { unit: :fahrenheit }) == [dewy]
}

test "an EPW file gives its place and its dates" {
  text = "LOCATION,Phoenix,AZ,USA\n"
    + "HEADING,1\n".repeat(7)
    + "1999,7,4,1,0,?9?9,25.0,10.0,39,97000\n1999,7,4,2,0,?9?9,99.9,99.9,999,97000\n"
  expect read_weather(text, Defaults { unit: :fahrenheit }) == Reading {
    hours: [Hour { position: 0, when: "4 Jul, 00:00", air: dewy }],
    problems: [Problem { line_number: 10, fault: :temperature_range }],
    place: "Phoenix",
  }
}

test "a bad line is reported by its number, and leaves a gap" {
  text = "25,50\n\nabc,50\n25,\n25,140\n75,50\n1,25,50\nNaN,50\n1e300,50\n25,50"
  expect faults(text) == [
    (3, Fault.no_temperature),
    (4, Fault.no_moisture),
    (5, Fault.humidity_range),
    (6, Fault.temperature_range),
    (7, Fault.not_two_numbers),
    (8, Fault.no_temperature),
    (9, Fault.temperature_range),
  ]
  expect read_weather(text, Defaults {}).hours.map(hour => hour.when)
    == ["Day 1, 00:00", "Day 1, 08:00"]
}

test "cells that don't line up with their headings aren't read from the wrong column" {
  expect faults("temp,rh\n25,5,50,2\n25,50,,") == [(2, Fault.misaligned)]
  expect faults("dry bulb rh wind\n25 50 3") == [(2, Fault.misaligned)]
}

test "a reading just past saturation is fog, and one far past it is a mistake" {
  expect airs("10,103") == [Air(1000, saturation(1000))]
  expect airs("temp,dew\n10,10.5") == [Air(1000, saturation(1000))]
  expect faults("temp,dew\n10,50") == [(2, Fault.dew_point_range)]
}

test "columns with unknown headings aren't guessed at" {
  expect read_weather("temp,wet bulb\n25,18", Defaults {}) fails UnknownHeadings {}
  expect read_weather("temp,humidity ratio\n25,8", Defaults {}) fails UnknownHeadings {}
  expect read_weather("temperature and humidity\t\n25\t8", Defaults {}) fails UnknownHeadings {}
  expect airs(" \n") == []
}

test "every hour that's written is read back" (written: List<(Temperature, Percent)>) {
  hours =
    airs(written.map(((at, humidity)) => "{(F64(at) / 100.0).to_fixed(2)},{humidity}").join("\n"))
  expect hours.size == written.size
  for at, (temperature, humidity) in written {
    expect hours[at].temperature == temperature
    expect (hours[at].moisture - moisture_at_humidity(temperature, humidity)).abs() <= 1
  }
}

test "no text makes the reader panic" (text: Text) {
  start = each("", "temp,rh\n", "LOCATION,x\n")
  _ = read_weather(start + text, Defaults {}) catch _ { return }
}
