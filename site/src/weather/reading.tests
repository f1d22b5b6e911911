import ../rules/saturation { Temperature }
import ./samples { airs, faults_in, room }

test "the same hour can be written in many ways" {
  for text in [
    "25,50",
    "25 50",
    "\u{feff}25.0\t50%\r\n",
    "25,0;50,0",
    "2026-01-01 00:00 25 50",
    "RH (%),Wind,Dry bulb (°C)\n50,3,25",
    "station,valid,tmpf,dwpf,relh\nDEN,x,77,50,50",
    `"Date","Apparent temperature","Temperature (°F)","Humidity"` + "\n" + `"Jan 1, 2026",1,77,50`,
    "LOCATION,temp,rh\nroof,25,50",
  ] {
    expect airs(text) == [room] and faults_in(text) == []
  }
}

test "a bad line is reported by its number, and leaves a gap" {
  text = "25,50\n\nabc,50\n25,\n25,140\n75,50\n1,25,50\nNaN,50\n1e300,50\n25,50"
  expect faults_in(text) == [
    (3, Fault.no_temperature),
    (4, Fault.no_moisture),
    (5, Fault.humidity_range),
    (6, Fault.temperature_range),
    (7, Fault.not_two_numbers),
    (8, Fault.no_temperature),
    (9, Fault.temperature_range),
  ]
  expect read_weather(text, Defaults {}).hours.map(hour => hour.when)
    == ["Day 1, 00:00", "Day 1, 08:00"]
}

type Form = bare | headed | epw
type Written = good(Temperature) | bad | blank

table LineEnd | text: Str {
  unix        | "\n"
  windows     | "\r\n"
  old_mac     | "\r"
}

table opening_lines(form: Form) -> Str {
  :bare   => "0,50"
  :headed => "temp,rh\n0,50"
  :epw    => "LOCATION,Denver\n1995,7,1,1,0,?,0,-70"
}

fn line_for(form: Form, written: Written) -> Text {
  celsius = match written {
    :good(temperature) => (F64(temperature) / 100.0).to_fixed(2)
    :bad => "n/a"
    :blank => return " "
  }

  if form == :epw { "1995,7,1,1,0,?,{celsius},-70" } else { "{celsius},50" }
}

test "each line ends up as its own hour, or is reported by its own number" (
  form: Form,
  end: LineEnd,
  body: List<Written>,
) {
  var lines = opening_lines(form).lines().map(line => Text(line))
  var hours: List<(Int, Int)> = [(0, 0)], reported = List<Int>()
  for written in body {
    lines.push(line_for(form, written))
    match written {
      :good(temperature) => hours.push((hours.size + reported.size, temperature))
      :bad => reported.push(lines.size)
      :blank => {}
    }
  }

  found = read_weather(lines.join(end.text), Defaults {})
  expect found.hours.map(hour => (Int(hour.position), Int(hour.air.temperature))) == hours
  expect found.problems.map(problem => problem.line_number) == reported
}

test "no text makes the reader panic" (text: Text) {
  start = each("", "temp,rh\n", "LOCATION,x\n")
  _ = read_weather(start + text, Defaults {}) catch _ { return }
}
