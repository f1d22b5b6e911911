import ../rules/moist_air { Percent, moisture_at_humidity }
import ./samples { airs, faults_in }

test "a humidity of 0.89 is 89% if all of its table's are fractions" {
  expect airs("temp,humidity\n25,0.5\n28,0.89") == airs("25,50\n28,89")
  expect airs("temp,humidity\n25,0.5\n28,40")
    == [Air.at_humidity(2500, 0.5), Air.at_humidity(2800, 40.0)]
  expect airs("temp,humidity\n25,0.5%") == [Air.at_humidity(2500, 0.5)]
}

test "a fraction may be up to 1.05, with or without headings, and a dew point is never one" {
  expect airs("10,1.05\n10,0") == airs("10,100\n10,0")
  expect airs("10,1.06\n10,1") == [Air.at_humidity(1000, 1.06), Air.at_humidity(1000, 1.0)]
  expect airs("temp,dew\n10,0.5") == [Air(1000, saturation(50))]
}

type Damp = Int where 2 <= it <= 105
type Humidities = List<Damp> where 1 <= it.size <= 5

table Notation | divisor: F64 | sign: Str {
  percent      | 1.0          | ""
  signed       | 1.0          | "%"
  fraction     | 100.0        | ""
}

test "each table's humidities are the same, as percentages or as fractions" (
  tables: List<(Notation, Humidities)>,
) {
  var text = "", expected = List<Int>()
  for at, (notation, humidities) in tables {
    text.add("time,temp,rh\n")
    for hour, humidity in humidities {
      text.add(
        "{at} {hour}:00,25,{(F64(humidity) / notation.divisor).to_fixed(2)}{notation.sign}\n"
      )
      expected.push(min(humidity, 100))
    }

    // Lines that aren't hours have no say.
    text.add("{at} {humidities.size - 1}:30,25,40\nx,25,999\nx,M,40\n")
  }

  expect airs(text).map(air => air.humidity().round().to_int_clamped()) == expected
}

test "a reading just past saturation is fog, and one far past it is a mistake" {
  expect airs("10,103") == [Air(1000, saturation(1000))]
  expect airs("temp,dew\n10,10.5") == [Air(1000, saturation(1000))]
  expect faults_in("temp,dew\n10,50") == [(2, Fault.dew_point_range)]
}

test "a reading at its limit is an hour, and one just past it is reported" {
  expect faults_in("10,0\n10,105\n−60,50\n60,50") == []
    and faults_in("temp,dew\n10,11\n10,-90") == []
  expect faults_in("10,-0.1\n10,105.1") == [(1, Fault.humidity_range), (2, Fault.humidity_range)]
  expect faults_in("-60.01,50\n60.01,50")
    == [(1, Fault.temperature_range), (2, Fault.temperature_range)]
  expect faults_in("temp,dew\n10,11.01\n10,-90.01")
    == [(2, Fault.dew_point_range), (3, Fault.dew_point_range)]
}

test "every hour that's written is read back" (written: List<(Temperature, Percent)>) {
  hours =
    airs(written.map(((at, humidity)) => "{(F64(at) / 100.0).to_fixed(2)},{humidity}").join("\n"))
  expect hours.size == written.size
  are_fractions = written.all(((_, humidity)) => humidity <= 1)
  for at, (temperature, figure) in written {
    humidity = if are_fractions { 100 * figure } else { figure }
    expect hours[at].temperature == temperature
    expect (hours[at].moisture - moisture_at_humidity(temperature, humidity)).abs() <= 1
  }
}
