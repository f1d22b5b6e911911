import random
import ../rules/moist_air { Air, Percent, moisture_at_humidity }
import ../rules/saturation { Temperature, saturation }
import ./headings { UnknownHeadings }
import ./units { Unit }

fn airs(text: Str, defaults: Defaults = Defaults {}) -> List<Air> {
  read_weather(text, defaults).hours.map(hour => hour.air)
}

fn faults(text: Str) -> List<(Int, Fault)> {
  read_weather(text, Defaults {}).problems.map(problem => (problem.line_number, problem.fault))
}

const room = Air.capped(2500, moisture_at_humidity(2500, 50))
const dewy = Air.capped(2500, saturation(1000))

test "the same hour can be written in many ways" {
  for text in [
    "25,50",
    "25 50",
    "\u{feff}25.0\t50%\r\n",
    "25,0;50,0",
    "2026-01-01 00:00 25 50",
    "RH (%),Wind,Dry bulb (°C)\n50,3,25",
    "station,valid,tmpf,dwpf,relh\nDEN,x,77,50,50",
    `"Date","Apparent temperature","Temperature (°F)","Humidity"` + "\n" + `"Jan 1, 2026",1,77,50`,
    "LOCATION,temp,rh\nroof,25,50",
  ] {
    expect airs(text) == [room] and faults(text) == []
  }
}

test "a dew point can stand for the humidity" {
  expect airs("Dew point temperature,Wet bulb temp,Temp\n10,16,25") == [dewy]
  expect airs("temp_f,dew\n77,50") == [dewy]
  expect airs("temp (C),dew (F)\n25,50") == [dewy]
  expect airs("77,50", defaults: Defaults { unit: :fahrenheit, measure: :dew_point }) == [dewy]
  expect airs("temp (C),dew\n25,10", defaults: Defaults { unit: :fahrenheit }) == [dewy]
}

test "a unit is known as a sign, or run into its heading" {
  expect airs("TimeEST,TemperatureF,Humidity\nx,41,65") == airs("5,65")
  expect airs("Temp(℉),RH\n41,65") == airs("5,65")
}

test "a heading's unit beats the dialog's, however it's written" {
  (dry, dew) = each(("Temperature", "Dew Point"), ("temp", "dewpoint"), ("DryBulb", "Dew"))
  (fahrenheit, celsius) = each(
    ("F", "C"),
    ("_f", "_c"),
    (" (°F)", " (°C)"),
    ("℉", "℃"),
    (" [deg F]", " [deg C]"),
    ("DegF", "DegC"),
    ("Fahrenheit", "Celsius"),
  )

  defaults = Defaults { unit: each(Unit.celsius, Unit.fahrenheit) }
  expect airs("{dry}{fahrenheit},{dew}{celsius}\n77,10", defaults: defaults) == [dewy]
  expect airs("{dry}{celsius},{dew}{fahrenheit}\n25,50", defaults: defaults) == [dewy]
}

test "a line under the headings can give the units" {
  expect airs("Time,Temp,RH\n,°F,%\n1:00,50,50") == airs("10,50")
  expect airs("Time,Temp,RH\nGMT-05:00,°F,%\n1:00,50,50") == airs("10,50")
  expect airs("temp dew\n°F -\n77 50") == [dewy]
  expect airs("Time,Temp,Dew point\nTS,Deg F,Deg F\n1:00,95,47.7") == [Air(3500, saturation(872))]
}

// The unit that a column is in, and where that's said. A line under a heading that says it is
// wrong.
type Said = in_heading | underneath | in_both
data Labeled { unit: Unit, said: Said }

fn Labeled.heading(self, name: Str) -> Text {
  if @said == :underneath { name } else { "{name} ({@unit.label})" }
}

fn Labeled.under(self) -> Text {
  match @said {
    :in_heading => ""
    :underneath => @unit.label
    :in_both => if @unit == :celsius { "deg F" } else { "degC" }
  }
}

test "each column is read in its own unit, wherever its table says it" (
  unit: Unit,
  tables: List<(Labeled, Labeled)>,
) {
  mark = each(",", "\t", ";")
  var lines = List<Text>()
  for (dry, dew) in tables {
    lines.push(["Time", dry.heading("Temp"), dew.heading("Dew point"), "Sun"].join(mark))
    if dry.said != :in_heading or dew.said != :in_heading {
      lines.push(["", dry.under(), dew.under(), "W/m2"].join(mark))
    }

    lines.push(
      [
        "1:00",
        if dry.unit == :celsius { "25" } else { "77" },
        if dew.unit == :celsius { "10" } else { "50" },
        "0",
      ].join(mark)
    )
  }

  // Only a later table's headings are reported, and each leaves a gap.
  found = read_weather(lines.join("\n"), Defaults { unit })
  expect found.hours.map(hour => (Int(hour.position), hour.air))
    == List.filled_by(tables.size, at => (2 * at, dewy))
  expect found.problems.size == max(tables.size - 1, 0)
}

test "no other line is taken for units" {
  expect faults("time,temp,rh\n0:00,F,F\n1:00,25,50") == [(2, Fault.no_temperature)]
  expect faults("temp,rh\nF,40\n25,50") == [(2, Fault.no_temperature)]
  expect faults("temp,rh\nM,M\n25,50") == [(2, Fault.no_temperature)]
  expect faults("temp,rh\nMM,MM\n25,50") == [(2, Fault.no_temperature)]
  expect airs("temp,rh\n25,50\n°F,%\n25,50") == [room, room]

  // Spaces don't show which column has no unit.
  expect faults("time temp dew\n°F °C\n1:00 25 10") == [(2, Fault.misaligned)]
}

test "a word that only ends in a unit's letter isn't a unit" {
  expect airs("Temp roof,RH\n25,50") == [room]
  expect airs("Temp UTC,RH\n77,50", defaults: Defaults { unit: :fahrenheit }) == [room]
}

test "a stated unit outranks the rest of a column's name" {
  expect airs("Temp (C),Abs. humidity (g/m3),Rel. humidity (%)\n26,17.0,70") == airs("26,70")
  expect airs("Hall F temp (°C),RH (%)\n26,70") == airs("26,70")
  expect airs("AHU-C temp,RH\n°F,%\n41,50") == airs("5,50")
}

test "a humidity in another kind of unit isn't read as a percentage" {
  expect airs("Temp,Humidity\n°C,g/kg\n26,14.8") == []
  expect airs("Temp (F),Humidity (gr/lb)\n78.8,103") == []
}

test "a column in another kind of unit is reported as that" {
  expect faults("Temp (K),RH\n299,70") == [(2, Fault.wrong_unit(:temperature))]
  expect faults("Temp,Humidity\n,g/kg\n26,14.8") == [(3, Fault.wrong_unit(:humidity))]
  expect faults("Temp,Dew point [hPa]\n26,23.5") == [(2, Fault.wrong_unit(:dew_point))]
}

test "a later table in another kind of unit isn't read by the first one's headings" {
  first = each("Time,Temp,RH\n13:00,25,50", "13:00,25,50")
  later = each("Time,Temp (C),Moisture (g/kg)", "Time,Power (kW),Load", "Time,Dry,Wet\n,°F,°F")
  expect airs("{first}\n{later}\n14:00,50,45") == [room]
}

test "a failed reading doesn't end its table, even if it mentions a unit" {
  expect airs("Time,Temp,RH\n13:00,25,50\n14:00,no power (kW),--\n15:00,25,50") == [room, room]
}

test "what only looks like a unit leaves a column as it is" {
  for headings in [
    "Temp (outside),RH (0-1 or 0-100)",
    "Temp at 50% load,RH (%) at 20°C",
    "Temp (O/A),RH (C wing)",
    "50 kW hall temp (C),RH w/ shield",
    `"Temp, °C (LGR S/N: 10)","RH, % (LGR S/N: 10)"`,
    "Hall F temp,Hall F RH",
    "Hall F temp_c,RH",
    "Operations temp,Operations humidity (%)",
    "Temp,ABS line RH (%)",
    "Temp/humidity probe (°C),Temp/humidity probe (%)",
  ] {
    expect airs("{headings}\n25,50") == [room]
  }

  expect airs("Temp,Specific humidity (%),RH\n25,1,50") == [room]
  expect airs("Temp,Abs. humidity,Rel. humidity\n25,11,50") == [room]
  expect airs("Hall F temp (°C),Hall F dew point\n25,10") == [dewy]
  expect airs("AHU-C temp,RH\n77,50", defaults: Defaults { unit: :fahrenheit }) == [room]
}

// Where a table states a column's unit.
type Place = round | square | after_name | line_of_units
data Column { name: Text, unit: Text, place: Place, reading: Text }

fn Column.heading(self) -> Text {
  match @place {
    :round => "{@name} ({@unit})"
    :square => "{@name} [{@unit}]"
    :after_name => "{@name} {@unit}"
    :line_of_units => @name
  }
}

fn table_text(table: [Column]) -> Text {
  units = table.map(one => if one.place == :line_of_units { Text(one.unit) } else { Text("") })
  [table.map(one => one.heading()), units, table.map(one => one.reading)]
    .filter(cells => cells.any(cell => not cell.is_empty()))
    .map(cells => "{cells.join(",")}\n")
    .join("")
}

fn one_of(edit dice: random.Rng, choices: [Str]) -> Text { choices[dice.below(choices.size)] }

// Its name has a hall's or a machine's letter, which may look like a unit.
fn any_column(edit dice: random.Rng, names: [Str], units: [Str], reading: Str) -> Column {
  pattern = one_of(edit dice, ["#", "Hall F #", "AHU-C #", "# hall F", "# C wing", "Hall (F) #"])
  Column {
    name: pattern.replace("#", one_of(edit dice, names)),
    unit: one_of(edit dice, units),
    place: Place.all[dice.below(Place.all.size)],
    reading,
  }
}

const dry_names: List<Text> = ["Temp", "Dry bulb", "Air temperature"]
const damp_names: List<Text> = ["Humidity", "RH", "Dew point"]
const in_celsius: List<Text> = ["°C", "℃", "deg C", "Celsius"]
const in_fahrenheit: List<Text> = ["°F", "º F", "degF", "degrees F"]

const in_neither: List<Text> = [
  "g/kg", "g/m3", "g/m³", "g m-3", "gr/lb", "grains", "kg/kg", "lb/lb", "kJ/kg", "ppm", "hPa", "kW",
  "Kelvin",
]

fn any_temperature(edit dice: random.Rng) -> Column {
  if dice.below(2) == 0 { return any_column(edit dice, dry_names, in_celsius, "25") }
  any_column(edit dice, dry_names, in_fahrenheit, "77")
}

fn any_moisture(edit dice: random.Rng) -> (Column, Air) {
  match dice.below(3) {
    0 => (any_column(edit dice, ["Dew point"], in_celsius, "10"), dewy)
    1 => (any_column(edit dice, ["Dew point"], in_fahrenheit, "50"), dewy)
    else => (any_column(edit dice, ["Humidity", "RH"], ["%", "% RH", "percent"], "50"), room)
  }
}

// It's named like the weather, but its unit says that it's something else.
fn any_impostor(edit dice: random.Rng) -> Column {
  match dice.below(4) {
    0 => any_column(edit dice, dry_names + ["Dew point"], ["%"], "19")
    1 => any_column(edit dice, ["Humidity", "RH"], in_celsius + in_fahrenheit, "19")
    else => any_column(edit dice, dry_names + damp_names, in_neither, "19")
  }
}

test "a column is read in the unit that's stated, or not at all, whatever it's called" (
  seed: u32,
  unit: Unit,
) {
  var dice = random.new(seed)
  dry = any_temperature(edit dice)
  (damp, air) = any_moisture(edit dice)
  var table: List<Column> = [dry, damp]
  for _ in 0..dice.below(4) { table.push(any_impostor(edit dice)) }
  dice.shuffle(edit table)
  expect airs(table_text(table), defaults: Defaults { unit }) == [air]

  // With an impostor in place of either, the table has no hours, even after one that has some.
  (missing, names) = each((dry, dry_names), (damp, damp_names))
  impostor = any_column(edit dice, names, in_neither, "19")
  unusable = table_text(table.map(one => if one == missing { impostor } else { one }))
  expect airs(unusable) == []
  expect airs(table_text(table) + unusable) == [air] and airs(unusable + table_text(table)) == [air]
}

test "the weather isn't read from the indoor columns beside it" {
  for text in [
    "Time,Supply air temp,Supply RH,Outside air temp,Outside RH\nx,22,45,25,50",
    "Indoor Temperature,Indoor Humidity,Outdoor Temperature,Outdoor Humidity\n22,45,25,50",
    "Temp,Humidex,Humidity\n25,28,50",
  ] {
    expect airs(text) == [room]
  }
}

test "a wet bulb or a dew point isn't read as the temperature" {
  log = read_weather("Time,WB Temp,DP Temp,DB Temp,RH\n01:00,19,8.7,35,20", Defaults {})
  expect log.hours.map(hour => hour.air) == airs("35,20") and log.headings == [("DB Temp", "RH")]
  expect airs("Time,DP Temp,DB Temp\n01:00,8.7,35") == [Air(3500, saturation(870))]
  expect read_weather("Time,WB Temp,RH\n01:00,19,20", Defaults {}) fails UnknownHeadings {}
}

table Spelling | before: Str    | after: Str {
  first        | ""             | " Temp"
  last         | "Temperature " | ""
  outside      | "Outside "     | " temp (°C)"
  joined       | "temp_"        | ""
  run_in       | ""             | "Temp"
  run_on       | "Temp"         | ""
}

fn Spelling.of(self, name: Str) -> Text { "{@before}{name}{@after}" }

test "only the dry bulb is the temperature, however the three are written" (spelling: Spelling) {
  wet = spelling.of(each("WB", "wb", "Wet bulb"))
  dew = spelling.of(each("DP", "dp", "Td", "dwpt", "Dew point"))
  dry = spelling.of(each("DB", "Dry bulb"))
  expect airs("{wet},{dew},{dry},Outside RH\n18,10,25,50") == [room]
  expect airs("{dew},{wet},{dry}\n10,18,25") == [dewy]
  expect read_weather("{wet},{dew},RH\n18,10,50", Defaults {}) fails UnknownHeadings {}
}

// Headings that logs and weather services put beside the hour's outside air.
const bystanders: List<Text> = [
  "Inside Temp", "Indoor humidity", "Room RH", "Supply air temp", "Return dew point",
  "Server inlet temp", "Chilled water temp", "Sea temperature", "tempmax", "Outside temp min",
  "High Temp", "DailyAverageDryBulbTemperature", "Wind chill temp", "Wet bulb temp", "Humidex",
  "Humidity ratio", "Wind",
]

test "no other columns, in any order, change the hour that's read" (seed: u32) {
  var dice = random.new(seed)
  (temperature, moisture, reading, air) = each(
    ("Temp", "RH", "50", room),
    ("HourlyDryBulbTemperature", "Dew point", "10", dewy),
    ("Outdoor temperature", "Outdoor humidity", "50", room),
    ("OA temp", "Outside dew point", "10", dewy),
  )

  var table: List<(Text, Text)> = [(temperature, "25"), (moisture, reading)]
  for heading in bystanders {
    if dice.below(3) == 0 { table.push((heading, "19")) }
  }

  // A column that says it's outside also beats one whose place isn't known.
  if temperature.starts_with("O") { table += [("Probe 2 temp", "19"), ("Probe 2 RH", "19")] }
  dice.shuffle(edit table)
  expect airs("{table.map(it => it.0).join(",")}\n{table.map(it => it.1).join(",")}") == [air]
}

test "lines above the headings are reported, and don't move the hours" {
  station =
    "latitude,longitude\n52.5,13.4\n\ntime,temperature_2m (°C),relative_humidity_2m (%)\nx,25,50"
  expect airs(station) == [room]
  expect faults(station) == [(1, Fault.above_headings), (2, Fault.above_headings)]

  late = "Site A\n20,40\n21,45\ntemp,rh\n22,40"
  expect read_weather(late, Defaults {}).hours.map(hour => hour.when) == ["Day 1, 00:00"]
  expect faults(late) == [1, 2, 3].map(line_number => (line_number, Fault.above_headings))
}

test "a title doesn't hide the headings, or pass for them" {
  expect airs("Denver 2025\nrh,temp\n50,25") == [room]
  expect airs("Hourly temperature and humidity\nrh,temp\n50,25") == [room]
  expect read_weather("Denver 2025\ntemp,wet bulb\n25,18", Defaults {}) fails UnknownHeadings {}
}

// What people and weather services write above a table.
table Note    | text: Str {
  title       | "Roof station"
  dated_title | "Denver 2025"
  subject     | "Hourly temperature and humidity"
  station     | `723170,"GREENSBORO",NC,-5.0,36.1,-79.95,273`
  position    | "52.5,13.4"
  legend      | "dewpt: - Dew Point Air Temperature (C)"
  units       | "Source,Temperature Units,Relative Humidity Units"
}

// Each of these tables has the same hour.
table Sheet  | headings: Str      | row: Str {
  usual      | "temp,rh"          | "25,50"
  swapped    | "rh,temp"          | "50,25"
  fahrenheit | "temp (F);rh"      | "77;50"
  wide       | "id\twind\trh\tdb" | "7\t3\t50\t25"
}

test "whatever is written above a table, its hours are the same" (drawn: List<Note>, sheet: Sheet) {
  // Headings are only looked for in the first thirty lines.
  notes = drawn[..min(drawn.size, 29)].map(note => "{note.text}\n")
  text = "{notes.join("")}{sheet.headings}\n{sheet.row}\n{sheet.row}"
  expect airs(text) == [room, room]
  expect faults(text) == List.filled_by(notes.size, at => (at + 1, Fault.above_headings))
}

test "a note among the hours is reported, even if it names the columns" {
  text = each("temp,rh\n", "temp,rh\n25,50\n", "25,50\n") + "{Note.subject.text}\n25,50"
  expect airs(text).last() == room and faults(text).size == 1
}

test "a second table is read by its own headings" {
  expect airs("temp (C),rh\n10,40\ntemp (F),rh\n50,40") == airs("10,40\n10,40")
}

test "tables that are pasted one after another give all their hours" (sheets: List<(Sheet, Bool)>) {
  text = sheets.map(((sheet, has_gap)) => {
    "{sheet.headings}\n{if has_gap { "n/a\n" } else { "" }}{sheet.row}\n"
  })

  expect airs(text.join("")) == List.filled(sheets.size, room)
}

// Each hour's place in the calendar, and its whole degrees.
fn calendar(text: Str) -> List<(Int, Int)> {
  read_weather(text, Defaults {}).hours
    .map(hour => (Int(hour.position), hour.air.temperature / 100))
}

const quarter_hours = """
  time,temp,rh
  2026-07-01 00:00,20,40
  2026-07-01 00:15,21,40
  2026-07-01 00:30,22,40
  2026-07-01 00:45,23,40
  2026-07-01 01:00,24,40
  2026-07-01 01:15,25,40
  """

test "readings every fifteen minutes aren't four hours" {
  expect calendar(quarter_hours) == [(0, 20), (1, 24)] and faults(quarter_hours) == []
  expect read_weather(quarter_hours, Defaults {}).further_readings == [3, 4, 5, 7]
}

test "a time that repeats exactly is still an hour" {
  expect calendar(
    "time,temp,rh\n2026-11-01 01:00,20,40\n2026-11-01 01:00,21,40\n2026-11-01 02:00,22,40"
  ) == [(0, 20), (1, 21), (2, 22)]
}

// How loggers write a time. H is the hour, T is the same on a twelve-hour clock, and A is AM or PM.
table Stamp   | headings: Str             | pattern: Str {
  plain       | "time,temp,rh\n"          | "2026-07-D H:N"
  seconds     | "Timestamp,temp,rh\n"     | "2026-07-DTH:N:S.S0-04:00"
  apart       | "Date,Time,temp,rh\n"     | "7/D/2026,T:N:S A"
  hour_column | "Date,Hour,temp,rh\n"     | "D.07.2026,H:N"
  unnamed     | "station,valid,temp,rh\n" | "KPIX,2026-07-D H:N"
  joined      | "time,temp,rh\n"          | "D/07/26:H:N:S"
  bare        | ""                        | "2026-07-D H:N"
}

fn Stamp.of(self, hour: Int, minute: Int) -> Text {
  @pattern
    .replace("DT", "D#")
    .replace("D", (hour / 24 + 1).zero_pad(2))
    .replace("H", (hour % 24).zero_pad(2))
    .replace("T", "{(hour + 11) % 12 + 1}")
    .replace("N", minute.zero_pad(2))
    .replace("S", (minute * 7 % 60).zero_pad(2))
    .replace("A", if hour % 24 < 12 { "AM" } else { "PM" })
    .replace("#", "T")
}

// Each reading is true if the logger managed to take it.
type HourOfReadings = List<Bool> where 1 <= it.size <= 6

test "however often it's read, an hour is counted once, in its own place" (
  stamp: Stamp,
  log: List<HourOfReadings>,
) {
  var text = "{stamp.headings}{stamp.of(10, 0)},-1,40\n", hours: List<(Int, Int)> = [(0, -1)]
  for at, readings in log {
    for nth, is_taken in readings {
      text.add("{stamp.of(at + 11, 3 + 10 * nth)},{if is_taken { "{nth}" } else { "M" }},40\n")
    }

    if readings.find(true) is some(first) { hours.push((at + 1, first)) }
  }

  expect calendar(text) == hours
  expect faults(text).size == log.sum(readings => readings.count(is_taken => not is_taken))
}

test "hours aren't left out for a colon that isn't before their minutes" {
  expect calendar(
    each(
      "time(UTC),T2m,RH\n20050101:0010,20,40\n20050101:0110,21,40",
      "time,temp,rh\n2026-11-01T01:00-04:00,20,40\n2026-11-01T01:00-05:00,21,40",
      "time,temp,rh\n2026:07:01 12:00,20,40\n2026:07:02 12:00,21,40",
      "time,temp,rh\n01/Jul/2026:12:00,20,40\n01/Jul/2026:13:00,21,40",
      "temp,rh,sunrise\n20,40,05:31\n21,40,05:32",
    )
  ) == [(0, 20), (1, 21)]
}

test "a humidity of 0.89 is 89% if all of its table's are fractions" {
  expect airs("temp,humidity\n25,0.5\n28,0.89") == airs("25,50\n28,89")
  expect airs("temp,humidity\n25,0.5\n28,40")
    == [Air.at_humidity(2500, 0.5), Air.at_humidity(2800, 40.0)]
  expect airs("temp,humidity\n25,0.5%") == [Air.at_humidity(2500, 0.5)]
}

test "a fraction may be up to 1.05, with or without headings, and a dew point is never one" {
  expect airs("10,1.05\n10,0") == airs("10,100\n10,0")
  expect airs("10,1.06\n10,1") == [Air.at_humidity(1000, 1.06), Air.at_humidity(1000, 1.0)]
  expect airs("temp,dew\n10,0.5") == [Air(1000, saturation(50))]
}

type Damp = Int where 2 <= it <= 105
type Humidities = List<Damp> where 1 <= it.size <= 5

table Notation | divisor: F64 | sign: Str {
  percent      | 1.0          | ""
  signed       | 1.0          | "%"
  fraction     | 100.0        | ""
}

test "each table's humidities are the same, as percentages or as fractions" (
  tables: List<(Notation, Humidities)>,
) {
  var text = "", expected = List<Int>()
  for at, (notation, humidities) in tables {
    text.add("time,temp,rh\n")
    for hour, humidity in humidities {
      text.add(
        "{at} {hour}:00,25,{(F64(humidity) / notation.divisor).to_fixed(2)}{notation.sign}\n"
      )
      expected.push(min(humidity, 100))
    }

    // Lines that aren't hours have no say.
    text.add("{at} {humidities.size - 1}:30,25,40\nx,25,999\nx,M,40\n")
  }

  expect airs(text).map(air => air.humidity().round().to_int_clamped()) == expected
}

const epw_headings = """
  LOCATION,Phoenix,AZ,USA
  DESIGN CONDITIONS,0
  TYPICAL/EXTREME PERIODS,0
  GROUND TEMPERATURES,0
  HOLIDAYS/DAYLIGHT SAVINGS,No,0,0,0
  COMMENTS 1,"Measured 6" above the roof
  COMMENTS 2,
  DATA PERIODS,1,1,Data,Sunday, 1/ 1,12/31
  """

const epw_hour = "1995,7,1,15,0,?9?9,35.0,8.7,20,83400\n"

test "an EPW file that lacks some of its headings loses no hours" {
  text = epw_headings.lines()[..each(1..=8)].join("\n") + "\n" + epw_hour.repeat(9)
  expect airs(text) == List.filled(9, Air(3500, saturation(870))) and faults(text) == []
}

test "an EPW heading is known in quotes, or in small letters" {
  text = `"LOCATION",Denver` + "\nData Periods ,1\n" + epw_hour
  expect read_weather(text, Defaults {}).hours.map(hour => hour.position) == [0]
    and faults(text) == []
}

test "a damaged line at the top of an EPW file isn't taken for a heading" {
  text = "LOCATION,Denver\nx995,7,1\n" + epw_hour
  expect airs(text).size == 1 and faults(text) == [(2, Fault.no_temperature)]
}

test "an EPW file gives its place and its dates" {
  text = "{epw_headings}\n"
    + "1999,7,4,1,0,?9?9,25.0,10.0,39,97000\n1999,7,4,2,0,?9?9,99.9,99.9,999,97000\n"
  expect read_weather(text, Defaults { unit: :fahrenheit }) == Reading {
    hours: [Hour { position: 0, when: "4 Jul, 00:00", air: dewy }],
    problems: [Problem { line_number: 10, fault: :temperature_range }],
    place: "Phoenix",
  }
}

const chicago = """
  LOCATION,Chicago Ohare Intl Ap,IL,USA,TMY3,725300,41.98,-87.92,-6.0,201.0
  GROUND TEMPERATURES,3,.5,,,,-1.89,-3.06,-0.99,2.23
  DATA PERIODS,1,1,Data,Sunday, 1/ 1,12/31
  1995,7,1,15,0,?9?9,20.0,8.7,48,99000,0,0
  1995,7,1,16,0,?9?9,21.0,8.7,45,99000,0,0
  """

test "a second EPW file's opening lines aren't hours" {
  expect calendar(chicago + each("\n", "") + chicago) == [(0, 20), (1, 21), (2, 20), (3, 21)]
}

// What may label a line that sums up the others, or open an EPW file.
const not_hours: List<Text> = [
  "Average",
  "AVG.",
  "Monthly mean",
  "Median:",
  "Minimum",
  "min",
  "Maximum",
  "Max for July",
  "Totals",
  "Grand Total",
  "Sum",
  "LOCATION",
  "\u{feff}LOCATION",
  `"DESIGN CONDITIONS"`,
  "TYPICAL/EXTREME PERIODS",
  "Ground Temperatures",
  "HOLIDAYS/DAYLIGHT SAVINGS",
  "COMMENTS 1",
  "COMMENTS 2",
  "DATA PERIODS",
]

// What may label an hour, though it's a little like those.
const hour_labels: List<Text> = [
  "13:00",
  "4 Jul",
  "noon",
  "Minneapolis",
  "Summit",
  "Max Planck roof 13:00",
  "Location B",
  "13 max",
]

// In each of these tables, a line would be an hour whatever its label.
table Carrier | opening: Str        | after_label: Str {
  commas      | "Time,Temp,RH\n"    | ",#,50"
  tabs        | "Time\tTemp\tRH\n"  | "\t#\t50"
  semicolons  | "Time;RH;Temp\n"    | ";50;#"
  bare        | ""                  | ",#,50"
  epw         | "LOCATION,Denver\n" | ",7,1,15,0,?9?9,#,-9.0"
}

test "only the weather is counted, in its own places, whatever lines come among it" (
  carrier: Carrier,
  seed: u32,
) {
  var dice = random.new(seed)
  var text = Text(carrier.opening), hours = List<(Int, Int)>(), reported = List<Int>()
  for at in 0..12 {
    is_weather = at == 0 or dice.below(2) == 0
    label = one_of(edit dice, if is_weather { hour_labels } else { not_hours })
    text.add("{label}{carrier.after_label.replace("#", "{at}")}\n")
    if is_weather { hours.push((hours.size, at)) } else { reported.push(text.lines().size) }
  }

  expect calendar(text) == hours and faults(text).map(fault => fault.0) == reported
}

test "a bad line is reported by its number, and leaves a gap" {
  text = "25,50\n\nabc,50\n25,\n25,140\n75,50\n1,25,50\nNaN,50\n1e300,50\n25,50"
  expect faults(text) == [
    (3, Fault.no_temperature),
    (4, Fault.no_moisture),
    (5, Fault.humidity_range),
    (6, Fault.temperature_range),
    (7, Fault.not_two_numbers),
    (8, Fault.no_temperature),
    (9, Fault.temperature_range),
  ]
  expect read_weather(text, Defaults {}).hours.map(hour => hour.when)
    == ["Day 1, 00:00", "Day 1, 08:00"]
}

test "cells that don't line up with their headings aren't read from the wrong column" {
  expect faults("temp,rh\n25,5,50,2\n25,50,,") == [(2, Fault.misaligned)]
  expect faults("dry bulb rh wind\n25 50 3") == [(2, Fault.misaligned)]
}

test "a reading just past saturation is fog, and one far past it is a mistake" {
  expect airs("10,103") == [Air(1000, saturation(1000))]
  expect airs("temp,dew\n10,10.5") == [Air(1000, saturation(1000))]
  expect faults("temp,dew\n10,50") == [(2, Fault.dew_point_range)]
}

test "a reading at its limit is an hour, and one just past it is reported" {
  expect faults("10,0\n10,105\n−60,50\n60,50") == [] and faults("temp,dew\n10,11\n10,-90") == []
  expect faults("10,-0.1\n10,105.1") == [(1, Fault.humidity_range), (2, Fault.humidity_range)]
  expect faults("-60.01,50\n60.01,50")
    == [(1, Fault.temperature_range), (2, Fault.temperature_range)]
  expect faults("temp,dew\n10,11.01\n10,-90.01")
    == [(2, Fault.dew_point_range), (3, Fault.dew_point_range)]
}

test "headings are looked for in the first thirty lines" {
  expect airs("Note\n".repeat(29) + "temp,rh\n25,50") == [room]
  expect read_weather("Note\n".repeat(30) + "temp,rh\n25,50", Defaults {}) fails UnknownHeadings {}
}

test "columns with unknown headings aren't guessed at" {
  expect read_weather("temp,wet bulb\n25,18", Defaults {}) fails UnknownHeadings {}
  expect faults("temp,humidity ratio\n25,8") == [(2, Fault.wrong_unit(:humidity))]
  expect read_weather("temperature and humidity\t\n25\t8", Defaults {}) fails UnknownHeadings {}
  expect airs(" \n") == []
}

test "every hour that's written is read back" (written: List<(Temperature, Percent)>) {
  hours =
    airs(written.map(((at, humidity)) => "{(F64(at) / 100.0).to_fixed(2)},{humidity}").join("\n"))
  expect hours.size == written.size
  are_fractions = written.all(((_, humidity)) => humidity <= 1)
  for at, (temperature, figure) in written {
    humidity = if are_fractions { 100 * figure } else { figure }
    expect hours[at].temperature == temperature
    expect (hours[at].moisture - moisture_at_humidity(temperature, humidity)).abs() <= 1
  }
}

type Form = bare | headed | epw
type Written = good(Temperature) | bad | blank

table LineEnd | text: Str {
  unix        | "\n"
  windows     | "\r\n"
  old_mac     | "\r"
}

table opening_lines(form: Form) -> Str {
  :bare   => "0,50"
  :headed => "temp,rh\n0,50"
  :epw    => "LOCATION,Denver\n1995,7,1,1,0,?,0,-70"
}

fn line_for(form: Form, written: Written) -> Text {
  celsius = match written {
    :good(temperature) => (F64(temperature) / 100.0).to_fixed(2)
    :bad => "n/a"
    :blank => return " "
  }

  if form == :epw { "1995,7,1,1,0,?,{celsius},-70" } else { "{celsius},50" }
}

test "each line ends up as its own hour, or is reported by its own number" (
  form: Form,
  end: LineEnd,
  body: List<Written>,
) {
  var lines = opening_lines(form).lines().map(line => Text(line))
  var hours: List<(Int, Int)> = [(0, 0)], reported = List<Int>()
  for written in body {
    lines.push(line_for(form, written))
    match written {
      :good(temperature) => hours.push((hours.size + reported.size, temperature))
      :bad => reported.push(lines.size)
      :blank => {}
    }
  }

  found = read_weather(lines.join(end.text), Defaults {})
  expect found.hours.map(hour => (Int(hour.position), Int(hour.air.temperature))) == hours
  expect found.problems.map(problem => problem.line_number) == reported
}

test "no text makes the reader panic" (text: Text) {
  start = each("", "temp,rh\n", "LOCATION,x\n")
  _ = read_weather(start + text, Defaults {}) catch _ { return }
}
