import random
import ../rules/moist_air { Air }
import ../rules/saturation { saturation }
import ./columns { Defaults }
import ./faults { Fault }
import ./reading { read_weather }
import ./samples { airs, dewy, faults_in, one_of, room }

test "a unit is known as a sign, or run into its heading" {
  expect airs("TimeEST,TemperatureF,Humidity\nx,41,65") == airs("5,65")
  expect airs("Temp(℉),RH\n41,65") == airs("5,65")
}

test "a heading's unit beats the dialog's, however it's written" {
  (dry, dew) = each(("Temperature", "Dew Point"), ("temp", "dewpoint"), ("DryBulb", "Dew"))
  (fahrenheit, celsius) = each(
    ("F", "C"),
    ("_f", "_c"),
    (" (°F)", " (°C)"),
    ("℉", "℃"),
    (" [deg F]", " [deg C]"),
    ("DegF", "DegC"),
    ("Fahrenheit", "Celsius"),
  )

  defaults = Defaults { unit: each(Unit.celsius, Unit.fahrenheit) }
  expect airs("{dry}{fahrenheit},{dew}{celsius}\n77,10", defaults: defaults) == [dewy]
  expect airs("{dry}{celsius},{dew}{fahrenheit}\n25,50", defaults: defaults) == [dewy]
}

test "a line under the headings can give the units" {
  expect airs("Time,Temp,RH\n,°F,%\n1:00,50,50") == airs("10,50")
  expect airs("Time,Temp,RH\nGMT-05:00,°F,%\n1:00,50,50") == airs("10,50")
  expect airs("temp dew\n°F -\n77 50") == [dewy]
  expect airs("Time,Temp,Dew point\nTS,Deg F,Deg F\n1:00,95,47.7") == [Air(3500, saturation(872))]
}

// Where a table states a column's unit. One that's `contradicted` is in the heading, over a line of
// units that has the other kind of degrees.
type Place = round | square | after_name | line_of_units | contradicted
data Column { name: Text, unit: Text, place: Place, reading: Text }

fn Column.heading(self) -> Text {
  match @place {
    :round | :contradicted => "{@name} ({@unit})"
    :square => "{@name} [{@unit}]"
    :after_name => "{@name} {@unit}"
    :line_of_units => @name
  }
}

fn Column.under(self) -> Text {
  match @place {
    :round | :square | :after_name => ""
    :line_of_units => @unit
    :contradicted => if @unit == Unit.celsius.label { "deg F" } else { "degC" }
  }
}

fn table_text(table: [Column], mark: Str = ",") -> Text {
  [table.map(one => one.heading()), table.map(one => one.under()), table.map(one => one.reading)]
    .filter(cells => cells.any(cell => not cell.is_empty()))
    .map(cells => "{cells.join(mark)}\n")
    .join("")
}

fn in_degrees(name: Str, celsius: Int, unit: Unit, place: Place) -> Column {
  reading = if unit == :celsius { celsius } else { celsius * 9 / 5 + 32 }
  Column { name, unit: unit.label, place, reading: "{reading}" }
}

test "each column is read in its own unit, wherever its table says it" (
  unit: Unit,
  tables: List<(Unit, Place, Unit, Place)>,
) {
  mark = each(",", "\t", ";")
  var text = ""
  for (dry_unit, dry_place, dew_unit, dew_place) in tables {
    dry = in_degrees("Temp", 25, dry_unit, dry_place)
    dew = in_degrees("Dew point", 10, dew_unit, dew_place)
    has_units = not dry.under().is_empty() or not dew.under().is_empty()
    time = Column { name: "Time", unit: "", place: :line_of_units, reading: "1:00" }
    sun = Column { ..time, name: "Sun", unit: if has_units { "W/m2" } else { "" }, reading: "0" }
    text.add(table_text([time, dry, dew, sun], mark: mark))
  }

  // Only a later table's headings are reported, and each leaves a gap.
  found = read_weather(text, Defaults { unit })
  expect found.hours.map(hour => (Int(hour.position), hour.air))
    == List.filled_by(tables.size, at => (2 * at, dewy))
  expect found.problems.size == max(tables.size - 1, 0)
}

test "no other line is taken for units" {
  expect faults_in("time,temp,rh\n0:00,F,F\n1:00,25,50") == [(2, Fault.no_temperature)]
  expect faults_in("temp,rh\nF,40\n25,50") == [(2, Fault.no_temperature)]
  expect faults_in("temp,rh\nM,M\n25,50") == [(2, Fault.no_temperature)]
  expect faults_in("temp,rh\nMM,MM\n25,50") == [(2, Fault.no_temperature)]
  expect airs("temp,rh\n25,50\n°F,%\n25,50") == [room, room]

  // Spaces don't show which column has no unit.
  expect faults_in("time temp dew\n°F °C\n1:00 25 10") == [(2, Fault.misaligned)]
}

test "a word that only ends in a unit's letter isn't a unit" {
  expect airs("Temp roof,RH\n25,50") == [room]
  expect airs("Temp UTC,RH\n77,50", defaults: Defaults { unit: :fahrenheit }) == [room]
}

test "a stated unit outranks the rest of a column's name" {
  expect airs("Temp (C),Abs. humidity (g/m3),Rel. humidity (%)\n26,17.0,70") == airs("26,70")
  expect airs("Hall F temp (°C),RH (%)\n26,70") == airs("26,70")
  expect airs("AHU-C temp,RH\n°F,%\n41,50") == airs("5,50")
}

test "a humidity in another kind of unit isn't read as a percentage" {
  expect airs("Temp,Humidity\n°C,g/kg\n26,14.8") == []
  expect airs("Temp (F),Humidity (gr/lb)\n78.8,103") == []
}

test "a column in another kind of unit is reported as that" {
  expect faults_in("Temp (K),RH\n299,70") == [(2, Fault.wrong_unit(:temperature))]
  expect faults_in("Temp,Humidity\n,g/kg\n26,14.8") == [(3, Fault.wrong_unit(:humidity))]
  expect faults_in("Temp,Dew point [hPa]\n26,23.5") == [(2, Fault.wrong_unit(:dew_point))]
}

test "a later table in another kind of unit isn't read by the first one's headings" {
  first = each("Time,Temp,RH\n13:00,25,50", "13:00,25,50")
  later = each("Time,Temp (C),Moisture (g/kg)", "Time,Power (kW),Load", "Time,Dry,Wet\n,°F,°F")
  expect airs("{first}\n{later}\n14:00,50,45") == [room]
}

test "a failed reading doesn't end its table, even if it mentions a unit" {
  expect airs("Time,Temp,RH\n13:00,25,50\n14:00,no power (kW),--\n15:00,25,50") == [room, room]
}

test "what only looks like a unit leaves a column as it is" {
  for headings in [
    "Temp (outside),RH (0-1 or 0-100)",
    "Temp at 50% load,RH (%) at 20°C",
    "Temp (O/A),RH (C wing)",
    "50 kW hall temp (C),RH w/ shield",
    `"Temp, °C (LGR S/N: 10)","RH, % (LGR S/N: 10)"`,
    "Hall F temp,Hall F RH",
    "Hall F temp_c,RH",
    "Operations temp,Operations humidity (%)",
    "Temp,ABS line RH (%)",
    "Temp/humidity probe (°C),Temp/humidity probe (%)",
  ] {
    expect airs("{headings}\n25,50") == [room]
  }

  expect airs("Temp,Specific humidity (%),RH\n25,1,50") == [room]
  expect airs("Temp,Abs. humidity,Rel. humidity\n25,11,50") == [room]
  expect airs("Hall F temp (°C),Hall F dew point\n25,10") == [dewy]
  expect airs("AHU-C temp,RH\n77,50", defaults: Defaults { unit: :fahrenheit }) == [room]
}

// Its name has a hall's or a machine's letter, which may look like a unit.
fn any_column(edit dice: random.Rng, names: [Str], units: [Str], reading: Str) -> Column {
  pattern = one_of(edit dice, ["#", "Hall F #", "AHU-C #", "# hall F", "# C wing", "Hall (F) #"])
  places = Place.all.filter(place => place != :contradicted)
  Column {
    name: pattern.replace("#", one_of(edit dice, names)),
    unit: one_of(edit dice, units),
    place: places[dice.below(places.size)],
    reading,
  }
}

const dry_names: List<Text> = ["Temp", "Dry bulb", "Air temperature"]
const damp_names: List<Text> = ["Humidity", "RH", "Dew point"]
const in_celsius: List<Text> = ["°C", "℃", "deg C", "Celsius"]
const in_fahrenheit: List<Text> = ["°F", "º F", "degF", "degrees F"]

const in_neither: List<Text> = [
  "g/kg", "g/m3", "g/m³", "g m-3", "gr/lb", "grains", "kg/kg", "lb/lb", "kJ/kg", "ppm", "hPa", "kW",
  "Kelvin",
]

fn any_temperature(edit dice: random.Rng) -> Column {
  if dice.below(2) == 0 { return any_column(edit dice, dry_names, in_celsius, "25") }
  any_column(edit dice, dry_names, in_fahrenheit, "77")
}

fn any_moisture(edit dice: random.Rng) -> (Column, Air) {
  match dice.below(3) {
    0 => (any_column(edit dice, ["Dew point"], in_celsius, "10"), dewy)
    1 => (any_column(edit dice, ["Dew point"], in_fahrenheit, "50"), dewy)
    else => (any_column(edit dice, ["Humidity", "RH"], ["%", "% RH", "percent"], "50"), room)
  }
}

// It's named like the weather, but its unit says that it's something else.
fn any_impostor(edit dice: random.Rng) -> Column {
  match dice.below(4) {
    0 => any_column(edit dice, dry_names + ["Dew point"], ["%"], "19")
    1 => any_column(edit dice, ["Humidity", "RH"], in_celsius + in_fahrenheit, "19")
    else => any_column(edit dice, dry_names + damp_names, in_neither, "19")
  }
}

test "a column is read in the unit that's stated, or not at all, whatever it's called" (
  seed: u32,
  unit: Unit,
) {
  var dice = random.new(seed)
  dry = any_temperature(edit dice)
  (damp, air) = any_moisture(edit dice)
  var table: List<Column> = [dry, damp]
  for _ in 0..dice.below(4) { table.push(any_impostor(edit dice)) }
  dice.shuffle(edit table)
  expect airs(table_text(table), defaults: Defaults { unit }) == [air]

  // With an impostor in place of either, the table has no hours, even after one that has some.
  (missing, names) = each((dry, dry_names), (damp, damp_names))
  impostor = any_column(edit dice, names, in_neither, "19")
  unusable = table_text(table.map(one => if one == missing { impostor } else { one }))
  expect airs(unusable) == []
  expect airs(table_text(table) + unusable) == [air] and airs(unusable + table_text(table)) == [air]
}
