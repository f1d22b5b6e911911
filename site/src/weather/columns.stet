// Works out which columns of a pasted table hold the weather.
import csv
import unicode

pub table Unit | label: Str {
  celsius      | "°C"
  fahrenheit   | "°F"
}

pub table Measure | label: Str {
  humidity        | "Relative humidity, %"
  dew_point       | "Dew point"
}

// What to take the numbers for, where no heading says.
pub data Defaults { unit: Unit = :celsius, measure: Measure = :humidity }

// `headings` are the temperature's and the moisture's, as they were written.
pub data Columns {
  temperature: Int,
  moisture: Int,
  measure: Measure,
  unit: Unit,
  dew_unit: Unit,
  time: List<Int> = [],
  headings: (Text, Text)? = none,
}

pub type Separator = tab | semicolon | comma | spaces

pub fn Separator.of(line: Str) -> Separator {
  if line.has('\t') { return :tab }
  if line.has(';') { return :semicolon }
  if line.has(',') { :comma } else { :spaces }
}

// A line whose quotes don't pair up has no cells.
pub fn Separator.cells(self, line: Str) -> List<Text> {
  mark: csv.Separator = match self {
    :tab => '\t'
    :semicolon => ';'
    :comma => ','
    :spaces => return line.words().list().map(word => Text(word))
  }

  rows = csv.rows(line, mark) catch _ { return [] }
  (rows.first() else return []).map(cell => Text(unicode.trim(cell)))
}

// A comma inside a cell is a decimal mark.
pub fn number(cell: Str) -> F64? {
  value = try cell.replace(",", ".").replace("−", "-").to_float()
  if value.is_finite() { value } else { none }
}

// It's none unless the headings name a temperature, and a humidity or a dew point.
pub fn Columns.from_headings(headings: [Text], defaults: Defaults) -> Columns? {
  names = headings.map(heading => heading.lower_ascii())
  positions = List.filled_by(names.size, at => at)
  temperature = try positions.filter(at => is_temperature(names[at])).min_by(at => doubt(names[at]))
  unit = unit_of(names[temperature]) else defaults.unit
  moisture = try positions
    .filter(at => is_humidity(names[at]) or is_dew_point(names[at]))
    .min_by(at => (doubt(names[at]), not is_humidity(names[at])))
  if moisture == temperature { return none }

  var time = List<Int>()
  for at, name in names {
    if mentions(name, ["time", "date"]) { time.push(at) }
  }

  Columns {
    temperature,
    moisture,
    measure: if is_humidity(names[moisture]) { :humidity } else { :dew_point },
    unit,
    dew_unit: unit_of(names[moisture]) else unit,
    time,
    headings: (headings[temperature], headings[moisture]),
  }
}

// Takes units from the cells under the headings, for each column whose heading has none. It's none
// if those cells name no unit for these columns.
pub fn Columns.with_units(self, cells: [Text]) -> Columns? {
  (dry_heading, damp_heading) = try @headings
  dry = unit_of((cells.get(@temperature) else "").lower_ascii())
  dew = unit_of((cells.get(@moisture) else "").lower_ascii())
  if dry is none and (dew is none or @measure == :humidity) { return none }

  unit = unit_of(dry_heading.lower_ascii()) else (dry else @unit)
  Columns { ..self, unit, dew_unit: unit_of(damp_heading.lower_ascii()) else (dew else unit) }
}

// With no headings, a line is two numbers, perhaps after a date and a time. It's none if there are
// more numbers than that, since there's no telling which are meant.
pub fn Columns.from_cells(cells: [Text], defaults: Defaults) -> Columns? {
  if cells.size < 2 or cells[..cells.size - 2].any(cell => number(cell) is not none) { return none }
  Columns {
    temperature: cells.size - 2,
    moisture: cells.size - 1,
    measure: defaults.measure,
    unit: defaults.unit,
    dew_unit: defaults.unit,
    time: List.filled_by(cells.size - 2, at => at),
  }
}

// A log may have several temperatures or humidities. The one with the least doubt is taken for the
// hour's outside air.
fn doubt(name: Str) -> Int {
  is_elsewhere = mentions(name, ["indoor", "inside", "room", "supply", "return", "inlet", "water"])
    or has_word(name, ["sea"])
  is_derived =
    mentions(name, ["max", "min", "daily", "monthly", "chill"]) or has_word(name, ["high", "low"])
  if is_elsewhere or is_derived { return 2 }
  if mentions(name, ["outside", "outdoor"]) or has_word(name, ["oa"]) { 0 } else { 1 }
}

fn is_temperature(name: Str) -> Bool {
  (mentions(name, ["temp", "dry"]) or has_word(name, ["t", "db", "tdb", "t2m", "tmpc", "tmpf"]))
    and not mentions(name, ["dew", "wet", "apparent", "feel", "soil"])
    and not has_short_name(name, ["wb"])
    and not is_dew_point(name)
}

fn is_humidity(name: Str) -> Bool {
  (mentions(name, ["humid"]) or has_word(name, ["rh", "rh2m", "relh", "rhum"]))
    and not mentions(name, ["ratio", "specific", "absolute", "g/kg", "humidex"])
}

fn is_dew_point(name: Str) -> Bool {
  mentions(name, ["dew"]) or has_short_name(name, ["dp", "td", "dwpt", "dwpc", "dwpf"])
}

// It may be a word, or be run into "temp", as in "WBTemp".
fn has_short_name(name: Str, wanted: [Str]) -> Bool {
  has_word(name.replace("temperature", " ").replace("temp", " "), wanted)
}

fn unit_of(name: Str) -> Unit? {
  if mentions(name, ["fahrenheit", "℉"]) or has_unit_letter(name, "f") { return :fahrenheit }
  if mentions(name, ["celsius", "℃"]) or has_unit_letter(name, "c") { :celsius } else { none }
}

// The letter may stand alone, or be run into one of these, as in "TemperatureF".
const unit_stems: List<Text> = ["temperature", "temp", "tmp", "bulb", "dew", "point", "dwp", "deg"]

fn has_unit_letter(name: Str, letter: Str) -> Bool {
  words_of(name)
    .any(word => word == letter or unit_stems.any(stem => word.ends_with("{stem}{letter}")))
}

fn mentions(name: Str, parts: [Str]) -> Bool { parts.any(part => name.contains(part)) }

fn has_word(name: Str, wanted: [Str]) -> Bool { words_of(name).any(word => wanted.has(word)) }

fn words_of(name: Str) -> List<Text> {
  spaced = name.bytes.map(byte => if byte is 'a'..='z' | '0'..='9' { byte } else { ' ' })
  spaced.words().list().map(word => word.utf8_lossy())
}
