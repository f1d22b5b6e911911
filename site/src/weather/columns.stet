// Works out which columns of a pasted table hold the weather.
import csv
import unicode
import ./units { Stated, as_letter, in_cell, stated_unit }

pub table Unit | label: Str {
  celsius      | "°C"
  fahrenheit   | "°F"
}

pub table Measure | label: Str {
  humidity        | "Relative humidity, %"
  dew_point       | "Dew point"
}

// What to take the numbers for, where no heading says.
pub data Defaults { unit: Unit = :celsius, measure: Measure = :humidity }

// A column that can't be read, since it's in another kind of unit.
pub type Misfit = temperature | moisture

// `headings` are the temperature's and the moisture's, as they were written.
pub data Columns {
  temperature: Int,
  moisture: Int,
  measure: Measure,
  unit: Unit,
  dew_unit: Unit,
  time: List<Int> = [],
  headings: (Text, Text)? = none,
  misfit: Misfit? = none,
}

pub type Separator = tab | semicolon | comma | spaces

pub fn Separator.of(line: Str) -> Separator {
  if line.has('\t') { return :tab }
  if line.has(';') { return :semicolon }
  if line.has(',') { :comma } else { :spaces }
}

// A line whose quotes don't pair up has no cells.
pub fn Separator.cells(self, line: Str) -> List<Text> {
  mark: csv.Separator = match self {
    :tab => '\t'
    :semicolon => ';'
    :comma => ','
    :spaces => return line.words().list().map(word => Text(word))
  }

  rows = csv.rows(line, mark) catch _ { return [] }
  (rows.first() else return []).map(cell => Text(unicode.trim(cell)))
}

// A comma inside a cell is a decimal mark.
pub fn number(cell: Str) -> F64? {
  value = try cell.replace(",", ".").replace("−", "-").to_float()
  if value.is_finite() { value } else { none }
}

// A column as its table describes it, in small letters.
data Label { name: Text, unit: Stated? }

fn labels_of(headings: [Text], units: [Text]) -> List<Label> {
  List.filled_by(headings.size, at => {
    name = headings[at].lower_ascii()
    Label { name, unit: stated_unit(name, (units.get(at) else "").lower_ascii()) }
  })
}

fn Label.could_be_degrees(self) -> Bool { @unit is none | some(:degrees(_)) }

fn Label.could_be(self, measure: Measure) -> Bool {
  match measure {
    :humidity => @unit is some(:percent) or (@unit is none and not is_absolute(@name))
    :dew_point => @could_be_degrees()
  }
}

fn Label.measure(self) -> Measure {
  if not is_dew_point(@name) { return :humidity }
  if is_humidity(@name) and @could_be(:humidity) { :humidity } else { :dew_point }
}

// With no unit stated, a lone letter may be one, as in "temp_f". But not in "Hall F temp".
fn Label.degrees(self) -> Unit? {
  if @unit is some(:degrees(unit)) { return unit }
  words = words_of(@name)
  named_at = try words.find_where(word => names_weather(word))
  words[named_at..].filter_map(word => as_letter(word)).first()
}

fn misfit_of(dry: Label, damp: Label, measure: Measure) -> Misfit? {
  if not dry.could_be_degrees() { return :temperature }
  if damp.could_be(measure) { none } else { :moisture }
}

// It's none unless the headings name a temperature, and a humidity or a dew point. `units` are the
// cells of any line of units. A column in another kind of unit is only chosen for want of any
// other.
pub fn Columns.from_headings(headings: [Text], units: [Text], defaults: Defaults) -> Columns? {
  // Every failed reading is tried as headings, so it pays to turn those away before finding units.
  if not headings.any(heading => is_temperature(heading.lower_ascii())) { return none }

  labels = labels_of(headings, units)
  positions = List.filled_by(labels.size, at => at)
  temperature = try positions
    .filter(at => is_temperature(labels[at].name))
    .min_by(at => (not labels[at].could_be_degrees(), doubt(labels[at].name)))
  moisture = try positions
    .filter(at => is_humidity(labels[at].name) or is_dew_point(labels[at].name))
    .min_by(at => {
      measure = labels[at].measure()
      (
        not labels[at].could_be(measure),
        is_absolute(labels[at].name) and measure == :humidity,
        doubt(labels[at].name),
        measure != :humidity,
      )
    })

  (dry, damp) = (labels[temperature], labels[moisture])
  misfit = misfit_of(dry, damp, damp.measure())
  if moisture == temperature and misfit is none { return none }

  unit = dry.degrees() else defaults.unit
  Columns {
    temperature,
    moisture,
    measure: damp.measure(),
    unit,
    dew_unit: damp.degrees() else unit,
    time: positions.filter(at => mentions(labels[at].name, ["time", "date"])),
    headings: (headings[temperature], headings[moisture]),
    misfit,
  }
}

// These cells give degrees for the temperature or the dew point.
pub fn Columns.has_degrees_in(self, cells: [Text]) -> Bool {
  gives_degrees(cells, @temperature) or (@measure == :dew_point and gives_degrees(cells, @moisture))
}

fn gives_degrees(cells: [Text], at: Int) -> Bool {
  in_cell((cells.get(at) else "").lower_ascii()) is some(:degrees(_))
}

// Which of these columns is in another kind of unit, if these cells are put over them.
pub fn Columns.misfit_under(self, cells: [Text]) -> Misfit? {
  labels = labels_of([try cells.get(@temperature), try cells.get(@moisture)], [])
  misfit_of(labels[0], labels[1], @measure)
}

// With no headings, a line is two numbers, perhaps after a date and a time. It's none if there are
// more numbers than that, since there's no telling which are meant.
pub fn Columns.from_cells(cells: [Text], defaults: Defaults) -> Columns? {
  if cells.size < 2 or cells[..cells.size - 2].any(cell => number(cell) is not none) { return none }
  Columns {
    temperature: cells.size - 2,
    moisture: cells.size - 1,
    measure: defaults.measure,
    unit: defaults.unit,
    dew_unit: defaults.unit,
    time: List.filled_by(cells.size - 2, at => at),
  }
}

// A log may have several temperatures or humidities. The one with the least doubt is taken for the
// hour's outside air.
fn doubt(name: Str) -> Int {
  is_elsewhere = mentions(name, ["indoor", "inside", "room", "supply", "return", "inlet", "water"])
    or has_word(name, ["sea"])
  is_derived =
    mentions(name, ["max", "min", "daily", "monthly", "chill"]) or has_word(name, ["high", "low"])
  if is_elsewhere or is_derived { return 2 }
  if mentions(name, ["outside", "outdoor"]) or has_word(name, ["oa"]) { 0 } else { 1 }
}

pub fn names_weather(name: Str) -> Bool {
  is_temperature(name) or is_humidity(name) or is_dew_point(name)
}

fn is_temperature(name: Str) -> Bool {
  (mentions(name, ["temp", "dry"]) or has_word(name, ["t", "db", "tdb", "t2m", "tmpc", "tmpf"]))
    and not mentions(name, ["dew", "wet", "apparent", "feel", "soil"])
    and not has_short_name(name, ["wb"])
    and not is_dew_point(name)
}

fn is_humidity(name: Str) -> Bool {
  (mentions(name, ["humid"]) or has_word(name, ["rh", "rh2m", "relh", "rhum"]))
    and not name.contains("humidex")
}

// Such a humidity isn't in percent, unless its table says that it is.
fn is_absolute(name: Str) -> Bool {
  mentions(name, ["ratio", "specific", "absolute"]) or has_word(name, ["abs"])
}

fn is_dew_point(name: Str) -> Bool {
  mentions(name, ["dew"]) or has_short_name(name, ["dp", "td", "dwpt", "dwpc", "dwpf"])
}

// It may be a word, or be run into "temp", as in "WBTemp".
fn has_short_name(name: Str, wanted: [Str]) -> Bool {
  has_word(name.replace("temperature", " ").replace("temp", " "), wanted)
}

pub fn mentions(name: Str, parts: [Str]) -> Bool { parts.any(part => name.contains(part)) }

pub fn has_word(name: Str, wanted: [Str]) -> Bool { words_of(name).any(word => wanted.has(word)) }

pub fn words_of(name: Str) -> List<Text> {
  spaced = name.bytes.map(byte => if byte is 'a'..='z' | '0'..='9' { byte } else { ' ' })
  spaced.words().list().map(word => word.utf8_lossy())
}
