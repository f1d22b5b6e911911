// Works out which columns of a pasted table hold the weather.
import ./cells { number }
import ./names { doubt, is_absolute, is_dew_point, is_humidity, is_temperature }
import ./units { Stated, Unit, degrees_of, gives_degrees, stated_unit }
import ./wording { mentions }

pub table Measure | label: Str {
  humidity        | "Relative humidity, %"
  dew_point       | "Dew point"
}

// What to take the numbers for, where no heading says.
pub data Defaults { unit: Unit = :celsius, measure: Measure = :humidity }

// The column that can't be read, since it's in another kind of unit.
pub type WrongUnit = temperature | humidity | dew_point

// `headings` are the temperature's and the moisture's, as they were written.
pub data Columns {
  temperature: Int,
  moisture: Int,
  measure: Measure,
  unit: Unit,
  dew_unit: Unit,
  time: List<Int> = [],
  headings: (Text, Text)? = none,
  wrong_unit: WrongUnit? = none,
}

// A column as its table describes it, in small letters.
data Label { name: Text, unit: Stated? }

fn labels_of(headings: [Text], units: [Text]) -> List<Label> {
  List.filled_by(headings.size, at => {
    name = headings[at].lower_ascii()
    Label { name, unit: stated_unit(name, (units.get(at) else "").lower_ascii()) }
  })
}

fn Label.could_be_degrees(self) -> Bool { @unit is none | some(:degrees(_)) }

fn Label.could_be(self, measure: Measure) -> Bool {
  match measure {
    :humidity => @unit is some(:percent) or (@unit is none and not is_absolute(@name))
    :dew_point => @could_be_degrees()
  }
}

fn Label.measure(self) -> Measure {
  if not is_dew_point(@name) { return :humidity }
  if is_humidity(@name) and @could_be(:humidity) { :humidity } else { :dew_point }
}

fn wrong_unit_of(dry: Label, damp: Label, measure: Measure) -> WrongUnit? {
  if not dry.could_be_degrees() { return :temperature }
  if damp.could_be(measure) { return none }
  if measure == :humidity { :humidity } else { :dew_point }
}

// It's none unless the headings name a temperature, and a humidity or a dew point. `units` are the
// cells of any line of units. A column in another kind of unit is only chosen for want of any
// other.
pub fn Columns.from_headings(headings: [Text], units: [Text], defaults: Defaults) -> Columns? {
  // Every failed reading is tried as headings, so it pays to turn those away before finding units.
  if not headings.any(heading => is_temperature(heading.lower_ascii())) { return none }

  labels = labels_of(headings, units)
  positions = List.filled_by(labels.size, at => at)
  temperature = try positions
    .filter(at => is_temperature(labels[at].name))
    .min_by(at => (not labels[at].could_be_degrees(), doubt(labels[at].name)))
  moisture = try positions
    .filter(at => is_humidity(labels[at].name) or is_dew_point(labels[at].name))
    .min_by(at => {
      measure = labels[at].measure()
      (
        not labels[at].could_be(measure),
        is_absolute(labels[at].name) and measure == :humidity,
        doubt(labels[at].name),
        measure != :humidity,
      )
    })

  (dry, damp) = (labels[temperature], labels[moisture])
  wrong_unit = wrong_unit_of(dry, damp, damp.measure())
  if moisture == temperature and wrong_unit is none { return none }

  unit = degrees_of(dry.name, dry.unit) else defaults.unit
  Columns {
    temperature,
    moisture,
    measure: damp.measure(),
    unit,
    dew_unit: degrees_of(damp.name, damp.unit) else unit,
    time: positions.filter(at => mentions(labels[at].name, ["time", "date"])),
    headings: (headings[temperature], headings[moisture]),
    wrong_unit,
  }
}

// These cells give degrees for the temperature or the dew point.
pub fn Columns.has_degrees_in(self, cells: [Text]) -> Bool {
  gives_degrees((cells.get(@temperature) else "").lower_ascii())
    or (@measure == :dew_point and gives_degrees((cells.get(@moisture) else "").lower_ascii()))
}

// Which of these columns is in another kind of unit, if these cells are put over them.
pub fn Columns.wrong_unit_under(self, cells: [Text]) -> WrongUnit? {
  labels = labels_of([try cells.get(@temperature), try cells.get(@moisture)], [])
  wrong_unit_of(labels[0], labels[1], @measure)
}

// With no headings, a line is two numbers, perhaps after a date and a time. It's none if there are
// more numbers than that, since there's no telling which are meant.
pub fn Columns.from_cells(cells: [Text], defaults: Defaults) -> Columns? {
  if cells.size < 2 or cells[..cells.size - 2].any(cell => number(cell) is not none) { return none }
  Columns {
    temperature: cells.size - 2,
    moisture: cells.size - 1,
    measure: defaults.measure,
    unit: defaults.unit,
    dew_unit: defaults.unit,
    time: List.filled_by(cells.size - 2, at => at),
  }
}
