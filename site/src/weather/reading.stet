// Reads pasted weather: a table with or without headings, or an EnergyPlus (EPW) file.
import ../rules/moist_air { Air }
import ../rules/saturation { Temperature, degree, lowest_temperature, saturation }
import ./columns { Columns, Defaults, Measure, Separator, Unit, number }
import ./weather { Hour, calendar_time, counted_time }

pub table Fault     | text: Str {
  not_two_numbers   | "should be two numbers, or else the columns need headings"
  misaligned        | "doesn't have a cell for each heading"
  no_temperature    | "has no temperature that can be read"
  no_moisture       | "has no humidity or dew point that can be read"
  temperature_range | "has a temperature outside −60 to 60 °C"
  humidity_range    | "has a humidity outside 0 to 100%"
  dew_point_range   | "has a dew point above its temperature, or far too low"
}

pub data Problem { line_number: Int, fault: Fault }

// `place` is only known for an EPW file.
pub data Reading { hours: List<Hour>, problems: List<Problem>, place: Text? = none }

// The text starts with headings, but none of the lines names the columns that are needed.
pub data UnknownHeadings {}

data Line { number: Int, text: Text }

type Layout = epw | headed(Separator, Columns, width: Size) | bare(Defaults)

const epw_heading_lines = 8

const epw_columns = Columns {
  temperature: 6,
  moisture: 7,
  measure: :dew_point,
  unit: :celsius,
  dew_unit: :celsius,
}

// Some services write a few lines about the station above the headings.
const most_heading_lines = 30

pub fn read_weather(text: Str, defaults: Defaults) -> Reading {
  var lines = List<Line>()
  for at, line in (text.strip_prefix("\u{feff}") else text)
      .replace("\r\n", "\n")
      .replace("\r", "\n")
      .lines() {
    if not line.is_blank() { lines.push(Line { number: at + 1, text: line }) }
  }

  first = lines.first() else return Reading { hours: [], problems: [] }
  opening = Separator.of(first.text).cells(first.text)
  if opening is ["LOCATION", place, ..] {
    return Reading { ..read_lines(lines[min(epw_heading_lines, lines.size)..], :epw), place }
  }

  if opening.any(cell => number(cell) is not none) { return read_lines(lines, :bare(defaults)) }

  for at, line in lines[..min(most_heading_lines, lines.size)] {
    separator = Separator.of(line.text)
    headings = separator.cells(line.text)
    found = Columns.from_headings(headings, defaults) else continue
    return read_lines(lines[at + 1..], :headed(separator, found, filled_width(headings)))
  }

  fail UnknownHeadings {}
}

fn read_lines(lines: [Line], layout: Layout) -> Reading {
  // No line goes missing: each becomes an hour, or is reported.
  claim result.hours.size + result.problems.size == lines.size

  var hours = List<Hour>(), problems = List<Problem>()
  for position, line in lines {
    hour = read_hour(line.text, position, layout) catch fault {
      problems.push(Problem { line_number: line.number, fault })
      continue
    }

    hours.push(hour)
  }

  Reading { hours, problems }
}

fn read_hour(line: Str, position: Size, layout: Layout) -> Hour {
  cells = match layout {
    :epw => Separator.comma.cells(line)
    :headed(separator, _, _) => separator.cells(line)
    :bare(_) => Separator.of(line).cells(line)
  }

  found = match layout {
    :epw => epw_columns
    :headed(_, headed, width) if filled_width(cells) <= width <= cells.size => headed
    :headed(_, _, _) => fail Fault.misaligned
    :bare(defaults) => Columns.from_cells(cells, defaults) else fail Fault.not_two_numbers
  }

  when = if layout is :epw { epw_time(cells) } else { written_time(cells, found) }
  Hour { position, when: when else counted_time(position), air: read_air(cells, found) }
}

// Spreadsheets often leave blank cells at the end of a line.
fn filled_width(cells: [Text]) -> Size {
  (cells.find_last_where(cell => not cell.is_empty()) else return 0) + 1
}

// An EPW file numbers the hours of a day from 1.
fn epw_time(cells: [Text]) -> Text? {
  [_, month, day, hour, ..] = cells else return none
  calendar_time(
    Int(try u8.of(try month.to_int())),
    try day.to_int(),
    Int(try u8.of(try hour.to_int())) - 1,
  )
}

fn written_time(cells: [Text], found: Columns) -> Text? {
  written = found.time.filter_map(at => cells.get(at)).join(" ")
  if written.is_blank() { none } else { written }
}

fn read_air(cells: [Text], found: Columns) -> Air {
  dry = number(cells.get(found.temperature) else "") else fail Fault.no_temperature
  damp =
    number((cells.get(found.moisture) else "").replace("%", "").trim()) else fail Fault.no_moisture
  temperature = Temperature.of(in_hundredths(dry, found.unit)) else fail Fault.temperature_range
  match found.measure {
    :humidity => at_humidity(temperature, damp)
    :dew_point => at_dew_point(temperature, in_hundredths(damp, found.dew_unit))
  }
}

fn in_hundredths(reading: F64, unit: Unit) -> Int {
  celsius = if unit == :fahrenheit { (reading - 32.0) / 1.8 } else { reading }
  (celsius * 100.0).round().to_int_clamped()
}

// Instruments in fog read a little past saturation, so these two take that as saturated.
fn at_humidity(temperature: Temperature, percent: F64) -> Air {
  if not (0.0 <= percent <= 105.0) { fail Fault.humidity_range }
  Air.at_humidity(temperature, percent)
}

// A dew point may be below the coldest temperature that the rules know, where air is all but dry.
fn at_dew_point(temperature: Temperature, dew_point: Int) -> Air {
  if not (-90 * degree <= dew_point <= temperature + degree) { fail Fault.dew_point_range }
  Air.capped(temperature, saturation(dew_point.clamp(lowest_temperature, temperature)))
}
