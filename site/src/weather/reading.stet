// Reads pasted weather: a table with or without headings, or an EnergyPlus (EPW) file. It splits
// the text into lines, finds each one's layout from the headings, and then accounts for every line.
import ./columns { Defaults }
import ./faults { Fault }
import ./headings { find_table, headings_of, is_heading, layouts_of }
import ./layouts { Layout, cells_of, gives_units, table_of, time_of }
import ./lines { Line, filled_lines }
import ./places { Places }
import ./rows { Row, read_row }
import ./times { is_same_hour }
import ./weather { Hour, counted_time }

pub data Problem { line_number: Int, fault: Fault }

// `further_readings` are the lines that were left out for being in an hour that's already counted.
// `fraction_hours` counts the hours whose humidity was taken as a fraction. `place` is only known
// for an EPW file. `headings` are those of the columns that were read.
pub data Reading {
  hours: List<Hour>,
  problems: List<Problem>,
  further_readings: List<Int> = [],
  unit_lines: List<Int> = [],
  fraction_hours: Size = 0,
  place: Text? = none,
  headings: List<(Text, Text)> = [],
}

pub fn read_weather(text: Str, defaults: Defaults) -> Reading {
  // No line goes missing: unless it's blank or a heading, each becomes an hour, is a further
  // reading in an hour, or is reported.
  spec filled = filled_lines(text)
  claim succeeds == (find_table(filled, defaults) succeeds)
  claim if succeeds and find_table(filled, defaults) returns found {
    result.lines_accounted_for() + (found.body - found.headings) == filled.size
      and every at, line in filled {
        if at < found.headings {
          is_reported(result, line)
        } else if at < found.body {
          is_heading(line.text, found.layout, defaults)
        } else {
          layouts = layouts_of(filled[found.body..], found.layout, defaults)
          is_accounted_for(result, line, layouts[at - found.body])
        }
      }
  }

  lines = filled_lines(text)
  table = find_table(lines, defaults)
  above = lines[..table.headings].map(line => Problem {
    line_number: line.number,
    fault: :above_headings,
  })

  layouts = layouts_of(lines[table.body..], table.layout, defaults)
  below = read_lines(lines[table.body..], layouts)
  Reading {
    ..below,
    problems: above + below.problems,
    place: table.place,
    headings: headings_of(layouts),
  }
}

spec fn is_reported(reading: Reading, line: Line) -> Bool {
  any problem in reading.problems { problem.line_number == line.number }
}

spec fn is_accounted_for(reading: Reading, line: Line, layout: Layout) -> Bool {
  if gives_units(line, layout) { return reading.unit_lines.has(line.number) }
  if read_row(line.text, layout) returns row {
    (any hour in reading.hours { becomes(row, hour) })
      or (reading.further_readings.has(line.number)
        and any hour in reading.hours { is_same_hour(row.time, hour.when) })
  } else {
    is_reported(reading, line)
  }
}

spec fn becomes(row: Row, hour: Hour) -> Bool {
  hour.when == (row.time else counted_time(hour.position))
    and (hour.air == row.air or hour.air == row.as_fraction)
}

spec fn Reading.lines_accounted_for(self) -> Int {
  @hours.size + @further_readings.size + @unit_lines.size + @problems.size
}

fn read_lines(lines: [Line], layouts: [Layout]) -> Reading {
  require layouts.size == lines.size
  claim result.lines_accounted_for() == lines.size
  claim every at, line in lines { is_accounted_for(result, line, layouts[at]) }

  sifted = sift(lines, layouts)

  // One hour that can't be a fraction shows that its whole table is in percentages.
  in_percentages =
    Set.of(sifted.counted.filter(one => one.row.as_fraction is none).map(one => one.table))
  hours = sifted.counted.map(one => one.hour(not in_percentages.has(one.table)))
  prove every at, one in sifted.counted {
    becomes(one.row, hours[at]) and hours[at].when == one.when()
  }

  Reading {
    hours,
    problems: sifted.problems,
    further_readings: sifted.further_readings,
    unit_lines: sifted.unit_lines,
    fraction_hours: sifted.counted.count(one => not in_percentages.has(one.table)),
  }
}

// A row that will be an hour, once it's known whether its table's humidities are fractions.
data Counted { row: Row, table: Int, position: Size }

fn Counted.when(self) -> Text { @row.time else counted_time(@position) }

fn Counted.hour(self, is_fraction: Bool) -> Hour {
  air = if is_fraction and @row.as_fraction is some(scaled) { scaled } else { @row.air }
  Hour { position: @position, when: @when(), air }
}

data Sifted {
  counted: List<Counted> = [],
  further_readings: List<Int> = [],
  unit_lines: List<Int> = [],
  problems: List<Problem> = [],
}

spec fn Sifted.has(self, line: Line, layout: Layout) -> Bool {
  if gives_units(line, layout) { return @unit_lines.has(line.number) }
  if read_row(line.text, layout) returns row {
    (any one in @counted { one.row == row })
      or (@further_readings.has(line.number)
        and any one in @counted { is_same_hour(row.time, one.when()) })
  } else {
    any problem in @problems { problem.line_number == line.number }
  }
}

// Sorts the lines into hours, further readings, units and problems.
fn sift(lines: [Line], layouts: [Layout]) -> Sifted {
  require layouts.size == lines.size
  claim result.counted.size
      + result.further_readings.size
      + result.unit_lines.size
      + result.problems.size
    == lines.size
  claim every at, line in lines { result.has(line, layouts[at]) }

  var sifted = Sifted {}, places = Places()
  for at, line in lines {
    invariant every done in 0..at { sifted.has(lines[done], layouts[done]) }

    if gives_units(line, layouts[at]) {
      sifted.unit_lines.push(line.number)
      continue
    }

    last_counted = sifted.counted.last()?.when()
    row = read_row(line.text, layouts[at]) catch fault {
      sifted.problems.push(Problem { line_number: line.number, fault })
      if fault is :heading | :summary { continue }
      time = time_of(cells_of(line.text, layouts[at]), layouts[at])
      if not is_same_hour(time, last_counted) { places.leave_gap(time) }
      continue
    }

    if is_same_hour(row.time, last_counted) {
      sifted.further_readings.push(line.number)
    } else {
      position = places.fill(row.time)
      sifted.counted.push(Counted { row, table: table_of(layouts[at]), position })
    }
  }

  sifted
}
