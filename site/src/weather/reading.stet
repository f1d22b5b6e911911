// Reads pasted weather: a table with or without headings, or an EnergyPlus (EPW) file.
import ../rules/moist_air { Air }
import ./cells { Separator, filled_width, has_number, number }
import ./columns { Columns, Defaults }
import ./epw { epw_columns, epw_time, is_epw_heading }
import ./faults { Fault }
import ./figures { read_air }
import ./lines { Line, filled_lines }
import ./places { Places }
import ./summaries { is_summary }
import ./times { has_minutes, is_same_hour, is_time_of_day }
import ./weather { Hour, counted_time }

pub data Problem { line_number: Int, fault: Fault }

// `further_readings` are the lines that were left out for being in an hour that's already counted.
// `fraction_hours` counts the hours whose humidity was taken as a fraction. `place` is only known
// for an EPW file. `headings` are those of the columns that were read.
pub data Reading {
  hours: List<Hour>,
  problems: List<Problem>,
  further_readings: List<Int> = [],
  unit_lines: List<Int> = [],
  fraction_hours: Size = 0,
  place: Text? = none,
  headings: List<(Text, Text)> = [],
}

// The text starts with headings, but none of the lines names the columns that are needed.
pub data UnknownHeadings {}

// What one line says. `time` is as it was written. `as_fraction` is the air if the humidity is a
// fraction of one, where it could be.
data Row { time: Text?, air: Air, as_fraction: Air? }

// How a line is to be read. A table is `ruled_out` from the line on which another kind of unit is
// put over one of its columns.
type Layout = epw | headed(Headings) | bare(Defaults) | ruled_out(Grid)

// How a table's lines are split, how many cells they have, and which of those hold the weather.
data Grid { separator: Separator, width: Size, columns: Columns }

// `unit_line` is the number of the line under the headings, if that gives units, and `units` are
// its cells.
data Headings { line_number: Int, grid: Grid, unit_line: Int? = none, units: List<Text> = [] }

// The lines from `headings` up to `body` are the headings, and the hours start at `body`.
data Table { layout: Layout, headings: Size = 0, body: Size = 0, place: Text? = none }

// Some services write a few lines about the station above the headings.
const most_heading_lines = 30

pub fn read_weather(text: Str, defaults: Defaults) -> Reading {
  // No line goes missing: unless it's blank or a heading, each becomes an hour, is a further
  // reading in an hour, or is reported.
  spec filled = filled_lines(text)
  claim succeeds == (find_table(filled, defaults) succeeds)
  claim if succeeds and find_table(filled, defaults) returns found {
    result.lines_accounted_for() + (found.body - found.headings) == filled.size
      and every at, line in filled {
        if at < found.headings {
          is_reported(result, line)
        } else if at < found.body {
          is_heading(line.text, found.layout, defaults)
        } else {
          layouts = layouts_of(filled[found.body..], found.layout, defaults)
          is_accounted_for(result, line, layouts[at - found.body])
        }
      }
  }

  lines = filled_lines(text)
  table = find_table(lines, defaults)
  above = lines[..table.headings].map(line => Problem {
    line_number: line.number,
    fault: :above_headings,
  })

  layouts = layouts_of(lines[table.body..], table.layout, defaults)
  below = read_lines(lines[table.body..], layouts)
  Reading {
    ..below,
    problems: above + below.problems,
    place: table.place,
    headings: headings_of(layouts),
  }
}

fn headings_of(layouts: [Layout]) -> List<(Text, Text)> {
  var distinct = List<(Text, Text)>()
  for layout in layouts {
    if layout is :headed(found)
        and found.grid.columns.wrong_unit is none
        and found.grid.columns.headings is some(pair)
        and not distinct.has(pair) {
      distinct.push(pair)
    }
  }

  distinct
}

spec fn names_columns(line: Str, defaults: Defaults) -> Bool {
  Columns.from_headings(Separator.of(line).cells(line), [], defaults) is not none
}

spec fn is_heading(line: Str, layout: Layout, defaults: Defaults) -> Bool {
  match layout {
    :epw => is_epw_heading(line)
    :headed(found) => names_columns(line, defaults)
      and Columns.from_headings(found.grid.separator.cells(line), found.units, defaults)
        == found.grid.columns
      and (found.unit_line is not none or found.units.is_empty())
    :bare(_) | :ruled_out(_) => false
  }
}

spec fn is_reported(reading: Reading, line: Line) -> Bool {
  any problem in reading.problems { problem.line_number == line.number }
}

spec fn is_accounted_for(reading: Reading, line: Line, layout: Layout) -> Bool {
  if gives_units(line, layout) { return reading.unit_lines.has(line.number) }
  if read_row(line.text, layout) returns row {
    (any hour in reading.hours { row.gives(hour) })
      or (reading.further_readings.has(line.number)
        and any hour in reading.hours { is_same_hour(row.time, hour.when) })
  } else {
    is_reported(reading, line)
  }
}

spec fn Row.gives(self, hour: Hour) -> Bool {
  hour.when == (@time else counted_time(hour.position))
    and (hour.air == @air or hour.air == @as_fraction)
}

spec fn Reading.lines_accounted_for(self) -> Int {
  @hours.size + @further_readings.size + @unit_lines.size + @problems.size
}

fn find_table(lines: [Line], defaults: Defaults) -> Table {
  claim every at, line in lines {
    if at < most_heading_lines and names_columns(line.text, defaults) { succeeds }
  }

  claim if succeeds {
    result.headings <= result.body <= lines.size
      and (result.layout is :epw or result.body - result.headings <= 1)
      and every at in result.headings..result.body {
        is_heading(lines[at].text, result.layout, defaults)
      }
  }

  first = lines.first() else return Table { layout: :bare(defaults) }
  opening = Separator.of(first.text).cells(first.text)
  if opening is ["LOCATION", place, ..] and Columns.from_headings(opening, [], defaults) is none {
    body = lines.find_where(line => not is_epw_heading(line.text)) else lines.size
    return Table { layout: :epw, body, place }
  }

  top = min(most_heading_lines, lines.size)
  for at in 0..top {
    layout = layout_over_hours(lines[at..], defaults) else continue
    return Table { layout, headings: at, body: at + 1 }
  }

  if is_bare(lines, defaults) { return Table { layout: :bare(defaults) } }

  // These headings have no hours under them, but they can still say what's wrong with each line.
  for at in 0..top {
    layout = layout_named_by(lines[at..], defaults) else continue
    return Table { layout, headings: at, body: at + 1 }
  }

  fail UnknownHeadings {}
}

// The layout that the first of these lines names, with any units that the second gives.
fn layout_named_by(lines: [Line], defaults: Defaults) -> Layout? {
  claim (result is not none)
    == (lines.first() is some(first) and names_columns(first.text, defaults))
  claim if result is some(layout) {
    layout is :headed(_) and is_heading(lines[0].text, layout, defaults)
  }

  // Only the line that's directly under the headings can be passed over as units, and never one
  // with a number.
  claim if result is some(:headed(found)) and found.unit_line is some(skipped) {
    lines.get(1) is some(next)
      and next.number == skipped
      and found.units == found.grid.separator.cells(next.text)
      and found.units.all(cell => number(cell) is none)
  }

  line = try lines.first()
  separator = Separator.of(line.text)
  cells = separator.cells(line.text)
  columns = try Columns.from_headings(cells, [], defaults)
  grid = Grid { separator, width: filled_width(cells), columns }
  headings = Headings { line_number: line.number, grid }

  under = lines.get(1) else return Layout.headed(headings)
  units = separator.cells(under.text)
  if could_be_units(units, grid)
      and Columns.from_headings(cells, units, defaults) is some(found)
      and (found != columns or found.has_degrees_in(units)) {
    return Layout.headed(Headings {
      ..headings,
      grid: Grid { ..grid, columns: found },
      unit_line: under.number,
      units,
    })
  }

  Layout.headed(headings)
}

fn could_be_units(cells: [Text], grid: Grid) -> Bool {
  // Spaces don't show which column was left without a unit.
  if grid.separator == :spaces and cells.size != grid.width { return false }
  not cells.any(cell => number(cell) is not none or is_time_of_day(cell))
}

// The first line's layout, if it's the headings. A title may name the columns too, so this looks
// for an hour under it, before the next line that names them.
fn layout_over_hours(lines: [Line], defaults: Defaults) -> Layout? {
  claim result is none or result == layout_named_by(lines, defaults)

  layout = try layout_named_by(lines, defaults)
  for at in 1..lines.size {
    if fits(lines[at].text, layout) { return layout }
    if layout_named_by(lines[at..], defaults) is not none { break }
  }

  none
}

// Words alone, above the first hour, may be headings that weren't understood.
fn is_bare(lines: [Line], defaults: Defaults) -> Bool {
  for line in lines {
    if not has_number(line.text) { return false }
    if fits(line.text, :bare(defaults)) { break }
  }

  true
}

// The line can be read by this layout, or could be but for a unit. A table in the wrong unit is
// still a table, and mustn't be read by another's headings.
fn fits(line: Str, layout: Layout) -> Bool {
  _ = read_row(line, layout) catch fault { return fault is :wrong_unit(_) }
  true
}

// Each line's layout. Tables may be pasted one after another, and each has its own headings.
fn layouts_of(lines: [Line], first: Layout, defaults: Defaults) -> List<Layout> {
  claim result.size == lines.size

  var layouts = List<Layout>(), layout = first
  for at, line in lines {
    layouts.push(layout)
    if has_number(line.text) { continue }
    if (layout_over_hours(lines[at..], defaults) else ruled_out_by(line.text, layout))
        is some(next) {
      layout = next
    }
  }

  layouts
}

// A line needn't name the weather to put another kind of unit over a column that's being read. The
// lines below are then lined up with it, so that each can say what's wrong.
fn ruled_out_by(line: Str, layout: Layout) -> Layout? {
  if layout is :epw { return none }
  cells = cells_of(line, layout)
  if cells.any(cell => is_time_of_day(cell)) { return none }
  found = columns_of(cells, layout) catch _ { return none }
  Layout.ruled_out(Grid {
    separator: Separator.of(line),
    width: filled_width(cells),
    columns: Columns { ..found, wrong_unit: try found.wrong_unit_under(cells) },
  })
}

fn read_lines(lines: [Line], layouts: [Layout]) -> Reading {
  require layouts.size == lines.size
  claim result.lines_accounted_for() == lines.size
  claim every at, line in lines { is_accounted_for(result, line, layouts[at]) }

  sifted = sift(lines, layouts)

  // One hour that can't be a fraction shows that its whole table is in percentages.
  in_percentages =
    Set.of(sifted.counted.filter(one => one.row.as_fraction is none).map(one => one.table))
  hours = sifted.counted.map(one => one.hour(not in_percentages.has(one.table)))
  prove every at, one in sifted.counted {
    one.row.gives(hours[at]) and hours[at].when == one.when()
  }

  Reading {
    hours,
    problems: sifted.problems,
    further_readings: sifted.further_readings,
    unit_lines: sifted.unit_lines,
    fraction_hours: sifted.counted.count(one => not in_percentages.has(one.table)),
  }
}

// A row that will be an hour, once it's known whether its table's humidities are fractions.
data Counted { row: Row, table: Int, position: Size }

fn Counted.when(self) -> Text { @row.time else counted_time(@position) }

fn Counted.hour(self, is_fraction: Bool) -> Hour {
  air = if is_fraction and @row.as_fraction is some(scaled) { scaled } else { @row.air }
  Hour { position: @position, when: @when(), air }
}

data Sifted {
  counted: List<Counted> = [],
  further_readings: List<Int> = [],
  unit_lines: List<Int> = [],
  problems: List<Problem> = [],
}

spec fn Sifted.has(self, line: Line, layout: Layout) -> Bool {
  if gives_units(line, layout) { return @unit_lines.has(line.number) }
  if read_row(line.text, layout) returns row {
    (any one in @counted { one.row == row })
      or (@further_readings.has(line.number)
        and any one in @counted { is_same_hour(row.time, one.when()) })
  } else {
    any problem in @problems { problem.line_number == line.number }
  }
}

fn sift(lines: [Line], layouts: [Layout]) -> Sifted {
  require layouts.size == lines.size
  claim result.counted.size
      + result.further_readings.size
      + result.unit_lines.size
      + result.problems.size
    == lines.size
  claim every at, line in lines { result.has(line, layouts[at]) }

  var sifted = Sifted {}, places = Places()
  for at, line in lines {
    invariant every done in 0..at { sifted.has(lines[done], layouts[done]) }

    if gives_units(line, layouts[at]) {
      sifted.unit_lines.push(line.number)
      continue
    }

    last_counted = sifted.counted.last()?.when()
    row = read_row(line.text, layouts[at]) catch fault {
      sifted.problems.push(Problem { line_number: line.number, fault })
      if fault is :heading | :summary { continue }
      time = time_of(cells_of(line.text, layouts[at]), layouts[at])
      if not is_same_hour(time, last_counted) { places.leave_gap(time) }
      continue
    }

    if is_same_hour(row.time, last_counted) {
      sifted.further_readings.push(line.number)
    } else {
      position = places.fill(row.time)
      sifted.counted.push(Counted { row, table: table_of(layouts[at]), position })
    }
  }

  sifted
}

fn gives_units(line: Line, layout: Layout) -> Bool {
  layout is :headed(headings) and headings.unit_line == line.number
}

// Tables are told apart by where their headings are.
fn table_of(layout: Layout) -> Int {
  if layout is :headed(headings) { headings.line_number } else { 0 }
}

fn cells_of(line: Str, layout: Layout) -> List<Text> {
  match layout {
    :epw => Separator.comma.cells(line)
    :headed(Headings { grid, .. }) | :ruled_out(grid) => grid.separator.cells(line)
    :bare(_) => Separator.of(line).cells(line)
  }
}

fn columns_of(cells: [Text], layout: Layout) -> Columns {
  match layout {
    :epw => epw_columns
    :headed(Headings { grid, .. }) | :ruled_out(grid) => {
      if not (filled_width(cells) <= grid.width <= cells.size) { fail Fault.misaligned }
      grid.columns
    }
    :bare(defaults) => Columns.from_cells(cells, defaults) else fail Fault.not_two_numbers
  }
}

fn read_row(line: Str, layout: Layout) -> Row {
  if is_epw_heading(line) { fail Fault.heading }
  if is_summary(line) { fail Fault.summary }
  cells = cells_of(line, layout)
  (air, as_fraction) = read_air(cells, columns_of(cells, layout))
  Row { time: time_of(cells, layout), air, as_fraction }
}

fn time_of(cells: [Text], layout: Layout) -> Text? {
  match layout {
    :epw => epw_time(cells)
    :headed(Headings { grid, .. }) | :ruled_out(grid) => written_time(cells, grid.columns)
    :bare(defaults) => written_time(cells, try Columns.from_cells(cells, defaults))
  }
}

// If no heading marks the time of day, it's still known by its colon, ahead of the temperature.
fn written_time(cells: [Text], found: Columns) -> Text? {
  var parts = found.time.filter_map(at => cells.get(at))
  if not parts.any(part => has_minutes(part))
      and cells[..min(found.temperature, cells.size)].first_where(cell => has_minutes(cell))
        is some(clock) {
    parts.push(clock)
  }

  written = parts.join(" ")
  if written.is_blank() { none } else { written }
}
