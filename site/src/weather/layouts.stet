// Where in a line to find its cells, its weather and its time, for each kind of table.
import ./cells { Separator, filled_width }
import ./columns { Columns, Defaults }
import ./epw { epw_columns, epw_time }
import ./faults { Fault }
import ./lines { Line }
import ./times { has_minutes }

// How a line is to be read. A table is `ruled_out` from the line on which another kind of unit is
// put over one of its columns.
pub type Layout = epw | headed(Headings) | bare(Defaults) | ruled_out(Grid)

// How a table's lines are split, how many cells they have, and which of those hold the weather.
pub data Grid { separator: Separator, width: Size, columns: Columns }

// `unit_line` is the number of the line under the headings, if that gives units, and `units` are
// its cells.
pub data Headings { line_number: Int, grid: Grid, unit_line: Int? = none, units: List<Text> = [] }

pub fn cells_of(line: Str, layout: Layout) -> List<Text> {
  match layout {
    :epw => Separator.comma.cells(line)
    :headed(Headings { grid, .. }) | :ruled_out(grid) => grid.separator.cells(line)
    :bare(_) => Separator.of(line).cells(line)
  }
}

pub fn columns_of(cells: [Text], layout: Layout) -> Columns {
  match layout {
    :epw => epw_columns
    :headed(Headings { grid, .. }) | :ruled_out(grid) => {
      if not (filled_width(cells) <= grid.width <= cells.size) { fail Fault.misaligned }
      grid.columns
    }
    :bare(defaults) => Columns.from_cells(cells, defaults) else fail Fault.not_two_numbers
  }
}

pub fn time_of(cells: [Text], layout: Layout) -> Text? {
  match layout {
    :epw => epw_time(cells)
    :headed(Headings { grid, .. }) | :ruled_out(grid) => written_time(cells, grid.columns)
    :bare(defaults) => written_time(cells, try Columns.from_cells(cells, defaults))
  }
}

// If no heading marks the time of day, it's still known by its colon, ahead of the temperature.
fn written_time(cells: [Text], found: Columns) -> Text? {
  var parts = found.time.filter_map(at => cells.get(at))
  if not parts.any(part => has_minutes(part))
      and cells[..min(found.temperature, cells.size)].first_where(cell => has_minutes(cell))
        is some(clock) {
    parts.push(clock)
  }

  written = parts.join(" ")
  if written.is_blank() { none } else { written }
}

pub fn gives_units(line: Line, layout: Layout) -> Bool {
  layout is :headed(headings) and headings.unit_line == line.number
}

// Tables are told apart by where their headings are.
pub fn table_of(layout: Layout) -> Int {
  if layout is :headed(headings) { headings.line_number } else { 0 }
}
