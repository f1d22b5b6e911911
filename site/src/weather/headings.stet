// Finds the headings of the first table and of any later ones, which give each line its layout.
import ./cells { Separator, filled_width, has_number, number }
import ./columns { Columns, Defaults }
import ./epw { epw_place, is_epw_heading }
import ./layouts { Grid, Headings, Layout, cells_of, columns_of }
import ./lines { Line }
import ./rows { fits }
import ./times { is_time_of_day }

// The text starts with headings, but none of the lines names the columns that are needed.
pub data UnknownHeadings {}

// The lines from `headings` up to `body` are the headings, and the hours start at `body`.
pub data Table { layout: Layout, headings: Size = 0, body: Size = 0, place: Text? = none }

// Some services write a few lines about the station above the headings.
const most_heading_lines = 30

spec fn names_columns(line: Str, defaults: Defaults) -> Bool {
  Columns.from_headings(Separator.of(line).cells(line), [], defaults) is not none
}

pub spec fn is_heading(line: Str, layout: Layout, defaults: Defaults) -> Bool {
  match layout {
    :epw => is_epw_heading(line)
    :headed(found) => names_columns(line, defaults)
      and Columns.from_headings(found.grid.separator.cells(line), found.units, defaults)
        == found.grid.columns
      and (found.unit_line is not none or found.units.is_empty())
    :bare(_) | :ruled_out(_) => false
  }
}

pub fn find_table(lines: [Line], defaults: Defaults) -> Table {
  claim every at, line in lines {
    if at < most_heading_lines and names_columns(line.text, defaults) { succeeds }
  }

  claim if succeeds {
    result.headings <= result.body <= lines.size
      and (result.layout is :epw or result.body - result.headings <= 1)
      and every at in result.headings..result.body {
        is_heading(lines[at].text, result.layout, defaults)
      }
  }

  first = lines.first() else return Table { layout: :bare(defaults) }
  opening = Separator.of(first.text).cells(first.text)
  if epw_place(opening) is some(place) and Columns.from_headings(opening, [], defaults) is none {
    body = lines.find_where(line => not is_epw_heading(line.text)) else lines.size
    return Table { layout: :epw, body, place }
  }

  top = min(most_heading_lines, lines.size)
  for at in 0..top {
    layout = layout_over_hours(lines[at..], defaults) else continue
    return Table { layout, headings: at, body: at + 1 }
  }

  if is_bare(lines, defaults) { return Table { layout: :bare(defaults) } }

  // These headings have no hours under them, but they can still say what's wrong with each line.
  for at in 0..top {
    layout = layout_named_by(lines[at..], defaults) else continue
    return Table { layout, headings: at, body: at + 1 }
  }

  fail UnknownHeadings {}
}

// Words alone, above the first hour, may be headings that weren't understood.
fn is_bare(lines: [Line], defaults: Defaults) -> Bool {
  for line in lines {
    if not has_number(line.text) { return false }
    if fits(line.text, :bare(defaults)) { break }
  }

  true
}

// The first line's layout, if it's the headings. A title may name the columns too, so this looks
// for an hour under it, before the next line that names them.
fn layout_over_hours(lines: [Line], defaults: Defaults) -> Layout? {
  claim result is none or result == layout_named_by(lines, defaults)

  layout = try layout_named_by(lines, defaults)
  for at in 1..lines.size {
    if fits(lines[at].text, layout) { return layout }
    if layout_named_by(lines[at..], defaults) is not none { break }
  }

  none
}

// The layout that the first of these lines names, with any units that the second gives.
fn layout_named_by(lines: [Line], defaults: Defaults) -> Layout? {
  claim (result is not none)
    == (lines.first() is some(first) and names_columns(first.text, defaults))
  claim if result is some(layout) {
    layout is :headed(_) and is_heading(lines[0].text, layout, defaults)
  }

  // Only the line that's directly under the headings can be passed over as units, and never one
  // with a number.
  claim if result is some(:headed(found)) and found.unit_line is some(skipped) {
    lines.get(1) is some(next)
      and next.number == skipped
      and found.units == found.grid.separator.cells(next.text)
      and found.units.all(cell => number(cell) is none)
  }

  line = try lines.first()
  separator = Separator.of(line.text)
  cells = separator.cells(line.text)
  columns = try Columns.from_headings(cells, [], defaults)
  grid = Grid { separator, width: filled_width(cells), columns }
  headings = Headings { line_number: line.number, grid }

  under = lines.get(1) else return Layout.headed(headings)
  units = separator.cells(under.text)
  if could_be_units(units, grid)
      and Columns.from_headings(cells, units, defaults) is some(found)
      and (found != columns or found.has_degrees_in(units)) {
    return Layout.headed(Headings {
      ..headings,
      grid: Grid { ..grid, columns: found },
      unit_line: under.number,
      units,
    })
  }

  Layout.headed(headings)
}

fn could_be_units(cells: [Text], grid: Grid) -> Bool {
  // Spaces don't show which column was left without a unit.
  if grid.separator == :spaces and cells.size != grid.width { return false }
  not cells.any(cell => number(cell) is not none or is_time_of_day(cell))
}

// Each line's layout. Tables may be pasted one after another, and each has its own headings.
pub fn layouts_of(lines: [Line], first: Layout, defaults: Defaults) -> List<Layout> {
  claim result.size == lines.size

  var layouts = List<Layout>(), layout = first
  for at, line in lines {
    layouts.push(layout)
    if has_number(line.text) { continue }
    if (layout_over_hours(lines[at..], defaults) else ruled_out_by(line.text, layout))
        is some(next) {
      layout = next
    }
  }

  layouts
}

// A line needn't name the weather to put another kind of unit over a column that's being read. The
// lines below are then lined up with it, so that each can say what's wrong.
fn ruled_out_by(line: Str, layout: Layout) -> Layout? {
  if layout is :epw { return none }
  cells = cells_of(line, layout)
  if cells.any(cell => is_time_of_day(cell)) { return none }
  found = columns_of(cells, layout) catch _ { return none }
  Layout.ruled_out(Grid {
    separator: Separator.of(line),
    width: filled_width(cells),
    columns: Columns { ..found, wrong_unit: try found.wrong_unit_under(cells) },
  })
}

// The headings of the columns that these layouts read, each pair once.
pub fn headings_of(layouts: [Layout]) -> List<(Text, Text)> {
  var distinct = List<(Text, Text)>()
  for layout in layouts {
    if layout is :headed(found)
        and found.grid.columns.wrong_unit is none
        and found.grid.columns.headings is some(pair)
        and not distinct.has(pair) {
      distinct.push(pair)
    }
  }

  distinct
}
