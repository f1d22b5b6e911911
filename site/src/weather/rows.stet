// Reads one line, once its layout is known.
import ../rules/moist_air { Air }
import ./epw { is_epw_heading }
import ./faults { Fault }
import ./figures { read_air }
import ./layouts { Layout, cells_of, columns_of, time_of }
import ./summaries { is_summary }

// What one line says. `time` is as it was written. `as_fraction` is the air if the humidity is a
// fraction of one, where it could be.
pub data Row { time: Text?, air: Air, as_fraction: Air? }

pub fn read_row(line: Str, layout: Layout) -> Row {
  if is_epw_heading(line) { fail Fault.heading }
  if is_summary(line) { fail Fault.summary }
  cells = cells_of(line, layout)
  (air, as_fraction) = read_air(cells, columns_of(cells, layout))
  Row { time: time_of(cells, layout), air, as_fraction }
}

// The line can be read by this layout, or could be but for a unit. A table in the wrong unit is
// still a table, and mustn't be read by another's headings.
pub fn fits(line: Str, layout: Layout) -> Bool {
  _ = read_row(line, layout) catch fault { return fault is :wrong_unit(_) }
  true
}
