// Splits a pasted line into cells, and reads the numbers in them.
import csv
import unicode

pub type Separator = tab | semicolon | comma | spaces

pub fn Separator.of(line: Str) -> Separator {
  if line.has('\t') { return :tab }
  if line.has(';') { return :semicolon }
  if line.has(',') { :comma } else { :spaces }
}

// A line whose quotes don't pair up has no cells.
pub fn Separator.cells(self, line: Str) -> List<Text> {
  mark: csv.Separator = match self {
    :tab => '\t'
    :semicolon => ';'
    :comma => ','
    :spaces => return line.words().list().map(word => Text(word))
  }

  rows = csv.rows(line, mark) catch _ { return [] }
  (rows.first() else return []).map(cell => Text(unicode.trim(cell)))
}

// A comma inside a cell is a decimal mark.
pub fn number(cell: Str) -> F64? {
  value = try cell.replace(",", ".").replace("−", "-").to_float()
  if value.is_finite() { value } else { none }
}

pub fn has_number(line: Str) -> Bool {
  Separator.of(line).cells(line).any(cell => number(cell) is not none)
}

// Spreadsheets often leave blank cells at the end of a line.
pub fn filled_width(cells: [Text]) -> Size {
  (cells.find_last_where(cell => not cell.is_empty()) else return 0) + 1
}
