// What's particular to an EnergyPlus weather (EPW) file.
import ./columns { Columns }
import ./weather { calendar_time }

// Each of an EPW file's headings starts with one of these. A file that's been cut may lack some.
const epw_keywords: List<Text> = [
  "LOCATION",
  "DESIGN CONDITIONS",
  "TYPICAL/EXTREME PERIODS",
  "GROUND TEMPERATURES",
  "HOLIDAYS/DAYLIGHT SAVING",
  "HOLIDAYS/DAYLIGHT SAVINGS",
  "COMMENTS 1",
  "COMMENTS 2",
  "DATA PERIODS",
]

// Only the first cell is looked at, since a comment's quotes needn't pair up. A file may start with
// a byte order mark, or have been through a spreadsheet.
pub fn is_epw_heading(line: Str) -> Bool {
  first = line.cut(',').0.cut(';').0.cut('\t').0
  epw_keywords.has(first.replace("\"", "").replace("\u{feff}", "").trim().upper_ascii())
}

// The place that a file's first line names, if that's how an EPW file opens.
pub fn epw_place(cells: [Text]) -> Text? {
  ["LOCATION", place, ..] = cells else return none
  place
}

pub const epw_columns = Columns {
  temperature: 6,
  moisture: 7,
  measure: :dew_point,
  unit: :celsius,
  dew_unit: :celsius,
}

// An EPW file numbers the hours of a day from 1.
pub fn epw_time(cells: [Text]) -> Text? {
  [_, month, day, hour, ..] = cells else return none
  calendar_time(
    Int(try u8.of(try month.to_int())),
    try day.to_int(),
    Int(try u8.of(try hour.to_int())) - 1,
  )
}
