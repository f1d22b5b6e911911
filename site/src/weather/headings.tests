import ./faults { Fault }
import ./reading { read_weather }
import ./samples { airs, faults_in, room }

test "lines above the headings are reported, and don't move the hours" {
  station =
    "latitude,longitude\n52.5,13.4\n\ntime,temperature_2m (°C),relative_humidity_2m (%)\nx,25,50"
  expect airs(station) == [room]
  expect faults_in(station) == [(1, Fault.above_headings), (2, Fault.above_headings)]

  late = "Site A\n20,40\n21,45\ntemp,rh\n22,40"
  expect read_weather(late, Defaults {}).hours.map(hour => hour.when) == ["Day 1, 00:00"]
  expect faults_in(late) == [1, 2, 3].map(line_number => (line_number, Fault.above_headings))
}

test "a title doesn't hide the headings, or pass for them" {
  expect airs("Denver 2025\nrh,temp\n50,25") == [room]
  expect airs("Hourly temperature and humidity\nrh,temp\n50,25") == [room]
  expect read_weather("Denver 2025\ntemp,wet bulb\n25,18", Defaults {}) fails UnknownHeadings {}
}

// What people and weather services write above a table.
table Note    | text: Str {
  title       | "Roof station"
  dated_title | "Denver 2025"
  subject     | "Hourly temperature and humidity"
  station     | `723170,"GREENSBORO",NC,-5.0,36.1,-79.95,273`
  position    | "52.5,13.4"
  legend      | "dewpt: - Dew Point Air Temperature (C)"
  units       | "Source,Temperature Units,Relative Humidity Units"
}

// Each of these tables has the same hour.
table Sheet  | headings: Str      | row: Str {
  usual      | "temp,rh"          | "25,50"
  swapped    | "rh,temp"          | "50,25"
  fahrenheit | "temp (F);rh"      | "77;50"
  wide       | "id\twind\trh\tdb" | "7\t3\t50\t25"
}

test "whatever is written above a table, its hours are the same" (drawn: List<Note>, sheet: Sheet) {
  // Headings are only looked for in the first thirty lines.
  notes = drawn[..min(drawn.size, 29)].map(note => "{note.text}\n")
  text = "{notes.join("")}{sheet.headings}\n{sheet.row}\n{sheet.row}"
  expect airs(text) == [room, room]
  expect faults_in(text) == List.filled_by(notes.size, at => (at + 1, Fault.above_headings))
}

test "a note among the hours is reported, even if it names the columns" {
  text = each("temp,rh\n", "temp,rh\n25,50\n", "25,50\n") + "{Note.subject.text}\n25,50"
  expect airs(text).last() == room and faults_in(text).size == 1
}

test "a second table is read by its own headings" {
  expect airs("temp (C),rh\n10,40\ntemp (F),rh\n50,40") == airs("10,40\n10,40")
}

test "tables that are pasted one after another give all their hours" (sheets: List<(Sheet, Bool)>) {
  text = sheets.map(((sheet, has_gap)) => {
    "{sheet.headings}\n{if has_gap { "n/a\n" } else { "" }}{sheet.row}\n"
  })

  expect airs(text.join("")) == List.filled(sheets.size, room)
}

test "headings are looked for in the first thirty lines" {
  expect airs("Note\n".repeat(29) + "temp,rh\n25,50") == [room]
  expect read_weather("Note\n".repeat(30) + "temp,rh\n25,50", Defaults {}) fails UnknownHeadings {}
}

test "cells that don't line up with their headings aren't read from the wrong column" {
  expect faults_in("temp,rh\n25,5,50,2\n25,50,,") == [(2, Fault.misaligned)]
  expect faults_in("dry bulb rh wind\n25 50 3") == [(2, Fault.misaligned)]
}
