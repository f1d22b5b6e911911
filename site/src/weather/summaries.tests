import random
import ./samples { calendar, faults_in, one_of }

// What may label a line that sums up the others, or open an EPW file.
const not_hours: List<Text> = [
  "Average",
  "AVG.",
  "Monthly mean",
  "Median:",
  "Minimum",
  "min",
  "Maximum",
  "Max for July",
  "Totals",
  "Grand Total",
  "Sum",
  "LOCATION",
  "\u{feff}LOCATION",
  `"DESIGN CONDITIONS"`,
  "TYPICAL/EXTREME PERIODS",
  "Ground Temperatures",
  "HOLIDAYS/DAYLIGHT SAVINGS",
  "COMMENTS 1",
  "COMMENTS 2",
  "DATA PERIODS",
]

// What may label an hour, though it's a little like those.
const hour_labels: List<Text> = [
  "13:00",
  "4 Jul",
  "noon",
  "Minneapolis",
  "Summit",
  "Max Planck roof 13:00",
  "Location B",
  "13 max",
]

// In each of these tables, a line would be an hour whatever its label.
table Carrier | opening: Str        | after_label: Str {
  commas      | "Time,Temp,RH\n"    | ",#,50"
  tabs        | "Time\tTemp\tRH\n"  | "\t#\t50"
  semicolons  | "Time;RH;Temp\n"    | ";50;#"
  bare        | ""                  | ",#,50"
  epw         | "LOCATION,Denver\n" | ",7,1,15,0,?9?9,#,-9.0"
}

test "only the weather is counted, in its own places, whatever lines come among it" (
  carrier: Carrier,
  seed: u32,
) {
  var dice = random.new(seed)
  var text = Text(carrier.opening), hours = List<(Int, Int)>(), reported = List<Int>()
  for at in 0..12 {
    is_weather = at == 0 or dice.below(2) == 0
    label = one_of(edit dice, if is_weather { hour_labels } else { not_hours })
    text.add("{label}{carrier.after_label.replace("#", "{at}")}\n")
    if is_weather { hours.push((hours.size, at)) } else { reported.push(text.lines().size) }
  }

  expect calendar(text) == hours and faults_in(text).map(fault => fault.0) == reported
}
