import ../rules/moist_air { Air }
import ../rules/saturation { saturation }
import ./columns { Defaults }
import ./faults { Fault }
import ./reading { Problem, Reading, read_weather }
import ./samples { airs, calendar, dewy, faults_in }
import ./weather { Hour }

const epw_headings = """
  LOCATION,Phoenix,AZ,USA
  DESIGN CONDITIONS,0
  TYPICAL/EXTREME PERIODS,0
  GROUND TEMPERATURES,0
  HOLIDAYS/DAYLIGHT SAVINGS,No,0,0,0
  COMMENTS 1,"Measured 6" above the roof
  COMMENTS 2,
  DATA PERIODS,1,1,Data,Sunday, 1/ 1,12/31
  """

const epw_hour = "1995,7,1,15,0,?9?9,35.0,8.7,20,83400\n"

test "an EPW file that lacks some of its headings loses no hours" {
  text = epw_headings.lines()[..each(1..=8)].join("\n") + "\n" + epw_hour.repeat(9)
  expect airs(text) == List.filled(9, Air(3500, saturation(870))) and faults_in(text) == []
}

test "an EPW heading is known in quotes, or in small letters" {
  text = `"LOCATION",Denver` + "\nData Periods ,1\n" + epw_hour
  expect read_weather(text, Defaults {}).hours.map(hour => hour.position) == [0]
    and faults_in(text) == []
}

test "a damaged line at the top of an EPW file isn't taken for a heading" {
  text = "LOCATION,Denver\nx995,7,1\n" + epw_hour
  expect airs(text).size == 1 and faults_in(text) == [(2, Fault.no_temperature)]
}

test "an EPW file gives its place and its dates" {
  text = "{epw_headings}\n"
    + "1999,7,4,1,0,?9?9,25.0,10.0,39,97000\n1999,7,4,2,0,?9?9,99.9,99.9,999,97000\n"
  expect read_weather(text, Defaults { unit: :fahrenheit }) == Reading {
    hours: [Hour { position: 0, when: "4 Jul, 00:00", air: dewy }],
    problems: [Problem { line_number: 10, fault: :temperature_range }],
    place: "Phoenix",
  }
}

const chicago = """
  LOCATION,Chicago Ohare Intl Ap,IL,USA,TMY3,725300,41.98,-87.92,-6.0,201.0
  GROUND TEMPERATURES,3,.5,,,,-1.89,-3.06,-0.99,2.23
  DATA PERIODS,1,1,Data,Sunday, 1/ 1,12/31
  1995,7,1,15,0,?9?9,20.0,8.7,48,99000,0,0
  1995,7,1,16,0,?9?9,21.0,8.7,45,99000,0,0
  """

test "a second EPW file's opening lines aren't hours" {
  expect calendar(chicago + each("\n", "") + chicago) == [(0, 20), (1, 21), (2, 20), (3, 21)]
}
