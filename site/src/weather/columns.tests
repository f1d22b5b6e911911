import random
import ../rules/moist_air { Air }
import ../rules/saturation { saturation }
import ./faults { Fault }
import ./headings { UnknownHeadings }
import ./reading { read_weather }
import ./samples { airs, dewy, faults_in, room }

test "a dew point can stand for the humidity" {
  expect airs("Dew point temperature,Wet bulb temp,Temp\n10,16,25") == [dewy]
  expect airs("temp_f,dew\n77,50") == [dewy]
  expect airs("temp (C),dew (F)\n25,50") == [dewy]
  expect airs("77,50", defaults: Defaults { unit: :fahrenheit, measure: :dew_point }) == [dewy]
  expect airs("temp (C),dew\n25,10", defaults: Defaults { unit: :fahrenheit }) == [dewy]
}

test "the weather isn't read from the indoor columns beside it" {
  for text in [
    "Time,Supply air temp,Supply RH,Outside air temp,Outside RH\nx,22,45,25,50",
    "Indoor Temperature,Indoor Humidity,Outdoor Temperature,Outdoor Humidity\n22,45,25,50",
    "Temp,Humidex,Humidity\n25,28,50",
  ] {
    expect airs(text) == [room]
  }
}

test "a wet bulb or a dew point isn't read as the temperature" {
  log = read_weather("Time,WB Temp,DP Temp,DB Temp,RH\n01:00,19,8.7,35,20", Defaults {})
  expect log.hours.map(hour => hour.air) == airs("35,20") and log.headings == [("DB Temp", "RH")]
  expect airs("Time,DP Temp,DB Temp\n01:00,8.7,35") == [Air(3500, saturation(870))]
  expect read_weather("Time,WB Temp,RH\n01:00,19,20", Defaults {}) fails UnknownHeadings {}
}

table Spelling | before: Str    | after: Str {
  first        | ""             | " Temp"
  last         | "Temperature " | ""
  outside      | "Outside "     | " temp (°C)"
  joined       | "temp_"        | ""
  run_in       | ""             | "Temp"
  run_on       | "Temp"         | ""
}

fn Spelling.of(self, name: Str) -> Text { "{@before}{name}{@after}" }

test "only the dry bulb is the temperature, however the three are written" (spelling: Spelling) {
  wet = spelling.of(each("WB", "wb", "Wet bulb"))
  dew = spelling.of(each("DP", "dp", "Td", "dwpt", "Dew point"))
  dry = spelling.of(each("DB", "Dry bulb"))
  expect airs("{wet},{dew},{dry},Outside RH\n18,10,25,50") == [room]
  expect airs("{dew},{wet},{dry}\n10,18,25") == [dewy]
  expect read_weather("{wet},{dew},RH\n18,10,50", Defaults {}) fails UnknownHeadings {}
}

// Headings that logs and weather services put beside the hour's outside air.
const bystanders: List<Text> = [
  "Inside Temp", "Indoor humidity", "Room RH", "Supply air temp", "Return dew point",
  "Server inlet temp", "Chilled water temp", "Sea temperature", "tempmax", "Outside temp min",
  "High Temp", "DailyAverageDryBulbTemperature", "Wind chill temp", "Wet bulb temp", "Humidex",
  "Humidity ratio", "Wind",
]

test "no other columns, in any order, change the hour that's read" (seed: u32) {
  var dice = random.new(seed)
  (temperature, moisture, reading, air) = each(
    ("Temp", "RH", "50", room),
    ("HourlyDryBulbTemperature", "Dew point", "10", dewy),
    ("Outdoor temperature", "Outdoor humidity", "50", room),
    ("OA temp", "Outside dew point", "10", dewy),
  )

  var table: List<(Text, Text)> = [(temperature, "25"), (moisture, reading)]
  for heading in bystanders {
    if dice.below(3) == 0 { table.push((heading, "19")) }
  }

  // A column that says it's outside also beats one whose place isn't known.
  if temperature.starts_with("O") { table += [("Probe 2 temp", "19"), ("Probe 2 RH", "19")] }
  dice.shuffle(edit table)
  expect airs("{table.map(it => it.0).join(",")}\n{table.map(it => it.1).join(",")}") == [air]
}

test "columns with unknown headings aren't guessed at" {
  expect read_weather("temp,wet bulb\n25,18", Defaults {}) fails UnknownHeadings {}
  expect faults_in("temp,humidity ratio\n25,8") == [(2, Fault.wrong_unit(:humidity))]
  expect read_weather("temperature and humidity\t\n25\t8", Defaults {}) fails UnknownHeadings {}
  expect airs(" \n") == []
}
