import test_tabs { BrowserTab, css, open_tab, wait }
import ../helpers {
  download, download_hours, findings, legend, paste_weather, preview_weather, rows_in, six_hours,
  total_cost,
}

with test_tabs

test "pasted hours are sorted, counted, and still there after a reload" {
  tab = open_tab("/")
  paste_weather(tab, six_hours)
  expected: List<Text> = [
    "Outside air alone 1",
    "Mix 2",
    "Evaporate 1",
    "Mix + chill 1",
    "Predry + mix 1",
  ]
  expect legend(tab) == expected
  expect tab.texts(css(".answer"))
    == ["Outside air does the job for 4 of 6 hours 66.7% with no chiller or heater"]
  expect (tab.attribute(css(".bar .gets-mix"), "style") else "").contains("flex-grow: 2")
  expect tab.attribute(css(".strip .gets-mix"), "d") == "M0 1h1v2h-1z"

  tab.type("Weather", "Sample: Cool coast")
  tab.type("Weather", "Pasted weather")
  tab.reload()
  wait(1s)
  expect legend(tab) == expected
}

test "the year is sorted again when the plant or the outline changes" {
  tab = open_tab("/")
  paste_weather(tab, six_hours)
  tab.click("Chiller")
  for _ in 0..11 { tab.press_in("Drag: Coolest", "left") }
  wait(1s)
  expect legend(tab) == ["Outside air alone 2", "Mix 1", "Evaporate 1", "Unreachable 2"]
}

test "bad lines are named before sorting, and owned up to afterward" {
  tab = open_tab("/")
  preview_weather(tab, "20,40\n-3.5,90\noops,1\n20,400")
  expect findings(tab) == [
    "2 hours, from −3.5 °C to 20.0 °C and 40% to 90% humidity.",
    "2 lines can't be read, and will be left out:",
    "Line 3 has no temperature that can be read.",
    "Line 4 has a humidity outside 0 to 100%.",
  ]
  tab.click("Sort 2 hours")
  wait(1s)
  expect tab.is_visible("2 lines couldn't be read")
}

test "only the first four bad lines are named" {
  tab = open_tab("/")
  preview_weather(tab, "25,40" + "\nx,1".repeat(6))
  expect findings(tab)[1..] == [
    "6 lines can't be read, and will be left out:",
    "Line 2 has no temperature that can be read.",
    "Line 3 has no temperature that can be read.",
    "Line 4 has no temperature that can be read.",
    "Line 5 has no temperature that can be read.",
    "And 2 more.",
  ]
}

test "lines above the headings are named and owned up to as well" {
  tab = open_tab("/")
  preview_weather(tab, "Site A\n20,40\n21,45\ntemp,rh\n22,40")
  expect findings(tab)[1..] == [
    "3 lines can't be read, and will be left out:",
    "Line 1 is above the headings.",
    "Line 2 is above the headings.",
    "Line 3 is above the headings.",
  ]
  tab.click("Sort 1 hour")
  wait(1s)
  expect tab.is_visible("3 lines couldn't be read")
}

test "further readings in an hour are counted apart from the lines that can't be read" {
  tab = open_tab("/")
  preview_weather(
    tab,
    "time,temp,rh\n2026-07-01 00:00,M,M\n2026-07-01 00:20,21,40\n2026-07-01 00:40,22,40",
  )
  expect findings(tab) == [
    "1 hour, from 21.0 °C to 21.0 °C and 40% to 40% humidity. Read from “temp” and “rh”.",
    "1 further reading will be left out, since each hour counts once.",
    "1 line can't be read, and will be left out:",
    "Line 2 has no temperature that can be read.",
  ]
  tab.click("Sort 1 hour")
  wait(1s)
  expect tab.is_visible("1 line couldn't be read")
}

test "humidities that were taken as fractions are owned up to" {
  tab = open_tab("/")
  preview_weather(tab, "temp,humidity\n25,0.5\n28,40")
  expect findings(tab).size == 1
  tab.type("Hourly weather", "temp,humidity\n25,0.5\n28,0.89")
  expect findings(tab) == [
    "2 hours, from 25.0 °C to 28.0 °C and 50% to 89% humidity. Read from “temp” and “humidity”.",
    "The humidities were taken as fractions in 2 hours, so 0.5 is 50%.",
  ]
  tab.click("Sort 2 hours")
  wait(1s)
  expect legend(tab) == ["Outside air alone 1", "Mix + chill 1"]
}

test "a line of units is used and named, and isn't a line that can't be read" {
  tab = open_tab("/")
  logged = "Time,Temp,RH\n,°F,%\n1:00,50,50\n"
  preview_weather(tab, logged)
  expect findings(tab) == [
    "1 hour, from 10.0 °C to 10.0 °C and 50% to 50% humidity. Read from “Temp” and “RH”.",
    "Line 2 was read as units.",
  ]
  tab.type("Hourly weather", logged.repeat(2))
  expect findings(tab)[1] == "2 lines were read as units."
}

test "a table with no column in a usable unit can't be sorted, and the dialog says why" {
  (text, line) =
    each(("Temp,Humidity\n°C,g/kg\n26,14.8", 3), ("Temp (F),Humidity (gr/lb)\n78.8,103", 2))
  tab = open_tab("/")
  preview_weather(tab, text)
  expect findings(tab).last()
    == "Line {line} has a humidity that isn't relative, or is in a unit other than %."
  expect tab.is_disabled("Sort the hours")
}

test "an hour is sorted in the units that its table states" {
  (text, treatment, cost) = each(
    ("Temp (C),Abs. humidity (g/m3),Rel. humidity (%)\n26,17.0,70", "Predry + mix 1", "$29.81"),
    ("Hall F temp (°C),RH (%)\n26,70", "Predry + mix 1", "$29.81"),
    ("AHU-C temp,RH\n°F,%\n41,50", "Mix 1", "$0"),
  )

  tab = open_tab("/")
  paste_weather(tab, text)
  expect legend(tab) == [treatment] and total_cost(tab) == cost
}

test "a spreadsheet's closing line is reported, and isn't billed" {
  label = each("Average", "Minimum", "Maximum", "Total")
  tab = open_tab("/")
  preview_weather(tab, "Time,Temp,RH\n13:00,26,70\n14:00,30,70\n{label},28,70")
  expect findings(tab).last() == "Line 4 looks like an average or a total, and not an hour."
  tab.click("Sort 2 hours")
  wait(1s)
  expect total_cost(tab) == "$60.59"
}

const untidy_log = """
  Roof station
  Time,Temp,RH
  ,°F,%
  13:00,77,0.4
  13:30,80,0.5
  14:00,M,M
  15:00,95,0.2
  Average,86,0.3
  Time,Temp (C),Dew point (C)
  16:00,26,20
  """

test "an untidy log has each of its lines accounted for, and just its hours sorted" {
  tab = open_tab("/")
  preview_weather(tab, untidy_log)
  expect findings(tab) == [
    "3 hours, from 25.0 °C to 35.0 °C and 20% to 70% humidity. Read from “Temp” and “RH”. Read from “Temp (C)” and “Dew point (C)”.",
    "Line 3 was read as units.",
    "The humidities were taken as fractions in 2 hours, so 0.5 is 50%.",
    "1 further reading will be left out, since each hour counts once.",
    "4 lines can't be read, and will be left out:",
    "Line 1 is above the headings.",
    "Line 6 has no temperature that can be read.",
    "Line 8 looks like an average or a total, and not an hour.",
    "Line 9 has no temperature that can be read.",
  ]
  tab.click("Sort 3 hours")
  wait(1s)
  expect rows_in(download(tab)).map(cells => "{cells[0]} {cells[3]} {cells[7]}")
    == ["13:00 Outside air alone 0.00", "15:00 Evaporate 2.88", "16:00 Predry + mix 29.47"]
}

test "with no headings, the dialog's unit and last column are the ones that are sorted" {
  tab = open_tab("/")
  preview_weather(tab, "95,50")
  tab.type("Unit, if no heading says", "°F")
  tab.type("Last column, if no heading says", "Dew point")
  tab.click("Sort 1 hour")
  wait(1s)
  expect download_hours(tab)[0].starts_with("35.00 | 21.8 | Evaporate + chill |")
  expect total_cost(tab) == "$4.13"
}

test "an EPW file's place and dates are still there after a reload" {
  tab = open_tab("/")
  paste_weather(tab, "LOCATION,Phoenix,AZ,USA\n1995,7,4,16,0,?9?9,35.0,8.7,20,97000")
  tab.reload()
  wait(1s)
  expect tab.texts(css("option[value='']")) == ["Phoenix"] and tab.value("Weather") == ""
  expect legend(tab) == ["Evaporate 1"] and total_cost(tab) == "$2.88"
  tab.click("Hour by hour")
  expect tab.texts(css("tbody .when")) == ["4 Jul, 15:00"]
}

// No list of headings knows every rival, so the person has to be able to see the choice.
test "the columns that were read are named before sorting" {
  tab = open_tab("/")
  preview_weather(tab, "Wind,Roof RH,Roof temp,Yard temp\n3,40,20,21")
  expect findings(tab) == [
    "1 hour, from 20.0 °C to 20.0 °C and 40% to 40% humidity. Read from “Roof temp” and “Roof RH”.",
  ]
}

test "text with no hours in it can't be sorted, and Cancel changes nothing" {
  tab = open_tab("/")
  tab.click("Paste weather")
  expect tab.is_disabled("Sort the hours")
  tab.type("Hourly weather", "Dear team")
  expect findings(tab)
    == ["The headings have to name a temperature, and a humidity or a dew point."]
  tab.type("Hourly weather", "77,50")
  expect tab.is_disabled("Sort the hours")
  tab.type("Unit, if no heading says", "°F")
  expect findings(tab) == ["1 hour, from 25.0 °C to 25.0 °C and 50% to 50% humidity."]
  tab.click("Cancel")
  expect tab.value("Weather") == "desert"
}

test "a dropped file is read, and gives the weather its name" {
  tab = open_tab("/")
  tab.click("Paste weather")
  tab.add_file("oslo.csv", "text/csv", six_hours.bytes)
  tab.drop_files(css(".drop-zone"), ["oslo.csv"])
  tab.click("Sort 6 hours")
  expect tab.texts(css("option[value='']")) == ["oslo.csv"]
}

test "a dropped file takes the place of what was typed, until it's removed" {
  tab = open_tab("/")
  preview_weather(tab, "25,40")
  tab.add_file("cold.csv", "text/csv", "5,80\n6,80".bytes)
  tab.drop_files(css(".drop-zone"), ["cold.csv"])
  expect findings(tab) == ["2 hours, from 5.0 °C to 6.0 °C and 80% to 80% humidity."]
  tab.click("Remove")
  expect findings(tab) == ["1 hour, from 25.0 °C to 25.0 °C and 40% to 40% humidity."]
}

test "weather that's too large to save can still be used" {
  tab = open_tab("/")
  tab.set_storage_full(true)
  paste_weather(tab, six_hours)
  expect legend(tab).size == 5
}
