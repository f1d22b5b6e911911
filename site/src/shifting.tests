// Shifting the weather, as the whole page shows it.
import test_tabs { BrowserTab, css, open_tab, wait }
import ./helpers {
  download_hours, enter_and_wait, findings, four_hours, paste_weather, preview_weather, shift_field,
}

with test_tabs

fn shift(tab: BrowserTab) -> Text { tab.value(shift_field) }

// The headline's hours, and then the electricity, water, drained water and cost.
fn year_figures(tab: BrowserTab) -> List<Text> { tab.texts(css(".answer b, .stats dd")) }

test "pasted hours are sorted again when they're shifted" {
  tab = open_tab("/")
  paste_weather(tab, four_hours)
  expect shift(tab) == "0"
  expect download_hours(tab) == [
    "25.00 | 40.0 | Outside air alone | 0.00 | 0.00 | 0.00 | 0.00",
    "16.00 | 50.0 | Mix | 0.00 | 0.00 | 0.00 | 0.00",
    "35.00 | 20.0 | Evaporate | 0.00 | 1150.20 | 0.00 | 2.88",
    "26.00 | 70.0 | Predry + mix | 248.40 | 0.00 | 671.33 | 29.81",
  ]

  enter_and_wait(tab, shift_field, "3")
  expect download_hours(tab) == [
    "28.00 | 33.5 | Evaporate | 0.00 | 144.00 | 0.00 | 0.36",
    "19.00 | 41.4 | Outside air alone | 0.00 | 0.00 | 0.00 | 0.00",
    "38.00 | 17.0 | Evaporate + chill | 46.70 | 1317.96 | 0.00 | 8.90",
    "29.00 | 58.7 | Mix + chill | 256.50 | 0.00 | 0.00 | 30.78",
  ]

  enter_and_wait(tab, shift_field, "-3")
  expect download_hours(tab) == [
    "22.00 | 47.9 | Outside air alone | 0.00 | 0.00 | 0.00 | 0.00",
    "13.00 | 60.7 | Mix | 0.00 | 0.00 | 0.00 | 0.00",
    "32.00 | 23.7 | Evaporate | 0.00 | 718.92 | 0.00 | 1.80",
    "23.00 | 83.8 | Predry + mix | 213.60 | 0.00 | 671.33 | 25.63",
  ]
}

// The chart runs from 0 to 45 °C and up to 20 g/kg, and the hour is 28 °C and 7.9 g/kg.
test "the dots, the calendar, the totals and both tables give the shifted hour" {
  tab = open_tab("/")
  paste_weather(tab, "25,40")
  enter_and_wait(tab, shift_field, "3")
  expect tab.attribute(css(".cloud .gets-evaporate"), "d") == "M622 606h0"
  expect tab.attribute(css(".strip .gets-evaporate"), "d") == "M0 0h1v1h-1z"
  expect year_figures(tab) == ["1", "0 MWh", "0.1 m³", "0 m³", "$0.36"]
  expect tab.texts(css("tbody tr:nth-child(3) > *"))
    == ["Evaporate", "1", "100%", "0", "144", "0", "$0.36"]
  tab.click("Hour by hour")
  expect tab.texts(css("tbody :is(th, td)"))[1..4] == ["28.0 °C", "34%", "Evaporate"]
}

test "a shift is brought to the nearest that's allowed, and can be undone or reset" {
  tab = open_tab("/")
  paste_weather(tab, "35,20")
  enter_and_wait(tab, shift_field, "25")
  expect shift(tab) == "10"
    and download_hours(tab)[0].starts_with("45.00 | 11.7 | Evaporate + chill")
  enter_and_wait(tab, shift_field, "-25")
  expect shift(tab) == "-10"
    and download_hours(tab)[0].starts_with("25.00 | 35.5 | Outside air alone")
  enter_and_wait(tab, shift_field, "2.54")
  expect shift(tab) == "2.5" and download_hours(tab)[0].starts_with("37.50")
  tab.click("Undo")
  wait(1s)
  expect shift(tab) == "-10" and download_hours(tab)[0].starts_with("25.00")
  tab.click("Reset the journey and settings")
  wait(1s)
  expect shift(tab) == "0" and download_hours(tab)[0].starts_with("35.00")
}

test "a sample year keeps its shift through a reload, and has its first figures back at 0" {
  set_time_limit(120s)
  tab = open_tab("/")
  enter_and_wait(tab, shift_field, "2")
  warmer = year_figures(tab)
  expect warmer == ["6,929", "320 MWh", "2,275 m³", "26.6 m³", "$44,040"]
  tab.reload()
  wait(1s)
  expect shift(tab) == "2" and year_figures(tab) == warmer
  enter_and_wait(tab, shift_field, "0")
  expect year_figures(tab) == ["7,174", "267 MWh", "1,759 m³", "44.3 m³", "$36,463"]
}

// Each of these hours meets a limit, so shifting it back wouldn't restore it.
test "no shift alters the weather that was pasted" {
  tab = open_tab("/")
  paste_weather(tab, "19,95\n55,5\n-55,80")
  (first, kept) = (download_hours(tab), tab.stored(:local, "weather"))
  enter_and_wait(tab, shift_field, "10")
  expect download_hours(tab)[1].starts_with("60.00")
  enter_and_wait(tab, shift_field, "-10")
  expect download_hours(tab)[0] == "9.00 | 100.0 | Mix | 0.00 | 0.00 | 0.00 | 0.00"
  expect download_hours(tab)[2].starts_with("-60.00")
  tab.reload()
  enter_and_wait(tab, shift_field, "0")
  expect download_hours(tab) == first
  expect kept is not none and tab.stored(:local, "weather") == kept
}

test "the shift stays for other weather, which is previewed and kept as it's written" {
  set_time_limit(120s)
  tab = open_tab("/")
  enter_and_wait(tab, shift_field, "3")
  tab.type("Weather", "Sample: Four seasons")
  wait(1s)
  expect shift(tab) == "3"
    and year_figures(tab) == ["7,554", "207 MWh", "224 m³", "133 m³", "$25,457"]

  preview_weather(tab, four_hours)
  expect findings(tab) == ["4 hours, from 16.0 °C to 35.0 °C and 20% to 70% humidity."]
  tab.click("Sort 4 hours")
  wait(1s)
  expect shift(tab) == "3" and download_hours(tab)[0].starts_with("28.00 | 33.5")
  enter_and_wait(tab, shift_field, "0")
  expect download_hours(tab)[0].starts_with("25.00 | 40.0")
}

// This is what the page saved before it had a shift.
const saved_before_the_shift = `{"stet_version":2,"plant":{"server_rise":1000,"outline":{"coolest":1800,"warmest":2700,"driest":-900,"dampest":1500,"humidity":60},"switched_off":[],"most_return":99,"pad":90,"coil":700,"performance":40,"electricity_price":120,"water_price":250},"airflow":100,"outside":{"temperature":4200,"moisture":15000},"by_hand":{"pretreat":-500,"return_share":50,"wetting":800,"chill":1410,"reheat":1000,"room":2280}}`

test "older settings open with no shift, the make-up unit as it was left, and the same cost" {
  set_time_limit(120s)
  (switched_off, cost) = each(("[]", "$252,225"), (`["pretreat"]`, "$1,358,656"))
  tab = open_tab("/")
  tab.store(:local, "study", saved_before_the_shift.replace("[]", switched_off))
  tab.store(:local, "source", `{"climate":"tropical"}`)
  tab.reload()
  wait(1s)
  expect shift(tab) == "0" and year_figures(tab).last() == cost
  expect tab.is_checked("Make-up unit") == (switched_off == "[]")
}
