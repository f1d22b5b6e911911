import test_tabs { BrowserTab, css, open_tab, wait }
import ../pointing { four_hours, paste_weather, shift_weather }

with test_tabs

fn shift(tab: BrowserTab) -> Text { tab.value("Shift the weather by") }

// The headline's hours, and then the electricity, water, drained water and cost.
fn figures(tab: BrowserTab) -> List<Text> { tab.texts(css(".answer b, .stats dd")) }

// Each hour's temperature, humidity, treatment, electricity, water, drained water and cost.
fn hours_in(tab: BrowserTab, nth: Int) -> List<Text> {
  file = tab.downloads().get(nth) else panic("that wasn't downloaded")
  file.text().lines()[1..].map(line => line.replace(`"`, "").split(',').list()[2..].join(" | "))
}

fn download(tab: BrowserTab) -> List<Text> {
  tab.click("Hour by hour")
  tab.click("Download all")
  hours_in(tab, tab.downloads().size - 1)
}

test "pasted hours are sorted again when they're shifted" {
  tab = open_tab("/")
  paste_weather(tab, four_hours)
  expect shift(tab) == "0"
  expect download(tab) == [
    "25.00 | 40.0 | Outside air alone | 0.00 | 0.00 | 0.00 | 0.00",
    "16.00 | 50.0 | Mix | 0.00 | 0.00 | 0.00 | 0.00",
    "35.00 | 20.0 | Evaporate | 0.00 | 1150.20 | 0.00 | 2.88",
    "26.00 | 70.0 | Predry + mix | 248.40 | 0.00 | 671.33 | 29.81",
  ]

  shift_weather(tab, "3")
  expect download(tab) == [
    "28.00 | 33.5 | Evaporate | 0.00 | 144.00 | 0.00 | 0.36",
    "19.00 | 41.4 | Outside air alone | 0.00 | 0.00 | 0.00 | 0.00",
    "38.00 | 17.0 | Evaporate + chill | 46.70 | 1317.96 | 0.00 | 8.90",
    "29.00 | 58.7 | Mix + chill | 256.50 | 0.00 | 0.00 | 30.78",
  ]

  shift_weather(tab, "-3")
  expect download(tab) == [
    "22.00 | 47.9 | Outside air alone | 0.00 | 0.00 | 0.00 | 0.00",
    "13.00 | 60.7 | Mix | 0.00 | 0.00 | 0.00 | 0.00",
    "32.00 | 23.7 | Evaporate | 0.00 | 718.92 | 0.00 | 1.80",
    "23.00 | 83.8 | Predry + mix | 213.60 | 0.00 | 671.33 | 25.63",
  ]
}

// The chart runs from 0 to 45 °C and up to 20 g/kg, and the hour is 28 °C and 7.9 g/kg.
test "the dots, the calendar, the totals and both tables give the shifted hour" {
  tab = open_tab("/")
  paste_weather(tab, "25,40")
  shift_weather(tab, "3")
  expect tab.attribute(css(".cloud .gets-evaporate"), "d") == "M622 606h0"
  expect tab.attribute(css(".strip .gets-evaporate"), "d") == "M0 0h1v1h-1z"
  expect figures(tab) == ["1", "0 MWh", "0.1 m³", "0 m³", "$0.36"]
  expect tab.texts(css("tbody tr:nth-child(3) > *"))
    == ["Evaporate", "1", "100%", "0", "144", "0", "$0.36"]
  tab.click("Hour by hour")
  expect tab.texts(css("tbody :is(th, td)"))[1..4] == ["28.0 °C", "34%", "Evaporate"]
}

test "a shift is brought to the nearest that's allowed, and can be undone or reset" {
  tab = open_tab("/")
  paste_weather(tab, "35,20")
  shift_weather(tab, "25")
  expect shift(tab) == "10" and download(tab)[0].starts_with("45.00 | 11.7 | Evaporate + chill")
  shift_weather(tab, "-25")
  expect shift(tab) == "-10" and download(tab)[0].starts_with("25.00 | 35.5 | Outside air alone")
  shift_weather(tab, "2.54")
  expect shift(tab) == "2.5" and download(tab)[0].starts_with("37.50")
  tab.click("Undo")
  wait(1s)
  expect shift(tab) == "-10" and download(tab)[0].starts_with("25.00")
  tab.click("Reset the journey and settings")
  wait(1s)
  expect shift(tab) == "0" and download(tab)[0].starts_with("35.00")
}

test "a sample year keeps its shift through a reload, and has its first figures back at 0" {
  set_time_limit(120s)
  tab = open_tab("/")
  shift_weather(tab, "2")
  warmer = figures(tab)
  expect warmer == ["6,929", "320 MWh", "2,275 m³", "26.6 m³", "$44,040"]
  tab.reload()
  wait(1s)
  expect shift(tab) == "2" and figures(tab) == warmer
  shift_weather(tab, "0")
  expect figures(tab) == ["7,174", "267 MWh", "1,759 m³", "44.3 m³", "$36,463"]
}

// Each of these hours meets a limit, so shifting it back wouldn't restore it.
test "no shift alters the weather that was pasted" {
  tab = open_tab("/")
  paste_weather(tab, "19,95\n55,5\n-55,80")
  (first, kept) = (download(tab), tab.stored(:local, "weather"))
  shift_weather(tab, "10")
  expect download(tab)[1].starts_with("60.00")
  shift_weather(tab, "-10")
  expect download(tab)[0] == "9.00 | 100.0 | Mix | 0.00 | 0.00 | 0.00 | 0.00"
  expect download(tab)[2].starts_with("-60.00")
  tab.reload()
  shift_weather(tab, "0")
  expect download(tab) == first
  expect kept is not none and tab.stored(:local, "weather") == kept
}

test "the shift stays for other weather, which is previewed and kept as it's written" {
  set_time_limit(120s)
  tab = open_tab("/")
  shift_weather(tab, "3")
  tab.type("Weather", "Sample: Four seasons")
  wait(1s)
  expect shift(tab) == "3" and figures(tab) == ["7,554", "207 MWh", "224 m³", "133 m³", "$25,457"]

  tab.click("Paste weather")
  tab.type("Hourly weather", four_hours)
  expect tab.texts(css(".findings p"))
    == ["4 hours, from 16.0 °C to 35.0 °C and 20% to 70% humidity."]
  tab.click("Sort 4 hours")
  wait(1s)
  expect shift(tab) == "3" and download(tab)[0].starts_with("28.00 | 33.5")
  shift_weather(tab, "0")
  expect download(tab)[0].starts_with("25.00 | 40.0")
}

// This is what the page saved before it had a shift.
const saved_before = `{"stet_version":2,"plant":{"server_rise":1000,"outline":{"coolest":1800,"warmest":2700,"driest":-900,"dampest":1500,"humidity":60},"switched_off":[],"most_return":99,"pad":90,"coil":700,"performance":40,"electricity_price":120,"water_price":250},"airflow":100,"outside":{"temperature":4200,"moisture":15000},"by_hand":{"pretreat":-500,"return_share":50,"wetting":800,"chill":1410,"reheat":1000,"room":2280}}`

test "older settings open with no shift, the make-up unit as it was left, and the same cost" {
  set_time_limit(120s)
  (switched_off, cost) = each(("[]", "$252,225"), (`["pretreat"]`, "$1,358,656"))
  tab = open_tab("/")
  tab.store(:local, "study", saved_before.replace("[]", switched_off))
  tab.store(:local, "source", `{"climate":"tropical"}`)
  tab.reload()
  wait(1s)
  expect shift(tab) == "0" and figures(tab).last() == cost
  expect tab.is_checked("Make-up unit") == (switched_off == "[]")
}

// The number of hours that outside air does in a downloaded year, and their dollars.
fn added_up(hours: [Text]) -> (Size, F64) {
  rows = hours.map(hour => hour.split_text(" | ").list().map(cell => Text(cell)))
  (
    rows.count(row => row[2] is "Outside air alone" | "Mix" | "Evaporate" | "Mix + evaporate"),
    rows.sum(row => row[6].to_float() else panic("an hour has no cost")),
  )
}

test "a setting that's typed just before Download all is in the file" {
  set_time_limit(120s)
  (field, amount, first, free, dollars) = each(
    ("Shift the weather by", "3", "10.59", 6797, 48_090.0),
    ("Electricity price", "0.24", "7.59", 7174, 68_521.0),
  )

  tab = open_tab("/")
  wait(1s)
  tab.click("Hour by hour")
  tab.type(field, amount)
  tab.click("Download all")
  wait(1s)
  expect tab.downloads().size == 1
  hours = hours_in(tab, 0)
  expect hours[0].starts_with(first)
  expect added_up(hours).0 == free and added_up(hours).1.is_near(dollars, 5.0)
}

type Change = shift | price | airflow | chiller | weather | undo

// It doesn't press Enter, or wait for the sorting.
fn make(tab: BrowserTab, change: Change, amount: Int) {
  match change {
    :shift => tab.type("Shift the weather by", "{amount}")
    :price => tab.type("Electricity price", "{amount}")
    :airflow => tab.type("Airflow", "{amount}")
    :chiller => tab.click("Chiller")
    :weather => {
      tab.click("Paste weather")
      tab.type("Hourly weather", "{four_hours}\n{amount},50")
      tab.click("Sort 5 hours")
    }
    :undo => if tab.is_enabled("Undo") { tab.click("Undo") }
  }
}

// Each browser has its own storage.
fn open_hours(browser: Str) -> BrowserTab {
  tab = open_tab("/", browser: browser)
  paste_weather(tab, four_hours)
  tab
}

test "one click gives one file, for what was chosen at the click" {
  set_time_limit(120s)
  before = each(Change.all)
  (patient, hurried) = (open_hours("patient"), open_hours("hurried"))
  for round, after in Change.all {
    make(patient, before, round + 1)
    patient.click("Hour by hour")
    wait(100ms)
    expect patient.attribute(css(".headline"), "aria-busy") == "false"
    expected = download(patient)
    make(patient, after, round + 4)
    patient.click("By treatment")

    hurried.click("Hour by hour")
    make(hurried, before, round + 1)
    hurried.click("Download all")
    make(hurried, after, round + 4)
    hurried.click("By treatment")
    wait(100ms)
    expect hurried.downloads().size == round + 1 and hours_in(hurried, round) == expected
  }
}
