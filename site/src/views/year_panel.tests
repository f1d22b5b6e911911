import test_tabs { BrowserTab, css, open_tab, wait }
import ../helpers {
  download, enter, four_hours, paste_weather, preview_weather, reading, rows_in, six_hours, totals,
}

with test_tabs

fn rows(tab: BrowserTab) -> List<Text> {
  tab.texts(css("tbody :is(th, td)"))
    .chunks(tab.count(css("thead th")))
    .list()
    .map(cells => cells.join(" | "))
}

// By hand: cooling 34 °C and 12% air by seven degrees evaporates 2.78 g/kg, which is 1,001 L an
// hour. The hot, muggy hour chills the return air by ten degrees, which is 1,026 kW, or 256.5 kW of
// electricity. The cool one chills 45% outside air to 15 °C, which takes 116 kW and drains 395 L,
// and then the mixture by a tenth of a degree.
test "the totals and the table add up what each hour uses" {
  tab = open_tab("/")
  paste_weather(tab, six_hours)
  expect totals(tab) == ["0.4 MWh", "1.0 m³", "0.4 m³", "$47.48"]
  expect rows(tab).filter(row => not row.contains("| 0 | 0% |")) == [
    "Outside air alone | 1 | 16.7% | 0 | 0 | 0 | $0",
    "Mix | 2 | 33.3% | 0 | 0 | 0 | $0",
    "Evaporate | 1 | 16.7% | 0 | 1,001 | 0 | $2.50",
    "Mix + chill | 1 | 16.7% | 257 | 0 | 0 | $30.78",
    "Predry + mix | 1 | 16.7% | 118 | 0 | 395 | $14.20",
  ]
}

// By hand: air at 30 °C and 70% is chilled to 15 °C, which takes 3,621 kW and drains 2,932 L an
// hour, and is then warmed to 23.2 °C, which takes 840 kW.
test "an hour that's dried pays for its reheating, and shows its drained water" {
  tab = open_tab("/")
  tab.click("Return dampers")
  paste_weather(tab, "30,70")
  expect rows(tab).has("Chill + reheat | 1 | 100% | 1,745 | 0 | 2,932 | $209")
  expect totals(tab) == ["1.7 MWh", "0 m³", "2.9 m³", "$209"]
}

// These are a fifth of the figures above, which are for 100 kg/s.
test "the totals, both tables and the download follow the airflow" {
  tab = open_tab("/")
  tab.click("Return dampers")
  paste_weather(tab, "30,70\n34,12")
  enter(tab, "Airflow", "20")
  expect totals(tab) == ["0.3 MWh", "0.2 m³", "0.6 m³", "$42.39"]
  expect rows(tab).filter(row => not row.contains("| 0 | 0% |")) == [
    "Evaporate | 1 | 50.0% | 0 | 200 | 0 | $0.50",
    "Chill + reheat | 1 | 50.0% | 349 | 0 | 586 | $41.89",
  ]

  tab.click("Hour by hour")
  expect rows(tab)[0] == "Day 1, 00:00 | 30.0 °C | 70% | Chill + reheat | 349 | 0 | 586 | $41.89"
  expect download(tab)[..2] == [
    "Time,Temperature (C),Humidity (%),Treatment,Electricity (kWh),Water (L),Drained (L),Cost ($)",
    `"Day 1, 00:00","30.00","70.0","Chill + reheat","349.08","0.00","586.44","41.89"`,
  ]
}

test "unreachable hours are counted, and the totals say that they leave them out" {
  tab = open_tab("/")
  paste_weather(tab, six_hours)
  tab.click("Chiller")
  wait(1s)
  expect rows(tab).last() == "Unreachable | 2 | 33.3% | – | – | – | –"
  expect tab.count(css("tbody .badge")) == 6
  expect tab.is_visible(
    "No listed treatment reaches the outline in 2 hours, which these totals leave out."
  )
}

test "each hour is listed, can be traced, and can be downloaded" {
  tab = open_tab("/")
  paste_weather(tab, "date,temp,rh\n=1+1,-2,80\nnoon,34,12")
  tab.click("Hour by hour")
  expect rows(tab) == [
    "=1+1 | −2.0 °C | 80% | Mix | 0 | 0 | 0 | $0",
    "noon | 34.0 °C | 12% | Evaporate | 0 | 1,001 | 0 | $2.50",
  ]
  tab.click("noon")
  expect reading(tab, "Evaporate").starts_with("27.0 °C")

  expect download(tab)[1..] == [
    `"'=1+1","-2.00","80.0","Mix","0.00","0.00","0.00","0.00"`,
    "noon,34.00,12.0,Evaporate,0.00,1000.80,0.00,2.50",
  ]
}

test "a search narrows the hours that are listed, but not those that are downloaded" {
  tab = open_tab("/")
  paste_weather(tab, four_hours)
  tab.click("Hour by hour")
  tab.type(css("input[type=search]"), "Predry")
  wait(1s)
  expect rows(tab) == ["Day 1, 03:00 | 26.0 °C | 70% | Predry + mix | 248 | 0 | 671 | $29.81"]
  expect rows_in(download(tab)).map(cells => cells[1]) == ["25.00", "16.00", "35.00", "26.00"]
}

test "README.md's example gives the answer that it shows" {
  tab = open_tab("/")
  preview_weather(tab, """
    Time,Temp (C),RH (%)
    09:00,16,50
    10:00,25,40
    11:00,35,20
    12:00,26,70
    """)
  tab.click("Sort 4 hours")
  wait(1s)
  expect tab.texts(css(".answer"))[0].starts_with("Outside air does the job for 3 of 4 hours")
  tab.click("Hour by hour")
  expect rows(tab) == [
    "09:00 | 16.0 °C | 50% | Mix | 0 | 0 | 0 | $0",
    "10:00 | 25.0 °C | 40% | Outside air alone | 0 | 0 | 0 | $0",
    "11:00 | 35.0 °C | 20% | Evaporate | 0 | 1,150 | 0 | $2.88",
    "12:00 | 26.0 °C | 70% | Predry + mix | 248 | 0 | 671 | $29.81",
  ]
}

test "an unreachable hour isn't downloaded as a free one" {
  tab = open_tab("/")
  tab.click("Chiller")
  paste_weather(tab, "date,temp,rh\nnoon,30,70")
  expect download(tab)[1..] == ["noon,30.00,70.0,Unreachable,,,,"]
}

// By hand: this air holds 78 mg more than the outline, and 100 kg/s of it is dried.
test "the little water that 1% of outside air gives up is counted" {
  tab = open_tab("/")
  enter(tab, "Least outside air", "1")
  enter(tab, "Airflow", "10000")
  paste_weather(tab, "temp,dew point\n45,15.11")
  expect rows(tab)
    .any(row => row.starts_with("Predry + mix | 1 |") and row.contains("| 0 | 28.1 |"))
}

// By hand: the night is heated by 37.1 degrees, which for 70 kg/s is 2,620 kW.
test "the make-up unit's treatments are listed last, are downloaded, and aren't in the headline" {
  tab = open_tab("/")
  enter(tab, "Least outside air", "70")
  paste_weather(tab, "date,temp,rh\nnoon,32,70\nnight,-20,70")
  expect rows(tab)[8..].map(row => row.split_text(" | ").list()[..2].join(": ")) == [
    "Chill + reheat: 0",
    "Predry + mix: 0",
    "Predry + reheat: 1",
    "Preheat + evaporate: 1",
    "Unreachable: 0",
  ]
  expect tab.texts(css(".answer b")) == ["0"]
  expect download(tab)[1..] == [
    `"noon","32.00","70.0","Predry + reheat","1056.30","0.00","2643.48","126.76"`,
    `"night","-20.00","70.0","Preheat + evaporate","2620.10","346.32","0.00","315.28"`,
  ]
  tab.click("By treatment")
  tab.click("Make-up unit")
  expect tab.count(css("tbody .badge")) == 3
}

// By hand: 1 kg/s of air at 19.1 g/kg leaves 37 L an hour behind, and the margin allows 18 L more.
test "an hour with little outside air drains little, in the download and when it's traced" {
  tab = open_tab("/")
  tab.click("Make-up unit")
  for (field, amount) in [
    ("Least outside air", "1"),
    ("Highest humidity", "40"),
    ("Chiller performance", "9"),
  ] {
    enter(tab, field, amount)
  }

  paste_weather(tab, "28,80")
  expect download(tab)[1..]
    == [`"Day 1, 00:00","28.00","80.0","Chill + reheat","1790.60","0.00","43.92","214.87"`]
  tab.click("Day 1, 00:00")
  expect tab.texts(css(".card-chill dd")).last() == "43.9 L/h"
  expect tab.texts(css(".verdict > *")) == [
    "Fit for the servers, at $215 an hour",
    "27.0 °C · 8.9 g/kg · 40%",
    "The cheapest listed treatment is Chill + reheat.",
  ]
}
