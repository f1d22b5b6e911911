import test_tabs { BrowserTab, css, open_tab, wait }
import ../pointing { paste_weather, reading, six_hours }

with test_tabs

fn rows(tab: BrowserTab) -> List<Text> {
  tab.texts(css("tbody :is(th, td)"))
    .chunks(tab.count(css("thead th")))
    .list()
    .map(cells => cells.join(" | "))
}

// By hand: cooling 34 °C and 12% air by seven degrees evaporates 2.78 g/kg, which is 1,001 L an
// hour. A muggy hour chills the return air by ten degrees, which is 1,026 kW, or 256.5 kW of
// electricity.
test "the totals and the table add up what each hour uses" {
  tab = open_tab("/")
  paste_weather(tab, six_hours)
  expect tab.texts(css(".stats dd")) == ["0.5 MWh", "1.0 m³", "0 m³", "$64.06"]
  expect rows(tab).filter(row => not row.contains("| 0 | 0% |")) == [
    "Outside air alone | 1 | 16.7% | 0 | 0 | 0 | $0",
    "Mix | 2 | 33.3% | 0 | 0 | 0 | $0",
    "Evaporate | 1 | 16.7% | 0 | 1,001 | 0 | $2.50",
    "Mix + chill | 2 | 33.3% | 513 | 0 | 0 | $61.56",
  ]
}

test "unreachable hours are counted, and the totals say that they leave them out" {
  tab = open_tab("/")
  paste_weather(tab, six_hours)
  tab.click("Chiller")
  wait(1s)
  expect rows(tab).last() == "Unreachable | 2 | 33.3% | – | – | – | –"
  expect tab.count(css("tbody .badge")) == 4
  expect tab.is_visible(
    "No listed treatment reaches the outline in 2 hours, which these totals leave out."
  )
}

test "each hour is listed, can be traced, and can be downloaded" {
  tab = open_tab("/")
  paste_weather(tab, "date,temp,rh\n=1+1,-2,80\nnoon,34,12")
  tab.click("Hour by hour")
  expect rows(tab) == [
    "=1+1 | −2.0 °C | 80% | Mix | 0 | 0 | 0 | $0",
    "noon | 34.0 °C | 12% | Evaporate | 0 | 1,001 | 0 | $2.50",
  ]
  tab.click("noon")
  expect reading(tab, "Evaporate").starts_with("27.0 °C")

  tab.click("Download all")
  expect tab.downloads()[0].text().lines()[1..] == [
    `"'=1+1","-2.00","80.0","Mix","0.00","0.00","0.00","0.00"`,
    "noon,34.00,12.0,Evaporate,0.00,1000.80,0.00,2.50",
  ]
}
