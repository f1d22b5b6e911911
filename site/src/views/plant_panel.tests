import test_tabs { BrowserTab, css, open_tab, wait }
import ../pointing { paste_weather, reading }

with test_tabs

fn enter(tab: BrowserTab, label: Str, text: Str) {
  tab.type(label, text)
  tab.press("enter")
  wait(1s)
}

fn legend(tab: BrowserTab) -> List<Text> { tab.texts(css(".legend li")) }

fn cost(tab: BrowserTab) -> Text { tab.texts(css(".stats dd"))[3] }

test "a preset sets the edges, and a typed edge can't cross its opposite" {
  tab = open_tab("/")
  tab.type("ASHRAE class", "A2")
  expect (tab.value("Warmest"), reading(tab, "Highest dew point")) == ("35", "21.0 °C")
  enter(tab, "Coolest", "50")
  expect (tab.value("Coolest"), tab.value("ASHRAE class")) == ("34", "")
}

test "prices decide which treatment is cheapest" {
  tab = open_tab("/")
  paste_weather(tab, "34,12")
  expect legend(tab) == ["Evaporate 1"]

  // Chilling by seven degrees takes 709 kW, which is 177.4 kW of electricity.
  enter(tab, "Water price", "30")
  expect legend(tab) == ["Chill 1"] and cost(tab) == "$21.29"
  enter(tab, "Electricity price", "0.24")
  expect legend(tab) == ["Evaporate 1"] and cost(tab) == "$30.02"
  enter(tab, "Chiller performance", "8")
  expect cost(tab) == "$21.29"
  enter(tab, "Airflow", "50")
  expect cost(tab) == "$10.64"
  enter(tab, "Electricity price", "0.065")
  expect tab.value("Electricity price") == "0.065" and cost(tab) == "$2.88"
}

test "the plant's limits decide what can be reached" {
  tab = open_tab("/")
  paste_weather(tab, "34,12\n30,70")
  enter(tab, "Pad efficiency", "20")
  enter(tab, "Least outside air", "20")
  expect legend(tab) == ["Evaporate + chill 1", "Chill + reheat 1"]
  enter(tab, "Coil's coldest air", "16")
  expect legend(tab) == ["Evaporate + chill 1", "Unreachable 1"]
  enter(tab, "Servers warm it by", "15")
  expect reading(tab, "Return").starts_with("42.0 °C")
}

test "a reset can be undone" {
  tab = open_tab("/")
  enter(tab, "Airflow", "0")
  tab.click("Reset the journey and settings")
  expect tab.value("Airflow") == "100"
  tab.click("Undo")
  expect tab.value("Airflow") == "1"
}
