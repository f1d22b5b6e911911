import test_tabs { BrowserTab, css, open_tab, wait }
import ../helpers { download, enter_and_wait, legend, paste_weather, reading, rows_in, total_cost }

with test_tabs

test "a preset sets the edges, and a typed edge can't cross its opposite" {
  tab = open_tab("/")
  tab.type("ASHRAE class", "A2")
  expect (tab.value("Warmest"), reading(tab, "Highest dew point")) == ("35", "21.0 °C")
  enter_and_wait(tab, "Coolest", "50")
  expect (tab.value("Coolest"), tab.value("ASHRAE class")) == ("34", "")
}

test "the ASHRAE class decides what each hour needs" {
  tab = open_tab("/")
  paste_weather(tab, "38,20\n30,70\n6,60")
  for (class, expected) in [
    ("A1", "Evaporate 2.15, Mix + chill 30.86, Mix 0.00"),
    ("A3", "Outside air alone 0.00, Outside air alone 0.00, Outside air alone 0.00"),
  ] {
    tab.type("ASHRAE class", class)
    wait(1s)
    expect rows_in(download(tab)).map(cells => "{cells[3]} {cells[7]}").join(", ") == expected
  }
}

test "prices decide which treatment is cheapest" {
  tab = open_tab("/")
  paste_weather(tab, "34,12")
  expect legend(tab) == ["Evaporate 1"]

  // Chilling by seven degrees takes 709 kW, which is 177.4 kW of electricity.
  enter_and_wait(tab, "Water price", "30")
  expect legend(tab) == ["Chill 1"] and total_cost(tab) == "$21.29"
  enter_and_wait(tab, "Electricity price", "0.24")
  expect legend(tab) == ["Evaporate 1"] and total_cost(tab) == "$30.02"
  enter_and_wait(tab, "Chiller performance", "8")
  expect total_cost(tab) == "$21.29"
  enter_and_wait(tab, "Airflow", "50")
  expect total_cost(tab) == "$10.64"
  enter_and_wait(tab, "Electricity price", "0.065")
  expect tab.value("Electricity price") == "0.065" and total_cost(tab) == "$2.88"
}

test "the plant's limits decide what can be reached" {
  tab = open_tab("/")
  paste_weather(tab, "34,12\n30,70")
  enter_and_wait(tab, "Pad efficiency", "20")
  enter_and_wait(tab, "Least outside air", "20")
  expect legend(tab) == ["Evaporate + chill 1", "Predry + mix 1"]
  enter_and_wait(tab, "Coil's coldest air", "16")
  expect legend(tab) == ["Evaporate + chill 1", "Unreachable 1"]
  enter_and_wait(tab, "Servers warm it by", "15")
  expect reading(tab, "Return").starts_with("40.0 °C")
}

test "a reset can be undone" {
  tab = open_tab("/")
  enter_and_wait(tab, "Airflow", "0")
  tab.click("Reset the journey and settings")
  expect tab.value("Airflow") == "100"
  tab.click("Undo")
  expect tab.value("Airflow") == "1"
}

// This is what the page saved before it had a make-up unit.
const saved_before_the_unit = `{"plant":{"server_rise":1000,"outline":{"coolest":1800,"warmest":2700,"driest":-900,"dampest":1500,"humidity":60},"switched_off":[],"most_return":99,"pad":90,"coil":700,"performance":40,"electricity_price":120,"water_price":250},"airflow":100,"outside":{"temperature":4200,"moisture":15000}}`

test "the make-up unit starts on, but is off in older settings until they're reset" {
  tab = open_tab("/")
  expect tab.is_checked("Make-up unit")
  tab.store(:local, "study", saved_before_the_unit.replace("[]", `["evaporate"]`))
  tab.reload()
  expect ["Make-up unit", "Evaporative pad", "Chiller"].map(unit => tab.is_checked(unit))
    == [false, false, true]
  tab.click("Reset the journey and settings")
  tab.reload()
  expect tab.is_checked("Make-up unit")
}

test "older settings keep their cost until the make-up unit is switched on" {
  set_time_limit(120s)
  tab = open_tab("/")
  tab.store(:local, "study", saved_before_the_unit)
  tab.store(:local, "source", `{"climate":"tropical"}`)
  tab.reload()
  wait(1s)
  expect total_cost(tab) == "$1,358,656"
  for (button, dollars) in [
    ("Make-up unit", "$252,225"), ("Undo", "$1,358,656"), ("Redo", "$252,225"),
  ] {
    tab.click(button)
    wait(1s)
    expect total_cost(tab) == dollars
  }

  tab.reload()
  expect tab.is_checked("Make-up unit")
  tab.click("Make-up unit")
  tab.reload()
  expect not tab.is_checked("Make-up unit")
}
