import test_tabs { BrowserTab, css, open_tab }
import ../pointing { reading }

with test_tabs

fn figures(tab: BrowserTab, card: Str) -> List<Text> {
  tab.texts(css("{card} :is(.effort, dt, dd)"))
}

fn verdict(tab: BrowserTab) -> List<Text> { tab.texts(css(".verdict > *")) }

fn set_outside(tab: BrowserTab, temperature: Str, humidity: Str) {
  tab.type("Outside temperature", temperature)
  tab.type("Outside humidity", humidity)
  tab.press("enter")
}

// These figures were worked out in floating point, apart from the page's code. They agree with it
// to a part in a thousand, which is what rounding air to a hundredth of a degree costs.
test "each leg shows its energy, water and outside air" {
  tab = open_tab("/")
  expect figures(tab, ".card-mix")
    == ["35% return air", "Outside air", "65.0 kg/s", "Heat let in", "334 kW"]
  expect figures(tab, ".card-evaporate")
    == ["by 10.0 °C", "Cooling", "1,031 kW", "Water used", "1,451 L/h"]
  expect figures(tab, ".card-chill")
    == ["by 17.5 °C", "Cooling", "3,919 kW", "Electricity", "980 kW", "Drained", "2,996 L/h"]
  expect figures(tab, ".card-reheat")
    == ["by 10.0 °C", "Heating", "1,023 kW", "Electricity", "1,023 kW"]

  // 2,003 kW at 12 cents, and 1.451 cubic meters at $2.50.
  expect verdict(tab)[0] == "Fit for the servers, at $244 an hour"
}

// These are a fifth of the figures above, which are for 100 kg/s.
test "each leg's demands follow the airflow" {
  tab = open_tab("/")
  tab.type("Airflow", "20")
  tab.press("enter")
  expect tab.texts(css(".journey li dd")) == [
    "13.0 kg/s", "66.9 kW", "206 kW", "290 L/h", "784 kW", "196 kW", "599 L/h", "205 kW", "205 kW",
  ]
}

test "a slider sets its leg, and the verdict says what's wrong" {
  tab = open_tab("/")
  tab.type("How much to reheat", "100")
  expect verdict(tab)[..2] == ["The intake is too cold", "13.8 °C · 9.2 g/kg · 94%"]
  tab.click("Undo")
  expect tab.value("How much to reheat") == "1000"
}

test "the verdict names each edge that the intake is past" {
  tab = open_tab("/")
  for stage in ["Return dampers", "Evaporative pad", "Chiller", "Heater"] { tab.click(stage) }
  expect verdict(tab)[0] == "The intake is too warm and too damp"
  set_outside(tab, "-17", "100")
  expect verdict(tab)[0] == "The intake is too cold and too dry"
  set_outside(tab, "19", "70")
  expect verdict(tab)[0] == "The intake is too close to saturation"
}

test "the cheapest journey follows the outside air, until a leg is set by hand" {
  tab = open_tab("/")
  tab.click("Use Mix + chill")
  set_outside(tab, "5", "80")
  expect verdict(tab)[0] == "Fit for the servers, at no cost"
  expect verdict(tab)[2] == "The cheapest listed treatment is Mix."
  expect figures(tab, ".card-mix")
    == ["68% return air", "Outside air", "32.0 kg/s", "Cooling", "1,014 kW"]

  tab.type("How much to reheat", "20")
  expect tab.attribute("By hand", "aria-pressed") == "true"
  expect verdict(tab)
    == ["Fit for the servers, at $2.42 an hour", "26.5 °C · 4.3 g/kg · 20%", "Use Mix, at no cost."]
}

test "a journey that evaporates into recirculated air is said not to last" {
  tab = open_tab("/")
  set_outside(tab, "45", "5")
  tab.click("Cheapest")
  tab.type("How much to mix", "100")
  tab.type("How much to evaporate", "1100")
  expect verdict(tab)[2] == "It can't last, since the room would get damper with each pass."
  expect verdict(tab)[3].starts_with("Use Evaporate")
}

test "fog in the mixing box shows as drained water" {
  tab = open_tab("/")
  for _ in 0..40 { tab.press_in("Drag: Lowest dew point", "up") }
  set_outside(tab, "-30", "100")
  tab.type("How much to mix", "20")
  expect reading(tab, "Mix").ends_with("100%") and figures(tab, ".card-mix").has("Drained")
}

test "switching a stage off takes away its leg, and can leave air unreachable" {
  tab = open_tab("/")
  tab.click("Chiller")
  expect figures(tab, ".card-chill") == ["switched off"] and tab.count(css(".leg")) == 3
  expect verdict(tab)[2] == "Unreachable: no listed treatment brings this air in."
  tab.click("Chiller")
  expect figures(tab, ".card-chill")[0] == "by 17.5 °C"
}

test "an entry that's out of range is brought into it, and a blank one changes nothing" {
  tab = open_tab("/")
  set_outside(tab, "900", "-4")
  expect (tab.value("Outside temperature"), tab.value("Outside humidity")) == ("60", "0")
  set_outside(tab, "", "")
  expect reading(tab, "Outside") == "60.0 °C · 0.0 g/kg · 0%"
}
