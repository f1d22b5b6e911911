import test_tabs { BrowserTab, css, open_tab, wait }
import ../helpers { enter, open_page, pull, reading, set_outside }

with test_tabs

fn card_figures(tab: BrowserTab, card: Str) -> List<Text> {
  tab.texts(css("{card} :is(.effort, dt, dd)"))
}

fn verdict(tab: BrowserTab) -> List<Text> { tab.texts(css(".verdict > *")) }

// These figures were worked out in floating point, apart from the page's code. They agree with it
// to a part in a thousand, which is what rounding air to a hundredth of a degree costs.
test "each leg shows its energy, water and outside air" {
  tab = open_tab("/")
  expect card_figures(tab, ".card-pretreat")
    == ["chills by 5.0 °C", "Cooling", "258 kW", "Electricity", "64.6 kW", "Drained", "0 L/h"]
  expect card_figures(tab, ".card-mix")
    == ["50% return air", "Outside air", "50.0 kg/s", "Heat from outside", "104 kW"]
  expect card_figures(tab, ".card-evaporate")
    == ["by 8.0 °C", "Cooling", "824 kW", "Water used", "1,161 L/h"]
  expect card_figures(tab, ".card-chill")
    == ["by 13.0 °C", "Cooling", "2,714 kW", "Electricity", "679 kW", "Drained", "1,945 L/h"]
  expect card_figures(tab, ".card-reheat")
    == ["by 10.0 °C", "Heating", "1,026 kW", "Electricity", "1,026 kW"]

  // 1,769 kW at 12 cents, and 1.161 cubic meters at $2.50.
  expect verdict(tab)[0] == "Fit for the servers, at $215 an hour"
}

// These are a fifth of the figures above, which are for 100 kg/s.
test "each leg's demands follow the airflow" {
  tab = open_tab("/")
  enter(tab, "Airflow", "20")
  expect tab.texts(css(".journey li dd")) == [
    "51.7 kW", "12.9 kW", "0 L/h", "10.0 kg/s", "20.7 kW", "165 kW", "232 L/h", "543 kW", "136 kW",
    "389 L/h", "205 kW", "205 kW",
  ]
}

test "a slider sets its leg, and the verdict says what's wrong" {
  tab = open_tab("/")
  tab.type("How much to reheat", "100")
  expect verdict(tab)[..2] == ["The intake is too cold", "16.0 °C · 10.6 g/kg · 94%"]
  tab.click("Undo")
  expect tab.value("How much to reheat") == "1000"
}

test "the verdict names each edge that the intake is past" {
  tab = open_tab("/")
  for stage in ["Return dampers", "Evaporative pad", "Chiller", "Heater"] { tab.click(stage) }
  expect verdict(tab)[0] == "The intake is too warm and too damp"
  set_outside(tab, "-17", "100")
  expect verdict(tab)[0] == "The intake is too cold and too dry"
  set_outside(tab, "19", "70")
  expect verdict(tab)[0] == "The intake is too close to saturation"
}

test "the cheapest journey follows the outside air, until a leg is set by hand" {
  tab = open_tab("/")
  tab.click("Use Mix + chill")
  set_outside(tab, "5", "80")
  expect verdict(tab)[0] == "Fit for the servers, at no cost"
  expect verdict(tab)[2] == "The cheapest listed treatment is Mix."
  expect card_figures(tab, ".card-mix")
    == ["68% return air", "Outside air", "32.0 kg/s", "Cooling", "1,014 kW"]

  tab.type("How much to reheat", "20")
  expect tab.attribute("By hand", "aria-pressed") == "true"
  expect verdict(tab) == [
    "Fit for the servers, at $2.42 an hour",
    "26.5 °C · 4.3 g/kg · 20%",
    "The room wouldn't stay at this temperature: its return air would be 36.5 °C, not 36.3 °C.",
    "Use Mix, at no cost.",
  ]
}

fn open_cheapest(least_outside_air: Str, temperature: Str, humidity: Str) -> BrowserTab {
  tab = open_tab("/")
  tab.click("Cheapest")
  tab.type("Least outside air", least_outside_air)
  set_outside(tab, temperature, humidity)
  tab
}

fn temperatures(tab: BrowserTab, grips: [Str]) -> List<Text> {
  grips.map(grip => Text(reading(tab, grip).cut(' ').0))
}

// By hand: four degrees at 1,011.6 J each is 405 kW, at 12 cents.
test "a cold hour's chart and figures have the heater making up what the servers don't give" {
  tab = open_cheapest("50", "0", "80")
  expect temperatures(tab, ["Return", "Mix", "Reheat"]) == ["28.0", "14.0", "18.0"]
  expect card_figures(tab, ".card-reheat")
    == ["by 4.0 °C", "Heating", "405 kW", "Electricity", "405 kW"]
  expect verdict(tab) == [
    "Fit for the servers, at $48.55 an hour",
    "18.0 °C · 3.0 g/kg · 24%",
    "The cheapest listed treatment is Reheat.",
  ]

  tab.click("Heater")
  expect verdict(tab)[2] == "Unreachable: no listed treatment brings this air in."
  set_outside(tab, "9", "60")
  expect verdict(tab)[0] == "Fit for the servers, at no cost"
  expect temperatures(tab, ["Return", "Mix"]) == ["29.0", "19.0"]
}

test "each leg's figures follow from return air that follows the intake" {
  tab = open_cheapest("0", "20", "40")
  expect temperatures(tab, ["Return"]) == ["30.0"]
    and card_figures(tab, ".card-mix")[4] == "1,017 kW"
  set_outside(tab, "-20", "70")
  expect verdict(tab)[2].ends_with("Mix + evaporate.")
    and card_figures(tab, ".card-evaporate")[4] == "83.9 L/h"
  set_outside(tab, "35", "20")
  expect verdict(tab)[2].ends_with("is Evaporate.")
    and card_figures(tab, ".card-evaporate")[4] == "1,150 L/h"
  set_outside(tab, "32", "70")
  expect verdict(tab)[2].ends_with("Mix + chill.")
    and card_figures(tab, ".card-chill")[4] == "257 kW"

  enter(tab, "Least outside air", "20")
  tab.click("Make-up unit")
  expect verdict(tab)[0].ends_with("$172 an hour") and verdict(tab)[2].ends_with("Chill + reheat.")
  expect temperatures(tab, ["Reheat", "Return"]) == ["23.2", "33.2"]
  expect card_figures(tab, ".card-chill")[4..] == ["595 kW", "Drained", "755 L/h"]
  expect card_figures(tab, ".card-reheat")[4] == "840 kW"
}

test "moving the return point sets the servers' rise from the intake" {
  tab = open_cheapest("0", "20", "40")
  tab.press_in("Drag: Return", "right")
  expect tab.value("Servers warm it by") == "10.5" and temperatures(tab, ["Return"]) == ["30.5"]
}

test "a journey that's set by hand says when the room wouldn't stay at its temperature" {
  tab = open_cheapest("50", "0", "80")
  settled = verdict(tab)
  tab.click("By hand")
  expect verdict(tab) == settled
  tab.type("How much to reheat", "410")
  expect verdict(tab)[2] == "Use Reheat, at $48.55 an hour."
  tab.type("How much to reheat", "0")
  expect verdict(tab)[2]
    == "The room wouldn't stay at this temperature: its return air would be 24.0 °C, not 28.0 °C."

  // With no return air, the intake doesn't depend on it.
  tab.type("How much to mix", "0")
  expect verdict(tab)[2] == "Use Reheat, at $48.55 an hour."
}

test "a journey that evaporates into recirculated air is said not to last" {
  tab = open_tab("/")
  set_outside(tab, "45", "5")
  tab.click("Cheapest")
  tab.type("How much to mix", "100")
  tab.type("How much to evaporate", "1100")
  expect verdict(tab)[2] == "It can't last, since the room would get damper with each pass."
  expect verdict(tab)[3].ends_with("would be 36.0 °C, not 37.0 °C.")
  expect verdict(tab)[4].starts_with("Use Evaporate")
}

const drier = "It can't last, since the room would get drier with each pass."

test "a journey that dries recirculated air is said not to last" {
  tab = open_cheapest("0", "28", "80")
  expect card_figures(tab, ".card-mix")[0] == "100% return air"
  tab.type("How much to chill", "3000")
  expect verdict(tab)[0] == "The intake is too cold" and verdict(tab)[2] == drier
  tab.type("How much to reheat", "2000")
  expect verdict(tab)[1..3] == ["27.0 °C · 6.2 g/kg · 28%", drier]

  // With no return air, nothing goes round again.
  tab.type("How much to mix", "0")
  expect verdict(tab)[1..] == ["27.0 °C · 6.2 g/kg · 28%", "Use Mix + chill, at $30.78 an hour."]
}

test "fog in the mixing box shows as drained water" {
  tab = open_tab("/")
  for _ in 0..40 { tab.press_in("Drag: Lowest dew point", "up") }
  set_outside(tab, "-30", "100")
  tab.type("How much to mix", "20")
  expect reading(tab, "Mix").ends_with("100%") and card_figures(tab, ".card-mix").has("Drained")
}

// The make-up unit was chilling, so its leg goes too.
test "switching a stage off takes away its leg, and can leave air unreachable" {
  tab = open_tab("/")
  tab.click("Chiller")
  expect card_figures(tab, ".card-chill") == ["switched off"] and tab.count(css(".leg")) == 3
  expect verdict(tab)[3] == "Unreachable: no listed treatment brings this air in."
  tab.click("Chiller")
  expect card_figures(tab, ".card-chill")[0] == "by 13.0 °C"
}

test "an entry that's out of range is brought into it, and a blank one changes nothing" {
  tab = open_tab("/")
  set_outside(tab, "900", "-4")
  expect (tab.value("Outside temperature"), tab.value("Outside humidity")) == ("60", "0")
  set_outside(tab, "", "")
  expect reading(tab, "Outside") == "60.0 °C · 0.0 g/kg · 0%"
}

test "Pretreat stops at the coil's coldest air, and is billed for the outside air alone" {
  tab = open_page()
  set_outside(tab, "32", "70")
  tab.type("How much to mix", "50")
  pull(tab, "Pretreat", -0.48, -0.6)
  tab.pointer_up()
  expect reading(tab, "Pretreat") == "7.0 °C · 6.2 g/kg · 100%"
  expect reading(tab, "Return").contains("6.2 g/kg")
  expect card_figures(tab, ".card-pretreat")
    == ["chills by 25.0 °C", "Cooling", "3,183 kW", "Electricity", "796 kW", "Drained", "2,687 L/h"]

  tab.type("How much to mix", "75")
  expect tab.texts(css(".card-pretreat dd")) == ["1,591 kW", "398 kW", "1,343 L/h"]
  tab.type("How much to mix", "100")
  expect tab.texts(css(".card-pretreat dd")) == ["0 kW", "0 kW", "0 L/h"]
  expect reading(tab, "Return").contains("10.6 g/kg")
}

// By hand: 28 degrees at 1,045.3 J each, for half of the air, is 1,463 kW.
test "with the chiller off, Pretreat can only heat, and that's undone and saved like any leg" {
  tab = open_tab("/")
  set_outside(tab, "32", "70")
  tab.type("How much to mix", "50")
  tab.click("Chiller")
  tab.press_in("Drag: Pretreat", "left")
  expect card_figures(tab, ".card-pretreat")[0] == "idle"
  expect tab.attribute("How much to pretreat", "min") == "0"
  tab.type("How much to pretreat", "2800")
  tab.press_in("Drag: Pretreat", "left")
  expect temperatures(tab, ["Pretreat"]) == ["59.5"]
  tab.click("Undo")
  tab.reload()
  expect card_figures(tab, ".card-pretreat")
    == ["heats by 28.0 °C", "Heating", "1,463 kW", "Electricity", "1,463 kW"]
}

fn plan_of(tab: BrowserTab) -> Text {
  words = verdict(tab)
  "{words[2].replace("The cheapest listed treatment is ", "")} {words[0].cut(',').1 else ""}".replace(
    ". ",
    ",",
  )
}

test "muggy outside air is dried before it's mixed" {
  tab = open_cheapest("20", "32", "70")
  expect plan_of(tab) == "Predry + mix, at $43.81 an hour"
  expect temperatures(tab, ["Pretreat", "Return", "Mix", "Chill"])
    == ["15.0", "37.0", "32.6", "27.0"]
  expect tab.texts(css(".card-pretreat dd")) == ["886 kW", "222 kW", "755 L/h"]
  expect card_figures(tab, ".card-mix")[0] == "80% return air"
  expect tab.texts(css(".card-chill dd")) == ["574 kW", "144 kW", "0 L/h"]
  tab.click("Heater")
  expect plan_of(tab) == "Predry + mix, at $43.81 an hour"
}

test "the least outside air decides how muggy air is dried" {
  tab = open_cheapest("0", "32", "70")
  for (least, plan, drained, intake) in [
    ("0", "Mix + chill, at $30.78 an hour", "0 L/h", "27.0 °C"),
    ("1", "Predry + mix, at $31.43 an hour", "37.8 L/h", "27.0 °C"),
    ("70", "Predry + reheat, at $127 an hour", "2,643 L/h", "23.2 °C"),
    ("100", "Chill + reheat, at $234 an hour", "0 L/h", "23.2 °C"),
  ] {
    enter(tab, "Least outside air", least)
    expect (plan_of(tab), card_figures(tab, ".card-pretreat")[6]) == (plan, drained)
    expect verdict(tab)[1].starts_with(intake)
  }
}

test "cool, damp air is predried to do the chiller's work" {
  tab = open_cheapest("0", "20", "85")
  expect plan_of(tab) == "Predry + mix, at $13.38 an hour"
  expect card_figures(tab, ".card-mix")[0] == "54% return air"
  tab.click("Make-up unit")
  expect plan_of(tab) == "Mix + chill, at $30.78 an hour"
}

// The pad's drop is rounded up to a hundredth of a degree, which adds a kilowatt to the exact 545.
test "cold, dry outside air is heated so that the pad can wet it" {
  tab = open_cheapest("30", "-20", "70")
  expect plan_of(tab) == "Preheat + evaporate, at $65.95 an hour"
  expect temperatures(tab, ["Pretreat", "Return", "Mix", "Evaporate"])
    == ["−1.9", "28.0", "19.0", "18.0"]
  expect tab.texts(css(":is(.card-pretreat, .card-evaporate) dd"))
    == ["546 kW", "546 kW", "105 kW", "149 L/h"]

  tab.click("Return dampers")
  expect plan_of(tab).starts_with("Preheat + evaporate")
    and temperatures(tab, ["Pretreat"]) == ["21.5"]
  expect tab.texts(css(":is(.card-pretreat, .card-evaporate) dd"))
    == ["4,174 kW", "4,174 kW", "347 kW", "493 L/h"]
}

test "Pretreat is idle when Reheat or Evaporate is cheapest without it" {
  tab = open_cheapest("50", "0", "80")
  expect (plan_of(tab), card_figures(tab, ".card-pretreat")[0])
    == ("Reheat, at $48.55 an hour", "idle")
  set_outside(tab, "35", "20")
  expect plan_of(tab).starts_with("Evaporate,") and card_figures(tab, ".card-pretreat")[0] == "idle"
}

fn bottom_of(tab: BrowserTab, selector: Str) -> F64 {
  box = tab.bounding_box(css(selector))
  box.y + box.height
}

test "at 1280 by 800, even the longest verdict shows below the legs without scrolling" {
  tab = open_tab("/")
  tab.resize(1280, 800)
  wait(1s)
  expect bottom_of(tab, ".verdict") <= 800.0

  set_outside(tab, "45", "5")
  tab.click("Cheapest")
  tab.type("How much to mix", "100")
  tab.type("How much to evaporate", "1100")
  tab.scroll_by(css("html"), 0.0, -2000.0)
  expect verdict(tab).size == 5 and tab.bounding_box(css("h1")).y > 0.0
  expect bottom_of(tab, ".verdict") <= 800.0
  expect bottom_of(tab, ".card-reheat") <= tab.bounding_box(css(".verdict")).y
}

// At 42 °C the slider runs from 35 degrees of chilling to 18 of heating, and its thumb is 16 wide.
test "Pretreat's slider catches at idle" {
  tab = open_page()
  width = tab.bounding_box("How much to pretreat").width
  tab.point_at("How much to pretreat", 8.0 + (width - 16.0) * 35.0 / 53.0 + 3.0, 9.0)
  tab.pointer_down()
  tab.pointer_up()
  expect card_figures(tab, ".card-pretreat")[0] == "idle"
}
