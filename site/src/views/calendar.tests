import test_tabs { BrowserTab, css, open_tab, wait }
import ../helpers {
  enter, enter_and_wait, four_hours, open_page, paste_weather, reading, set_outside, shift_field,
  six_hours,
}
import ../weather/climates { Climate }
import ./words { describe }

with test_tabs

fn title(tab: BrowserTab) -> Text { tab.texts(css(".journey h2"))[0] }

test "pressing the calendar traces that hour, as one step to undo" {
  tab = open_page()
  strip = tab.bounding_box("Hour of the year")
  tab.point_at("Hour of the year", 5.0, 5.0)
  tab.pointer_down()
  tab.point_at("Hour of the year", strip.width * 200.5 / 365.0, strip.height * 15.5 / 24.0)
  tab.pointer_up()
  expect title(tab) == "20 Jul, 15:00" and tab.attribute("Cheapest", "aria-pressed") == "true"
  expect reading(tab, "Outside") == describe(Climate.desert.year().hours[200 * 24 + 15].air)
  tab.click("Undo")
  expect title(tab) == "The journey" and tab.is_disabled("Undo")
}

test "clicking a dot traces its hour, and clicking nothing does nothing" {
  tab = open_page()
  paste_weather(tab, six_hours)
  plot = tab.bounding_box(css(".plot"))
  tab.point_at(css(".plot"), plot.width * 0.95, plot.height * 0.95)
  tab.pointer_down()
  tab.pointer_up()
  expect title(tab) == "The journey"

  // The chart runs from 0 to 45 °C and up to 20 g/kg, and the fourth hour is 34 °C and 3.9 g/kg.
  tab.point_at(css(".plot"), plot.width * 0.75, plot.height * 0.81)
  tab.pointer_down()
  tab.pointer_up()
  expect title(tab) == "Day 1, 03:00" and reading(tab, "Outside") == "34.0 °C · 3.9 g/kg · 12%"
}

test "the arrow keys walk the calendar, and stop at its start" {
  tab = open_tab("/")
  wait(1s)
  for key in ["down", "left", "right", "down"] { tab.press_in("Hour of the year", key) }
  expect title(tab) == "2 Jan, 01:00"
  expect (tab.attribute(css(".cursor"), "style") else "").replace(" ", "").contains("top:6.25%")
  expect tab.texts(css(".days span")) == ["1 Jan", "1 Mar", "1 May", "1 Jul", "1 Sep", "1 Nov"]
  tab.type("Weather", "Sample: Cool coast")
  wait(1s)
  expect title(tab) == "The journey"
}

test "playing runs through the hours until it's paused, or a leg is taken over" {
  tab = open_tab("/")
  wait(1s)
  tab.click("Play the hours")
  wait(650ms)
  tab.click("Pause")
  wait(1s)
  expect title(tab) == "1 Jan, 05:00"

  tab.click("Play the hours")
  wait(130ms)
  tab.type("How much to reheat", "100")
  wait(1s)
  expect title(tab) == "1 Jan, 06:00" and tab.is_visible("Play the hours")
  expect tab.value("How much to reheat") == "100"
}

test "the keys and the playing skip a gap, and playing stops at the end and then starts over" {
  tab = open_tab("/")
  paste_weather(tab, "25,40\nx,1\n35,20")
  for (key, hour) in [("down", "Day 1, 00:00"), ("down", "Day 1, 02:00"), ("up", "Day 1, 00:00")] {
    tab.press_in("Hour of the year", key)
    expect title(tab) == hour
  }

  tab.click("Play the hours")
  expect tab.is_visible("Pause")
  wait(1s)
  expect title(tab) == "Day 1, 02:00" and tab.is_visible("Play the hours")
  tab.click("Play the hours")
  expect title(tab) == "Day 1, 00:00" and tab.is_visible("Pause")
}

test "playing the hours doesn't wipe out another tab's change" {
  (first, second) = (open_tab("/"), open_tab("/"))
  wait(1s)
  first.click("Play the hours")
  wait(500ms)
  enter(second, "Water price", "9")
  wait(500ms)
  first.press_in("Drag: Warmest", "right")
  expect (first.value("Water price"), second.value("Water price")) == ("9", "9")
}

test "Undo takes back the playing, and not the change before it too" {
  tab = open_tab("/")
  enter_and_wait(tab, "Water price", "9")
  tab.click("Play the hours")
  wait(500ms)
  tab.click("Undo")
  wait(1s)
  expect (tab.value("Water price"), tab.value("Outside temperature")) == ("9", "42")
}

test "a traced hour has its shifted air, but the shift moves no air that's on the chart" {
  tab = open_tab("/")
  paste_weather(tab, four_hours)
  enter_and_wait(tab, shift_field, "3")
  for _ in 0..3 { tab.press_in("Hour of the year", "down") }
  expect title(tab) == "Day 1, 02:00" and reading(tab, "Outside") == "38.0 °C · 7.0 g/kg · 17%"
  expect tab.is_visible("Fit for the servers, at $8.90 an hour")

  enter_and_wait(tab, shift_field, "0")
  expect title(tab) == "The journey" and reading(tab, "Outside") == "38.0 °C · 7.0 g/kg · 17%"
  expect tab.is_visible("Fit for the servers, at $8.90 an hour")

  enter_and_wait(tab, shift_field, "3")
  set_outside(tab, "35", "20")
  expect tab.texts(css(".verdict :is(h3, b)"))
    == ["Fit for the servers, at $2.88 an hour", "Evaporate"]
}

// The click that leaves the field also sets the shift, so the year hasn't been sorted again yet.
test "playing straight after a shift is typed gives shifted hours, until the shift changes" {
  tab = open_tab("/")
  paste_weather(tab, four_hours)
  tab.type(shift_field, "3")
  tab.click("Play the hours")
  expect tab.value("Outside temperature") == "28"
  wait(130ms)
  expect tab.value("Outside temperature") == "19"
  enter_and_wait(tab, shift_field, "5")
  expect tab.value("Outside temperature") == "19" and tab.is_visible("Play the hours")
  tab.click("Undo")
  expect tab.value(shift_field) == "3"
}

test "pressing the calendar straight after a shift is typed traces the shifted hour" {
  tab = open_page()
  paste_weather(tab, four_hours)
  tab.type(shift_field, "3")
  tab.point_at("Hour of the year", 50.0, tab.bounding_box("Hour of the year").height * 2.5 / 24.0)
  tab.pointer_down()
  tab.pointer_up()
  wait(1s)
  expect (tab.value(shift_field), title(tab), tab.value("Outside temperature"))
    == ("3", "Day 1, 02:00", "38")
  tab.press("down")
  expect tab.value("Outside temperature") == "29"
}
