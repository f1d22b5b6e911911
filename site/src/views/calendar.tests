import test_tabs { BrowserTab, css, open_tab, wait }
import ../pointing { open_page, paste_weather, reading, six_hours }
import ../weather/climates { Climate }
import ./words { describe }

with test_tabs

fn title(tab: BrowserTab) -> Text { tab.texts(css(".journey h2"))[0] }

test "pressing the calendar traces that hour, as one step to undo" {
  tab = open_page()
  strip = tab.bounding_box("Hour of the year")
  tab.point_at("Hour of the year", 5.0, 5.0)
  tab.pointer_down()
  tab.point_at("Hour of the year", strip.width * 200.5 / 365.0, strip.height * 15.5 / 24.0)
  tab.pointer_up()
  expect title(tab) == "20 Jul, 15:00" and tab.attribute("Cheapest", "aria-pressed") == "true"
  expect reading(tab, "Outside") == describe(Climate.desert.year().hours[200 * 24 + 15].air)
  tab.click("Undo")
  expect title(tab) == "The journey" and tab.is_disabled("Undo")
}

test "clicking a dot traces its hour, and clicking nothing does nothing" {
  tab = open_page()
  paste_weather(tab, six_hours)
  plot = tab.bounding_box(css(".plot"))
  tab.point_at(css(".plot"), plot.width * 0.95, plot.height * 0.95)
  tab.pointer_down()
  tab.pointer_up()
  expect title(tab) == "The journey"

  // The chart runs from 0 to 45 °C and up to 20 g/kg, and the fourth hour is 34 °C and 3.9 g/kg.
  tab.point_at(css(".plot"), plot.width * 0.75, plot.height * 0.81)
  tab.pointer_down()
  tab.pointer_up()
  expect title(tab) == "Day 1, 03:00" and reading(tab, "Outside") == "34.0 °C · 3.9 g/kg · 12%"
}

test "the arrow keys walk the calendar, and stop at its start" {
  tab = open_tab("/")
  wait(1s)
  for key in ["down", "left", "right", "down"] { tab.press_in("Hour of the year", key) }
  expect title(tab) == "2 Jan, 01:00"
  expect (tab.attribute(css(".cursor"), "style") else "").replace(" ", "").contains("top:6.25%")
  expect tab.texts(css(".days span")) == ["1 Jan", "1 Mar", "1 May", "1 Jul", "1 Sep", "1 Nov"]
  tab.type("Weather", "Sample: Cool coast")
  wait(1s)
  expect title(tab) == "The journey"
}

test "playing runs through the hours until it's paused, or a leg is taken over" {
  tab = open_tab("/")
  wait(1s)
  tab.click("Play the hours")
  wait(650ms)
  tab.click("Pause")
  wait(1s)
  expect title(tab) == "1 Jan, 05:00"

  tab.click("Play the hours")
  wait(130ms)
  tab.type("How much to reheat", "100")
  wait(1s)
  expect title(tab) == "1 Jan, 06:00" and tab.is_visible("Play the hours")
  expect tab.value("How much to reheat") == "100"
}

test "playing the hours doesn't wipe out another tab's change" {
  (first, second) = (open_tab("/"), open_tab("/"))
  wait(1s)
  first.click("Play the hours")
  wait(500ms)
  second.type("Water price", "9")
  second.press("enter")
  wait(500ms)
  first.press_in("Drag: Warmest", "right")
  expect (first.value("Water price"), second.value("Water price")) == ("9", "9")
}

test "Undo takes back the playing, and not the change before it too" {
  tab = open_tab("/")
  tab.type("Water price", "9")
  tab.press("enter")
  wait(1s)
  tab.click("Play the hours")
  wait(500ms)
  tab.click("Undo")
  wait(1s)
  expect (tab.value("Water price"), tab.value("Outside temperature")) == ("9", "42")
}
