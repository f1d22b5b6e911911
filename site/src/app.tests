import test_tabs { BrowserTab, css, open_tab, wait }
import ./helpers { enter, open_page, paste_weather, pull, reading, shift_field, six_hours }

with test_tabs

test "the first screen shows a journey with all five legs, and no warning" {
  tab = open_tab("/")
  expect tab.count(css(".leg")) == 5
  expect ["Outside", "Pretreat", "Mix", "Evaporate", "Chill", "Reheat"].map(
    grip => reading(tab, grip)
  )
    == [
      "42.0 °C · 15.0 g/kg · 29%",
      "37.0 °C · 15.0 g/kg · 38%",
      "36.0 °C · 12.8 g/kg · 34%",
      "28.0 °C · 16.0 g/kg · 67%",
      "15.0 °C · 10.6 g/kg · 100%",
      "25.0 °C · 10.6 g/kg · 54%",
    ]
  expect tab.texts(css(".verdict p"))
    == ["25.0 °C · 10.6 g/kg · 54%", "Use Mix + chill, at $30.78 an hour."]
}

// The desert's chart runs from 0 to 50 °C and up to 20 g/kg, so a degree is 2 across and a gram 5
// up.
test "each leg is drawn from the point before it to its own" {
  tab = open_tab("/")
  wait(1s)
  ends = ["pretreat", "mix", "evaporate", "chill", "reheat"].map(stage => {
    way = tab.attribute(css(".stage-{stage} .duct"), "d") else ""
    "{way.cut('L').0} to {way.cut_last('L').1 else ""}"
  })

  expect ends == [
    "M84.00 25.00 to 74.00 25.00",
    "M74.00 25.00 to 72.02 35.89",
    "M72.02 35.89 to 56.02 19.75",
    "M56.02 19.75 to 30.00 46.77",
    "M30.00 46.77 to 50.00 46.77",
  ]
  expect (tab.attribute(css(".outline"), "d") else "").ends_with("L54.00 46.77L54.00 90.45Z")
  placing = tab.attribute(css(".handle.outside"), "style") else ""
  expect placing.contains("left: 84%") and placing.contains("top: 25%")
}

test "a dragged point keeps to its path, and is one step to undo" {
  tab = open_page()
  pull(tab, "Reheat", 0.09, 0.3)
  tab.pointer_up()
  dragged = reading(tab, "Reheat")
  expect dragged == "29.5 °C · 10.6 g/kg · 41%"
  tab.click("Undo")
  expect reading(tab, "Reheat").starts_with("25.0 °C") and tab.is_disabled("Undo")
  tab.press("ctrl+shift+z")
  tab.reload()
  expect reading(tab, "Reheat") == dragged
}

test "a drag straight after a shift is typed keeps the shift, and isn't shifted" {
  tab = open_page()
  tab.type(shift_field, "2")
  pull(tab, "Outside", -0.1, 0.0)
  tab.pointer_up()
  expect (tab.value(shift_field), tab.value("Outside temperature")) == ("2", "37")
  expect tab.is_focused("Drag: Outside")
  tab.click("Undo")
  expect (tab.value(shift_field), tab.value("Outside temperature")) == ("2", "42")
}

test "a grip is taken hold of where it was drawn, though the press sets a field that moves it" {
  tab = open_page()
  tab.type("Outside temperature", "30")
  pull(tab, "Outside", -0.1, 0.0)
  tab.pointer_up()
  expect tab.value("Outside temperature") == "37"
  tab.click("Undo")
  expect tab.value("Outside temperature") == "30"
}

test "a finger's drag leaves a field to be typed in" {
  tab = open_page()
  tab.type(shift_field, "2")
  tab.finger_down("Drag: Outside", 15.0, 15.0)
  tab.finger_move(css(".plot"), 600.0, 400.0)
  tab.finger_up()
  dragged = tab.value("Outside temperature")
  expect dragged != "42" and tab.is_focused(shift_field)
  tab.press("enter")
  wait(1s)
  expect tab.is_visible("2.0 °C warmer") and tab.value("Outside temperature") == dragged
}

test "outside air can't be dragged past saturation" {
  tab = open_page()
  pull(tab, "Outside", -0.55, 0.2)
  expect reading(tab, "Outside").ends_with("100%")
}

test "Escape calls off a drag, and a click changes nothing" {
  tab = open_page()
  pull(tab, "Warmest", 0.09, 0.0)
  expect reading(tab, "Warmest") == "31.5 °C"
  tab.press("escape")
  tab.point_at(css(".plot"), 700.0, 300.0)
  tab.pointer_up()
  tab.click("Drag: Chill")
  expect reading(tab, "Warmest") == "27.0 °C" and tab.is_disabled("Undo")
}

test "a touch that the browser takes over leaves things as they were" {
  tab = open_page()
  tab.finger_down("Drag: Outside", 15.0, 15.0)
  tab.finger_move(css(".plot"), 600.0, 400.0)
  expect not reading(tab, "Outside").starts_with("42.0 °C")
  tab.cancel_touch()
  expect reading(tab, "Outside").starts_with("42.0 °C") and tab.is_disabled("Undo")
}

test "the scales hold still during a drag, and fit again after it" {
  tab = open_page()
  enter(tab, "Outside temperature", "58")
  pull(tab, "Outside", -0.4, -0.3)
  expect tab.texts(css(".across")).last() == "60°"
  tab.pointer_up()
  expect tab.texts(css(".across")).last() == "50°"
}

test "a choice that changes nothing leaves nothing to undo" {
  tab = open_tab("/")
  tab.click("By hand")
  expect tab.is_disabled("Undo")
}

test "the arrow keys move a grip" {
  tab = open_tab("/")
  tab.press_in("Drag: Highest humidity", "up")
  expect reading(tab, "Highest humidity") == "61%"
}

test "another tab's change shows here, and can't be undone from here" {
  (first, second) = (open_tab("/"), open_tab("/"))
  first.press_in("Drag: Warmest", "right")
  second.press_in("Drag: Coolest", "left")
  expect (reading(first, "Coolest"), reading(second, "Warmest")) == ("17.5 °C", "27.5 °C")
  expect first.is_disabled("Undo") and second.is_enabled("Undo")
}

// Each of these shows a change for a while before it's saved.
type Gesture = drag | scrub | play

fn begin(tab: BrowserTab, how: Gesture) {
  match how {
    :drag => pull(tab, "Outside", -0.2, -0.2)
    :scrub => {
      tab.point_at("Hour of the year", 5.0, 5.0)
      tab.pointer_down()
    }
    :play => tab.click("Play the hours")
  }

  wait(300ms)
  expect tab.value("Outside temperature") != "42"
}

fn finish(tab: BrowserTab, how: Gesture) {
  wait(300ms)
  if how == :play {
    if tab.is_visible("Pause") { tab.click("Pause") }
    return
  }

  tab.point_at(css(".plot"), 300.0, 400.0)
  tab.pointer_up()
}

test "no gesture that's under way loses another tab's change" {
  set_time_limit(120s)
  how = each(Gesture.drag, Gesture.scrub, Gesture.play)
  (first, second) = (open_page(), open_page())
  begin(first, how)
  enter(second, "Water price", "9")
  finish(first, how)
  expect (first.value("Water price"), second.value("Water price")) == ("9", "9")
}

test "undoing in the middle of any gesture takes back just that gesture" {
  set_time_limit(120s)
  tab = open_page()
  enter(tab, "Water price", "9")
  begin(tab, each(Gesture.drag, Gesture.scrub, Gesture.play))
  tab.press("ctrl+z")
  wait(300ms)
  expect (tab.value("Water price"), tab.value("Outside temperature")) == ("9", "42")
}

test "the page fits a phone" {
  tab = open_page()
  tab.resize(360, 740)
  expect not tab.overflows_horizontally(css("html"))
  tab.click("Hour by hour")
  expect not tab.overflows_horizontally(css("html"))
}

test "random use never breaks the page" {
  set_time_limit(120s)
  tab = open_tab("/")
  paste_weather(tab, six_hours)
  tab.run_random_steps(150)
}
