// Helpers for the page tests.
import test_tabs { BrowserTab, css, open_tab, wait }

// A tab that's large enough to show the whole chart.
pub fn open_page() -> BrowserTab {
  tab = open_tab("/")
  tab.resize(1400, 1000)
  wait(1s)
  tab
}

pub fn reading(tab: BrowserTab, grip: Str) -> Text {
  tab.attribute("Drag: {grip}", "aria-description") else panic("a grip has no reading")
}

// Presses a grip and moves it by a share of the plot's width and height, without letting go.
pub fn pull(tab: BrowserTab, grip: Str, right: F64, up: F64) {
  plot = tab.bounding_box(css(".plot"))
  button = tab.bounding_box("Drag: {grip}")
  (x, y) = (button.x + button.width / 2.0 - plot.x, button.y + button.height / 2.0 - plot.y)
  tab.point_at(css(".plot"), x, y)
  tab.pointer_down()
  tab.point_at(css(".plot"), x + right * plot.width, y - up * plot.height)
}

// One hour is fine as it is, two are cold, one is hot and dry, and two are muggy.
pub const six_hours = "temp,rh\n22,40\n5,80\n13,50\n34,12\n30,70\n19,95"

// These are mild, cool, hot and dry, and muggy.
pub const four_hours = "25,40\n16,50\n35,20\n26,70"

pub fn paste_weather(tab: BrowserTab, text: Str) {
  tab.click("Paste weather")
  tab.type("Hourly weather", text)
  tab.click(css("dialog button.primary"))
  wait(1s)
}

pub fn shift_weather(tab: BrowserTab, degrees: Str) {
  tab.type("Shift the weather by", degrees)
  tab.press("enter")
  wait(1s)
}
