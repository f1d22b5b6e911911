// What the page's tests share: the steps that a person takes, and what they read back.
import csv
import test_tabs { BrowserTab, css, open_tab, wait }

// A tab that's large enough to show the whole chart.
pub fn open_page() -> BrowserTab {
  tab = open_tab("/")
  tab.resize(1400, 1000)
  wait(1s)
  tab
}

pub fn reading(tab: BrowserTab, grip: Str) -> Text {
  tab.attribute("Drag: {grip}", "aria-description") else panic("a grip has no reading")
}

// Presses a grip and moves it by a share of the plot's width and height, without letting go.
pub fn pull(tab: BrowserTab, grip: Str, right: F64, up: F64) {
  plot = tab.bounding_box(css(".plot"))
  button = tab.bounding_box("Drag: {grip}")
  (x, y) = (button.x + button.width / 2.0 - plot.x, button.y + button.height / 2.0 - plot.y)
  tab.point_at(css(".plot"), x, y)
  tab.pointer_down()
  tab.point_at(css(".plot"), x + right * plot.width, y - up * plot.height)
}

pub const shift_field = "Shift the weather by"

// Types a setting and presses Enter. The year may not have been sorted again yet.
pub fn enter(tab: BrowserTab, field: Str, text: Str) {
  tab.type(field, text)
  tab.press("enter")
}

pub fn enter_and_wait(tab: BrowserTab, field: Str, text: Str) {
  enter(tab, field, text)
  wait(1s)
}

pub fn set_outside(tab: BrowserTab, temperature: Str, humidity: Str) {
  tab.type("Outside temperature", temperature)
  enter(tab, "Outside humidity", humidity)
}

// One hour is fine as it is, two are cold, one is hot and dry, and two are muggy.
pub const six_hours = "temp,rh\n22,40\n5,80\n13,50\n34,12\n30,70\n19,95"

// These are mild, cool, hot and dry, and muggy.
pub const four_hours = "25,40\n16,50\n35,20\n26,70"

// Opens the paste dialog and types this in it, but doesn't sort it.
pub fn preview_weather(tab: BrowserTab, text: Str) {
  tab.click("Paste weather")
  tab.type("Hourly weather", text)
}

pub fn paste_weather(tab: BrowserTab, text: Str) {
  preview_weather(tab, text)
  tab.click(css("dialog button.primary"))
  wait(1s)
}

// What the paste dialog makes of its text.
pub fn findings(tab: BrowserTab) -> List<Text> { tab.texts(css(".findings :is(p, li)")) }

// Each treatment that some hours got, and how many.
pub fn legend(tab: BrowserTab) -> List<Text> { tab.texts(css(".legend li")) }

// The year's electricity, water, drained water and cost.
pub fn totals(tab: BrowserTab) -> List<Text> { tab.texts(css(".stats dd")) }

pub fn total_cost(tab: BrowserTab) -> Text { totals(tab)[3] }

// Downloads the hours, and gives the file's lines.
pub fn download(tab: BrowserTab) -> List<Text> {
  earlier = tab.downloads().size
  tab.click("Hour by hour")
  tab.click("Download all")
  downloaded_lines(tab, earlier)
}

pub fn downloaded_lines(tab: BrowserTab, nth: Int) -> List<Text> {
  file = tab.downloads().get(nth) else panic("that wasn't downloaded")
  file.text().lines().map(line => Text(line))
}

// The cells of each hour in a downloaded file.
pub fn rows_in(lines: [Text]) -> List<List<Text>> { csv.rows(lines[1..].join("\n"), ',') }

// Each hour's temperature, humidity, treatment, electricity, water, drained water and cost.
pub fn hours_in(lines: [Text]) -> List<Text> { rows_in(lines).map(cells => cells[1..].join(" | ")) }

pub fn download_hours(tab: BrowserTab) -> List<Text> { hours_in(download(tab)) }
