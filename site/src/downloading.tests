// Download all gives the year that was chosen at the click, however soon that comes after a change.
import test_tabs { BrowserTab, css, open_tab, wait }
import ./helpers {
  download_hours, downloaded_lines, four_hours, hours_in, paste_weather, preview_weather, rows_in,
  shift_field,
}

with test_tabs

// The number of hours that outside air does in a downloaded year, and their dollars.
fn added_up(rows: [List<Text>]) -> (Size, F64) {
  (
    rows.count(row => row[3] is "Outside air alone" | "Mix" | "Evaporate" | "Mix + evaporate"),
    rows.sum(row => row[7].to_float() else panic("an hour has no cost")),
  )
}

test "a setting that's typed just before Download all is in the file" {
  set_time_limit(120s)
  (field, amount, first, free, dollars) = each(
    (shift_field, "3", "10.59", 6797, 48_090.0),
    ("Electricity price", "0.24", "7.59", 7174, 68_521.0),
  )

  tab = open_tab("/")
  wait(1s)
  tab.click("Hour by hour")
  tab.type(field, amount)
  tab.click("Download all")
  wait(1s)
  expect tab.downloads().size == 1
  rows = rows_in(downloaded_lines(tab, 0))
  expect rows[0][1] == first
  expect added_up(rows).0 == free and added_up(rows).1.is_near(dollars, 5.0)
}

type Change = shift | price | airflow | chiller | weather | undo

// It doesn't press Enter, or wait for the sorting.
fn make(tab: BrowserTab, change: Change, amount: Int) {
  match change {
    :shift => tab.type(shift_field, "{amount}")
    :price => tab.type("Electricity price", "{amount}")
    :airflow => tab.type("Airflow", "{amount}")
    :chiller => tab.click("Chiller")
    :weather => {
      preview_weather(tab, "{four_hours}\n{amount},50")
      tab.click("Sort 5 hours")
    }
    :undo => if tab.is_enabled("Undo") { tab.click("Undo") }
  }
}

// Each browser has its own storage.
fn open_hours(browser: Str) -> BrowserTab {
  tab = open_tab("/", browser: browser)
  paste_weather(tab, four_hours)
  tab
}

test "one click gives one file, for what was chosen at the click" {
  set_time_limit(120s)
  before = each(Change.all)
  (patient, hurried) = (open_hours("patient"), open_hours("hurried"))
  for round, after in Change.all {
    make(patient, before, round + 1)
    patient.click("Hour by hour")
    wait(100ms)
    expect patient.attribute(css(".headline"), "aria-busy") == "false"
    expected = download_hours(patient)
    make(patient, after, round + 4)
    patient.click("By treatment")

    hurried.click("Hour by hour")
    make(hurried, before, round + 1)
    hurried.click("Download all")
    make(hurried, after, round + 4)
    hurried.click("By treatment")
    wait(100ms)
    expect hurried.downloads().size == round + 1
      and hours_in(downloaded_lines(hurried, round)) == expected
  }
}
