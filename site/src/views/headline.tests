import test_tabs { BrowserTab, css, open_tab, wait }
import ../helpers { enter, enter_and_wait, four_hours, paste_weather, shift_field, six_hours }
import ../rules/plant { Plant }
import ../rules/year { sort_hours, tally }
import ../weather/climates { Climate }

with test_tabs

fn counts(tab: BrowserTab) -> List<Int> {
  tab.texts(css(".legend b")).map(count => count.replace(",", "").to_int() else panic("no count"))
}

test "in every climate the counts total the year, and each hour has a dot" {
  set_time_limit(120s)
  tab = open_tab("/")
  for climate in ["Hot desert", "Cool coast", "Humid tropics", "Far north", "Four seasons"] {
    tab.type("Weather", "Sample: {climate}")
    wait(1s)
    expect counts(tab).sum() == 8760
    dots = List.filled_by(counts(tab).size, at => {
      (tab.attribute(css(".cloud path:nth-of-type({at + 1})"), "d") else "").bytes.count(
        byte => byte == 'M'
      )
    })

    expect dots == counts(tab)
  }
}

// The page sorts in Wasm, in a worker, and no proof covers the way there and back.
test "changes from two tabs, with no pause for sorting, end in the counts that the rules give" {
  set_time_limit(120s)
  (first, second) = (open_tab("/"), open_tab("/"))
  paste_weather(first, six_hours)
  first.click("Evaporative pad")
  second.type("Weather", "Sample: Four seasons")
  first.click("Return dampers")
  second.click("Evaporative pad")
  wait(1s)

  airs = Climate.continental.year().hours.map(hour => hour.air)
  expected = tally(sort_hours(Plant { switched_off: [:mix] }, airs))
    .map(row => row.hours)
    .filter(hours => hours > 0)
  expect counts(first) == expected and counts(second) == expected
}

fn answer(tab: BrowserTab) -> Text { tab.texts(css(".answer"))[0] }

test "the headline names the shift, and never shows one shift's hours under another's name" {
  tab = open_tab("/")
  paste_weather(tab, four_hours)
  real = "Outside air does the job for 3 of 4 hours 75.0% with no chiller or heater"
  warmer = "Outside air does the job for 2 of 4 hours 3.0 °C warmer 50.0% with no chiller or heater"
  cooler = "Outside air does the job for 3 of 4 hours 3.0 °C cooler 75.0% with no chiller or heater"
  expect answer(tab) == real
  for (degrees, expected) in [("3", warmer), ("-3", cooler), ("3", warmer), ("0", real)] {
    always(
      () => [real, warmer, cooler].has(answer(tab)),
      () => enter_and_wait(tab, shift_field, degrees),
    )
    expect answer(tab) == expected
  }
}

test "shifts from two tabs, with no pause for sorting, end in the last one's counts" {
  set_time_limit(120s)
  (first, second) = (open_tab("/"), open_tab("/"))
  enter(first, shift_field, "7")
  enter_and_wait(second, shift_field, "-0.1")

  airs = Climate.desert.year().shifted(-1).hours.map(hour => hour.air)
  expected = tally(sort_hours(Plant {}, airs)).map(row => row.hours).filter(hours => hours > 0)
  expect counts(first) == expected and counts(second) == expected
  expect first.is_visible("0.1 °C cooler") and second.is_visible("0.1 °C cooler")
}
