import test_tabs { BrowserTab, css, open_tab, wait }

with test_tabs

fn counts(tab: BrowserTab) -> List<Int> {
  tab.texts(css(".legend b")).map(count => count.replace(",", "").to_int() else panic("no count"))
}

test "in every climate the counts total the year, and each hour has a dot" {
  set_time_limit(120s)
  tab = open_tab("/")
  for climate in ["Hot desert", "Cool coast", "Humid tropics", "Far north", "Four seasons"] {
    tab.type("Weather", "Sample: {climate}")
    wait(1s)
    expect counts(tab).sum() == 8760
    dots = List.filled_by(counts(tab).size, at => {
      (tab.attribute(css(".cloud path:nth-of-type({at + 1})"), "d") else "").bytes.count(
        byte => byte == 'M'
      )
    })

    expect dots == counts(tab)
  }
}
