import test_tabs { BrowserTab, css, open_tab, wait }
import ../helpers { open_page, pull, set_outside }

with test_tabs

// The pairs of buttons and labels that overlap, as the browser has drawn them.
fn overlapping(tab: BrowserTab) -> List<Text> {
  var selectors: List<Text> = [".caption"]
  for at in 1..=tab.count(css(".plot > div")) {
    for part in ["button", ".name"] {
      selector = ".plot > .handle:nth-of-type({at}) {part}"
      if tab.count(css(selector)) == 1 { selectors.push(selector) }
    }
  }

  expect selectors.size >= 15
  boxes = selectors.map(selector => tab.bounding_box(css(selector)))
  var found = List<Text>()
  for at, one in boxes {
    for before, other in boxes[..at] {
      across = min(one.x + one.width, other.x + other.width) - max(one.x, other.x)
      down = min(one.y + one.height, other.y + other.height) - max(one.y, other.y)
      if across > 0.0 and down > 0.0 { found.push("{selectors[at]} and {selectors[before]}") }
    }
  }

  found
}

test "grips and labels keep clear of each other, in a large window or a small one" {
  set_time_limit(120s)
  tab = open_tab("/")
  tab.resize(each(1280, 390), 800)
  wait(1s)
  expect overlapping(tab) == []
  tab.click("Cheapest")

  // The first hid Outside's label, and the second, with return air at 28 °C, the Warmest grip.
  for (least, temperature, humidity) in [
    ("0", "44", "8"), ("50", "0", "80"), ("0", "27", "28"), ("30", "-20", "70"),
  ] {
    tab.type("Least outside air", least)
    set_outside(tab, temperature, humidity)
    wait(1s)
    expect overlapping(tab) == []
  }
}

test "a grip stays under the pointer while it's dragged past others" {
  tab = open_page()
  (plot, before) = (tab.bounding_box(css(".plot")), tab.bounding_box("Drag: Reheat"))
  pull(tab, "Reheat", -0.08, 0.0)
  after = tab.bounding_box("Drag: Reheat")
  expect after.y == before.y and (after.x - before.x).is_near(-0.08 * plot.width, 2.0)
  expect overlapping(tab) == []
}
