import test_tabs { css, open_tab }

with test_tabs

test "the first screen shows a journey with all four legs" {
  tab = open_tab("/")
  expect tab.count(css(".leg")) == 4 and tab.count(css(".outline")) == 1
}
