import test_tabs { css, open_tab }

with test_tabs

test "three thousand cells make a sample of four" {
  tab = open_tab("/")
  expect tab.texts(css(".story strong"))
    == ["3,000 cells in 24 dishes, from 4 independent experiments."]
  expect tab.texts(css(".n")) == ["n = 4 days", "n = 4 days"]
}

test "the page warns when one day carries the result" {
  tab = open_tab("/")
  tab.click("One lucky day")
  expect tab.texts(css(".caution strong")) == ["Day 3 carries the result"]
}
