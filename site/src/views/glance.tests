import test_tabs { css }
import ../testing/page { open_pilot }

with test_tabs

test "a phone fits the page, and keeps the first warning in sight, with a count of the rest" {
  tab = open_pilot()
  tab.resize(360, 640)
  tab.click("Exclude Control dish A of Mon")
  expect tab.texts(css(".glance > span"))
    == ["+38.0 → +30.0. No clear difference, n = 3", "Wed carries the result, and 1 more"]
  box = tab.bounding_box(css(".glance"))
  expect box.y >= 0.0 and box.y + box.height <= 640.0
  expect not tab.overflows_horizontally(css("html"))
}

test "a phone's summary has the verdict and the n that are left after the exclusions" {
  tab = open_pilot()
  tab.resize(360, 640)
  tab.click("Exclude Mon")
  tab.click("Exclude Tue")
  expect tab.texts(css(".gist")) == ["+38.0 → +60.0. Can't be tested, n = 1"]
}
