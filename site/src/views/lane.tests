import test_tabs { BrowserTab, css, open_tab }
import ../testing/charts { drag_and_hold, histograms, number_in, point_along, swipe_and_hold, x_in }
import ../testing/fixtures { dirty_tuesday, pilot_table }
import ../testing/page {
  differences, exclude_under, exclude_under_on, open_pilot, open_study, paste_table, warnings,
}

with test_tabs

// The pilot's sizes run from 4 to 250.
fn x_of(tab: BrowserTab, size: F64) -> F64 { x_in(tab, histograms, size, 4.0, 250.0) }

fn brush_and_hold(tab: BrowserTab, from: F64, to: F64) {
  drag_and_hold(tab, histograms, x_of(tab, from), x_of(tab, to))
}

fn hint(tab: BrowserTab) -> Text { tab.texts(css(".hint"))[0] }

test "the effect and the warnings follow the brush, and stay when it's let go" {
  tab = open_pilot()
  brush_and_hold(tab, 50.0, -40.0)
  expect hint(tab) == "Sizes under 50 µm: 1 cell. Escape cancels."
  expect differences(tab) == ["+38.0 µm", "+30.0 µm"]
  expect warnings(tab) == ["Wed carries the result", "Exclusion 1 falls harder on Control"]

  tab.pointer_up()
  point_along(tab, histograms, x_of(tab, 200.0))
  expect differences(tab) == ["+38.0 µm", "+30.0 µm"]
  expect tab.bounding_box(css(".histograms .band")).width.is_near(x_of(tab, 50.0), 1.0)
}

test "a brush in the middle has two ends, and one past the largest cell has one" {
  tab = open_pilot()
  brush_and_hold(tab, 130.0, 170.0)
  expect hint(tab) == "Sizes from 130 to 170 µm: 2 cells. Escape cancels."
  point_along(tab, histograms, x_of(tab, 280.0))
  expect hint(tab) == "Sizes over 130 µm: 9 cells. Escape cancels."
}

test "the brush follows a log scale" {
  tab = open_pilot()
  tab.click("Log scale")

  // Halfway along is now the geometric mean of 4 and 250.
  brush_and_hold(tab, 127.0, -40.0)
  expect hint(tab) == "Sizes under 32 µm: 1 cell. Escape cancels."
}

test "on a log scale, a brush past the start takes the cells of size zero" {
  tab = open_pilot()
  paste_table(tab, "{pilot_table}\nWed,Drug,B,0")
  tab.click("Log scale")
  brush_and_hold(tab, 127.0, -40.0)
  expect hint(tab) == "Sizes under 32 µm: 2 cells. Escape cancels."
}

test "a click, an empty range and a drag that's escaped exclude nothing" {
  tab = open_pilot()
  brush_and_hold(tab, 99.6, 100.4)
  tab.pointer_up()
  brush_and_hold(tab, 20.0, 80.0)
  tab.pointer_up()
  expect tab.is_visible("There are no cells left in that range.")
  brush_and_hold(tab, 50.0, 200.0)
  tab.press("escape")
  point_along(tab, histograms, x_of(tab, 220.0))
  tab.pointer_up()
  expect tab.count(css(".band")) == 0 and differences(tab)[1] == "+38.0 µm"
}

test "a brush doesn't land on another study that's opened in the middle of it" {
  tab = open_pilot()
  brush_and_hold(tab, 50.0, 200.0)
  tab.press("ctrl+z")
  tab.pointer_up()
  expect tab.count(css(".band")) == 0 and tab.texts(css(".n"))[1] == "n = 4 days"
}

test "a finger can brush, and a touch that's interrupted leaves nothing" {
  tab = open_pilot()
  for is_interrupted in [true, false] {
    swipe_and_hold(tab, x_of(tab, 60.0))
    if is_interrupted { tab.cancel_touch() } else { tab.finger_up() }
    expect differences(tab)[1] == if is_interrupted { "+38.0 µm" } else { "+30.0 µm" }
  }
}

test "the first drag after typing a reason brushes, and the reason is kept" {
  set_time_limit(120s)
  tab = open_tab("/")
  exclude_under(tab, "150")
  tab.type("Reason for exclusion 1", "debris")

  tick = (
    number_in(tab, css(".headings .ticks text", text: "600"), "x"),
    number_in(tab, css(".headings .ticks text", text: "800"), "x"),
  )
  width = tab.bounding_box(histograms).width
  drag_and_hold(tab, histograms, width - 1.0, width * (0.7 * tick.0 + 0.3 * tick.1) / 100.0)
  expect tab.count(css(".histograms .band")) == 2
  tab.pointer_up()
  expect tab.texts(css("#trail .what p"))[2].starts_with("Sizes over 660 µm² 249 cells")
  expect differences(tab)[1] == "+27.1 µm²" and tab.value("Reason for exclusion 1") == "debris"

  tab.click("Undo")
  expect tab.count(css(".controls")) == 1 and tab.value("Reason for exclusion 1") == "debris"
}

// How many bands are across the histograms, and then across each day's two lanes.
fn band_counts(tab: BrowserTab) -> List<Int> {
  [".histograms", `[aria-label="Mon"]`, `[aria-label="Tue"]`, `[aria-label="Wed"]`].map(
    part => tab.count(css("{part} .band"))
  )
}

test "a range for one day is shaded only across that day, and one for all days everywhere" {
  tab = open_study(dirty_tuesday())
  exclude_under_on(tab, "150", "Tue")
  expect band_counts(tab) == [0, 0, 2, 0]
  exclude_under_on(tab, "85", "Mon")
  expect band_counts(tab) == [0, 2, 2, 0]
  exclude_under(tab, "95")
  expect band_counts(tab) == [1, 4, 4, 2]
}

test "a day's band ends at its limit" {
  tab = open_pilot()
  exclude_under_on(tab, "170", "Wed")
  bands = tab.bounding_boxes(css(".band"))
  expect bands.size == 2 and bands.all(band => band.width.is_near(x_of(tab, 170.0), 1.0))
}
