import test_tabs { BrowserTab, css }
import ../testing/charts { histograms, number_in, read_off }
import ../testing/page { exclude_under_on, open_pilot }

with test_tabs

const ticks = ".headings .ticks text"

// The sizes at which one of a strip's paths has its dots.
fn dots(tab: BrowserTab, path: Str) -> List<Text> {
  moves = tab.attribute(css(path), "d") else ""
  places = moves.split('M').list().filter_map(move => move.cut(' ').0.to_float())
  places.map(x => read_off(tab, ticks, x / 10.0))
}

test "a strip has its own dish's cells and mean, and grays them when it's excluded" {
  tab = open_pilot()
  strip = `[aria-label="Cell sizes in Drug dish B of Wed"]`
  expect dots(tab, "{strip} .kept") == ["230", "250"] and dots(tab, "{strip} .excluded") == []
  expect read_off(tab, ticks, number_in(tab, css("{strip} circle"), "cx")) == "240"

  tab.click("Exclude Drug dish B of Wed")
  expect dots(tab, "{strip} .kept") == [] and dots(tab, "{strip} .excluded") == ["230", "250"]
  expect tab.texts(css(".captions p")) == ["Control 7 of 7 kept", "Drug 5 of 7 kept"]
}

fn day_means(tab: BrowserTab) -> List<Text> {
  box = tab.bounding_box(histograms)
  centers = tab.bounding_boxes(css(".day-mean")).map(line => line.x + line.width / 2.0)
  centers.map(x => read_off(tab, ticks, 100.0 * (x - box.x) / box.width))
}

test "each day's line is at the mean of its dishes" {
  tab = open_pilot()
  expect day_means(tab) == ["76", "110", "200", "220", "150", "210"]
  tab.click("Exclude Drug dish B of Wed")
  expect day_means(tab) == ["76", "110", "200", "220", "150", "180"]
}

// The heights of a histogram's bars, from the smallest size up.
fn bars(tab: BrowserTab, path: Str) -> List<F64> {
  steps = tab.attribute(css(path), "d") else ""
  tops = steps.split('V').list().filter_map(step => step.cut('h').0.to_float())
  tops.map(top => 100.0 - top).filter(height => height > 0.0)
}

test "a histogram keeps the outline of what's been excluded" {
  tab = open_pilot()
  tab.click("Exclude Wed")
  expect bars(tab, ".histogram.treated .all") == [50.0, 50.0, 50.0, 50.0, 100.0, 50.0]
  expect bars(tab, ".histogram.treated .kept") == [50.0, 50.0, 50.0, 50.0]
  expect bars(tab, ".histogram.control .kept") == [50.0, 100.0, 50.0, 50.0]
}

test "a histogram grays just the cells that a range for one day takes" {
  tab = open_pilot()
  exclude_under_on(tab, "220", "Tue")
  expect bars(tab, ".histogram.treated .all") == [50.0, 50.0, 50.0, 50.0, 100.0, 50.0]
  expect bars(tab, ".histogram.treated .kept") == [50.0, 50.0, 50.0, 100.0, 50.0]
  expect tab.texts(css(".captions p")) == ["Control 5 of 7 kept", "Drug 6 of 7 kept"]
}

test "pointing at a dish lights up its cells" {
  tab = open_pilot()
  tab.hover("Exclude Drug dish A of Tue")
  expect tab.name_of(css(".strip.pointed > svg")) == "Cell sizes in Drug dish A of Tue"
}
