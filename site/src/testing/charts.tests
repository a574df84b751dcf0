// Reads the charts, and drags across them.
import test_tabs { BrowserTab, css }

// An attribute that's a number or a percentage.
pub fn number_in(tab: BrowserTab, target: Str, attribute: Str) -> F64 {
  text = tab.attribute(target, attribute) else panic("no such attribute")
  text.replace("%", "").to_float() else panic("not a number")
}

// Reads a position off a chart as a person would, by the labels of two of its ticks.
pub fn read_off(tab: BrowserTab, ticks: Str, position: F64, along: Str = "x") -> Text {
  labels = tab.texts(css(ticks))
  values = labels.map(label => label.replace("−", "-").to_float() else panic("not a number"))
  places = labels.map(label => number_in(tab, css(ticks, text: label), along))
  part = (position - places[0]) / (places[1] - places[0])
  (values[0] + part * (values[1] - values[0])).to_fixed(0)
}

// Where an interval's low end, its dot and its high end are drawn.
pub fn read_bar(tab: BrowserTab, chart: Str, bar: Str) -> List<Text> {
  [(".range", "x1"), ("circle", "cx"), (".range", "x2")].map(((part, attribute)) => {
    read_off(tab, "{chart} .ticks text", number_in(tab, css("{chart} {bar} {part}"), attribute))
  })
}

pub const histograms = css(".histograms .lane")

// How far along a lane a size is drawn. The axis runs from the study's least size to its most, with
// a margin of 4% at each end.
pub fn x_in(tab: BrowserTab, lane: Str, size: F64, least: F64, most: F64) -> F64 {
  tab.bounding_box(lane).width * ((size - least) / (most - least) + 0.04) / 1.08
}

pub fn point_along(tab: BrowserTab, lane: Str, x: F64) { tab.point_at(lane, x, 10.0) }

pub fn drag_and_hold(tab: BrowserTab, lane: Str, from: F64, to: F64) {
  point_along(tab, lane, from)
  tab.pointer_down()
  point_along(tab, lane, to)
}

// Drags a finger across the histograms to their start, and keeps it down.
pub fn swipe_and_hold(tab: BrowserTab, from: F64) {
  tab.finger_down(histograms, from, 20.0)
  tab.finger_move(histograms, 1.0, 20.0)
}
