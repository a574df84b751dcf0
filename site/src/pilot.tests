// Steps for page tests.
import test_tabs { BrowserTab, css, open_tab }
import ./rules/study { Study }
import ./testing/fixtures { pilot_table }

pub fn paste_table(tab: BrowserTab, table: Str) {
  tab.click("Paste data")
  tab.paste("Your table", table)
  tab.click("Use this table")
}

pub fn open_pilot() -> BrowserTab {
  tab = open_tab("/")
  paste_table(tab, pilot_table)
  tab
}

// For a study that has one dish of each treatment on each day.
pub fn open_study(study: Study) -> BrowserTab {
  rows =
    study.cells.map(cell => "{study.days[cell.day]},{study.treatments[cell.treatment]},{cell.size}")
  tab = open_tab("/")
  paste_table(tab, "day,treatment,size\n{rows.join("\n")}")
  tab
}

// The unfiltered difference, and then the one after the exclusions.
pub fn differences(tab: BrowserTab) -> List<Text> { tab.texts(css(".difference")) }

pub fn warnings(tab: BrowserTab) -> List<Text> { tab.texts(css(".caution strong")) }

// An attribute that's a number or a percentage.
pub fn number_in(tab: BrowserTab, target: Str, attribute: Str) -> F64 {
  text = tab.attribute(target, attribute) else panic("no such attribute")
  text.replace("%", "").to_float() else panic("not a number")
}

// Reads a position off a chart as a person would, by the labels of two of its ticks.
pub fn read_off(tab: BrowserTab, ticks: Str, position: F64, along: Str = "x") -> Text {
  labels = tab.texts(css(ticks))
  values = labels.map(label => label.replace("−", "-").to_float() else panic("not a number"))
  places = labels.map(label => number_in(tab, css(ticks, text: label), along))
  part = (position - places[0]) / (places[1] - places[0])
  (values[0] + part * (values[1] - values[0])).to_fixed(0)
}

// Where an interval's low end, its dot and its high end are drawn.
pub fn read_bar(tab: BrowserTab, chart: Str, bar: Str) -> List<Text> {
  [(".range", "x1"), ("circle", "cx"), (".range", "x2")].map(((part, attribute)) => {
    read_off(tab, "{chart} .ticks text", number_in(tab, css("{chart} {bar} {part}"), attribute))
  })
}

pub fn exclude_under(tab: BrowserTab, limit: Str) {
  tab.type("Limit", limit)
  tab.click("Exclude")
}

pub const day_choice = "Day of the range"

pub fn exclude_under_on(tab: BrowserTab, limit: Str, day: Str) {
  tab.type(day_choice, day)
  exclude_under(tab, limit)
}

// Every way to change the pilot, once it has one exclusion.
pub type Change =
  | dish
  | day
  | range
  | brush
  | day_brush
  | finger
  | reason
  | put_back
  | undo
  | contrast
  | study
  | table

pub fn make(tab: BrowserTab, change: Change) {
  match change {
    :dish => tab.click("Exclude Drug dish B of Wed")
    :day => tab.click("Exclude Tue")
    :range => exclude_under(tab, "150")
    :brush => tab.drag(css(".overview .lane"), css(".overview .captions"))
    :day_brush => tab.drag(css(`[aria-label="Tue"] .control .lane`), css(".overview .captions"))
    :finger => {
      tab.finger_down(css(".overview .lane"), 300.0, 20.0)
      tab.finger_move(css(".overview .lane"), 1.0, 20.0)
      tab.finger_up()
    }
    :reason => {
      tab.type("Reason for exclusion 1", "Mold")
      tab.press("enter")
    }
    :put_back => tab.click("Put back exclusion 1")
    :undo => tab.click("Undo")
    :contrast => tab.type("Control group", "Drug")
    :study => tab.click("One lucky day")
    :table => paste_table(tab, pilot_table.replace("Tue", "Fri"))
  }
}
