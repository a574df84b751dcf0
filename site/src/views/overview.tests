import test_tabs { BrowserTab, css, open_tab }
import ../testing/charts { drag_and_hold, histograms, point_along, read_bar }
import ../testing/fixtures { three_drugs, two_doses }
import ../testing/page {
  differences, exclude_under, open_pasted, open_study, saved_record, warnings,
}

with test_tabs

fn names(tab: BrowserTab) -> List<Text> { tab.texts(css(".pick")) }

// Each row's unfiltered line, and then its line after the exclusions.
fn lines(tab: BrowserTab) -> List<Text> {
  tab.texts(css(".figures > :not(.stage, .bar)")).chunks(5).map(parts => parts.join(" | "))
}

const drug_lines: List<Text> = [
  "+13.0 (+8.89 to +17.1) | n = 4 | p = 0.002 | adjusted p = 0.006 | Clearly larger",
  "+9.00 (+2.38 to +15.6) | n = 4 | p = 0.023 | adjusted p = 0.046 | Clearly larger",
  "+10.0 (−22.0 to +42.0) | n = 4 | p = 0.393 | adjusted p = 0.393 | No clear difference",
]

test "each treatment has a row, with its interval on the one axis" {
  tab = open_study(three_drugs())
  expect names(tab) == ["X", "Y", "Z"]
  expect lines(tab) == drug_lines.flat_map(line => [line, line])
  expect tab.has_text(
    css("#overview"),
    "m = 3 comparisons with Control. The 95% intervals aren't adjusted.",
  )

  tab.click("Exclude Thu")
  expect read_bar(tab, "#overview", "li:nth-child(1) .before") == ["9", "13", "17"]
  expect read_bar(tab, "#overview", "li:nth-child(3) .before") == ["-22", "10", "42"]
  expect read_bar(tab, "#overview", "li:nth-child(2) .figures:last-child") == ["-0", "7", "15"]
  expect lines(tab)[5]
    == "0 (−6.57 to +6.57) | n = 3 | p = 1.000 | adjusted p = 1.000 | No clear difference"
}

test "picking a row, by pointer or by keyboard, chooses its pair and changes no row" {
  tab = open_study(three_drugs())
  before = lines(tab)
  tab.point_at(css("#overview li:nth-child(3)"), 300.0, 45.0)
  tab.pointer_down()
  tab.pointer_up()
  expect (tab.value("Treated group"), tab.value("Control group")) == ("3", "0")
  expect differences(tab) == ["+10.0", "+10.0"] and lines(tab) == before
  expect tab.texts(css(".pick[aria-pressed=true]")) == ["Z"]

  tab.press_in("Compare Y", "enter")
  expect differences(tab) == ["+9.00", "+9.00"] and tab.is_focused("Compare Y")
}

test "the rows follow the chosen control" {
  tab = open_study(three_drugs())
  tab.type("Control group", "X")
  expect names(tab) == ["Control", "Y", "Z"]
  expect tab.texts(css(".before .holm"))
    == ["adjusted p = 0.006", "adjusted p = 0.033", "adjusted p = 0.762"]
}

test "a row shows its adjusted verdict, and stays when it can't be tested" {
  tab = open_study(three_drugs(more: ["Once 150", "Alone - - - - 90"]))
  for day in ["Tue", "Wed", "Thu"] { tab.click("Exclude X dish 1 of {day}") }
  (once, alone) = (
    "+50.0 (no interval) | n = 1 | no p | no adjusted p | Can't be tested",
    "None (no interval) | n = 0 | no p | no adjusted p | Can't be tested",
  )
  expect lines(tab) == [
    drug_lines[0],
    "+10.0 (no interval) | n = 1 | no p | no adjusted p | Can't be tested",
    drug_lines[1],
    "+9.00 (+2.38 to +15.6) | n = 4 | p = 0.023 | adjusted p = 0.068 | No clear difference",
    drug_lines[2],
    "+10.0 (−22.0 to +42.0) | n = 4 | p = 0.393 | adjusted p = 0.787 | No clear difference",
    once,
    once,
    alone,
    alone,
  ]
}

test "only a study of three or more treatments has an overview" {
  tab = open_tab("/")
  expect tab.count(css("#overview")) == 0
  tab.click("Missing controls")
  expect tab.has_text(css("#overview"), "m = 2") and names(tab) == ["Low dose", "High dose"]
  expect tab.texts(css(".before .count")) == ["n = 3", "n = 4"]
  expect tab.texts(css(".before .holm"))[0] == "adjusted p = 0.022"
}

// Opens a row's flag, reads each title and its detail, and closes it again.
fn read_flag(tab: BrowserTab, row: Int) -> List<Text> {
  tab.click(css("#overview li:nth-child({row}) .flag"))
  said = tab.texts(css(".readout p > *"))
  tab.press("escape")
  said
}

test "a row's carrying day can be read while another row is chosen" {
  tab = open_study(three_drugs())
  expect warnings(tab) == [] and tab.has_text(css(".calm"), "The overview has warnings for others.")
  expect tab.texts(css(".flag"))
    == ["1 warning: The verdict is one day from being lost", "1 warning: Thu carries the result"]
  expect read_flag(tab, 3)
    == ["Thu carries the result", "Without it, the difference goes from +10.0 to 0."]
  expect tab.value("Treated group") == "1"
}

test "a flag gives its row's own titles first, and its list and the record keep their order" {
  (own, shared) =
    ("The verdict is one day from being lost", "The exclusions change Y's adjusted verdict")
  tab = open_study(three_drugs())
  tab.click("Exclude Thu")
  flags = tab.texts(css(".flag"))
  expect flags[0] == "2 warnings: {own} · {shared}" and flags[2] == "1 warning: {shared}"
  expect read_flag(tab, 1).chunks(2).map(caution => caution[0]) == [shared, own]

  expect saved_record(tab).contains("WARNINGS\n- {shared}.")
}

test "a row's lopsided cut can be read while another row is chosen" {
  tab = open_study(two_doses())
  tab.click("Compare High")
  exclude_under(tab, "100")
  expect read_flag(tab, 1).any(
    said => said.ends_with(
      "On the days compared, it removes 6 of 20 Low cells (30.0%), but 0 of 20 Control cells (0.0%)."
    )
  )
}

test "each row names its own days that can't count" {
  tab = open_tab("/")
  tab.click("Missing controls")
  expect read_flag(tab, 1).has("Day 2 and Day 3 can't count toward n")
  expect read_flag(tab, 2)[0] == "Day 3 can't count toward n"
}

test "a row has just the warnings that choosing it brings" {
  set_time_limit(120s)
  tab = open_study(three_drugs())
  for day in ["Tue", "Wed", "Thu"] { tab.click("Exclude X dish 1 of {day}") }
  flagged = [1, 2, 3].map(row => read_flag(tab, row))
  for at, name in names(tab) {
    tab.click("Compare {name}")
    expect tab.texts(css(".caution p > *")) == flagged[at]
  }
}

// How far below the top of the overview the dishes are, which doesn't depend on scrolling.
fn depth_of_dishes(tab: BrowserTab) -> F64 {
  tab.bounding_box(css(".nest")).y - tab.bounding_box(css("#overview")).y
}

test "the rows follow the brush without moving the dishes, at any width" {
  set_time_limit(120s)
  tab = open_study(three_drugs(more: ["Hydroxychloroquine-sulfate-at-100-µM 101 125 112 133"]))
  for width in [1366, 1100, 700, 360] {
    tab.resize(width, 900)
    (depth, before) = (depth_of_dishes(tab), lines(tab))
    length = tab.bounding_box(histograms).width
    drag_and_hold(tab, histograms, 1.0, 1.0)
    for part in [0.2, 0.45, 0.99] {
      point_along(tab, histograms, part * length)
      expect lines(tab) != before and depth_of_dishes(tab) == depth
      expect not tab.overflows_horizontally(css("html"))
    }

    tab.press("escape")
    tab.pointer_up()
  }
}

// The class that sets an element's color.
fn tint_of(tab: BrowserTab, selector: Str) -> Text {
  classes = tab.attribute(css(selector), "class") else panic("it has no class")
  classes.replace("arm ", "")
}

test "eight other treatments have colors of their own, which match in the overview and the dishes" {
  set_time_limit(120s)
  tab = open_pasted("day,treatment,size\n" + List.filled_by(10, at => "Mon,T{at},{at}").join("\n"))
  for control in [0, 4] {
    tab.type("Control group", "T{control}")
    in_dishes = List.filled_by(10, at => tint_of(tab, ".arm:nth-child({at + 1})"))
    in_overview = List.filled_by(9, at => tint_of(tab, "#overview li:nth-child({at + 1})"))
    expect Set.of(in_dishes).size == 10
    expect in_overview == in_dishes.filter(it => it != "control")
  }
}

test "a long list of warnings opens within a phone's screen, and scrolls" {
  set_time_limit(120s)
  tab = open_study(three_drugs())
  for day in ["Mon", "Tue", "Wed", "Thu"] { tab.click("Exclude X dish 1 of {day}") }
  tab.resize(360, 500)
  tab.click(css("#overview li:nth-child(1) .flag"))
  tab.hover(css(".readout p:last-child"))
  for target in [".floating-panel:has(.readout)", ".readout p:last-child"] {
    box = tab.bounding_box(css(target))
    expect box.x >= 0.0
      and box.x + box.width <= 360.0
      and box.y >= 0.0
      and box.y + box.height <= 500.0
  }
}

test "a hundred treatments all get a row, on the page and in the record" {
  set_time_limit(120s)
  rows = List.filled_by(300, at => "{at / 100},T{at % 100},{100 + at % 100 + at * at % 7}")
  tab = open_pasted("day,treatment,size\n{rows.join("\n")}")
  tab.click("Compare T99")
  expect names(tab).size == 99 and tab.has_text(css("#adjustment"), "m = 99 ")
  expect saved_record(tab).lines().count(line => line.starts_with("  Adjusted:")) == 198
}

test "random use of the overview doesn't break the page" {
  set_time_limit(120s)
  open_study(three_drugs(more: ["Once 150"])).run_random_steps(50)
}
