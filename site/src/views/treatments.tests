import test_tabs { BrowserTab, css, open_tab }
import ../pilot { differences, open_study, read_bar }
import ../rules/fixtures { base_study }

with test_tabs

fn names(tab: BrowserTab) -> List<Text> { tab.texts(css(".pick")) }

// Each row's unfiltered line, and then its line after the exclusions.
fn lines(tab: BrowserTab) -> List<Text> {
  tab.texts(css(".figures > :not(.stage, .bar)")).chunks(5).map(parts => parts.join(" | "))
}

const base_lines: List<Text> = [
  "+13.0 (+8.89 to +17.1) | n = 4 | p = 0.002 | adjusted p = 0.006 | Clearly larger",
  "+9.00 (+2.38 to +15.6) | n = 4 | p = 0.023 | adjusted p = 0.046 | Clearly larger",
  "+10.0 (−22.0 to +42.0) | n = 4 | p = 0.393 | adjusted p = 0.393 | No clear difference",
]

test "each treatment has a row, with its interval on the one axis" {
  tab = open_study(base_study())
  expect names(tab) == ["X", "Y", "Z"]
  expect lines(tab) == base_lines.flat_map(line => [line, line])
  expect tab.has_text(
    css("#treatments"),
    "m = 3 comparisons with Control. The 95% intervals aren't adjusted.",
  )

  tab.click("Exclude Thu")
  expect read_bar(tab, "#treatments", "li:nth-child(1) .before") == ["9", "13", "17"]
  expect read_bar(tab, "#treatments", "li:nth-child(3) .before") == ["-22", "10", "42"]
  expect read_bar(tab, "#treatments", "li:nth-child(2) .figures:last-child") == ["-0", "7", "15"]
  expect lines(tab)[5]
    == "0 (−6.57 to +6.57) | n = 3 | p = 1.000 | adjusted p = 1.000 | No clear difference"
}

test "picking a row, by pointer or by keyboard, chooses its pair and changes no row" {
  tab = open_study(base_study())
  before = lines(tab)
  tab.point_at(css("#treatments li:nth-child(3)"), 300.0, 45.0)
  tab.pointer_down()
  tab.pointer_up()
  expect (tab.value("Treated group"), tab.value("Control group")) == ("3", "0")
  expect differences(tab) == ["+10.0", "+10.0"] and lines(tab) == before
  expect tab.texts(css(".pick[aria-pressed=true]")) == ["Z"]

  tab.press_in("Compare Y", "enter")
  expect differences(tab) == ["+9.00", "+9.00"] and tab.is_focused("Compare Y")
}

test "the rows follow the chosen control" {
  tab = open_study(base_study())
  tab.type("Control group", "X")
  expect names(tab) == ["Control", "Y", "Z"]
  expect tab.texts(css(".before .holm"))
    == ["adjusted p = 0.006", "adjusted p = 0.033", "adjusted p = 0.762"]
}

test "a row shows its adjusted verdict, and stays when it can't be tested" {
  tab = open_study(base_study(more: ["Once 150", "Alone - - - - 90"]))
  for day in ["Tue", "Wed", "Thu"] { tab.click("Exclude X dish 1 of {day}") }
  (once, alone) = (
    "+50.0 (no interval) | n = 1 | no p | no adjusted p | Can't be tested",
    "None (no interval) | n = 0 | no p | no adjusted p | Can't be tested",
  )
  expect lines(tab) == [
    base_lines[0],
    "+10.0 (no interval) | n = 1 | no p | no adjusted p | Can't be tested",
    base_lines[1],
    "+9.00 (+2.38 to +15.6) | n = 4 | p = 0.023 | adjusted p = 0.068 | No clear difference",
    base_lines[2],
    "+10.0 (−22.0 to +42.0) | n = 4 | p = 0.393 | adjusted p = 0.787 | No clear difference",
    once,
    once,
    alone,
    alone,
  ]
}

test "only a study of three or more treatments has an overview" {
  tab = open_tab("/")
  expect tab.count(css("#treatments")) == 0
  tab.click("Missing controls")
  expect tab.has_text(css("#treatments"), "m = 2") and names(tab) == ["Low dose", "High dose"]
  expect tab.texts(css(".before .count")) == ["n = 3", "n = 4"]
  expect tab.texts(css(".before .holm"))[0] == "adjusted p = 0.022"
}
