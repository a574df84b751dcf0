import test_tabs { BrowserTab, css, open_tab }
import ../testing/charts { read_bar }
import ../testing/fixtures { study_of_series, three_drugs }
import ../testing/page { exclude_under, open_pasted, open_pilot, open_study, recorded, warnings }

with test_tabs

test "the effect is the mean of the days' differences" {
  tab = open_pilot()
  expect tab.texts(css("#unfiltered p, #unfiltered li")) == [
    "+38.0 µm",
    "No clear difference",
    "26.8% above Control",
    "95% CI −12.4 to +88.4",
    "n = 3 days, p = 0.083",
  ]
  expect read_bar(tab, "#effect", ".interval:nth-of-type(1)") == ["-12", "38", "88"]
}

test "the pooled test is shown for what it is" {
  tab = open_pilot()
  expect read_bar(tab, "#effect", ".interval:nth-of-type(3)") == ["-15", "59", "134"]
  expect tab.has_text(css("#pooled"), "Pooling all 14 cells would give p = 0.107.")
}

test "treatments that never share a day aren't compared" {
  tab = open_pasted("day,treatment,size\nMon,Control,5\nMon,Control,6\nTue,Drug,50\nTue,Drug,51")
  expect tab.texts(css("#filtered p, #filtered li"))
    == ["None", "Can't be tested", "No day has both treatments", "n = 0 days"]
  expect warnings(tab) == ["Mon and Tue can't count toward n"]
}

test "identical differences can't be tested, and draw no warning" {
  tab = open_study(study_of_series(["Control 100 200", "Drug 110 210"]))
  expect tab.texts(css("#filtered p, #filtered li")) == [
    "+10.0",
    "Can't be tested",
    "6.7% above Control",
    "Identical differences give no interval",
    "n = 2 days",
  ]
  expect warnings(tab) == []
  expect recorded(tab, "Unfiltered: ")
    == ["+10.0 (identical differences give no interval, n = 2). Can't be tested."]
}

test "n follows the two treatments that are compared" {
  tab = open_tab("/")
  tab.click("Missing controls")
  expect tab.texts(css(".n")) == ["n = 3 days", "n = 3 days"]
  tab.type("Treated group", "High dose")
  expect tab.texts(css(".n")) == ["n = 4 days", "n = 4 days"]
  expect warnings(tab) == ["Day 3 can't count toward n"]
  expect tab.has_text(css("#pooled"), "Pooling all 3,000 cells")

  tab.click("Dirty dishes")
  tab.click("Missing controls")
  expect tab.value("Treated group") == "2"
}

test "choosing the same treatment on both sides swaps them" {
  tab = open_pilot()
  tab.type("Control group", "Drug")
  expect tab.texts(css("#filtered p, #filtered li"))[..3]
    == ["−38.0 µm", "No clear difference", "21.1% below Drug"]
}

test "the pooled test follows the exclusions" {
  tab = open_pilot()
  tab.click("Exclude Mon")

  // By hand, it's 45 ± 45.3.
  expect read_bar(tab, "#effect", ".interval:nth-of-type(3)") == ["-0", "45", "90"]
  expect tab.has_text(css("#pooled"), "Pooling all 9 cells")
}

test "the pooled test leaves out an excluded cell whose day still counts" {
  tab = open_pilot()
  exclude_under(tab, "10")

  // By hand, it's 1320 / 7 − 900 / 6, which is 38.6 ± 64.5.
  expect read_bar(tab, "#effect", ".interval:nth-of-type(3)") == ["-26", "39", "103"]
  expect tab.has_text(css("#pooled"), "Pooling all 13 cells")
}

fn filled_dots(tab: BrowserTab) -> List<Int> {
  [1, 2, 3].map(n => tab.count(css("#effect .interval:nth-of-type({n}) .clear")))
}

test "only a bar that misses zero has a filled dot" {
  tab = open_pilot()
  tab.click("Exclude Drug dish B of Wed")
  expect filled_dots(tab) == [0, 1, 0]

  // Swapping the treatments puts the bars on the other side of zero.
  tab.type("Control group", "Drug")
  expect filled_dots(tab) == [0, 1, 0]
}

test "the panel keeps the pair's own verdict, and adds its adjusted p and m" {
  tab = open_study(three_drugs(y: "103 128 120 145"))
  tab.type("Treated group", "Y")
  expect tab.texts(css("#filtered p, #filtered li")) == [
    "+9.00",
    "Clearly larger",
    "7.8% above Control",
    "95% CI +1.10 to +16.9",
    "n = 4 days, p = 0.036",
    "Adjusted p = 0.072",
  ]
  expect tab.has_text(css("#adjustment"), "Holm's method, for m = 3 comparisons with Control.")
  expect warnings(tab)[0] == "Y is clear by itself, but not once adjusted"

  for day in ["Mon", "Tue", "Wed", "Thu"] { tab.click("Exclude Z dish 1 of {day}") }
  expect tab.has_text(css("#adjustment"), "m = 3")
  expect tab.texts(css(".adjusted")) == ["Adjusted p = 0.072", "Adjusted p = 0.072"]
  expect tab.texts(css("#warning-0 p > *")) == [
    "The exclusions change Z's adjusted verdict",
    "Z goes from “No clear difference” to “Can't be tested”.",
  ]
  tab.type("Treated group", "Z")
  expect tab.texts(css(".adjusted")) == ["Adjusted p = 0.393", "No adjusted p"]
}

test "a study of two treatments has no adjusted p" {
  expect not open_tab("/").screen().lower_ascii().contains("adjusted")
}
