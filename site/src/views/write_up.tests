import json
import test_tabs { css, open_tab }
import ../data/columns { Columns }
import ../data/notebook { Notebook }
import ../data/pasted { Table }
import ../testing/fixtures { four_days, study_of_series, three_drugs }
import ../testing/page {
  differences, download, exclude_under, open_pasted, open_pilot, open_study, paste_table,
  plant_notebook, preview_table, recorded, saved_record,
}

with test_tabs

test "the record has a reason that was typed a moment before it's saved" {
  tab = open_pilot()
  exclude_under(tab, "10")
  tab.click("Exclude Mon")
  tab.type("Reason for exclusion 2", "Power cut")
  saved = saved_record(tab)
  for line in [
    "Excluded: 5 cells. Kept: 9 cells.",
    "2. All of Mon: 4 cells",
    "Reason: Power cut",
    "By exclusion 2: 2–5",
  ] {
    expect saved.contains(line) and tab.has_text(css(".part"), line)
  }
}

test "a reason is recorded without its outer spaces, and one of only spaces is none" {
  tab = open_study(four_days())
  for day in ["Thu", "Wed"] { tab.click("Exclude {day}") }
  tab.type("Reason for exclusion 1", "   ")
  tab.type("Reason for exclusion 2", "  mold  ")
  expect recorded(tab, "Reason: ") == ["none given", "mold"]
}

test "a name that looks like a formula has an apostrophe in the saved cells, but not in the record" {
  tab = open_study(study_of_series(["+/+ 5", "-/- 9"]))
  expect saved_record(tab).contains("\nMean cell size, -/- minus +/+.\n")
  expect download(tab, "Save every cell").replace(`"`, "").lines()[1..]
    == ["1,Mon,'+/+,1,5,", "2,Mon,'-/-,1,9,"]
}

test "the saved cells can be pasted in again" {
  tab = open_pilot()
  tab.click("Exclude Mon")
  paste_table(tab, download(tab, "Save every cell"))
  expect differences(tab) == ["+38.0 µm", "+38.0 µm"]
}

test "the table has each dish's counts, and the mean of what's kept" {
  tab = open_pilot()
  exclude_under(tab, "110")
  tab.click("Every dish")
  expect tab.texts(css("tbody tr")).filter(row => not row.is_empty()) == [
    "Mon Control A 2 2 none",
    "Mon Control B 1 1 none",
    "Mon Drug A 2 1 115",
    "Tue Control A 2 0 200",
    "Tue Drug A 2 0 220",
    "Wed Control A 2 0 150",
    "Wed Drug A 1 0 180",
    "Wed Drug B 2 0 240",
  ]
}

test "the overview can be saved, where there is one" {
  tab = open_study(three_drugs())
  saved = download(tab, "Save the overview").replace(`"`, "").lines()
  expect saved.size == 7 and saved[6].starts_with("Z,Control,After exclusions,10,")
  tab.click("Dirty dishes")
  expect not tab.is_visible("Save the overview")
}

test "the record's account is of the row that's picked" {
  tab = open_study(three_drugs())
  tab.click("Compare Z")
  expect saved_record(tab).contains("RESULT\nMean cell size, Z minus Control.")
}

const profiled = """
  Metadata_Day,Metadata_Treatment,AreaShape_BoundingBoxArea,AreaShape_Area
  Mon,Control,500,400
  Mon,Drug,599,391
  Tue,Control,500,400
  Tue,Drug,601,389
  """

test "the record and the page say which column was measured" {
  set_time_limit(120s)
  (size, difference) = each(("AreaShape_BoundingBoxArea", "+100"), ("AreaShape_Area", "−10.0"))
  tab = open_tab("/")
  preview_table(tab, profiled)
  if size == "AreaShape_Area" { tab.type("Size", size) }
  tab.click("Use this table")
  for is_reloaded in [false, true] {
    if is_reloaded { tab.reload() }
    expect differences(tab)[0] == difference
    expect saved_record(tab).lines()[2]
      == "Columns: day “Metadata_Day”, treatment “Metadata_Treatment”, dish none, size “{size}”."
    expect tab.texts(css(".story"))
      == ["4 cells in 4 dishes, from 2 independent experiments. Sizes are from “{size}”."]
  }
}

test "a dish's column is named too, and a made-up study names none" {
  tab = open_pasted("Day,Group,Well,Area (µm²)\nMon,Control,A1,5\nMon,Drug,A2,6")
  expect saved_record(tab).lines()[2]
    == "Columns: day “Day”, treatment “Group”, dish “Well”, size “Area (µm²)”."
  tab.click("Dirty dishes")
  expect saved_record(tab).lines()[2] == "Excluded: 0 cells. Kept: 3,000 cells."
  expect not tab.has_text(css(".story"), "Sizes are from")
}

// Any column will do for any role. Every mix of two values has a row, and each column's are its
// own.
fn versatile() -> Text {
  rows = List.filled_by(16, row => [0, 1, 2, 3].map(at => "{10 * at + (row >> at) % 2}").join(","))
  "\u{feff}first,,\"two\r\nlines (µm)\", spaced\u{a0} out \n{rows.join("\n")}"
}

const shown_headings = ["first", "", "two lines (µm)", "spaced out"]

test "whichever columns a saved table has chosen, the ones that are named are the ones in use" {
  set_time_limit(120s)
  tab = open_tab("/")
  for size in [0, 2, 3] {
    others = [0, 1, 2, 3].filter(column => column != size)
    for turn in 0..3 {
      (day, treatment, dish) = (others[turn], others[(turn + 1) % 3], others[(turn + 2) % 3])
      chosen = Columns { day, treatment, dish: if turn == 1 { none } else { dish }, size }
      table = Table { text: versatile(), columns: chosen }
      plant_notebook(tab, json.encode(Notebook { open: :pasted, table }))

      named = shown_headings.map(heading => "“{heading}”")
      (dish_heading, dish_name) = if turn == 1 { ("none", 1) } else { (named[dish][..], 10 * dish) }
      expect tab.has_text(
        css(".part"),
        "Columns: day {named[day]}, treatment {named[treatment]}, dish {dish_heading}, size {named[size]}.",
      )
      expect tab.has_text(css(".story"), "Sizes are from {named[size]}.")

      expect download(tab, "Save every cell").lines()[1]
        == "1,{10 * day},{10 * treatment},{dish_name},{10 * size},"
    }
  }
}

test "a long heading doesn't widen a phone's page" {
  tab = open_pasted("day,treatment,{"AreaShape_".repeat(8)}Area\nMon,Control,5\nMon,Drug,6")
  tab.resize(320, 640)
  expect tab.has_text(css(".story"), "AreaShape_Area”.")
  expect not tab.overflows_horizontally(css("html"))
}
