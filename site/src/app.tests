import test_tabs { css, open_tab }
import ./testing/fixtures { pilot_table }
import ./testing/page {
  differences, enter_reason, exclude_under, listed_exclusions, open_dropped, open_pasted,
  open_pilot, open_saved, paste_table, plant_notebook, stored_notebook,
}

with test_tabs

test "three thousand cells make a sample of four" {
  tab = open_tab("/")
  expect tab.texts(css(".story strong"))
    == ["3,000 cells in 24 dishes, from 4 independent experiments."]
  expect tab.texts(css(".n")) == ["n = 4 days", "n = 4 days"]
}

test "the page warns when one day carries the result" {
  tab = open_tab("/")
  tab.click("One lucky day")
  expect tab.texts(css(".caution strong")) == ["Day 3 carries the result"]
}

test "a table, its exclusions and their reasons outlast a reload" {
  tab = open_pilot()
  tab.click("Exclude Wed")
  enter_reason(tab, 1, "Mold")
  tab.reload()
  expect differences(tab) == ["+38.0 µm", "+27.0 µm"]
  expect tab.value("Reason for exclusion 1") == "Mold"
}

test "two tabs add to one record, and neither can undo the other's work" {
  set_time_limit(120s)
  first = open_pilot()
  second = open_tab("/")
  first.click("Exclude Wed")
  second.click("Exclude Mon")
  expect differences(first)[1] == "+20.0 µm" and differences(second)[1] == "+20.0 µm"
  expect first.is_disabled("Undo")
}

test "a tab that was frozen doesn't erase what another did meanwhile" {
  tab = open_pilot()
  tab.click("Exclude Wed")
  without_wednesday = stored_notebook(tab)
  tab.click("Undo")

  tab.hide()
  plant_notebook(tab, without_wednesday, is_heard: false)
  tab.show()
  expect tab.texts(css("#totals")) == ["5 cells excluded, 9 kept"] and tab.is_disabled("Undo")
  tab.click("Exclude Mon")
  expect tab.texts(css("#totals")) == ["10 cells excluded, 4 kept"]
}

test "looking away loses nothing, even with no room to save" {
  tab = open_pilot()
  tab.set_storage_full(each(false, true))
  tab.click("Exclude Wed")
  tab.hide()
  tab.show()
  expect tab.texts(css("#totals")) == ["5 cells excluded, 9 kept"] and tab.is_enabled("Undo")
}

test "the page goes on working when there's no room to save" {
  tab = open_tab("/")
  tab.set_storage_full(true)
  paste_table(tab, pilot_table)
  tab.click("Exclude Wed")
  expect differences(tab) == ["+38.0 µm", "+27.0 µm"]
}

test "a saved table that has been tampered with doesn't break the page" {
  tab = open_pilot()
  tab.click("Exclude Wed")
  saved = stored_notebook(tab)
  plant_notebook(tab, saved.replace("Wed", "Tue"))
  expect tab.texts(css("#totals")) == ["0 cells excluded, 14 kept"]
  plant_notebook(tab, saved.replace("250", "big"))
  expect tab.texts(css("#totals")) == ["0 cells excluded, 3,000 kept"]
  tab.click("Exclude Day 1")
  expect tab.texts(css("#totals")) == ["750 cells excluded, 2,250 kept"]
}

// Saved exclusions go by position. A reader that merged any of these names would move them, so it
// would need a way to carry old notebooks over.
test "a notebook that was saved earlier still excludes the same dish and day" {
  days = ["1", "01", "1.0", "Day 1", "DAY\u{a0}1", "Day1", "Day-1", "Däy 1", "Tue", "Wed"]
  rows = days.map(day => "{day},a,5\\n{day},b,6").join(`\n`)
  saved = `{"open":"pasted","table":{"text":"day,treatment,size\n`
    + rows
    + `","columns":{"day":0,"treatment":1,"size":2}},"work":[["pasted",{"exclusions":[`
    + `{"filter":{"dish":15},"reason":"Mold"},{"filter":{"day":8},"reason":""}]}]]}`
  tab = open_saved(saved)
  expect listed_exclusions(tab) == ["b dish 1 of Tue", "All of Wed"]
}

test "a saved table keeps its columns, though they'd now be guessed otherwise" {
  saved = `{"open":"pasted","table":{"text":"day,treatment,pixel size,area\n1,a,1,5\n1,b,2,9",`
    + `"columns":{"day":0,"treatment":1,"size":2}},"work":[]}`
  tab = open_saved(saved)
  expect differences(tab) == ["+1.00", "+1.00"]
}

const taxol_rows = ["day,treatment,size", "1,Taxol,9", "1,DMSO 0.1%,5", "1,Torin,3"]

test "a new table opens on the control that's named by a whole word, and stays on it" {
  tab = open_pasted(taxol_rows.join("\n"))
  expect (tab.value("Treated group"), tab.value("Control group")) == ("0", "1")
  tab.reload()
  expect differences(tab) == ["+4.00", "+4.00"]
}

test "a table that was saved earlier keeps its comparison, though nobody chose it" {
  work = each("", `["pasted",{"exclusions":[]}]`)
  saved = `{"open":"pasted","table":{"text":"`
    + taxol_rows.join(`\n`)
    + `","columns":{"day":0,"treatment":1,"size":2}},"work":[`
    + work
    + "]}"
  tab = open_saved(saved)
  expect (tab.value("Treated group"), tab.value("Control group")) == ("1", "0")
  tab.click("Exclude Torin dish 1 of 1")
  tab.reload()
  expect differences(tab) == ["−4.00", "−4.00"]
}

test "with every cell excluded, each chart says that it has nothing to show" {
  tab = open_pilot()
  exclude_under(tab, "1000")
  expect differences(tab) == ["+38.0 µm", "None"]
  expect tab.texts(css("#totals")) == ["14 cells excluded, 0 kept"]
  expect tab.is_visible("No day has both treatments, so there's nothing to compare.")
  expect tab.is_visible("There's no variation to divide.")
}

test "thirty thousand cells from five days make a sample of five" {
  set_time_limit(120s)
  rows = List.filled_by(30_000, i => "{i % 5},{i % 2},{i % 3},{i / 30 + 7 * (i % 2)}").join("\n")
  tab = open_dropped("day,treatment,dish,size\n{rows}")
  exclude_under(tab, "7")
  expect tab.texts(css(".n")) == ["n = 5 days", "n = 5 days"]
  expect differences(tab) == ["+7.00", "+3.50"]
}

test "random use doesn't break the page" {
  set_time_limit(120s)
  open_pilot().run_random_steps(80)
}
