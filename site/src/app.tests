import test_tabs { css, open_tab }
import ./testing/fixtures { pilot_table }
import ./testing/page {
  differences, enter_reason, exclude_under, open_dropped, open_pasted, open_pilot, recorded,
  paste_table, plant_notebook, stored_notebook,
}

with test_tabs

test "three thousand cells make a sample of four" {
  tab = open_tab("/")
  expect tab.texts(css(".story strong"))
    == ["3,000 cells in 24 dishes, from 4 independent experiments."]
  expect tab.texts(css(".n")) == ["n = 4 days", "n = 4 days"]
}

const readme_table = """
  day,treatment,dish,area (µm²)
  Mon,Control,A,400
  Mon,Control,A,420
  Mon,Drug,A,450
  Mon,Drug,A,470
  Tue,Control,A,480
  Tue,Control,A,500
  Tue,Drug,A,534
  Tue,Drug,A,554
  Tue,Drug,A,40
  Wed,Control,A,440
  Wed,Control,A,460
  Wed,Drug,A,492
  Wed,Drug,A,512
  """

test "README.md's first analysis goes as it says" {
  tab = open_pasted(readme_table)
  exclude_under(tab, "100")
  expect tab.texts(css(".side :is(p, li:not(:first-child))")) == [
    "−4.00 µm²", "No clear difference", "95% CI −241 to +233", "n = 3 days, p = 0.949",
    "+52.0 µm²", "Clearly larger", "95% CI +47.0 to +57.0", "n = 3 days, p < 0.001",
  ]
  expect tab.texts(css(".caution p > *")) == [
    "The exclusions change the conclusion",
    "“No clear difference” has become “Clearly larger”, so report both.",
    "Exclusion 1 falls harder on Drug",
    "It removes 1 of 7 Drug cells (14.3%), but 0 of 6 Control cells (0.0%).",
  ]

  tab.type("Reason for exclusion 1", "debris")
  expect recorded(tab, "Reason: ") == ["debris"] and recorded(tab, "By exclusion 1: ") == ["9"]
}

test "the page warns when one day carries the result" {
  tab = open_tab("/")
  tab.click("One lucky day")
  expect tab.texts(css(".caution strong")) == ["Day 3 carries the result"]
}

test "a table, its exclusions and their reasons outlast a reload" {
  tab = open_pilot()
  tab.click("Exclude Wed")
  enter_reason(tab, 1, "Mold")
  tab.reload()
  expect differences(tab) == ["+38.0 µm", "+27.0 µm"]
  expect tab.value("Reason for exclusion 1") == "Mold"
}

test "two tabs add to one record, and neither can undo the other's work" {
  set_time_limit(120s)
  first = open_pilot()
  second = open_tab("/")
  first.click("Exclude Wed")
  second.click("Exclude Mon")
  expect differences(first)[1] == "+20.0 µm" and differences(second)[1] == "+20.0 µm"
  expect first.is_disabled("Undo")
}

test "a tab that was frozen doesn't erase what another did meanwhile" {
  tab = open_pilot()
  tab.click("Exclude Wed")
  without_wednesday = stored_notebook(tab)
  tab.click("Undo")

  tab.hide()
  plant_notebook(tab, without_wednesday, is_heard: false)
  tab.show()
  expect tab.texts(css("#totals")) == ["5 cells excluded, 9 kept"] and tab.is_disabled("Undo")
  tab.click("Exclude Mon")
  expect tab.texts(css("#totals")) == ["10 cells excluded, 4 kept"]
}

test "looking away loses nothing, even with no room to save" {
  tab = open_pilot()
  tab.set_storage_full(each(false, true))
  tab.click("Exclude Wed")
  tab.hide()
  tab.show()
  expect tab.texts(css("#totals")) == ["5 cells excluded, 9 kept"] and tab.is_enabled("Undo")
}

test "the page goes on working when there's no room to save" {
  tab = open_tab("/")
  tab.set_storage_full(true)
  paste_table(tab, pilot_table)
  tab.click("Exclude Wed")
  expect differences(tab) == ["+38.0 µm", "+27.0 µm"]
}

test "a saved table that has been tampered with doesn't break the page" {
  tab = open_pilot()
  tab.click("Exclude Wed")
  saved = stored_notebook(tab)
  plant_notebook(tab, saved.replace("Wed", "Tue"))
  expect tab.texts(css("#totals")) == ["0 cells excluded, 14 kept"]
  plant_notebook(tab, saved.replace("250", "big"))
  expect tab.texts(css("#totals")) == ["0 cells excluded, 3,000 kept"]
  tab.click("Exclude Day 1")
  expect tab.texts(css("#totals")) == ["750 cells excluded, 2,250 kept"]
}

test "with every cell excluded, each chart says that it has nothing to show" {
  tab = open_pilot()
  exclude_under(tab, "1000")
  expect differences(tab) == ["+38.0 µm", "None"]
  expect tab.texts(css("#totals")) == ["14 cells excluded, 0 kept"]
  expect tab.is_visible("No day has both treatments, so there's nothing to compare.")
  expect tab.is_visible("There's no variation to divide.")
}

test "thirty thousand cells from five days make a sample of five" {
  set_time_limit(120s)
  rows = List.filled_by(30_000, i => "{i % 5},{i % 2},{i % 3},{i / 30 + 7 * (i % 2)}").join("\n")
  tab = open_dropped("day,treatment,dish,size\n{rows}")
  exclude_under(tab, "7")
  expect tab.texts(css(".n")) == ["n = 5 days", "n = 5 days"]
  expect differences(tab) == ["+7.00", "+3.50"]
}

test "random use doesn't break the page" {
  set_time_limit(120s)
  open_pilot().run_random_steps(80)
}
