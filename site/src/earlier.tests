// Work that earlier versions of the page saved. The texts are written out as those versions had
// them, so don't edit them, or make them again with this one.
import test_tabs
import ./testing/page {
  differences, enter_reason, listed_exclusions, open_saved, saved_record, stored_notebook,
}

with test_tabs

// This is from before a range could have a day, and so is the record that goes with it.
const five_exclusions = `{"open":"pasted","table":{"text":"day,treatment,size\n`
  + `Mon,Control,80\nMon,Control,100\nMon,Control,120\nMon,Drug,90\nMon,Drug,130\nMon,Drug,160\n`
  + `Tue,Control,70\nTue,Control,300\nTue,Drug,320\nTue,Drug,900\n`
  + `Wed,Control,200\nWed,Drug,240\nThu,Control,210\nThu,Drug,260",`
  + `"columns":{"day":0,"treatment":1,"size":2}},"work":[["pasted",{"exclusions":[`
  + `{"filter":{"below":95},"reason":"dust"},{"filter":{"above":320},"reason":""},`
  + `{"filter":{"between":[120,130]},"reason":""},{"filter":{"dish":7},"reason":""},`
  + `{"filter":{"day":3},"reason":""}],"contrast":{"control":0,"treated":1}}]]}`

const its_record = """
  RECORD OF EXCLUSIONS
  Pasted data: 14 cells in 8 dishes, from 4 independent experiments.
  Excluded: 8 cells. Kept: 6 cells.

  RESULT
  Mean cell size, Drug minus Control.
  Unfiltered: +135 (95% CI −172 to +443, p = 0.256, n = 4). No clear difference.
  After exclusions: +40.0 (95% CI −9.68 to +89.7, p = 0.074, n = 3). No clear difference.

  EXCLUSIONS, IN ORDER
  1. Sizes under 95: 3 cells
     - 2 of 7 Control cells (28.6%)
     - 1 of 7 Drug cells (14.3%)
     Reason: dust
     Difference afterward: +109 (95% CI −105 to +322, p = 0.204, n = 4)
  2. Sizes over 320: 1 cell
     - 0 of 5 Control cells (0.0%)
     - 1 of 6 Drug cells (16.7%)
     Reason: none given
     Difference afterward: +36.3 (95% CI +16.4 to +56.1, p = 0.010, n = 4)
  3. Sizes from 120 to 130: 2 cells
     - 1 of 5 Control cells (20.0%)
     - 1 of 5 Drug cells (20.0%)
     Reason: none given
     Difference afterward: +42.5 (95% CI +15.3 to +69.7, p = 0.016, n = 4)
  4. Drug dish 1 of Thu: 1 cell
     - 0 of 4 Control cells (0.0%)
     - 1 of 4 Drug cells (25.0%)
     Reason: none given
     Difference afterward: +40.0 (95% CI −9.68 to +89.7, p = 0.074, n = 3)
  5. All of Thu: 1 cell
     - 1 of 4 Control cells (25.0%)
     - 0 of 3 Drug cells (0.0%)
     Reason: none given
     Difference afterward: +40.0 (95% CI −9.68 to +89.7, p = 0.074, n = 3)

  WARNINGS
  - Exclusion 1 falls harder on Control. It removes 2 of 7 Control cells (28.6%), but 1 of 7 Drug cells (14.3%).
  - Exclusion 2 falls harder on Drug. It removes 1 of 6 Drug cells (16.7%), but 0 of 5 Control cells (0.0%).
  - Exclusion 4 falls harder on Drug. It removes 1 of 4 Drug cells (25.0%), but 0 of 4 Control cells (0.0%).
  - Exclusion 5 falls harder on Control. It removes 1 of 4 Control cells (25.0%), but 0 of 3 Drug cells (0.0%).

  METHOD
  Cells were averaged by dish, and dishes by day and treatment. The days were compared by a two-sided paired t-test, where n is the number of days that have both treatments. A cell that several exclusions catch is counted under the first. Each share is of the cells that were left at that step. A difference is clear if its 95% interval leaves out zero.

  EXCLUDED CELLS, NUMBERED IN THE ORDER OF THE DATA
  By exclusion 1: 1, 4, 7
  By exclusion 2: 10
  By exclusion 3: 3, 5
  By exclusion 4: 14
  By exclusion 5: 13
  """

test "work that was saved earlier has the same record, apart from the line that names its columns" {
  tab = open_saved(five_exclusions)
  tab.reload()
  expect differences(tab) == ["+135", "+40.0"]
  columns = "Columns: day “day”, treatment “treatment”, dish none, size “size”."
  expect saved_record(tab) == its_record.replace("\nExcluded: ", "\n{columns}\nExcluded: ")
}

// Saved exclusions go by position. A reader that merged any of these names would move them, so it
// would need a way to carry old notebooks over.
test "a notebook that was saved earlier still excludes the same dish and day" {
  days = ["1", "01", "1.0", "Day 1", "DAY\u{a0}1", "Day1", "Day-1", "Däy 1", "Tue", "Wed"]
  rows = days.map(day => "{day},a,5\\n{day},b,6").join(`\n`)
  saved = `{"open":"pasted","table":{"text":"day,treatment,size\n`
    + rows
    + `","columns":{"day":0,"treatment":1,"size":2}},"work":[["pasted",{"exclusions":[`
    + `{"filter":{"dish":15},"reason":"Mold"},{"filter":{"day":8},"reason":""}]}]]}`
  tab = open_saved(saved)
  expect listed_exclusions(tab) == ["b dish 1 of Tue", "All of Wed"]
}

test "a saved table keeps its columns, though they'd now be guessed otherwise" {
  saved = `{"open":"pasted","table":{"text":"day,treatment,pixel size,area\n1,a,1,5\n1,b,2,9",`
    + `"columns":{"day":0,"treatment":1,"size":2}},"work":[]}`
  tab = open_saved(saved)
  expect differences(tab) == ["+1.00", "+1.00"]
}

const taxol_rows = ["day,treatment,size", "1,Taxol,9", "1,DMSO 0.1%,5", "1,Torin,3"]

test "a table that was saved earlier keeps its comparison, though nobody chose it" {
  work = each("", `["pasted",{"exclusions":[]}]`)
  saved = `{"open":"pasted","table":{"text":"`
    + taxol_rows.join(`\n`)
    + `","columns":{"day":0,"treatment":1,"size":2}},"work":[`
    + work
    + "]}"
  tab = open_saved(saved)
  expect (tab.value("Treated group"), tab.value("Control group")) == ("1", "0")
  tab.click("Exclude Torin dish 1 of 1")
  tab.reload()
  expect differences(tab) == ["−4.00", "−4.00"]
}

const every_kind = `{"open":{"sample":"lucky_day"},"work":[[{"sample":"lucky_day"},{"exclusions":[`
  + `{"filter":{"below":200},"reason":"dust"},{"filter":{"above":900.5},"reason":""},`
  + `{"filter":{"between":[300,310]},"reason":""},`
  + `{"filter":{"on_day":[0,{"below":250}]},"reason":""},`
  + `{"filter":{"on_day":[1,{"above":700}]},"reason":""},`
  + `{"filter":{"on_day":[3,{"between":[400,410]}]},"reason":""},`
  + `{"filter":{"dish":4},"reason":""},{"filter":{"day":2},"reason":""}]}]]}`

test "every kind of exclusion is read as it was meant, and saved again in the very same words" {
  tab = open_saved(every_kind)
  expect listed_exclusions(tab) == [
    "Sizes under 200 µm²",
    "Sizes over 900.5 µm²",
    "Sizes from 300 to 310 µm²",
    "Sizes under 250 µm² on Day 1",
    "Sizes over 700 µm² on Day 2",
    "Sizes from 400 to 410 µm² on Day 4",
    "Drug dish B of Day 1",
    "All of Day 3",
  ]
  enter_reason(tab, 1, "mold")
  expect stored_notebook(tab) == every_kind.replace("dust", "mold")
}
