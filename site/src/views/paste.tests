import test_tabs { BrowserTab, css, open_tab }
import ../testing/fixtures { four_days, pilot_table, study_of_series }
import ../testing/page { differences, open_pasted, preview_table, table_of }

with test_tabs

test "a table can't be used until its bad row is mended" {
  tab = open_tab("/")
  tab.click("Paste data")
  expect tab.is_disabled("Use this table")
  tab.paste("Your table", "day,treatment,size\n1,a,5\n1,b,")
  expect tab.is_visible("Line 3 has no size.") and tab.is_disabled("Use this table")
  tab.paste("Your table", "8")
  expect tab.is_visible(
    "2 cells in 2 dishes, from 1 independent experiment. The treatments are a, b."
  )
  tab.click("Use this table")
  expect differences(tab) == ["+3.00", "+3.00"]
}

test "columns that aren't recognized can be chosen" {
  tab = open_tab("/")
  preview_table(tab, "Fläche;Gruppe;Tag\n1,5;a;Mo\n4;b;Mo")
  expect tab.is_visible("Choose the column that names the day.")
  tab.type("Day", "Tag")
  tab.type("Treatment", "Tag")
  tab.type("Size", "Fläche")
  expect tab.is_visible("One column has been chosen twice.")
  tab.type("Treatment", "Gruppe")
  tab.click("Use this table")
  expect differences(tab) == ["+2.50", "+2.50"]
}

test "the control is found by its name, even if it comes second" {
  tab = open_pasted("day,treatment,size\n1,Taxol,5\n1,DMSO,9")
  expect differences(tab) == ["−4.00", "−4.00"]
}

test "a new table opens on the control that's named by a whole word, and stays on it" {
  tab = open_pasted("day,treatment,size\n1,Taxol,9\n1,DMSO 0.1%,5\n1,Torin,3")
  expect (tab.value("Treated group"), tab.value("Control group")) == ("0", "1")
  tab.reload()
  expect differences(tab) == ["+4.00", "+4.00"]
}

test "Escape closes the dialog and keeps what was pasted" {
  tab = open_tab("/")
  preview_table(tab, pilot_table)
  tab.press_in("Cancel", "escape")
  expect tab.count(css("dialog")) == 0 and tab.texts(css(".n")) == ["n = 4 days", "n = 4 days"]
  tab.click("Paste data")
  expect tab.value("Your table") == pilot_table
}

test "a dropped file is read, unless it isn't text" {
  tab = open_tab("/")
  tab.add_file("cells.xlsx", "application/zip", [0x50, 0x4b, 0xff, 0xfe])
  tab.add_file("cells.csv", "text/csv", pilot_table.bytes)
  tab.click("Paste data")
  tab.drop_files(css(".drop-zone"), ["cells.xlsx"])
  expect tab.has_text(css("dialog"), "That file isn't UTF-8 text.")
  tab.drop_files(css(".drop-zone"), ["cells.csv"])
  tab.click("Use this table")
  expect differences(tab) == ["+38.0 µm", "+38.0 µm"]
}

test "a file that isn't text doesn't wipe what was pasted" {
  tab = open_tab("/")
  tab.add_file("cells.xlsx", "application/zip", [0x50, 0x4b, 0xff, 0xfe])
  preview_table(tab, pilot_table)
  tab.drop_files(css(".drop-zone"), ["cells.xlsx"])
  expect tab.value("Your table") == pilot_table and tab.count(css("dialog [role=alert]")) == 1
  tab.paste("Your table", "0")
  expect tab.count(css("dialog [role=alert]")) == 0
}

type Mishap = escape | cancel | bad_file

test "after any mishap, the dialog still has the table and the columns that were chosen" {
  tab = open_tab("/")
  tab.add_file("cells.xlsx", "application/zip", [0x50, 0x4b, 0xff, 0xfe])
  preview_table(tab, "day,treatment,area,perimeter\n1,a,1,5\n1,b,1,9")
  tab.type("Size", "perimeter")
  mishap = each(Mishap.escape, Mishap.cancel, Mishap.bad_file)
  match mishap {
    :escape => tab.press_in("Cancel", "escape")
    :cancel => tab.click("Cancel")
    :bad_file => tab.drop_files(css(".drop-zone"), ["cells.xlsx"])
  }

  if mishap != :bad_file { tab.click("Paste data") }
  tab.click("Use this table")
  expect differences(tab) == ["+4.00", "+4.00"]
}

fn preview_of(rows: [Str]) -> BrowserTab {
  tab = open_tab("/")
  preview_table(tab, "day,genotype,size\n{rows.join("\n")}")
  tab
}

fn alerts(tab: BrowserTab) -> List<Text> { tab.texts(css("dialog .alert.warning")) }

const case_advice =
  "To keep them apart, rename them in the table so that they differ in more than case."

test "the dialog says which treatments it merges, and which days it doesn't" {
  tab = preview_of([
    "1,WT,10", "1,Aa,12", "1,aa,20", "01,WT,11", "01,Aa,13", "1.0,WT,9", "1.0,aa,22",
  ])
  expect alerts(tab) == [
    "Aa and aa are read as one treatment. {case_advice}",
    "1, 01 and 1.0 are read as three days. If they're one experiment, rename them in the table so that they match.",
  ]
  tab.click("Use this table")
  expect tab.texts(css(".n")) == ["n = 3 days", "n = 3 days"]
}

test "a table that's refused for having one treatment is told of the merge" {
  tab = preview_of(["1,AA,10", "1,Aa,12", "1,aa,20"])
  expect tab.is_disabled("Use this table")
  expect alerts(tab) == [
    "A comparison needs cells from two treatments.",
    "AA, Aa and aa are read as one treatment. {case_advice}",
  ]
}

test "names that leave no doubt draw no warning" {
  tab = preview_of([
    "1,Control,1", "1,Drug,2", "2,Control,3", "2,Drug,4", "10,Control,5", "10,Drug,6",
  ])
  expect alerts(tab) == [] and tab.is_enabled("Use this table")
}

test "a table of nothing but separators is empty" {
  tab = open_tab("/")
  preview_table(tab, ",,\n,,")
  expect alerts(tab) == ["The table is empty."]
}

test "the sizes must have a heading" {
  tab = open_tab("/")
  preview_table(tab, "day,treatment,\nMon,Control,5\nMon,Drug,6")
  tab.type("Size", "2")
  expect alerts(tab) == ["Line 1 has no heading for the sizes."]
}

test "only the first of several dropped files is read" {
  two = table_of(study_of_series(["Control 100 200", "Drug 110 210"]))
  four = table_of(four_days())
  tab = open_tab("/")
  tab.add_file("two.csv", "text/csv", two.bytes)
  tab.add_file("four.csv", "text/csv", four.bytes)
  tab.click("Paste data")
  tab.drop_files(css(".drop-zone"), ["two.csv", "four.csv"])
  expect tab.texts(css("dialog .alert"))
    == ["4 cells in 4 dishes, from 2 independent experiments. The treatments are Control, Drug."]
}

test "a point is always a decimal mark, and NA is a day like any other" {
  tab = open_tab("/")
  preview_table(
    tab,
    "day;treatment;size\nMon;Control;1.500\nMon;Drug;950\nNA;Control;980\nNA;Drug;1.020",
  )
  expect alerts(tab) == []
  tab.click("Use this table")
  expect tab.texts(css(".n")) == ["n = 2 days", "n = 2 days"]
  expect tab.texts(css(".day-label > *")) == ["Mon", "+949", "NA", "−979"]
}
