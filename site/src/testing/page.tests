// The steps that page tests share, and what they read back.
import test_tabs { BrowserTab, becomes_true, css, open_tab }
import ../rules/study { Study }
import ./fixtures { pilot_table }

const notebook_key = "notebook"

pub const day_choice = "Day of the range"

// Pastes a table into the dialog, and leaves that open.
pub fn preview_table(tab: BrowserTab, table: Str) {
  tab.click("Paste data")
  tab.paste("Your table", table)
}

pub fn paste_table(tab: BrowserTab, table: Str) {
  preview_table(tab, table)
  tab.click("Use this table")
}

pub fn open_pasted(table: Str) -> BrowserTab {
  tab = open_tab("/")
  paste_table(tab, table)
  tab
}

// Brings the table in as a file, which suits a large one.
pub fn open_dropped(table: Str) -> BrowserTab {
  tab = open_tab("/")
  tab.add_file("cells.csv", "text/csv", table.bytes)
  tab.click("Paste data")
  tab.drop_files(css(".drop-zone"), ["cells.csv"])
  tab.click("Use this table")
  tab
}

pub fn open_pilot() -> BrowserTab { open_pasted(pilot_table) }

// The table has no column for the dishes, so each treatment has one on each day, which is called 1.
pub fn table_of(study: Study) -> Text {
  rows =
    study.cells.map(cell => "{study.days[cell.day]},{study.treatments[cell.treatment]},{cell.size}")
  "day,treatment,size\n{rows.join("\n")}"
}

pub fn open_study(study: Study) -> BrowserTab { open_pasted(table_of(study)) }

pub fn stored_notebook(tab: BrowserTab) -> Text {
  tab.stored(:local, notebook_key) else panic("nothing is stored")
}

// The page takes this for another tab's save.
pub fn plant_notebook(tab: BrowserTab, saved: Str, is_heard: Bool = true) {
  tab.store(:local, notebook_key, saved, is_heard: is_heard)
}

pub fn open_saved(saved: Str) -> BrowserTab {
  tab = open_tab("/")
  plant_notebook(tab, saved)
  tab
}

pub fn exclude_under(tab: BrowserTab, limit: Str) {
  expect tab.value("Kind of range") == "under"
  tab.type("Limit", limit)
  tab.click("Exclude")
}

pub fn exclude_under_on(tab: BrowserTab, limit: Str, day: Str) {
  tab.type(day_choice, day)
  exclude_under(tab, limit)
}

pub fn exclude_over(tab: BrowserTab, limit: Str) {
  tab.type("Kind of range", "over")
  tab.type("Limit", limit)
  tab.click("Exclude")
}

pub fn enter_reason(tab: BrowserTab, exclusion: Int, reason: Str) {
  tab.type("Reason for exclusion {exclusion}", reason)
  tab.press("enter")
}

// The unfiltered difference, and then the one after the exclusions.
pub fn differences(tab: BrowserTab) -> List<Text> { tab.texts(css(".difference")) }

pub fn warnings(tab: BrowserTab) -> List<Text> { tab.texts(css(".caution strong")) }

// The first row is for everything that was measured.
pub fn listed_exclusions(tab: BrowserTab) -> List<Text> {
  tab.texts(css("#trail .what strong"))[1..]
}

// Presses a button, and returns the file that it saves.
pub fn download(tab: BrowserTab, button: Str) -> Text {
  earlier = tab.downloads().size
  tab.click(button)

  // After ten downloads in a burst, the next only comes once some time has passed.
  expect becomes_true(5s, () => tab.downloads().size > earlier)
  tab.downloads()[earlier].text()
}

pub fn saved_record(tab: BrowserTab) -> Text { download(tab, "Save the record") }

// What follows `label` on each line of the record that starts with it, after any indent.
pub fn recorded(tab: BrowserTab, label: Str) -> List<Text> {
  text = saved_record(tab)
  text.lines().filter_map(line => Text(try line.trim_start().strip_prefix(label)))
}
