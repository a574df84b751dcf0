import test_tabs { BrowserTab, css, open_tab, role, wait }
import ../testing/every_change { Change, make }
import ../testing/page {
  differences, download, exclude_under, listed_exclusions, open_dropped, open_pilot, plant_notebook,
  stored_notebook,
}

with test_tabs

const notice = css("[role=alert]")
const save_button = css("[role=alert] button")

fn expect_just_the_notice(tab: BrowserTab) {
  expect tab.texts(role(:alert)) == [
    "Your latest changes couldn't be saved. Reloading or closing this page will lose that work. Save the record",
  ]
}

test "a notice stays for as long as the work is unsaved, and offers the record" {
  set_time_limit(120s)
  (width, height) = each((1366, 768), (360, 740))
  tab = open_tab("/")
  tab.resize(width, height)
  tab.set_storage_full(true)
  tab.click("Exclude Day 1")
  expect_just_the_notice(tab)

  tab.click("Exclude Day 2")
  tab.hover("Save every cell")
  tab.scroll_by(css("h2", text: "For your notebook"), 0.0, 9000.0)
  box = tab.bounding_box(notice)
  expect box.y >= 0.0 and box.y + box.height <= F64(height)
  record = download(tab, save_button)
  for line in ["Excluded: 1,500 cells.", "1. All of Day 1", "2. All of Day 2"] {
    expect record.contains(line)
  }

  expect_just_the_notice(tab)

  tab.set_storage_full(false)
  tab.click("Exclude Day 3")
  expect tab.count(role(:alert)) == 0
  tab.reload()
  expect listed_exclusions(tab) == ["All of Day 1", "All of Day 2", "All of Day 3"]
}

test "a table that's too big to save draws the notice as soon as it's used" {
  set_time_limit(120s)
  note = "x".repeat(30_000)
  rows = List.filled_by(200, i => "{i % 5},{i % 2},{10 + i % 2},{note}").join("\n")
  tab = open_dropped("day,treatment,size,notes\n{rows}")
  expect differences(tab) == ["+1.00", "+1.00"]
  expect_just_the_notice(tab)
}

// Whether there's still an alert, after all that might get rid of one.
fn goes_on_warning(tab: BrowserTab) -> Bool {
  while tab.is_visible("Dismiss") { tab.click("Dismiss") }
  tab.press("escape")
  tab.hide()
  tab.show()
  wait(1m)
  tab.count(role(:alert)) == 1
}

test "whatever the change, the page says that it's unsaved until it has been stored" {
  set_time_limit(240s)
  change = each(Change.all)
  tab = open_pilot()
  exclude_under(tab, "10")
  saved = stored_notebook(tab)
  expect tab.count(role(:alert)) == 0

  tab.set_storage_full(true)
  make(tab, change)
  expect stored_notebook(tab) == saved and goes_on_warning(tab)

  // Neither more room nor another tab's save stores what this one holds.
  tab.set_storage_full(false)
  plant_notebook(tab, "\{}")
  expect goes_on_warning(tab)

  tab.click("A tempting cut")
  expect stored_notebook(tab) != "\{}" and tab.count(role(:alert)) == 0
}

test "at any width and however it's scrolled, the notice is in sight, and clear of what's pinned" {
  set_time_limit(240s)
  tab = open_pilot()
  tab.set_storage_full(true)
  tab.click("Exclude Drug dish B of Wed")
  for width in [320, 620, 621, 1060, 1061, 1920] {
    tab.resize(width, 480)
    exclude_under(tab, "1")
    expect tab.is_visible("There are no cells left in that range.")
    for place in ["h1", ".legend", "#levels h2"] {
      tab.hover(css(place))
      box = tab.bounding_box(notice)
      expect box.x >= 0.0 and box.x + box.width <= F64(width)
      expect box.y >= 0.0 and box.y + box.height <= 480.0
      pinned = tab.bounding_boxes(css(if width > 1060 { ".conclusion, .more" } else { ".glance" }))
      expect not (pinned + tab.bounding_boxes(css(".toasts"))).any(other => other.overlaps(box))
    }
  }
}
