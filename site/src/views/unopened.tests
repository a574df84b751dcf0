import test_tabs { css, role }
import ../testing/fixtures { pilot_table }
import ../testing/page {
  download, enter_reason, exclude_under, open_pilot, plant_notebook, stored_notebook,
}

with test_tabs

test "a saved table that's now refused is explained, offered back, and not replaced unannounced" {
  tab = open_pilot()
  saved = stored_notebook(tab)
  plant_notebook(tab, saved.replace("250", "big"))
  tab.reload()
  expect tab.texts(css("[role=alert] p")) == [
    "Your saved table can't be opened. Line 15 has “big” for a size, which isn't a plain number.",
  ]

  expect download(tab, "Save the table") == pilot_table.replace("250", "big")
  tab.click("Paste data")
  expect tab.is_visible("This replaces your earlier table and its exclusions.")
}

test "whichever part of a saved notebook is damaged, its reasons can still be had" {
  set_time_limit(120s)
  tab = open_pilot()
  exclude_under(tab, "10")
  enter_reason(tab, 1, "Debris")
  saved = stored_notebook(tab)

  // The digits are in the rows, the columns and the filter, and the braces hold it all together.
  for at, byte in saved.bytes {
    if byte is not '1' | '2' | '3' | '}' { continue }
    plant_notebook(tab, "{saved[..at]}x{saved[at + 1..]}")
    expect tab.count(role(:alert)) == 1
    expect download(tab, "Save a backup").contains("Debris")
  }

  plant_notebook(tab, saved)
  expect tab.count(role(:alert)) == 0 and tab.value("Reason for exclusion 1") == "Debris"
}
