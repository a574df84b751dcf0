import test_tabs { css, role }
import ../pilot { exclude_under, open_pilot }
import ../testing/fixtures { pilot_table }

with test_tabs

test "a saved table that's now refused is explained, offered back, and not replaced unannounced" {
  tab = open_pilot()
  saved = tab.stored(:local, "notebook") else panic("nothing was saved")
  tab.store(:local, "notebook", saved.replace("250", "big"))
  tab.reload()
  expect tab.texts(css("[role=alert] p")) == [
    "Your saved table can't be opened. Line 15 has “big” for a size, which isn't a plain number.",
  ]

  tab.click("Save the table")
  expect tab.downloads()[0].text() == pilot_table.replace("250", "big")
  tab.click("Paste data")
  expect tab.is_visible("This replaces your earlier table and its exclusions.")
}

test "whichever part of a saved notebook is damaged, its reasons can still be had" {
  set_time_limit(120s)
  tab = open_pilot()
  exclude_under(tab, "10")
  tab.type("Reason for exclusion 1", "Debris")
  tab.press("enter")
  saved = tab.stored(:local, "notebook") else panic("nothing was saved")

  // The digits are in the rows, the columns and the filter, and the braces hold it all together.
  for at, byte in saved.bytes {
    if byte is not '1' | '2' | '3' | '}' { continue }
    tab.store(:local, "notebook", "{saved[..at]}x{saved[at + 1..]}")
    expect tab.count(role(:alert)) == 1
    tab.click("Save a backup")
    expect tab.downloads().last() is some(backup) and backup.text().contains("Debris")
  }

  tab.store(:local, "notebook", saved)
  expect tab.count(role(:alert)) == 0 and tab.value("Reason for exclusion 1") == "Debris"
}
