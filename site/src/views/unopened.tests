import test_tabs { css, role }
import ../pilot { open_pilot, pilot_table }

with test_tabs

test "a saved table that's now refused is explained, offered back, and not replaced unannounced" {
  tab = open_pilot()
  saved = tab.stored(:local, "notebook") else panic("nothing was saved")
  tab.store(:local, "notebook", saved.replace("250", "big"))
  tab.reload()
  expect tab.texts(css("[role=alert] p")) == [
    "Your saved table can't be opened. Line 15 has “big” for a size, which isn't a plain number.",
  ]

  tab.click("Save the table")
  expect tab.downloads()[0].text() == pilot_table.replace("250", "big")
  tab.click("Paste data")
  expect tab.is_visible("This replaces your earlier table and its exclusions.")
}
