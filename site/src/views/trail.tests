import test_tabs { BrowserTab, css, open_tab }
import ../testing/charts { read_bar }
import ../testing/every_change { Change, make }
import ../testing/page { exclude_under, open_pilot, plant_notebook, stored_notebook }

with test_tabs

test "each exclusion has a row, with the cells that it took and the conclusion that it left" {
  tab = open_pilot()
  tab.click("Exclude Drug dish B of Wed")
  exclude_under(tab, "10")
  tab.click("Exclude Mon")
  expect tab.texts(css("#trail .what p")) == [
    "Everything measured 14 cells",
    "Drug dish B of Wed 2 cells lopsided",
    "Sizes under 10 µm 1 cell lopsided",
    "All of Mon 4 cells",
  ]
  expect tab.texts(css(".outcome")) == [
    "No clear difference +38.0, n = 3",
    "Clearly larger +28.0, n = 3",
    "No clear difference +20.0, n = 3",
    "No clear difference +25.0, n = 2",
  ]
  expect tab.texts(css("#totals")) == ["7 cells excluded, 7 kept"]
  expect read_bar(tab, "#trail", "li:nth-child(3)") == ["-5", "20", "45"]
  expect read_bar(tab, "#effect", ".interval:nth-of-type(1)") == ["-12", "38", "88"]
  expect read_bar(tab, "#effect", ".interval:nth-of-type(2)") == ["-39", "25", "89"]
}

test "putting one exclusion back passes its cells to the next that catches them" {
  tab = open_pilot()
  exclude_under(tab, "10")
  tab.click("Exclude Mon")
  tab.type("Reason for exclusion 1", "Debris")
  tab.type("Reason for exclusion 2", "Power cut")
  tab.double_click("Put back exclusion 1")
  expect tab.texts(css("#trail .what p")) == ["Everything measured 14 cells", "All of Mon 5 cells"]
  expect tab.value("Reason for exclusion 1") == "Power cut"
}

test "a reason that's still being typed outlasts a reload" {
  tab = open_pilot()
  tab.click("Exclude Wed")
  tab.type("Reason for exclusion 1", "Mold")
  tab.reload()
  expect tab.value("Reason for exclusion 1") == "Mold"
}

type Interruption = closed | hidden | other_study | earlier_one_put_back | own_one_put_back

test "whatever interrupts a reason, it's saved with its own exclusion and no other" {
  set_time_limit(120s)
  for interruption in Interruption.all {
    (tab, other) = (open_pilot(), open_tab("/"))
    for day in ["Mon", "Tue", "Wed"] { tab.click("Exclude {day}") }
    tab.type("Reason for exclusion 2", "Mold")
    match interruption {
      :closed => tab.close()
      :hidden => tab.hide()
      :other_study => for study in ["One lucky day", "Your data"] { tab.click(study) }
      :earlier_one_put_back => other.click("Put back exclusion 1")
      :own_one_put_back => other.click("Put back exclusion 2")
    }

    if interruption is not :closed | :hidden { tab.click("Log scale") }
    reasons = List.filled_by(other.count(css(".controls")), at => {
      other.value("Reason for exclusion {at + 1}")
    })

    expect reasons.join("/") == match interruption {
      :earlier_one_put_back => "Mold/"
      :own_one_put_back => "/"
      else => "/Mold/"
    }

    if interruption != :closed { tab.close() }
    other.close()
  }
}

// What's saved after the change, and then after one Undo.
fn saved_around(tab: BrowserTab, change: Change, is_entered: Bool) -> List<Text> {
  start = stored_notebook(tab)
  tab.type("Reason for exclusion 1", "Debris")
  if is_entered { tab.press("enter") }
  make(tab, change)
  changed = stored_notebook(tab)
  tab.click("Undo")
  undone = stored_notebook(tab)
  plant_notebook(tab, start)
  [changed, undone]
}

test "any change after typing a reason does just what it would after Enter" {
  set_time_limit(240s)
  tab = open_pilot()
  exclude_under(tab, "10")

  // Typing the reason again would only carry on with it, and Undo would leave nothing to undo.
  for change in Change.all.filter(it => it is not :reason | :undo) {
    expect (change, saved_around(tab, change, false)) == (change, saved_around(tab, change, true))
  }
}

test "a half-typed reason stays with its study, if a tap leaves the focus in its field" {
  tab = open_tab("/")
  tab.click("Exclude Day 1")
  tab.click("One lucky day")
  tab.click("Exclude Day 1")
  tab.type("Reason for exclusion 1", "Mold")
  tab.fire_event("Dirty dishes", "click")
  expect tab.value("Reason for exclusion 1") == ""
  tab.type("Reason for exclusion 1", "Power cut")
  tab.click("One lucky day")
  expect tab.value("Reason for exclusion 1") == "Mold"
}
