import test_tabs { BrowserTab, css, open_tab }
import ../testing/charts { drag_and_hold, x_in }
import ../testing/fixtures { dirty_tuesday, pilot_table, uneven_tuesday }
import ../testing/page {
  day_choice, differences, download, exclude_over, exclude_under, exclude_under_on,
  listed_exclusions, open_pasted, open_pilot, open_study, paste_table, recorded, warnings,
}

with test_tabs

fn choices(tab: BrowserTab) -> List<Text> { tab.texts(css(".when option")) }

fn chosen(tab: BrowserTab) -> Text {
  choices(tab)[tab.value(day_choice).to_int().map(day => day + 1) else 0]
}

fn taken(tab: BrowserTab) -> List<Text> { recorded(tab, "By exclusion ") }

test "a typed range needs both of its limits, in either order" {
  tab = open_pilot()
  tab.type("Kind of range", "between")
  tab.type("Limit", "160")
  expect tab.is_disabled("Exclude")
  tab.type("Other limit", "many")
  expect tab.is_disabled("Exclude")
  tab.type("Other limit", "139.5")
  tab.press("enter")
  expect listed_exclusions(tab) == ["Sizes from 139.5 to 160 µm"]
  expect tab.value("Limit") == ""
}

test "the same range typed twice is recorded once" {
  tab = open_pilot()
  exclude_under(tab, "10")
  exclude_under(tab, "10")
  expect tab.count(css("#trail li")) == 2
    and tab.is_visible("There are no cells left in that range.")
}

test "a range for Tuesday takes its debris, and leaves Monday's cells" {
  tab = open_study(dirty_tuesday())
  expect choices(tab) == ["All days", "Mon", "Tue", "Wed"] and chosen(tab) == "All days"
  exclude_under_on(tab, "150", "Tue")
  expect listed_exclusions(tab) == ["Sizes under 150 on Tue"] and chosen(tab) == "All days"
  expect differences(tab) == ["+12.7", "+17.7"]
  expect warnings(tab)
    == ["The exclusions change the conclusion", "The verdict is one day from being lost"]

  expect recorded(tab, "1. ") == ["Sizes under 150 on Tue: 2 cells"] and taken(tab) == ["1: 9, 13"]
  expect recorded(tab, "Unfiltered: ")
    == ["+12.7 (95% CI −4.24 to +29.6, p = 0.084, n = 3). No clear difference."]
  expect recorded(tab, "After exclusions: ")
    == ["+17.7 (95% CI +11.4 to +23.9, p = 0.007, n = 3). Clearly larger."]
  expect download(tab, "Save every cell").lines()[1..].filter(row => not row.ends_with(","))
    == ["9,Tue,Control,1,70,1", "13,Tue,Drug,1,30,1"]
}

test "a range that's uneven on its own day is warned of, on the page and in the record" {
  tab = open_study(uneven_tuesday())
  exclude_under_on(tab, "100", "Tue")
  expect differences(tab) == ["−13.0", "+10.5"]

  title = "Exclusion 1 falls harder on Drug"
  detail = "On Tue, it removes 12 of 20 Drug cells (60.0%), but 7 of 20 Control cells (35.0%)."
  expect tab.texts(css(".caution p > *")) == [title, detail]
  expect tab.texts(css("#trail .badge")) == ["lopsided"]
  expect recorded(tab, "- ")
    == ["7 of 80 Control cells (8.8%)", "12 of 80 Drug cells (15.0%)", "{title}. {detail}"]
}

test "a typed range takes all days if none is chosen, and the brush does whichever is chosen" {
  tab = open_study(dirty_tuesday())
  exclude_under(tab, "95")
  expect recorded(tab, "1. ") == ["Sizes under 95: 4 cells"] and taken(tab) == ["1: 1, 5, 9, 13"]
  expect differences(tab)[1] == "+18.2" and tab.has_text(css("#filtered"), "p = 0.003")

  tab.click("Undo")
  tab.type(day_choice, "Tue")

  // This is Tuesday's own lane.
  lane = css(`.day[aria-label="Tue"] .control .lane`)
  drag_and_hold(tab, lane, x_in(tab, lane, 95.0, 30.0, 360.0), 1.0)
  tab.pointer_up()
  expect taken(tab) == ["1: 1, 5, 9, 13"] and chosen(tab) == "All days"
}

test "the same limit on two days is two exclusions, each with its own reason and its own way back" {
  set_time_limit(120s)
  tab = open_study(dirty_tuesday())
  for day in ["Tue", "Mon"] { exclude_under_on(tab, "95", day) }
  tab.type("Reason for exclusion 2", "dust")
  for is_reloaded in [false, true] {
    if is_reloaded { tab.reload() }
    expect listed_exclusions(tab) == ["Sizes under 95 on Tue", "Sizes under 95 on Mon"]
    expect taken(tab) == ["1: 9, 13", "2: 1, 5"] and differences(tab)[1] == "+18.2"
    expect recorded(tab, "Reason: ") == ["none given", "dust"]
  }

  tab.click("Put back exclusion 1")
  expect listed_exclusions(tab) == ["Sizes under 95 on Mon"]
    and tab.value("Reason for exclusion 1") == "dust"
  expect differences(tab)[1] == "+13.2" and tab.has_text(css("#filtered"), "p = 0.085")
  tab.click("Undo")
  expect differences(tab)[1] == "+18.2"
}

test "each kind of range can have a day, and keeps its edges" {
  set_time_limit(120s)
  tab = open_study(dirty_tuesday())
  tab.type("Kind of range", "between")
  tab.type(day_choice, "Wed")
  tab.type("Limit", "212")
  tab.type("Other limit", "220")
  tab.click("Exclude")
  expect listed_exclusions(tab) == ["Sizes from 212 to 220 on Wed"] and taken(tab) == ["1: 18, 21"]
  expect differences(tab)[1] == "+15.6"

  tab.click("Undo")
  tab.type("Kind of range", "under")
  exclude_under_on(tab, "100", "Mon")
  expect taken(tab) == ["1: 1, 5"]

  tab.click("Undo")
  tab.type(day_choice, "Mon")
  exclude_over(tab, "130")
  expect listed_exclusions(tab) == ["Sizes over 130 on Mon"] and taken(tab) == ["1: 4, 8"]
  expect differences(tab)[1] == "+12.1"
}

test "the day comes after the unit" {
  tab = open_pilot()
  exclude_under_on(tab, "150", "Wed")
  expect listed_exclusions(tab) == ["Sizes under 150 µm on Wed"]
}

test "a day with no cells in the range adds nothing, and stays chosen until another table opens" {
  tab = open_study(dirty_tuesday())
  exclude_under_on(tab, "150", "Wed")
  expect tab.is_visible("There are no cells left in that range.")
  expect listed_exclusions(tab) == [] and chosen(tab) == "Wed"

  paste_table(tab, "day,treatment,size\nThu,Control,5\nThu,Drug,6\nFri,Control,7\nFri,Drug,9")
  expect choices(tab) == ["All days", "Thu", "Fri"] and chosen(tab) == "All days"
  exclude_under(tab, "8")
  expect listed_exclusions(tab) == ["Sizes under 8"]
}

test "a range for one day takes that day's cells of every treatment" {
  tab = open_study(dirty_tuesday(more: [
    "Mon Low A 85 105 125 145",
    "Tue Low A 50 310 330 350",
    "Wed Low A 202 222 242 262",
  ]))
  exclude_under_on(tab, "150", "Tue")
  expect taken(tab) == ["1: 9, 13, 29"] and tab.has_text(css("#overview"), "m = 2 ")
  expect tab.texts(css(".figures:last-child :is(.amount b, .count, .holm)"))
    == ["+17.7", "n = 3", "adjusted p = 0.013", "+5.67", "n = 3", "adjusted p = 0.136"]
}

type Leaving = other_study | same_table | undone_table | other_tabs_table | dish | all_days

test "the choice goes back to all days with another study or table, or after any exclusion" {
  set_time_limit(120s)
  leaving = each(Leaving.all)
  renamed = pilot_table.replace("Tue", "Fri")
  tab = open_pilot()
  paste_table(tab, renamed)
  tab.type(day_choice, "Fri")
  match leaving {
    :other_study => for study in ["One lucky day", "Your data"] { tab.click(study) }
    :same_table => paste_table(tab, renamed)
    :undone_table => tab.click("Undo")
    :other_tabs_table => paste_table(open_tab("/"), pilot_table)
    :dish => tab.click("Exclude Drug dish B of Wed")
    :all_days => tab.type(day_choice, "All days")
  }

  expect chosen(tab) == "All days"
  exclude_under(tab, "200")
  expect listed_exclusions(tab).last() == "Sizes under 200 µm"
}

test "the choice outlasts a reason, another comparison and another tab's exclusion" {
  set_time_limit(120s)
  (tab, other) = (open_pilot(), open_tab("/"))
  tab.click("Exclude Drug dish B of Wed")
  tab.type(day_choice, "Tue")
  tab.type("Reason for exclusion 1", "Mold")
  tab.type("Control group", "Drug")
  other.click("Exclude Mon")
  exclude_under(tab, "200")
  expect listed_exclusions(tab) == ["Drug dish B of Wed", "All of Mon", "Sizes under 200 µm on Tue"]
}

test "the form fits a small phone, however long a day's name is" {
  day = "Tuesday-the-tenth-of-November-2026-after-the-incubator-was-mended"
  tab = open_pasted(pilot_table.replace("Tue", day))
  tab.resize(320, 640)
  exclude_under_on(tab, "200", day)
  tab.type("Kind of range", "between")
  tab.type(day_choice, day)
  form = tab.bounding_box(css("#trail form"))
  expect form.x >= 0.0 and form.x + form.width <= 320.0
  expect tab.bounding_boxes(css("#trail form :is(select, input, button)"))
    .all(box => box.x >= form.x and box.x + box.width <= form.x + form.width)
  expect not tab.overflows_horizontally(css("html"))
}
