import test_tabs { BrowserTab, css }
import ../testing/fixtures { four_days, study_of }
import ../testing/page {
  differences, exclude_under, listed_exclusions, open_pilot, open_study, paste_table, warnings,
}

with test_tabs

fn day_differences(tab: BrowserTab) -> List<Text> { tab.texts(css(".day-label small")) }

test "clicking out a dish redraws the effect beside the unfiltered one" {
  tab = open_pilot()
  dish = "Exclude Drug dish B of Wed"
  expect tab.attribute(dish, "data-tip") == "Dish B: 2 of 2 cells kept, mean 240 µm"
  tab.click(dish)
  expect differences(tab) == ["+38.0 µm", "+28.0 µm"]
  expect day_differences(tab) == ["+34.0", "+20.0", "+30.0"]
  expect tab.texts(css(".verdict")) == ["No clear difference", "Clearly larger"]
  expect tab.attribute(dish, "data-tip") == "Dish B: 0 of 2 cells kept"
  expect warnings(tab) == [
    "The exclusions change the conclusion",
    "The verdict is one day from being lost",
    "Exclusion 1 falls harder on Drug",
  ]

  tab.click(dish)
  expect differences(tab) == ["+38.0 µm", "+38.0 µm"] and warnings(tab) == []
}

test "a day that loses its only control dish drops out of n" {
  tab = open_pilot()
  tab.click("Exclude Control dish A of Tue")
  expect tab.texts(css(".n")) == ["n = 3 days", "n = 2 days"]
  expect day_differences(tab) == ["+34.0", "not in n", "+60.0"]
  expect warnings(tab).has("Tue can't count toward n")
}

test "clicking out a day takes its dishes with it" {
  tab = open_pilot()
  tab.click("Exclude Wed")
  expect differences(tab) == ["+38.0 µm", "+27.0 µm"]
  expect tab.is_disabled("Exclude Drug dish A of Wed")
    and tab.is_enabled("Exclude Drug dish A of Tue")
}

test "putting a day back leaves its dish's own exclusion standing" {
  tab = open_study(four_days())
  for target in ["Drug dish 1 of Thu", "Thu", "Thu"] { tab.click("Exclude {target}") }
  expect listed_exclusions(tab) == ["Drug dish 1 of Thu"]
  expect differences(tab) == ["+16.5", "+12.0"]
  expect tab.texts(css(".n")) == ["n = 4 days", "n = 3 days"]
  expect warnings(tab) == [
    "The verdict is one day from being lost",
    "Exclusion 1 falls harder on Drug",
    "Thu can't count toward n",
  ]
}

test "undo and redo work by their buttons and by the keys" {
  tab = open_pilot()
  tab.click("Exclude Wed")
  tab.click("Exclude Mon")
  tab.click("Undo")
  expect differences(tab)[1] == "+27.0 µm"
  tab.press("ctrl+z")
  expect differences(tab)[1] == "+38.0 µm"
  tab.press("ctrl+shift+z")
  tab.click("Redo")
  expect differences(tab)[1] == "+20.0 µm" and tab.is_disabled("Redo")
}

test "a new change leaves nothing to redo, and a reload leaves nothing to undo" {
  tab = open_study(four_days())
  for target in ["Exclude Thu", "Undo", "Exclude Wed"] { tab.click(target) }
  expect tab.is_disabled("Redo") and tab.is_enabled("Undo")
  tab.reload()
  expect tab.is_disabled("Redo") and tab.is_disabled("Undo")
  expect listed_exclusions(tab) == ["All of Wed"]
  expect differences(tab)[1] == "+17.3"
}

test "each study keeps its own exclusions" {
  tab = open_pilot()
  tab.click("Exclude Wed")
  tab.click("One lucky day")
  expect tab.texts(css(".n")) == ["n = 4 days", "n = 4 days"]
  tab.click("Your data")
  expect tab.texts(css(".n")) == ["n = 3 days", "n = 2 days"]
}

test "a new table starts with no exclusions, and Undo brings back the old one with its own" {
  tab = open_pilot()
  tab.click("Exclude Mon")
  paste_table(tab, "day,treatment,size\n1,a,5\n1,b,9")
  expect differences(tab) == ["+4.00", "+4.00"]
  tab.click("Undo")
  expect differences(tab) == ["+38.0 µm", "+40.0 µm"]
}

// How many kept and how many excluded cells a dish's picture has.
fn discs(tab: BrowserTab, dish: Str) -> List<Int> {
  ["kept", "excluded"].map(part => {
    path = tab.attribute(css("[aria-label='Exclude {dish}'] .{part}"), "d") else ""
    path.bytes.count(byte => byte == 'M')
  })
}

test "a dish's picture has a disc for each cell, which is gray once it's excluded" {
  tab = open_pilot()
  expect discs(tab, "Drug dish B of Wed") == [2, 0]
  tab.click("Exclude Drug dish B of Wed")
  expect discs(tab, "Drug dish B of Wed") == [0, 2]
  expect tab.name_of(css(".dish[aria-pressed=true]")) == "Exclude Drug dish B of Wed"
  exclude_under(tab, "10")
  expect discs(tab, "Control dish A of Mon") == [1, 1]
}

test "a crowded dish's picture has an even selection of its cells, and its tip counts them all" {
  tab = open_study(study_of(["Mon Control A 100×10 200×100", "Mon Drug A 120"]))
  exclude_under(tab, "50")
  expect discs(tab, "Control dish 1 of Mon") == [100, 50]
  expect tab.attribute("Exclude Control dish 1 of Mon", "data-tip")
    == "Dish 1: 200 of 300 cells kept, mean 100"
}

test "a day whose means are equal shows no difference" {
  tab = open_pilot()
  paste_table(tab, "day,treatment,size\nMon,a,0.15\nMon,b,0.1\nMon,b,0.2")
  expect day_differences(tab) == ["0"]
}

test "rounding error shows nowhere on the page" {
  tab = open_pilot()
  rows = List.filled_by(8, day => "{day},a,0.{day + 1}5\n{day},b,0.{day + 1}\n{day},b,0.{day + 2}")
  paste_table(tab, "day,treatment,size\n{rows.join("\n")}")
  tab.click("Exclude 7")
  expect differences(tab) == ["0", "0"] and not tab.screen().contains("e−")
}
