import test_tabs { css, role, wait }
import ../testing/charts { number_in, read_bar, read_off }
import ../testing/page { day_choice, exclude_under, open_pasted, open_pilot }

with test_tabs

test "each day's line runs between its two means, after the exclusions" {
  tab = open_pilot()
  exclude_under(tab, "10")
  ends = [1, 2, 3].flat_map(n => ["y1", "y2"].map(end => {
    read_off(
      tab,
      "#slopes .tick",
      number_in(tab, css(".slope:nth-of-type({n}) line"), end),
      along: "y",
    )
  }))

  expect ends == ["100", "110", "200", "220", "150", "210"]
}

test "ten days' lines are labeled, and eleven's aren't, though each day is still left out in turn" {
  count = each(10, 11)
  days = List.filled_by(count, at => "D{at + 1}")
  rows = List.filled_by(count, at => "{days[at]},Control,100\n{days[at]},Drug,{111 + at}")
  tab = open_pasted("day,treatment,size\n{rows.join("\n")}")
  expect tab.count(css(".slope line")) == count
  expect tab.texts(css(".slope text")) == if count == 10 { days } else { [] }
  expect tab.texts(css(".omission:not(.axis) > span")) == days.map(day => "Without {day}")
}

test "the day that carries the result is marked, with the effect that's left without it" {
  tab = open_pilot()
  expect tab.count(css(".carrying")) == 0
  exclude_under(tab, "10")
  expect tab.texts(css(".omission.carrying span")) == ["Without Wed"]
  expect tab.texts(css(".slope.carrying text")) == ["Wed"]
  expect read_bar(tab, "#leave-out", ".carrying") == ["-49", "15", "79"]
}

test "pointing at a day picks it out in both charts" {
  tab = open_pilot()
  tab.hover("Exclude Tue")
  expect tab.texts(css(".slope.pointed text")) == ["Tue"]
  expect tab.texts(css(".omission.pointed span")) == ["Without Tue"]
}

test "a day's two means can be read with the keyboard alone" {
  tab = open_pilot()
  tab.press_in("Limit", "tab")
  expect tab.is_focused(day_choice)
  tab.press("tab")
  tab.press("tab")
  wait(1s)
  expect tab.texts(role(:tooltip)) == ["Tue: 200 to 220"]
  expect tab.texts(css(".omission.pointed span")) == ["Without Tue"]
}

test "anything on the page that has a tip can take the focus" {
  tab = open_pilot()
  tipped = ":is([data-tip], [title], :has(> title))"

  // The shares of variation are also written out below their bars.
  expect tab.count(css("main {tipped}")) > 0
  expect tab.count(css("main {tipped}:not(button, [tabindex='0'], #levels *)")) == 0
}
