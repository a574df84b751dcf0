import test_tabs { BoundingBox, BrowserTab, becomes_true, css, open_tab }
import ../testing/page {
  exclude_over, exclude_under, open_pasted, open_pilot, paste_table, saved_record, warnings,
}

with test_tabs

test "every warning is shown in full, even for a treatment that isn't being compared" {
  tab = open_pasted(
    "day,treatment,size\nMon,Control,10\nMon,Low,12\nMon,High,1\nMon,High,3\nTue,High,20"
  )
  exclude_under(tab, "2")
  exclude_under(tab, "4")
  expect tab.texts(css(".caution p > *")) == [
    "Mon carries the result",
    "No other day has both treatments.",
    "Exclusion 1 falls harder on High",
    "It removes 1 of 3 High cells (33.3%), but 0 of 1 Control cells (0.0%).",
    "Exclusion 2 falls harder on High",
    "It removes 1 of 2 High cells (50.0%), but 0 of 1 Control cells (0.0%).",
    "Together, the exclusions fall harder on High",
    "They remove 2 of 3 High cells (66.7%), but 0 of 1 Control cells (0.0%).",
    "Tue can't count toward n",
    "A day counts only if it has both Control and Low cells.",
  ]
}

test "the all-clear goes as soon as there's one warning" {
  tab = open_pilot()
  expect (tab.count(css(".calm")), tab.count(css(".caution"))) == (1, 0)
  tab.click("Exclude Control dish B of Mon")
  expect (tab.count(css(".calm")), tab.count(css(".caution"))) == (0, 1)
}

test "a cut that's lopsided only on the days compared is marked, and goes in the record" {
  tab = open_pasted("day,treatment,size\nMon,Control,9\nMon,Drug,1\nMon,Drug,9\nTue,Control,1")
  exclude_under(tab, "2")
  said =
    "On the days compared, it removes 1 of 2 Drug cells (50.0%), but 0 of 1 Control cells (0.0%)."
  expect tab.is_visible(said) and tab.texts(css("#trail .badge")) == ["lopsided"]
  expect tab.has_text(css(".part"), "Exclusion 1 falls harder on Drug. {said}")
}

fn lucky_day_on_a_laptop() -> BrowserTab {
  tab = open_tab("/")
  tab.resize(1366, 768)
  tab.click("One lucky day")
  for dish in [
    "Control dish A of Day 1",
    "Drug dish A of Day 2",
    "Control dish B of Day 4",
    "Drug dish C of Day 1",
  ] {
    tab.click("Exclude {dish}")
  }

  tab
}

test "warnings about dishes don't bury the day that carries the result" {
  tab = lucky_day_on_a_laptop()
  expect warnings(tab) == [
    "Day 3 carries the result",
    "Exclusion 1 falls harder on Control",
    "Exclusion 2 falls harder on Drug",
    "Exclusion 3 falls harder on Control",
    "Exclusion 4 falls harder on Drug",
  ]
  first = tab.bounding_boxes(css(".caution"))[0]
  expect first.y >= 0.0 and first.y + first.height <= 768.0

  expect saved_record(tab).contains("WARNINGS\n- Day 3 carries the result.")
}

test "the panel says so when a warning is out of sight" {
  tab = lucky_day_on_a_laptop()
  last = tab.bounding_boxes(css(".caution"))[4]
  expect last.y + last.height > 768.0
  expect becomes_true(2s, () => tab.texts(css(".more")) == ["5 warnings in all. Show more"])
}

// Whether the box is within the window, and within the part of the pinned panel that shows.
fn is_in_sight(tab: BrowserTab, box: BoundingBox, window_height: Int) -> Bool {
  panel = tab.bounding_box(css(".conclusion"))
  box.y >= max(0.0, panel.y) - 1.0
    and box.y + box.height <= min(F64(window_height), panel.y + panel.height) + 1.0
}

fn expect_notice_just_if_needed(tab: BrowserTab, window_height: Int) {
  expect becomes_true(2s, () => {
    if tab.bounding_boxes(css(".caution")).all(box => is_in_sight(tab, box, window_height)) {
      return not tab.is_visible(css(".more"))
    }

    notice = tab.bounding_box(css(".more"))
    notice.y >= 0.0 and notice.y + notice.height <= F64(window_height)
  })
}

test "however tall the window, and however it's scrolled, hidden warnings get a notice in sight" {
  set_time_limit(120s)
  tab = lucky_day_on_a_laptop()
  for height in [1000, 300, 460, 640, 800] {
    tab.resize(1100, height)
    expect_notice_just_if_needed(tab, height)
    for id in ["#levels", ".caution:last-child", "h1"] {
      tab.hover(css(id))
      expect_notice_just_if_needed(tab, height)
    }
  }

  for _ in 0..4 {
    tab.press("ctrl+z")
    expect_notice_just_if_needed(tab, 800)
  }

  expect tab.count(css(".caution")) == 1
}

test "the notice leads to each warning in turn, and then back to the first" {
  tab = lucky_day_on_a_laptop()
  tab.resize(1366, 320)
  for position in [0, 1, 2, 3, 4, 0] {
    tab.click("5 warnings in all. Show more")
    box = tab.bounding_boxes(css(".caution"))[position]
    expect is_in_sight(tab, box, 320) and not box.overlaps(tab.bounding_box(css(".more")))
  }
}

// Control's cells are all 100, and each compound's are 150, 151 and 152.
fn compound_rows(count: Int) -> Text {
  var rows: List<Text> = ["day,treatment,size"]
  for at, day in ["Mon", "Tue", "Wed"] {
    rows.push("{day},Control,100")
    for number in 1..=count { rows.push("{day},Compound {number},{150 + at}") }
  }

  rows.join("\n")
}

// The positions of the warnings whose first lines can be read.
fn starts_in_sight(tab: BrowserTab, window_height: Int) -> List<Int> {
  notice = tab.bounding_box(css(".more"))
  var found = List<Int>()
  for position, box in tab.bounding_boxes(css(".caution p")) {
    line = BoundingBox { ..box, height: 16.0 }
    if is_in_sight(tab, line, window_height) and not line.overlaps(notice) { found.push(position) }
  }

  found
}

test "the notice leads past a warning that's taller than the panel" {
  set_time_limit(120s)
  tab = open_tab("/")
  tab.resize(1366, 650)
  paste_table(tab, compound_rows(40))
  tab.click("Exclude Wed")
  exclude_over(tab, "150")
  expect warnings(tab) == [
    "The exclusions change the conclusion",
    "The exclusions change 40 adjusted verdicts",
    "Mon carries the result",
    "Exclusion 2 falls harder on Compound 1",
    "Together, the exclusions fall harder on Compound 1",
    "Tue can't count toward n",
  ]

  expect starts_in_sight(tab, 650).has(0)
  for position in [1, 2, 3, 4, 5, 0, 1, 2] {
    tab.click("6 warnings in all. Show more")
    expect starts_in_sight(tab, 650).has(position)
  }
}

// From wherever it is, the notice leads to the first warning, through them all, and back again.
fn expect_a_round(tab: BrowserTab, window_height: Int) {
  count = tab.count(css(".caution"))
  var reached = 0, presses = 0
  while reached <= count {
    for position in starts_in_sight(tab, window_height) {
      if position == reached or (position == 0 and reached == count) { reached += 1 }
    }

    presses += 1
    expect presses <= 2 * count + 2
    if reached <= count { tab.click(css(".more")) }
  }
}

test "whichever warnings are tall, and from wherever it starts, the notice leads round them all" {
  set_time_limit(240s)

  // Once's tall warnings are its first and its last, and a compound's are its second and its last.
  treated = each("Once", "Compound 1")
  idle = List.filled_by(4, day => "Day {day}{" and then some".repeat(16)},Control,100")
  tab = open_pasted("{compound_rows(24)}\nMon,Once,120\n{idle.join("\n")}")
  tab.type("Treated group", treated)

  // The notice of unsaved work changes how the window scrolls.
  tab.set_storage_full(each(false, true))
  for day in ["Wed", "Tue"] { tab.click("Exclude {day}") }
  for height in [200, 420] {
    tab.resize(1366, height)
    for place in ["h1", ".part"] {
      tab.hover(css(place))
      expect_a_round(tab, height)
    }
  }
}
