import ../rules/exclusion { Exclusion }
import ../rules/survey { Survey }
import ../testing/drawn { DrawnCell, DrawnFilter, drawn_study }
import ../testing/fixtures { pilot, three_drugs, two_doses }
import ../testing/results { surveyed, under }

test "the record tells the whole story" {
  study = pilot()
  exclusions = [Exclusion { filter: under(10.0), reason: "Debris" }, Exclusion { filter: :dish(0) }]
  expect write("Pilot", study, Survey(study, exclusions, 0), 1) == """
    RECORD OF EXCLUSIONS
    Pilot: 14 cells in 8 dishes, from 3 independent experiments.
    Excluded: 2 cells. Kept: 12 cells.

    RESULT
    Mean cell size, Drug minus Control.
    Unfiltered: +38.0 (95% CI −12.4 to +88.4, p = 0.083, n = 3). No clear difference.
    After exclusions: +30.0 (95% CI −35.7 to +95.7, p = 0.188, n = 3). No clear difference.

    EXCLUSIONS, IN ORDER
    1. Sizes under 10: 1 cell
       - 1 of 7 Control cells (14.3%)
       - 0 of 7 Drug cells (0.0%)
       Reason: Debris
       Difference afterward: +30.0 (95% CI −35.7 to +95.7, p = 0.188, n = 3)
    2. Control dish A of Mon: 1 cell
       - 1 of 6 Control cells (16.7%)
       - 0 of 7 Drug cells (0.0%)
       Reason: none given
       Difference afterward: +30.0 (95% CI −35.7 to +95.7, p = 0.188, n = 3)

    WARNINGS
    - Wed carries the result. Without it, the difference goes from +30.0 to +15.0.
    - Exclusion 1 falls harder on Control. It removes 1 of 7 Control cells (14.3%), but 0 of 7 Drug cells (0.0%).
    - Exclusion 2 falls harder on Control. It removes 1 of 6 Control cells (16.7%), but 0 of 7 Drug cells (0.0%).
    - Together, the exclusions fall harder on Control. They remove 2 of 7 Control cells (28.6%), but 0 of 7 Drug cells (0.0%).

    METHOD
    {method}

    EXCLUDED CELLS, NUMBERED IN THE ORDER OF THE DATA
    By exclusion 1: 1
    By exclusion 2: 2
    """
}

test "the record gives each step its own effect, and each result its own verdict" {
  study = pilot()
  found = surveyed(study, [under(10.0), :day(1), :day(0), :day(2)])
  afterward =
    write("Pilot", study, found, 1).lines().filter(line => line.contains("afterward")).join("\n")
  expect afterward.replace("   Difference afterward: ", "").lines() == [
    "+30.0 (95% CI −35.7 to +95.7, p = 0.188, n = 3)",
    "+35.0 (95% CI −283 to +353, p = 0.395, n = 2)",
    "+60.0 (one day gives no interval, n = 1)",
    "none (no day has both treatments, n = 0)",
  ]
  expect result_lines(study, found.analysis_of(1))[1..] == [
    "Unfiltered: +38.0 (95% CI −12.4 to +88.4, p = 0.083, n = 3). No clear difference.",
    "After exclusions: none (no day has both treatments, n = 0). Can't be tested.",
  ]
}

fn number(text: Str) -> Int {
  text.replace(",", "").trim().to_int() else panic("not a number")
}

// Reads a list such as "1–3, 7" back, as a person would.
fn expand(list: Str) -> List<Int> {
  var found = List<Int>()
  if list.trim() == "none" { return found }
  for part in list.split(',') {
    (first, last) = part.cut_text("–")
    for cell in number(first)..=number(last else first) { found.push(cell) }
  }

  found
}

test "the text itself counts and lists each excluded cell exactly once" (
  cells: List<DrawnCell>,
  drawn: List<DrawnFilter>,
) {
  study = drawn_study(cells)
  if study.treatments.size < 2 { return }
  filters = drawn.map(it => it.filter()).filter(filter => filter.fits(study))
  text = write("Drawn", study, surveyed(study, filters), 1)

  var listed = List<Int>(), counted = 0
  for line in text.lines() {
    (_, some(rest)) = line.cut_text(": ") else continue
    if line.starts_with("By exclusion") { listed += expand(rest) }
    if line[0].is_digit() { counted += number(rest.cut(' ').0) }
  }

  excluded = study.cells.filter(cell => filters.any(filter => filter.catches(cell)))
  expect listed.sorted() == excluded.map(cell => cell.number)
  expect counted == excluded.size and text.contains("Excluded: {cell_count(excluded.size)}.")
}

fn overview_in(text: Str) -> Text {
  rest = text.cut_text("EVERY TREATMENT AGAINST THE CONTROL\n").1 else panic("there's no overview")
  rest.cut_text("\n\nMETHOD").0
}

test "the record has every row's figures, verdicts and warnings, whichever is chosen" {
  study = three_drugs()
  text = write("Drugs", study, surveyed(study, [:day(3)]), each(1..=3))
  expect text.contains("METHOD\n{method}\n{adjustment_method}\n")
  expect overview_in(text) == """
    Adjusted by Holm's method, for m = 3 comparisons with Control.

    Every comparison has these warnings, as well as its own.
    - The exclusions change Y's adjusted verdict. Y goes from “Clearly larger” to “No clear difference”.

    X minus Control.
    Unfiltered: +13.0 (95% CI +8.89 to +17.1, p = 0.002, n = 4). Clearly larger.
      Adjusted: p = 0.006. Clearly larger.
    After exclusions: +12.0 (95% CI +7.03 to +17.0, p = 0.009, n = 3). Clearly larger.
      Adjusted: p = 0.027. Clearly larger.
    - The verdict is one day from being lost. Without Tue or Wed, the difference is no longer clear.

    Y minus Control.
    Unfiltered: +9.00 (95% CI +2.38 to +15.6, p = 0.023, n = 4). Clearly larger.
      Adjusted: p = 0.046. Clearly larger.
    After exclusions: +7.33 (95% CI −0.256 to +14.9, p = 0.053, n = 3). No clear difference.
      Adjusted: p = 0.107. No clear difference.
    - The exclusions change the conclusion. “Clearly larger” has become “No clear difference”, so report both.

    Z minus Control.
    Unfiltered: +10.0 (95% CI −22.0 to +42.0, p = 0.393, n = 4). No clear difference.
      Adjusted: p = 0.393. No clear difference.
    After exclusions: 0 (95% CI −6.57 to +6.57, p = 1.000, n = 3). No clear difference.
      Adjusted: p = 1.000. No clear difference.
    """
}

test "the record says that a day carries one treatment's result while another is chosen" {
  study = three_drugs()
  expect overview_in(write("Drugs", study, surveyed(study), 1)).cut_text("Z minus Control.").1
      is some(rest)
    and rest.contains("- Thu carries the result.")
}

test "the record lists another treatment's excluded cells once" {
  study = three_drugs()
  text = write("Drugs", study, surveyed(study, [:dish(5), :dish(6), :dish(7)]), 2)
  expect text.contains("Excluded: 3 cells.") and text.contains("  Adjusted: no p. Can't be tested.")
  expect text.lines().filter(line => line.starts_with("By exclusion"))
    == ["By exclusion 1: 6", "By exclusion 2: 7", "By exclusion 3: 8"]
}

test "the record has a cut that's lopsided for a pair that isn't chosen" {
  study = two_doses()
  text = write("Doses", study, surveyed(study, [under(100.0)]), 2)
  expect overview_in(text).contains(
    "On the days compared, it removes 6 of 20 Low cells (30.0%), but 0 of 20 Control cells (0.0%)."
  )
  expect text.contains("Excluded: 24 cells.")
  expect text.lines().filter(line => line.starts_with("By exclusion"))
    == ["By exclusion 1: 11–13, 21–29, 41–43, 51–59"]
}
