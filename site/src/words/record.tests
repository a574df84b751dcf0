import ../rules/exclusion { Exclusion }
import ../rules/fixtures { DrawnCell, DrawnFilter, drawn_study, excluding, study_of, three_days }
import ../rules/overview { survey }

test "the record tells the whole story" {
  study = three_days()
  exclusions = [
    Exclusion { filter: :below(10.0), reason: "Debris" },
    Exclusion { filter: :dish(0) },
  ]
  expect write("Pilot", study, survey(study, exclusions, 0), 1) == """
    RECORD OF EXCLUSIONS
    Pilot: 14 cells in 8 dishes, from 3 independent experiments.
    Excluded: 2 cells. Kept: 12 cells.

    RESULT
    Mean cell size, Drug minus Control.
    Unfiltered: +38.0 (95% CI −12.4 to +88.4, p = 0.083, n = 3). No clear difference.
    After exclusions: +30.0 (95% CI −35.7 to +95.7, p = 0.188, n = 3). No clear difference.

    EXCLUSIONS, IN ORDER
    1. Sizes under 10: 1 cell
       - 1 of 7 Control cells (14.3%)
       - 0 of 7 Drug cells (0.0%)
       Reason: Debris
       Difference afterward: +30.0 (95% CI −35.7 to +95.7, p = 0.188, n = 3)
    2. Control dish A of Mon: 1 cell
       - 1 of 6 Control cells (16.7%)
       - 0 of 7 Drug cells (0.0%)
       Reason: none given
       Difference afterward: +30.0 (95% CI −35.7 to +95.7, p = 0.188, n = 3)

    WARNINGS
    - Wed carries the result. Without it, the difference goes from +30.0 to +15.0.
    - Exclusion 1 falls harder on Control. It removes 1 of 7 Control cells (14.3%), but 0 of 7 Drug cells (0.0%).
    - Exclusion 2 falls harder on Control. It removes 1 of 6 Control cells (16.7%), but 0 of 7 Drug cells (0.0%).
    - Together, the exclusions fall harder on Control. They remove 2 of 7 Control cells (28.6%), but 0 of 7 Drug cells (0.0%).

    METHOD
    {method}

    EXCLUDED CELLS, NUMBERED IN THE ORDER OF THE DATA
    By exclusion 1: 1
    By exclusion 2: 2
    """
}

test "the record gives each step its own effect, and each result its own verdict" {
  study = three_days()
  found = survey(study, excluding([:below(10.0), :day(1), :day(0), :day(2)]), 0)
  afterward =
    write("Pilot", study, found, 1).lines().filter(line => line.contains("afterward")).join("\n")
  expect afterward.replace("   Difference afterward: ", "").lines() == [
    "+30.0 (95% CI −35.7 to +95.7, p = 0.188, n = 3)",
    "+35.0 (95% CI −283 to +353, p = 0.395, n = 2)",
    "+60.0 (one day gives no interval, n = 1)",
    "none (no day has both treatments, n = 0)",
  ]
  expect result_lines(study, found.row_of(1))[1..] == [
    "Unfiltered: +38.0 (95% CI −12.4 to +88.4, p = 0.083, n = 3). No clear difference.",
    "After exclusions: none (no day has both treatments, n = 0). Can't be tested.",
  ]
}

fn number(text: Str) -> Int {
  text.replace(",", "").trim().to_int() else panic("not a number")
}

// Reads a list such as "1–3, 7" back, as a person would.
fn expand(list: Str) -> List<Int> {
  var found = List<Int>()
  if list.trim() == "none" { return found }
  for part in list.split(',') {
    (first, last) = part.cut_text("–")
    for cell in number(first)..=number(last else first) { found.push(cell) }
  }

  found
}

test "the text itself counts and lists each excluded cell exactly once" (
  cells: List<DrawnCell>,
  drawn: List<DrawnFilter>,
) {
  study = drawn_study(cells)
  if study.treatments.size < 2 { return }
  filters = drawn.map(it => it.filter()).filter(filter => filter.fits(study))
  text = write("Drawn", study, survey(study, excluding(filters), 0), 1)

  var listed = List<Int>(), counted = 0
  for line in text.lines() {
    (_, some(rest)) = line.cut_text(": ") else continue
    if line.starts_with("By exclusion") { listed += expand(rest) }
    if line[0].is_digit() { counted += number(rest.cut(' ').0) }
  }

  excluded = study.cells.filter(cell => filters.any(filter => filter.catches(cell)))
  expect listed.sorted() == excluded.map(cell => cell.number)
  expect counted == excluded.size and text.contains("Excluded: {cell_count(excluded.size)}.")
}

test "the table has every cell, and what took it" {
  study = study_of(["Mon Control A 4 100.5", "Mon Drug B 5 90"])
  found = survey(study, excluding([:below(10.0), :dish(1)]), 0)
  expect cell_table(study, found.ledger).lines() == [
    "cell,day,treatment,dish,size,excluded by",
    "1,Mon,Control,A,4,1",
    "2,Mon,Control,A,100.5,",
    "3,Mon,Drug,B,5,1",
    "4,Mon,Drug,B,90,2",
  ]
}
