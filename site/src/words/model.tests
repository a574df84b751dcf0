// Checks the written record against a plain model, which calls none of the page's own rules.
import ../testing/drawn { DrawnCell, DrawnFilter, drawn_study }
import ../testing/results { surveyed }
import ./record
import ./spreadsheets

// With these first, each day's and each treatment's name is also its position.
const first_cells: List<DrawnCell> = [
  DrawnCell { day: 0, treatment: 0, dish: 0, size: 5 },
  DrawnCell { day: 1, treatment: 1, dish: 0, size: 5 },
  DrawnCell { day: 2, treatment: 2, dish: 0, size: 5 },
]

// `taken_at` is the step of the first filter that catches the cell, or one past the last.
data Fate { cell: DrawnCell, caught_at: List<Bool>, taken_at: Int }

fn fates_of(cells: [DrawnCell], filters: [DrawnFilter]) -> List<Fate> {
  var dishes = List<DrawnCell>(), fates = List<Fate>()
  for cell in cells {
    dish = DrawnCell { ..cell, size: 0 }
    if not dishes.has(dish) { dishes.push(dish) }
    caught_at = filters.map(filter => match filter {
      :below(limit) => cell.size < limit
      :above(limit) => cell.size > limit
      :between(low, high) => low <= cell.size <= high
      :below_on(day, limit) => cell.day == day and cell.size < limit
      :above_on(day, limit) => cell.day == day and cell.size > limit
      :between_on(day, low, high) => cell.day == day and low <= cell.size <= high
      :dish(position) => dishes.get(position) == dish
      :day(day) => cell.day == day
    })

    fates.push(Fate { cell, caught_at, taken_at: caught_at.find(true) else filters.size })
  }

  fates
}

// The control is always treatment 2, and the one that's chosen is 0.
fn has_both(fates: [Fate], day: Int, treated: Int) -> Bool {
  [treated, 2].all(
    treatment => fates.any(it => it.cell.day == day and it.cell.treatment == treatment)
  )
}

fn n_before(fates: [Fate], step: Int, treated: Int = 0) -> Int {
  left = fates.filter(it => it.taken_at >= step)
  [0, 1, 2].count(day => has_both(left, day, treated))
}

fn compared(fates: [Fate], treated: Int) -> List<Fate> {
  fates.filter(it => [treated, 2].has(it.cell.treatment) and has_both(fates, it.cell.day, treated))
}

data Share { treatment: Int, lost: Int, total: Int }

fn shares(fates: [Fate], is_lost: fn(Fate) -> Bool) -> List<Share> {
  all = [0, 1, 2].map(treatment => {
    own = fates.filter(it => it.cell.treatment == treatment)
    Share { treatment, lost: own.count(it => is_lost(it)), total: own.size }
  })

  all.filter(share => share.total > 0)
}

fn shares_in_turn(fates: [Fate], step: Int) -> List<Share> {
  shares(fates.filter(it => it.taken_at >= step), it => it.taken_at == step)
}

fn Share.said(self) -> Text {
  "{@lost} of {@total} {@treatment} cells ({(F64(@lost) / F64(@total) * 100.0).to_fixed(1)}%)"
}

data Finding { verb: Text, pair: (Share, Share) }

// The widest of the pairs of treatments that are far apart, if there are any.
fn finding(verb: Str, all: [Share]) -> Finding? {
  var found: Finding? = none, widest = (0, 1)
  for a in all {
    for b in all {
      (own, other) = (a.lost * b.total, b.lost * a.total)
      is_double = own >= 2 * other and (a.lost >= 10 or 100 * a.lost >= 2 * a.total)
      if is_double or 100 * (own - other) >= 15 * a.total * b.total {
        if (own - other) * widest.1 <= widest.0 * a.total * b.total { continue }
        widest = (own - other, a.total * b.total)
        found = Finding { verb, pair: (a, b) }
      }
    }
  }

  found
}

fn warning(subject: Str, findings: [Finding]) -> Text {
  sentences = findings.map(it => "{it.verb} {it.pair.0.said()}, but {it.pair.1.said()}.")
  "- {subject} harder on {findings[0].pair.0.treatment}. {sentences.join(" ")}"
}

// `verbs` are for what it takes in its turn, by itself, and of the pair that's compared.
fn judged(fates: [Fate], step: Int, treated: Int, verbs: [Text]) -> List<Finding> {
  in_turn = finding(verbs[0], shares_in_turn(fates, step))
  alone = finding(verbs[1], shares(fates, it => it.caught_at[step]))
  used = compared(fates.filter(it => it.taken_at >= step), treated)
  of_pair = finding(verbs[2], shares_in_turn(used, step))

  var found = List<Finding>()
  if in_turn is some(it) { found.push(it) } else if alone is some(it) { found.push(it) }
  if of_pair is some(it) { found.push(it) }
  found
}

fn findings_at(fates: [Fate], filter: DrawnFilter, step: Int, treated: Int) -> List<Finding> {
  verbs: List<Text> = [
    "It removes",
    "By itself it would remove",
    "On the days compared, it removes",
  ]
  var all = judged(fates, step, treated, verbs)

  // A range for one day is judged again, as if the table had only that day.
  if filter is :below_on(day, _) | :above_on(day, _) | :between_on(day, _, _) {
    own = ["it removes", "by itself it would remove", "it removes"].map(verb => "On {day}, {verb}")
    all += judged(fates.filter(it => it.cell.day == day), step, treated, own)
  }

  var found = List<Finding>()
  for it in all {
    if not found.any(earlier => earlier.pair == it.pair) { found.push(it) }
  }

  found
}

fn is_range(filter: DrawnFilter) -> Bool { filter is not :dish(_) | :day(_) }

fn range_shares(fates: [Fate], filters: [DrawnFilter], treated: Int) -> List<Share> {
  steps = List.filled_by(filters.size, step => step)
  left = fates.filter(it => steps.all(step => is_range(filters[step]) or not it.caught_at[step]))
  shares(compared(left, treated), it => it.caught_at.has(true))
}

// The record, and then the table of cells.
fn written(cells: [DrawnCell], filters: [DrawnFilter]) -> (Text, Text) {
  study = drawn_study(cells)
  found = surveyed(study, filters.map(it => it.filter()), control: 2)
  (record.write("Drawn", study, found, 0), spreadsheets.cell_table(study, found.ledger))
}

// The page drops an exclusion of a dish that the study doesn't have.
fn possible(drawn: [DrawnFilter], cells: [DrawnCell]) -> List<DrawnFilter> {
  dish_count = Set.of(cells.map(cell => (cell.day, cell.treatment, cell.dish))).size
  drawn.filter(filter => not (filter is :dish(position) and position >= dish_count))
}

test "the record has the model's counts, shares and sample sizes" (
  more: List<DrawnCell>,
  drawn: List<DrawnFilter>,
) {
  cells = first_cells + more
  filters = possible(drawn, cells)
  (fates, (text, _)) = (fates_of(cells, filters), written(cells, filters))
  steps = List.filled_by(filters.size, step => step)

  kept = fates.count(it => it.taken_at == filters.size)
  expect text.contains("Kept: {kept} cell")
  expect text.lines().filter_map(line => line.strip_prefix("   - ")).join("\n")
    == steps.flat_map(step => shares_in_turn(fates, step)).map(share => share.said()).join("\n")

  quoted = text.lines().filter_map(line => (try line.cut_text(", n = ").1).cut(')').0.to_int())
  expect quoted[..2] == [n_before(fates, 0), n_before(fates, filters.size)]
  in_rows = [0, 1].flat_map(
    treated => [0, filters.size].map(step => n_before(fates, step, treated: treated))
  )
  expect quoted[2..] == steps.map(step => n_before(fates, step + 1)) + in_rows
  expect text.contains(
    "for m = {[0, 1].count(treated => n_before(fates, 0, treated: treated) >= 2)} comparison"
  )
}

fn lopsided(fates: [Fate], filters: [DrawnFilter], treated: Int) -> List<Text> {
  var expected = List<Text>(), given = List<Finding>()
  for step in 0..filters.size {
    findings = findings_at(fates, filters[step], step, treated)
    given += findings
    if not findings.is_empty() {
      expected.push(warning("Exclusion {step + 1} falls", findings))
    }
  }

  together = finding("They remove", shares(fates, it => it.taken_at < filters.size))
  if filters.size > 1 and together is some(found) {
    expected.push(warning("Together, the exclusions fall", [found]))
    given.push(found)
  }

  (subject, verb) = if filters.count(is_range) == 1 {
    ("The size range falls", "it removes")
  } else {
    ("Together, the size ranges fall", "they remove")
  }

  ranges = finding(
    "In the dishes left on the days compared, {verb}",
    range_shares(fates, filters, treated),
  )
  if ranges is some(found) and not given.any(it => it.pair == found.pair) {
    expected.push(warning(subject, [found]))
  }

  expected
}

test "the record has the model's lopsided warnings, and no others" (
  more: List<DrawnCell>,
  drawn: List<DrawnFilter>,
) {
  cells = first_cells + more
  filters = possible(drawn, cells)
  (fates, (text, _)) = (fates_of(cells, filters), written(cells, filters))

  (first, second) = (lopsided(fates, filters, 0), lopsided(fates, filters, 1))
  shared = first.filter(line => second.has(line))

  // Each paragraph that has any, by its first line.
  expected: List<(Text, List<Text>)> = [
    ("WARNINGS", first),
    ("Every comparison has these warnings, as well as its own.", shared),
    ("0 minus 2.", first.filter(line => not shared.has(line))),
    ("1 minus 2.", second.filter(line => not shared.has(line))),
  ]
  var found = List<(Text, List<Text>)>()
  for paragraph in text.split_text("\n\n") {
    lines: List<Text> = paragraph.lines().map(line => Text(line))
    found.push((lines[0], lines.filter(line => line.contains("harder on"))))
  }

  expect found.filter(it => not it.1.is_empty()) == expected.filter(it => not it.1.is_empty())
}

test "the saved table gives each cell to the first exclusion that catches it" (
  more: List<DrawnCell>,
  drawn: List<DrawnFilter>,
) {
  cells = first_cells + more
  filters = possible(drawn, cells)
  (_, table) = written(cells, filters)
  rows = table.lines()
  expect rows.size == cells.size + 1
  for at, fate in fates_of(cells, filters) {
    (cell, taker) =
      (fate.cell, if fate.taken_at < filters.size { "{fate.taken_at + 1}" } else { "" })
    expect rows[at + 1] == "{at + 1},{cell.day},{cell.treatment},{cell.dish},{cell.size},{taker}"
  }
}
