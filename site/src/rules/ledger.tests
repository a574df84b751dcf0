import ../testing/drawn { DrawnCell, DrawnFilter, drawn_study }
import ../testing/fixtures { dirty_tuesday, study_of }
import ../testing/results { between, excluding, over, under }

fn numbers(cells: [Cell]) -> List<Int> { cells.map(cell => cell.number) }

test "a cell that two exclusions catch is charged to the first" {
  study = study_of(["Mon Control A 1 50", "Mon Drug A 2 60 70"])
  ledger = Ledger(study, excluding([under(10.0), :dish(1), :dish(1)]))
  expect ledger.entries.map(entry => numbers(entry.removed)) == [[1, 3], [4, 5], []]
  expect ledger.entries.map(entry => numbers(entry.left)) == [[2, 4, 5], [2], [2]]
  expect numbers(ledger.kept) == [2]
}

test "a cell on the limit is spared by an open range, and caught by a closed one" {
  study = study_of(["Mon Control A 1 2 3 4"])
  expect numbers(Ledger(study, excluding([under(2.0), over(3.0)])).kept) == [2, 3]
  expect numbers(Ledger(study, excluding([between(2.0, 3.0)])).kept) == [1, 4]
}

test "a range for one day takes only that day's cells, with the same edges" {
  ranges = excluding([
    between(212.0, 220.0, day: 2),
    under(100.0, day: 0),
    over(130.0, day: 0),
    under(150.0, day: 2),
  ])
  expect Ledger(dirty_tuesday(), ranges).entries.map(entry => numbers(entry.removed))
    == [[18, 21], [1, 5], [4, 8], []]
}

test "the order of the exclusions doesn't change what's kept" (
  cells: List<DrawnCell>,
  drawn: List<DrawnFilter>,
) {
  study = drawn_study(cells)
  exclusions = excluding(drawn.map(it => it.filter()))
  expect Ledger(study, exclusions).kept == Ledger(study, exclusions.reversed()).kept
}
