import ../testing/drawn { DrawnCell, Few, drawn_study }
import ../testing/fixtures { study_of }
import ../testing/results { compared, first_two }

test "a day counts only if it has both of the treatments that are compared" {
  found = compared(study_of([
    "Mon Control A 10", "Mon Drug A 14", "Tue Control A 10", "Tue Other A 99", "Wed Drug A 50",
    "Thu Drug A 26", "Thu Control A 20",
  ]))
  expect found.pairs.map(pair => pair.day) == [0, 3]
  expect found.estimate?.difference == 5.0
  expect found.relative_difference() == 5.0 / 15.0
}

test "a crowded dish has no more say than a sparse one" {
  found = compared(study_of(["Mon Control A 10 10 10", "Mon Control B 30", "Mon Drug A 25"]))
  expect found.pairs == [Pair { day: 0, control: 20.0, treated: 25.0 }]
  expect found.verdict() == :untestable
}

test "rounding error is never a finding" {
  found = compared(study_of([
    "Mon Control A 0.15", "Mon Drug A 0.1 0.2", "Tue Control A 0.3", "Tue Drug A 0.2 0.4",
  ]))
  expect found.estimate == Estimate { difference: 0.0, interval: none }
}

test "measuring every cell twice changes nothing" (cells: List<DrawnCell>) {
  (once, twice) = (drawn_study(cells), drawn_study(cells + cells))
  expect compare(once.cells, 3, first_two) == compare(twice.cells, 3, first_two)
}

test "leaving out a day is the same as never having measured it" (
  cells: List<DrawnCell>,
  day: Few,
) {
  all = drawn_study(cells).cells
  expect compare(all, 3, first_two).without(day)
    == compare(all.filter(cell => cell.day != day), 3, first_two)
}
