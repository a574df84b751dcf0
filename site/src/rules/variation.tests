import ./fixtures { DrawnCell, drawn_study, study_of }

test "each level gets the variation that was put in at that level" {
  // From a mean of 20, a treatment adds ±8, a day ±4, a dish ±2 and a cell ±1.
  study = study_of([
    "Mon Control A 5 7", "Mon Control B 9 11", "Tue Control A 13 15", "Tue Control B 17 19",
    "Mon Drug A 21 23", "Mon Drug B 25 27", "Tue Drug A 29 31", "Tue Drug B 33 35",
  ])
  expect divide(study.cells).map(share => share.fraction)
    == [64.0, 16.0, 4.0, 1.0].map(square => square / 85.0)
}

test "each day has one vote in a treatment, and each dish one in its day" {
  study = study_of([
    "Mon Control A 60 100",
    "Mon Control B 120",
    "Mon Drug A 140",
    "Tue Control A 160",
    "Tue Drug A 2×170 2×230",
  ])
  expect divide(study.cells).map(share => share.fraction)
    == [1600.0, 3600.0, 400.0, 1100.0].map(squares => squares / 6700.0)
}

test "cells that don't vary have nothing to divide" {
  expect divide([]) == [] and divide(study_of(["Mon Control A 0.1 0.1 0.1"]).cells) == []
}

test "the shares add up to the whole" (cells: List<DrawnCell>) {
  shares = divide(drawn_study(cells).cells)
  expect shares.is_empty() or shares.sum(share => share.fraction).is_near(1.0, 1e-9)
}
