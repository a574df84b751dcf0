import ../testing/drawn { DrawnCell, drawn_study }
import ../testing/fixtures { study_of }
import ../testing/results { compared, first_two }
import ./study { Study }

fn fractions(study: Study) -> List<F64> {
  divide(compared(study), study.cells, first_two).map(share => share.fraction)
}

test "each level gets the variation that was put in at that level" {
  // From a mean of 20, a treatment adds ±8, a day ±4, a dish ±2 and a cell ±1.
  study = study_of([
    "Mon Control A 5 7", "Mon Control B 9 11", "Tue Control A 13 15", "Tue Control B 17 19",
    "Mon Drug A 21 23", "Mon Drug B 25 27", "Tue Drug A 29 31", "Tue Drug B 33 35",
  ])
  expect fractions(study) == [64.0, 16.0, 4.0, 1.0].map(square => square / 85.0)
}

test "each day has one vote in a treatment, and each dish one in its day" {
  study = study_of([
    "Mon Control A 60 100",
    "Mon Control B 120",
    "Mon Drug A 140",
    "Tue Control A 160",
    "Tue Drug A 2×170 2×230",
  ])
  expect fractions(study) == [1600.0, 3600.0, 400.0, 1100.0].map(squares => squares / 6700.0)
}

test "cells that don't vary have nothing to divide" {
  expect fractions(study_of([])) == []
  expect fractions(study_of(["Mon Control A 0.1 0.1 0.1", "Mon Drug A 0.1"])) == []
}

test "an effect that's only rounding gives treatments nothing" {
  expect fractions(study_of(["Mon Control A 0.15", "Mon Drug A 0.1 0.2"])) == [0.0, 0.0, 0.0, 1.0]
  expect fractions(study_of(["Mon Control A 1000000000000", "Mon Drug A 1000000000001"])) == []
}

test "the shares add up to the whole" (cells: List<DrawnCell>) {
  shares = fractions(drawn_study(cells))
  expect shares.is_empty() or shares.sum().is_near(1.0, 1e-9)
}

// A plain model, which gives each cell its weight and goes through the cells one at a time.
fn weight(cell: Cell, all: [Cell]) -> F64 {
  group = all.filter(it => it.day == cell.day and it.treatment == cell.treatment)
  1.0 / F64(Set.of(group.map(it => it.dish)).size * all.count(it => it.dish == cell.dish))
}

// The weighted mean of all the cells, and of this cell's treatment, day and dish, and then its
// size.
fn means_around(cell: Cell, all: [Cell]) -> List<F64> {
  groups = [
    all.filter(_ => true),
    all.filter(it => it.treatment == cell.treatment),
    all.filter(it => it.treatment == cell.treatment and it.day == cell.day),
    all.filter(it => it.dish == cell.dish),
  ]
  groups.map(own => own.sum(it => weight(it, all) * it.size) / own.sum(it => weight(it, all)))
    + [cell.size]
}

test "the shares are those of the weighted cells on the days compared" (cells: List<DrawnCell>) {
  study = drawn_study(cells)
  has = [0, 1].map(
    treatment => study.cells.filter(it => it.treatment == treatment).map(it => it.day)
  )
  used = study.cells.filter(it => it.treatment <= 1 and has.all(days => days.has(it.day)))

  var squares = [0.0; 4]
  for cell in used {
    means = means_around(cell, used)
    for level in 0..4 {
      gap = means[level + 1] - means[level]
      squares[level] += weight(cell, used) * gap * gap
    }
  }

  found = fractions(study)
  expect found.size == if used.all(it => it.size == used[0].size) { 0 } else { 4 }
  for level, fraction in found {
    expect fraction.is_near(squares[level] / squares.sum(), 1e-9)
  }
}

test "crowding a dish gives it no more of the variation" (
  crowded: DrawnCell,
  more: List<DrawnCell>,
) {
  cells = [crowded] + more
  again = cells.filter(it => DrawnCell { ..it, size: crowded.size } == crowded)
  (sparse, dense) = (fractions(drawn_study(cells)), fractions(drawn_study(cells + again + again)))
  expect dense.size == sparse.size
  for level, fraction in dense { expect fraction.is_near(sparse[level], 1e-9) }
}
