import ../testing/fixtures { study_of }
import ../testing/results { analyzed }

fn tilts(found: Analysis) -> List<Text> {
  found.warnings.filter_map(warning => match warning {
    :lopsided(step, [Tilt { basis: :in_turn, day: none, imbalance: it }, ..]) =>
      some("{step} takes {it.heavier.removed} of {it.heavier.total}")
    :lopsided(step, [Tilt { basis: :alone, day: none, imbalance: it }, ..]) =>
      some("{step} alone takes {it.heavier.removed} of {it.heavier.total}")
    :lopsided(step, [Tilt { basis: :compared, day: none, imbalance: it }, ..]) =>
      some("{step} takes {it.heavier.removed} of the {it.heavier.total} compared")
    :lopsided_together(it) => some("all take {it.heavier.removed} of {it.heavier.total}")
    else => none
  })
}

test "a fair filter draws no warning, and a lopsided one does" {
  study = study_of(["Mon Control A 1 5 5 9", "Mon Drug A 1 9 9 9"])
  expect tilts(analyzed(study, [:below(2.0)])) == []
  expect tilts(analyzed(study, [:below(6.0)])) == ["0 takes 3 of 4"]
}

test "a filter can't hide behind an earlier one" {
  found = analyzed(study_of(["Mon Control A 1 1", "Mon Control B 9 9", "Mon Drug A 9 9"]), [
    :dish(0), :below(2.0),
  ])
  expect tilts(found) == ["0 takes 2 of 4", "1 alone takes 2 of 4", "all take 2 of 4"]
}

test "slices that each look fair are judged together too" {
  control = "Mon Control A" + " 1".repeat(5) + " 2".repeat(4) + " 9".repeat(11)
  drug = "Mon Drug A" + " 1".repeat(3) + " 2".repeat(3) + " 9".repeat(14)
  expect tilts(analyzed(study_of([control, drug]), [:below(1.5), :between(1.5, 2.5)]))
    == ["all take 9 of 20"]
}

test "a treatment that isn't being compared is watched as well" {
  found = analyzed(study_of(["Mon Control A 9", "Mon Drug A 9", "Mon Other A 1 9"]), [:below(2.0)])
  expect tilts(found) == ["0 takes 1 of 2"]
}

test "a day that loses its last control stops counting" {
  study = study_of(["Mon Control A 10", "Mon Drug A 30", "Tue Control A 1", "Tue Drug A 22"])
  found = analyzed(study, [:above(50.0), :below(2.0)])
  expect found.steps.map(step => step.comparison.sample_size()) == [2, 1]
  expect found.unfiltered.sample_size() == 2 and found.filtered.sample_size() == 1
  expect found.warnings
    is [:verdict_changed, :carried_by([0]), :lopsided(1, _), :lopsided_together(_), :unpaired([1])]
}
