import ../testing/fixtures { study_of }
import ../testing/results { analyzed, between, over, under }

fn share(found: Imbalance) -> Text { "{found.heavier.removed} of {found.heavier.total}" }

// Every finding of every lopsided warning, with what the heavier treatment loses.
fn findings(found: Analysis) -> List<Text> {
  var said = List<Text>()
  for warning in found.warnings {
    match warning {
      :lopsided(step, tilts) => for tilt in tilts {
        on_day = tilt.day.map(day => " on day {day}") else ""
        said.push("{step} {tilt.basis.name}{on_day} takes {share(tilt.imbalance)}")
      }
      :lopsided_together(it) => said.push("all take {share(it)}")
      :lopsided_ranges(it, _) => said.push("the ranges take {share(it)}")
      else => {}
    }
  }

  said
}

test "a fair filter draws no warning, and a lopsided one does" {
  study = study_of(["Mon Control A 1 5 5 9", "Mon Drug A 1 9 9 9"])
  expect findings(analyzed(study, [under(2.0)])) == []
  expect findings(analyzed(study, [under(6.0)])) == ["0 in_turn takes 3 of 4"]
}

test "a filter can't hide behind an earlier one" {
  found = analyzed(study_of(["Mon Control A 1 1", "Mon Control B 9 9", "Mon Drug A 9 9"]), [
    :dish(0), under(2.0),
  ])
  expect findings(found) == ["0 in_turn takes 2 of 4", "1 alone takes 2 of 4", "all take 2 of 4"]
}

test "a range for one day is judged among that day's cells too" {
  study = study_of(["Mon Control A 60×9", "Mon Drug A 60×9", "Tue Control A 9 9", "Tue Drug A 1 9"])
  expect findings(analyzed(study, [under(2.0, day: 1)])) == ["0 in_turn on day 1 takes 1 of 2"]
}

test "slices that each look fair are judged together too" {
  control = "Mon Control A" + " 1".repeat(5) + " 2".repeat(4) + " 9".repeat(11)
  drug = "Mon Drug A" + " 1".repeat(3) + " 2".repeat(3) + " 9".repeat(14)
  expect findings(analyzed(study_of([control, drug]), [under(1.5), between(1.5, 2.5)]))
    == ["all take 9 of 20"]
}

test "a treatment that isn't being compared is watched as well" {
  found = analyzed(study_of(["Mon Control A 9", "Mon Drug A 9", "Mon Other A 1 9"]), [under(2.0)])
  expect findings(found) == ["0 in_turn takes 1 of 2"]
}

test "a day that loses its last control stops counting" {
  study = study_of(["Mon Control A 10", "Mon Drug A 30", "Tue Control A 1", "Tue Drug A 22"])
  found = analyzed(study, [over(50.0), under(2.0)])
  expect found.steps.map(step => step.comparison.sample_size()) == [2, 1]
  expect found.unfiltered.sample_size() == 2 and found.filtered.sample_size() == 1
  expect found.warnings
    is [:verdict_changed, :carried_by([0]), :lopsided(1, _), :lopsided_together(_), :unpaired([1])]
}
