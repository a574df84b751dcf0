// Each sample has to do what its story says.
import ../testing/results { analyzed, under }

test "the dirty dishes hide a real effect" {
  study = Sample.dirty_dishes.grow()
  expect study.cells.size == 3000 and study.dish_title(16) == "Drug dish B of Day 3"
  expect analyzed(study, [under(150.0)]).warnings == []
  found = analyzed(study, [under(150.0), :dish(16)])
  expect found.unfiltered.verdict() == :unclear and found.filtered.verdict() == :larger
}

test "the lucky day carries its result" {
  expect analyzed(Sample.lucky_day.grow()).warnings == [:carried_by([2])]
}

test "the tempting cut makes a discovery out of nothing" {
  found = analyzed(Sample.tempting_cut.grow(), [under(330.0)])
  expect found.unfiltered.verdict() == :unclear and found.filtered.verdict() == :larger
  expect found.warnings is [:verdict_changed, :lopsided(0, _)]
}

test "the missing controls leave each dose its own sample size" {
  expect analyzed(Sample.missing_controls.grow()).filtered.sample_size() == 3
  expect analyzed(Sample.missing_controls.grow(), treated: 2).filtered.sample_size() == 4
}
