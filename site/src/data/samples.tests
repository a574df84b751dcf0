// Each sample has to do what its story says.
import ../rules/analysis { Analysis }
import ../rules/exclusion { Filter }
import ../rules/fixtures { excluding }
import ../rules/overview { survey }

fn analyzed(sample: Sample, filters: [Filter], treated: Size = 1) -> Analysis {
  survey(sample.grow(), excluding(filters), 0).row_of(treated)
}

test "the dirty dishes hide a real effect" {
  study = Sample.dirty_dishes.grow()
  expect study.cells.size == 3000 and study.dish_title(16) == "Drug dish B of Day 3"
  expect analyzed(:dirty_dishes, [:below(150.0)]).warnings == []
  found = analyzed(:dirty_dishes, [:below(150.0), :dish(16)])
  expect found.unfiltered.verdict() == :unclear and found.filtered.verdict() == :larger
}

test "the lucky day carries its result" {
  expect analyzed(:lucky_day, []).warnings == [:carried_by([2])]
}

test "the tempting cut makes a discovery out of nothing" {
  found = analyzed(:tempting_cut, [:below(330.0)])
  expect found.unfiltered.verdict() == :unclear and found.filtered.verdict() == :larger
  expect found.warnings is [:verdict_changed, :lopsided(0, _)]
}

test "the missing controls leave each dose its own sample size" {
  expect analyzed(:missing_controls, []).filtered.sample_size() == 3
  expect analyzed(:missing_controls, [], treated: 2).filtered.sample_size() == 4
}
