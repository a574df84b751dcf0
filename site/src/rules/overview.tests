import ./fixtures { base_study, excluding }

test "there's a row for each treatment but the control, in the table's order" {
  control = each(0..4)
  rows = survey(base_study(), [], control).rows
  expect rows.map(row => Int(row.contrast.treated)) == [0, 1, 2, 3].filter(it => it != control)
  expect rows.all(row => row.contrast.control == control)
}

test "each row has its own n and its own warnings" {
  // That's X's dish of Tuesday.
  rows = survey(base_study(), excluding([:dish(5)]), 0).rows
  expect rows.map(row => row.filtered.sample_size()) == [3, 4, 4]
  expect rows.map(row => row.warnings.has(:unpaired([1]))) == [true, false, false]
  expect rows.map(row => row.warnings.has(:carried_by([3]))) == [false, false, true]
}
