import ./comparison { Contrast, compare }
import ./fixtures { study_of }

fn with_gains(gains: [Int]) -> Comparison {
  var lines = List<Text>()
  for day, gain in gains {
    lines += ["{day} Control A 100", "{day} Drug A {100 + gain}"]
  }

  compare(study_of(lines.map(line => line[..])).cells, gains.size, Contrast {
    control: 0,
    treated: 1,
  })
}

test "a day carries the result if half of the difference goes with it" {
  expect carrying_days(with_gains([2, 2, 10, 2])) == [2]
  expect carrying_days(with_gains([-2, -2, -10, -2])) == [2]
  expect carrying_days(with_gains([2, 2, 9, 2])) == []
}

test "a day that outvotes all the others carries the result" {
  expect carrying_days(with_gains([-1, 30, -2, -1])) == [1]
}

test "an odd day that weakens the result doesn't carry it" {
  expect carrying_days(with_gains([20, 21, -10, 22])) == []
}

test "a lone day carries its result, and no difference is carried by none" {
  expect carrying_days(with_gains([5])) == [0]
  expect carrying_days(with_gains([5, -5])) == []
  expect carrying_days(with_gains([])) == []
}

test "a day decides the verdict if it's unclear without it" {
  expect deciding_days(with_gains([20, 21, 22, 23])) == []

  // Without the first day t is 5.67, and without any other it's under the 4.30 that it needs.
  expect deciding_days(with_gains([6, 14, 14, 23])) == [1, 2, 3]
  expect deciding_days(with_gains([2, 2, 10, 2])) == []
}
