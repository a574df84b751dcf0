// These are Student's own data on two sleeping drugs. The answers are R's, from t.test.
const first = [0.7, -1.6, -0.2, -1.2, -0.1, 3.4, 3.7, 0.8, 0.0, 2.0]
const second = [1.9, 0.8, 1.1, 0.1, -0.1, 4.4, 5.5, 1.6, 4.6, 3.4]

fn printed(found: Estimate?) -> Text {
  estimate = found else return "nothing"
  interval = estimate.interval else return "{estimate.difference.to_fixed(2)} alone"
  "{estimate.difference.to_fixed(2)}, {interval.low.to_fixed(5)} to {interval.high.to_fixed(5)}, "
    + "p {interval.p.to_fixed(5)}, {estimate.verdict().name}"
}

test "the paired test agrees with R" {
  gains = List.filled_by(10, i => second[i] - first[i])
  expect printed(paired(gains, 0.0)) == "1.58, 0.70011 to 2.45989, p 0.00283, larger"
  expect printed(paired(gains.map(gain => -gain), 0.0))
    == "-1.58, -2.45989 to -0.70011, p 0.00283, smaller"
}

test "the unpaired test agrees with R" {
  expect printed(unpaired(first, second, 0.0)) == "1.58, -0.20387 to 3.36387, p 0.07919, unclear"
}

test "values with no spread get no interval" {
  expect printed(paired([], 1e-9)) == "nothing"
  expect printed(paired([4.0], 1e-9)) == "4.00 alone"
  expect printed(paired([0.1 + 0.2, 0.3, 0.3], 1e-9)) == "0.30 alone"
  expect printed(unpaired([1.0], [3.0], 1e-9)) == "2.00 alone"
}
