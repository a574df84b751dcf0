test "ticks are round numbers, with no floating-point dust" {
  expect linear([0.0, 0.7]).ticks == [0.0, 0.2, 0.4, 0.6]
  expect linear([-50.0, 126.0]).ticks == [-50.0, 0.0, 50.0, 100.0]
  expect linear([0.3, 0.1 + 0.2]).ticks == linear([0.3]).ticks
  expect logarithmic([0.0, 22.0, 950.0]).ticks == [20.0, 50.0, 100.0, 200.0, 500.0, 1000.0]
}

test "the middle of an axis is the mean, or on a log axis the geometric mean" {
  expect linear([0.0, 1000.0]).position(500.0).is_near(50.0, 1e-9)
  expect logarithmic([10.0, 1000.0]).position(100.0).is_near(50.0, 1e-9)
  expect linear([0.0, 1000.0]).round_value_at(50.1) == 500.0
  expect logarithmic([10.0, 1000.0]).round_value_at(50.1) == 100.0
}

test "any sizes get an axis that has ticks, and places them in order" (
  drawn: List<u16>,
  power: i8,
) {
  values = drawn.sorted().map(n => F64.from_decimal(n, power % 10))
  for axis in [linear(values), logarithmic(values)] {
    expect 2 <= axis.ticks.size <= 9
    positions = [0.0] + values.map(value => axis.position(value)) + [100.0]
    for i in 1..positions.size { expect positions[i - 1] <= positions[i] }
  }
}

test "labels are moved apart, in order, and stay on the axis" {
  expect spread_out([52.0, 50.0, 10.0, 99.0, 98.0], 5.0) == [55.0, 50.0, 10.0, 100.0, 95.0]
}
