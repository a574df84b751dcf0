import ../testing/fixtures { with_gains }
import ../testing/results { compared }

test "a day carries the result if half of the difference goes with it" {
  expect carrying_days(compared(with_gains([2, 2, 10, 2]))) == [2]
  expect carrying_days(compared(with_gains([-2, -2, -10, -2]))) == [2]
  expect carrying_days(compared(with_gains([2, 2, 9, 2]))) == []
}

test "rounding doesn't spare a day that has exactly half, whatever the unit" {
  (control, exponent, sign) = (each(10, 47, 160, 98_765), each(-20, -3, -1, 0, 9), each(1, -1))
  expect carrying_days(compared(with_gains([sign, 3 * sign], control, exponent))) == [1]
  expect carrying_days(compared(with_gains([1000, 2999], control, exponent))) == []
}

type Gain = Int where -6 <= it <= 6
type Gains = List<Gain> where 2 <= it.size <= 6

test "the carrying days are those that whole numbers give" (gains: Gains) {
  // Both sides of `rest / whole <= 1 / 2` are multiplied out, so that nothing is rounded.
  (count, total) = (gains.size, gains.sum(gain => Int(gain)))
  var expected = List<Size>()
  for day, gain in gains {
    if total != 0 and 2 * count * (total - gain) * total <= (count - 1) * total * total {
      expected.push(day)
    }
  }

  expect carrying_days(compared(with_gains(gains, exponent: -1))) == expected
}

test "a day that outvotes all the others carries the result" {
  expect carrying_days(compared(with_gains([-1, 30, -2, -1]))) == [1]
}

test "an odd day that weakens the result doesn't carry it" {
  expect carrying_days(compared(with_gains([20, 21, -10, 22]))) == []
}

test "a lone day carries its result, and no difference is carried by none" {
  expect carrying_days(compared(with_gains([5]))) == [0]
  expect carrying_days(compared(with_gains([5, -5]))) == []
  expect carrying_days(compared(with_gains([]))) == []
}

test "a day decides the verdict if it's unclear without it" {
  expect deciding_days(compared(with_gains([20, 21, 22, 23]))) == []

  // Without the first day t is 5.67, and without any other it's under the 4.30 that it needs.
  expect deciding_days(compared(with_gains([6, 14, 14, 23]))) == [1, 2, 3]
  expect deciding_days(compared(with_gains([2, 2, 10, 2]))) == []
}
