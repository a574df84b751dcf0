// Places values along an axis. A position is a percentage of the axis's length.

pub type Scale { low: F64, high: F64, is_log: Bool = false, pub readonly ticks: List<F64> }

// An axis with room for all of the values, and with about `tick_count` round ticks.
pub fn linear(values: [F64], tick_count: Int = 5) -> Scale {
  (least, most) = extent(values)

  // Values that differ only by rounding error are drawn as one.
  span = if most - least > most.abs() * 1e-9 { most - least } else { max(most.abs(), 1.0) }
  (low, high) = (least - span * 0.04, least + span * 1.04)
  (digit, exponent) = round_step((high - low) / F64(tick_count))
  step = F64.from_decimal(digit, exponent)

  var ticks = List<F64>()
  for n in (low / step).ceil().to_int_clamped()..=(high / step).floor().to_int_clamped() {
    ticks.push(F64.from_decimal(n * digit, exponent))
  }

  Scale { low, high, ticks }
}

// Zero has no logarithm, so it's placed at the axis's start.
pub fn logarithmic(values: [F64]) -> Scale {
  (least, most) = extent(values.filter(value => value > 0.0))
  if most == 0.0 { return linear(values) }
  (low, high) = (least / 1.2, most * 1.2)
  if high / low < 10.0 {
    ticks = linear([low, high]).ticks.filter(tick => low <= tick <= high)
    return Scale { low, high, is_log: true, ticks }
  }

  decades = magnitude(high) - magnitude(low)
  digits: List<Int> = if high / low < 300.0 { [1, 2, 5] } else { [1] }
  var ticks = List<F64>()
  for exponent in magnitude(low)..magnitude(high) + 1 by decades / 6 + 1 {
    ticks += digits.map(digit => F64.from_decimal(digit, exponent))
  }

  Scale { low, high, is_log: true, ticks: ticks.filter(tick => low <= tick <= high) }
}

pub fn Scale.position(self, value: F64) -> F64 {
  inside = value.clamp(@low, @high)
  if @is_log { return 100.0 * (inside / @low).ln() / (@high / @low).ln() }
  100.0 * (inside - @low) / (@high - @low)
}

// The value at a position, rounded to a number that someone would be happy to publish.
pub fn Scale.round_value_at(self, position: F64) -> F64 {
  part = position.clamp(0.0, 100.0) / 100.0
  value = if @is_log { @low * (@high / @low).pow(part) } else { @low + part * (@high - @low) }
  span = if @is_log { value * (@high / @low).ln() } else { @high - @low }
  (digit, exponent) = round_step(span / 200.0)
  F64.from_decimal(
    (value / F64.from_decimal(digit, exponent)).round().to_int_clamped() * digit,
    exponent,
  )
}

// Moves positions until each is at least `gap` from the next, so that labels there don't overlap.
pub fn spread_out(positions: [F64], gap: F64) -> List<F64> {
  order = positions.sorted_indexes((a, b) => a < b)
  var placed = positions.list(), earliest = 0.0
  for rank, i in order {
    latest = 100.0 - gap * F64(order.size - 1 - rank)
    placed[i] = min(max(positions[i], earliest), latest)
    earliest = placed[i] + gap
  }

  placed
}

pub fn extent(values: [F64]) -> (F64, F64) {
  var least = values.first() else 0.0, most = values.first() else 0.0
  for value in values { (least, most) = (min(least, value), max(most, value)) }
  (least, most)
}

fn magnitude(value: F64) -> Int { value.log10().floor().to_int_clamped(-300, 300) }

// The nearest of 1, 2 or 5 times a power of ten, as that digit and that power.
fn round_step(wanted: F64) -> (Int, Int) {
  exponent = magnitude(wanted)
  leading = wanted / F64.from_decimal(1, exponent)
  if leading > 7.0 { return (1, exponent + 1) }
  (if leading > 3.0 { 5 } else if leading > 1.4 { 2 } else { 1 }, exponent)
}
