// Leaves out each day in turn, to see what the result owes to it.
import ./comparison { Comparison, effect_of, is_paired, noise_in, other_days }

pub spec fn carries(whole: Comparison, day: Int) -> Bool {
  pairs = whole.pairs
  (full, rest) = (effect_of(pairs), effect_of(other_days(pairs, day)))
  if full == 0.0 or not is_paired(pairs, day) { return false }
  if full > 0.0 {
    rest <= full / 2.0 + noise_in(pairs)
  } else {
    rest >= full / 2.0 - noise_in(pairs)
  }
}

// The days without which half or more of the difference would go. That includes a difference that
// would turn round, and one that has no other day behind it.
pub fn carrying_days(whole: Comparison) -> List<Size> {
  claim every day: Size { result.has(day) == carries(whole, day) }

  full = whole.estimate?.difference else return []
  if full == 0.0 { return [] }

  // Without the slack, rounding would decide whether a day with exactly half is named.
  slack = comparison.rounding(whole.pairs)
  days_where(whole, rest => {
    left = rest.estimate?.difference else 0.0
    if full > 0.0 { left <= full / 2.0 + slack } else { left >= full / 2.0 - slack }
  })
}

// The days without which a clear verdict would be lost.
pub fn deciding_days(whole: Comparison) -> List<Size> {
  if not whole.verdict().is_clear() { return [] }
  days_where(whole, rest => rest.verdict() != whole.verdict())
}

fn days_where(whole: Comparison, is_missed: fn(Comparison) -> Bool) -> List<Size> {
  whole.pairs.map(pair => pair.day).filter(day => is_missed(whole.without(day)))
}

// Wherever the limit is set, a difference mustn't vanish or turn round without a day that goes
// unnamed. The bounds are far beyond what any cell's size can lead to.
pub proof fn reversal_is_caught(whole: Comparison, day: Int) {
  spec pairs = whole.pairs
  spec (full, rest) = (effect_of(pairs), effect_of(other_days(pairs, day)))

  require is_paired(pairs, day) and full.abs() <= 1e30 and 0.0 <= noise_in(pairs) <= 1e30
  require rest <= 0.0 < full or full < 0.0 <= rest

  claim carries(whole, day)
}
