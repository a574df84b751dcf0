// Leaves out each day in turn, to see what the result owes to it.
import ./comparison { Comparison }

// The days without which half or more of the difference would go. That includes a difference that
// would turn round, and one that has no other day behind it.
pub fn carrying_days(whole: Comparison) -> List<Size> {
  full = whole.estimate?.difference else return []
  if full == 0.0 { return [] }

  // Without the slack, rounding would decide whether a day with exactly half is named.
  slack = comparison.rounding(whole.pairs)
  days_where(whole, rest => {
    left = rest.estimate?.difference else 0.0
    if full > 0.0 { left <= full / 2.0 + slack } else { left >= full / 2.0 - slack }
  })
}

// The days without which a clear verdict would be lost.
pub fn deciding_days(whole: Comparison) -> List<Size> {
  if not whole.verdict().is_clear() { return [] }
  days_where(whole, rest => rest.verdict() != whole.verdict())
}

fn days_where(whole: Comparison, is_missed: fn(Comparison) -> Bool) -> List<Size> {
  whole.pairs.map(pair => pair.day).filter(day => is_missed(whole.without(day)))
}
