// Allows for having tried several comparisons, by Holm's method.
import ./comparison { Comparison }
import ./estimate { Probability, Verdict }

// A comparison that has no p of its own has no adjusted p.
pub data Adjusted { p: Probability?, verdict: Verdict }

// Adjusting never lowers a p, and never makes a difference clear or turns one round.
pub spec fn Adjusted.is_no_bolder_than(self, own: Comparison) -> Bool {
  (if @p is some(adjusted) { own.p_value() is some(p) and p <= adjusted })
    and (if @verdict.is_clear() { @verdict == own.verdict() })
}

// The verdict is the comparison's own, unless that's clear and the adjusted p is 0.05 or more.
pub spec fn Adjusted.judges(self, own: Comparison) -> Bool {
  p = @p else return own.p_value() is none and @verdict == :untestable
  @verdict == (if own.verdict().is_clear() and p >= 0.05 { Verdict.unclear } else { own.verdict() })
}

// `m` is the number of comparisons to allow for, which takes in all of these that have a p.
pub fn adjust(family: [Comparison], m: Int) -> List<Adjusted> {
  claim result.size == family.size
  claim every at, own in family { result[at].is_no_bolder_than(own) and result[at].judges(own) }

  all = family.filter_map(own => own.p_value())
  family.map(own => {
    p = own.p_value().map(it => adjusted_p(it, all, m))
    Adjusted { p, verdict: adjusted_verdict(own.verdict(), p) }
  })
}

// In sorted order, each p is multiplied by m less the number before it, and raised to the largest
// product so far. Ties all get the product of the first of them, so they needn't be put in order.
fn adjusted_p(p: Probability, all: [Probability], m: Int) -> Probability {
  claim p <= result

  var largest: F64 = p
  for other in all {
    if other <= p {
      largest = max(largest, other * F64(m - all.count(it => it < other)))
    }
  }

  min(largest, 1.0)
}

fn adjusted_verdict(own: Verdict, adjusted: Probability?) -> Verdict {
  p = adjusted else return :untestable
  if p >= 0.05 { :unclear } else { own }
}
