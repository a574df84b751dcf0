// A plain model of Holm's method. The p-values are sorted, and multiplied by m, m − 1 and so on.
// Each product is raised to the largest before it, and capped at 1.
pub fn by_sorting(all: [Probability], m: Int) -> List<F64> {
  var adjusted = List.filled(all.size, 0.0), largest = 0.0
  for rank, at in all.sorted_indexes((a, b) => a < b) {
    largest = max(largest, all[at] * F64(m - rank))
    adjusted[at] = min(largest, 1.0)
  }

  adjusted
}

fn each_adjusted(all: [Probability], m: Int) -> List<F64> {
  all.map(p => F64(adjusted_p(p, all, m)))
}

test "a product is raised to the largest before it, and capped at 1" {
  expect each_adjusted([0.04, 0.005, 0.03, 0.01], 4) == [0.06, 0.02, 0.06, 0.03]
  expect each_adjusted([0.6, 0.0, 1.0], 3) == [1.0, 0.0, 1.0]
  expect each_adjusted([0.25], 3) == [0.75]
}

// There are few enough that ties are common, and most of their cubes are small.
type Twentieths = Int where 0 <= it <= 20
type Untested = Int where 0 <= it <= 3

test "it agrees with sorting, whatever the ties and however many have no p" (
  drawn: List<Twentieths>,
  untested: Untested,
) {
  all = drawn.map(it => Probability.of((F64(it) / 20.0).powi(3)) else panic("it's from 0 to 1"))
  expect each_adjusted(all, all.size + untested) == by_sorting(all, all.size + untested)
}

test "a verdict goes by the unrounded adjusted p" {
  own = each(Verdict.larger, Verdict.smaller)
  expect adjusted_verdict(own, 0.04999) == own and adjusted_verdict(own, 0.05) == :unclear
  expect adjusted_verdict(:unclear, 0.01) == :unclear
  expect adjusted_verdict(:untestable, none) == :untestable
}
