// A difference between two treatments, and how sure it is.
import ./student { Freedom }

pub type Probability = F64 where 0.0 <= it <= 1.0

// A 95% confidence interval, with the p-value of the matching two-sided t-test.
pub data Interval { low: F64, high: F64, p: F64 }

// There's no interval if the values have no spread to judge by, as when there's only one.
pub data Estimate { difference: F64, interval: Interval? }

pub type Verdict = larger | smaller | unclear | untestable

pub fn Estimate.verdict(self) -> Verdict {
  interval = @interval else return :untestable
  if interval.low > 0.0 { :larger } else if interval.high < 0.0 { :smaller } else { :unclear }
}

pub fn Verdict.is_clear(self) -> Bool { self is :larger | :smaller }

pub fn mean(values: [F64]) -> F64 {
  require not values.is_empty()

  values.sum() / F64(values.size)
}

// The sum of the squared distances from the mean.
pub fn scatter(values: [F64]) -> F64 {
  center = mean(values)
  values.sum(value => (value - center) * (value - center))
}

// The paired t-test, given each pair's difference. A difference or a spread within `rounding` is
// taken as zero, since a test would find that 0.1 + 0.2 is significantly more than 0.3.
pub fn paired(differences: [F64], rounding: F64) -> Estimate? {
  claim (result is none) == differences.is_empty()
  claim if result is some(found) {
    average = differences.sum() / F64(differences.size)
    identical(found.difference, if average.abs() <= rounding { 0.0 } else { average })
  }

  if differences.is_empty() { return none }
  count = F64(differences.size)
  t_test(mean(differences), scatter(differences) / count, differences.size - 1, rounding)
}

// The two-sample t-test, which takes every value to be independent of the others.
pub fn unpaired(control: [F64], treated: [F64], rounding: F64) -> Estimate? {
  if control.is_empty() or treated.is_empty() { return none }
  weight = 1.0 / F64(control.size) + 1.0 / F64(treated.size)
  squares = (scatter(control) + scatter(treated)) * weight
  t_test(mean(treated) - mean(control), squares, control.size + treated.size - 2, rounding)
}

// The difference's variance is `squares` divided by the degrees of freedom.
fn t_test(measured: F64, squares: F64, degrees: Int, rounding: F64) -> Estimate {
  difference = if measured.abs() <= rounding { 0.0 } else { measured }
  freedom = Freedom.of(degrees) else return Estimate { difference, interval: none }
  error = (squares / F64(freedom)).sqrt()
  if error <= rounding { return Estimate { difference, interval: none } }
  reach = error * student.reach_95(freedom)
  p = student.two_sided_p(difference / error, freedom)
  Estimate {
    difference,
    interval: Interval { low: difference - reach, high: difference + reach, p },
  }
}
