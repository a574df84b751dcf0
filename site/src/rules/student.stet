// Student's t distribution, for a whole number of degrees of freedom.
import math { pi }

pub type Freedom = Int where it >= 1

// The chance of a value at least as far from zero as t, on either side. It's the finite series in
// Abramowitz and Stegun, 26.7.3 and 26.7.4, which is good to about twelve decimal places.
pub fn two_sided_p(t: F64, freedom: Freedom) -> F64 {
  angle = (t.abs() / F64(freedom).sqrt()).atan()
  cosine = angle.cos()
  is_odd = freedom % 2 == 1
  var term = if is_odd { cosine } else { 1.0 }, series = 0.0
  for power in (freedom % 2)..(freedom - 1) by 2 {
    series += term
    term *= cosine * cosine * F64(power + 1) / F64(power + 2)
  }

  inside = if is_odd { (angle + angle.sin() * series) * 2.0 / pi } else { angle.sin() * series }
  max(0.0, 1.0 - inside)
}

// How many standard errors a 95% interval reaches to each side.
pub fn reach_95(freedom: Freedom) -> F64 {
  // It falls from 12.71 at one degree of freedom toward the normal distribution's 1.96.
  var low = 1.9, high = 13.0
  for _ in 0..36 {
    middle = (low + high) / 2.0
    if two_sided_p(middle, freedom) > 0.05 { low = middle } else { high = middle }
  }

  high
}
