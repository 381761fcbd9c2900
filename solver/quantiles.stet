// How many standard errors either side of an estimate hold a given share of its distribution.

// The continued fraction needs under a hundred terms at any degrees of freedom.
const max_terms = 1000

pub fn normal(level: F64) -> F64 {
  require 0.0 < level < 1.0

  least_where(q => {
    x = q / 2.0.sqrt()
    if level < 0.5 { x.erf() >= level } else { x.erfc() <= 1.0 - level }
  })
}

pub fn student(level: F64, degrees: Int) -> F64 {
  require 0.0 < level < 1.0 and degrees > 0

  half = 0.5 * F64(degrees)
  beta = (half.ln_gamma() + 0.5.ln_gamma() - (half + 0.5).ln_gamma()).exp()
  least_where(q => {
    ratio = q / F64(degrees).sqrt()
    odds = ratio * ratio
    front = ratio * (-(half + 0.5) * odds.log1p()).exp() / beta

    // Near the center this works out the share inside, and beyond it the share in the tails, so
    // that a level near 0 or 1 keeps its digits.
    if q < 2.0 {
      front * beta_fraction(0.5, half, odds / (1.0 + odds)) >= level
    } else {
      front * beta_fraction(half, 0.5, 1.0 / (1.0 + odds)) <= 1.0 - level
    }
  })
}

// The largest quantile, for one degree and the last level below 1, is about 6e15.
const above_every_quantile = 1e17

// Bisects the floats themselves, whose bits are in the same order as they are.
fn least_where(is_enough: fn(F64) -> Bool) -> F64 {
  var low = 0.0.bits(), high = above_every_quantile.bits()
  for _ in 0..64 {
    middle = low + (high - low) / 2
    if is_enough(F64.from_bits(middle)) { high = middle } else { low = middle }
  }

  F64.from_bits(high)
}

// The incomplete beta function, divided by x^a (1 - x)^b. This is its continued fraction
// (Abramowitz and Stegun, 26.5.8), by Lentz's method.
fn beta_fraction(a: F64, b: F64, x: F64) -> F64 {
  var fraction = 1.0, upper = 1.0, lower = 0.0
  for k in 1..max_terms {
    m = F64(k / 2)
    numerator = if k % 2 == 0 { m * (b - m) } else { -(a + m) * (a + b + m) }
    term = numerator * x / ((a + F64(k) - 1.0) * (a + F64(k)))
    upper = 1.0 + term / upper
    lower = 1.0 / (1.0 + term * lower)
    fraction *= upper * lower

    // An even term can be tiny long before the odd ones are done.
    if k % 2 == 1 and (upper * lower).is_near(1.0, 1e-14) { break }
  }

  1.0 / (a * fraction)
}
