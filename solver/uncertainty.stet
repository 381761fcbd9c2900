// Standard errors, and the parameters that can't be given one.

import math
import ./linear { Linear, error_margin }
import ./losses
import ./problem { Point, Problem }
import ./qr { Pivoted }

pub type StandardError = F64 where 0.0 <= it <= F64.max_value()

pub type Uncertainty =
  | standard_error(StandardError)
  | undetectable
  | inseparable
  | fixed
  | unknown_noise

pub Uncertainty is Shown {
  fn text(self) -> Text {
    match self {
      :standard_error(error) => "standard error {error}"
      :undetectable => "the data can't detect it"
      :inseparable => "the data can't tell it from other parameters"
      :fixed => "held fixed by its bound"
      :unknown_noise => "too few residuals are left to estimate the noise"
    }
  }
}

// Gives each parameter the worst of its verdicts on the sides of a corner. A smooth point has one
// side.
pub fn assess_sides(problem: Problem, point: Point, sides: [Linear]) -> List<Uncertainty> {
  require sides.size > 0

  claim result.size == problem.bounds.size
  claim every j, bound in problem.bounds { (result[j] == :fixed) == (bound.low == bound.high) }

  // No side may doubt a parameter that gets an error, or give it a larger one.
  claim every j, verdict in result {
    if verdict is :standard_error(error) {
      every side in sides {
        assess(problem, point, side)[j] is :standard_error(own) and own <= error
      }
    }
  }

  // Every verdict is some side's, so a parameter that they all determine isn't flagged.
  claim every j, verdict in result {
    sides.any(side => assess(problem, point, side)[j] == verdict)
  }

  var worst = assess(problem, point, sides[0])
  for side in sides[1..] {
    verdicts = assess(problem, point, side)
    worst = List.filled_by(worst.size, j => worse(worst[j], verdicts[j]))
  }

  worst
}

pub fn worse(a: Uncertainty, b: Uncertainty) -> Uncertainty {
  match (a, b) {
    (:standard_error(x), :standard_error(y)) => if x < y { b } else { a }
    (:standard_error(_), _) | (_, :undetectable) | (:unknown_noise, :inseparable) => b
    else => a
  }
}

// Returns one for each parameter. A parameter that's at a bound is treated as if it could cross it.
fn assess(problem: Problem, point: Point, slopes: Linear) -> List<Uncertainty> {
  claim result.size == problem.bounds.size
  claim every j, bound in problem.bounds { (result[j] == :fixed) == (bound.low == bound.high) }

  // A derivative that's within ten times its own error vouches for nothing.
  claim every j, error in slopes.relative_errors {
    if j < result.size and not (error * 10.0 < 1.0) { result[j] is :undetectable | :fixed }
  }

  var verdicts = problem.bounds.map(bound => {
    if bound.is_fixed() { Uncertainty.fixed } else { :undetectable }
  })

  separated = separate(problem, slopes)
  noise = noise_level(problem, point, slopes, separated.rank)
  for k, spread in spreads(separated) {
    j = separated.order[k]
    verdicts[j] = match (spread, noise) {
      (none, _) => :inseparable
      (_, none) => :unknown_noise
      (some(amount), some(level)) => {
        error = amount / slopes.relative_errors[j] * (level / slopes.norms[j])
        if StandardError.of(error) is some(finite) {
          :standard_error(finite)
        } else {
          :undetectable
        }
      }
    }
  }

  verdicts
}

// Sorts the parameters that the data detect into independent ones and the rest.
pub fn separate(problem: Problem, slopes: Linear) -> Pivoted {
  slopes.separate(slopes.detected(problem.bounds))
}

// For each column, the standard deviation of its coefficient under unit noise, or none if other
// columns can stand in for it. An independent column's spread allows for whatever the dependent
// ones can do together, since the pivoted columns span that too.
pub fn spreads(separated: Pivoted) -> List<F64?> {
  rank = separated.rank

  // A spread is the length of a row of the triangle's inverse.
  var variances = List.filled(rank, 0.0)
  for k in 0..rank {
    var unit = List.filled(k + 1, 0.0)
    unit[k] = 1.0
    for i, x in qr.back_substitute(separated.columns, unit) { variances[i] += x * x }
  }

  // How much each independent column is used in making up the dependent ones.
  var shares = List.filled(rank, 0.0)
  for dependent in separated.columns[rank..] {
    for i, x in qr.back_substitute(separated.columns, dependent[..rank]) {
      shares[i] = max(shares[i], x.abs())
    }
  }

  List.filled_by(separated.columns.size, k => {
    if k >= rank { return none }

    // Each column's error has length 1, so errors alone can make a share as large as the spread.
    // And 1 / spread is the column's distance from the span of the other independent ones.
    spread = variances[k].sqrt()
    if shares[k] <= error_margin * spread and error_margin * spread < 1.0 { spread } else { none }
  })
}

// The standard deviation of a discounted residual, or none if the data can't show it.
pub fn noise_level(problem: Problem, point: Point, slopes: Linear, rank: Int) -> F64? {
  if problem.noise is :from_weights { return 1.0 }

  spare = try spare_of(problem, point, rank)

  // Huber's (1981) variance of a robust estimate, adjusted for the discount that the derivatives
  // already have. For a squared loss this factor is 1.
  mean_discount = (math.dot(point.discounts, point.discounts) / F64(point.residuals.size)).sqrt()
  robust_factor = mean_discount * F64(spare.degrees) / spare.curvature

  // Without this floor, a perfect fit would vouch for parameters that only act through rounding.
  scatter = max(point.scatter(), linear.rounding(point.parameters, slopes.norms))
  robust_factor * scatter / F64(spare.degrees).sqrt()
}

// The residuals that are left to show the noise: how many, and what they count for under the loss.
pub data Spare { degrees: Int, curvature: F64 }

// The fit can always bring `rank` residuals to zero, so that many say nothing about the noise.
pub fn spare_of(problem: Problem, point: Point, rank: Int) -> Spare? {
  degrees = point.residuals.size - rank
  curvature = math.sum_of(point.residuals, r => losses.curvature(problem.loss, r)) - F64(rank)
  if degrees <= 0 or curvature <= 0.0 { none } else { Spare { degrees, curvature } }
}
