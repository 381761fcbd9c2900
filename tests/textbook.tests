// Plain formulas and searches that judge the solver. They share no code with it, and mustn't.

import leastsq { Loss }
import ./models { Sample }

// The rise at 95% when the noise comes from the weights, which is the normal quantile's square.
pub const normal_rise = 3.841459

// The losses as a textbook writes them: the scale squared, times a function of r / scale. Where
// that ratio is extreme, this is the formula's limit, which is right to the last digit.
pub fn textbook_cost(loss: Loss, r: F64) -> F64 {
  scale = match loss {
    :squared => return r * r
    :huber(s) | :soft_l1(s) | :cauchy(s) => s
  }

  z = r.abs() / scale
  if z < 1e-20 { return r * r }
  if z > 1e20 {
    if loss is :cauchy(_) { return scale * (scale * (2.0 * (r.abs().ln() - scale.ln()))) }
    return 2.0 * (scale * r.abs())
  }

  at_scale_1 = match loss {
    :squared => z * z
    :huber(_) => if z <= 1.0 { z * z } else { 2.0 * z - 1.0 }
    :soft_l1(_) => 2.0 * (0.5 * (z * z).log1p()).expm1()
    :cauchy(_) => (z * z).log1p()
  }

  scale * (scale * at_scale_1)
}

// The intercept and the slope with the least squared loss.
pub fn best_line(points: [Sample]) -> [F64; 2] {
  (x, y) = (points.sum(s => s.x) / F64(points.size), points.sum(s => s.y) / F64(points.size))
  slope = points.sum(s => (s.x - x) * (s.y - y)) / points.sum(s => (s.x - x).powi(2))
  [y - slope * x, slope]
}

// The least of a function with one valley, by a ternary search. A tie keeps the lower part, since
// some of these functions level off above their valley.
pub fn least_between(from: F64, to: F64, rounds: Int, function: fn(F64) -> F64) -> F64 {
  var low = from, high = to
  for _ in 0..rounds {
    (left, right) = (0.55 * low + 0.45 * high, 0.45 * low + 0.55 * high)
    if function(left) <= function(right) { high = right } else { low = left }
  }

  function(low)
}
