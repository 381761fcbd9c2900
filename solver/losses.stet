// What a residual costs.

import math

// A robust loss is like `squared` for residuals well under its scale, and grows more slowly beyond
// it, so that outliers pull less. The scale is in the units of the weighted residuals.
pub type Loss =
  | squared
  | huber(F64)  // r^2 up to the scale s, and then 2s|r| - s^2.
  | soft_l1(F64)  // 2s^2 (sqrt(1 + (r/s)^2) - 1), which is a smooth version of huber.
  | cauchy(F64)  // s^2 ln(1 + (r/s)^2). It all but ignores far outliers, but has more local minima.

pub fn is_valid(loss: Loss) -> Bool {
  match loss {
    :squared => true
    :huber(scale) | :soft_l1(scale) | :cauchy(scale) => scale > 0.0 and scale.is_finite()
  }
}

// These are arranged to keep their digits when the residual is far above or below the scale.
pub fn cost(loss: Loss, residual: F64) -> F64 {
  size = residual.abs()
  match loss {
    :squared => size * size
    :huber(scale) => if size <= scale { size * size } else { 2.0 * (scale * (size - 0.5 * scale)) }
    :soft_l1(scale) => if size <= scale {
      size * (size * (2.0 / ((size / scale).hypot(1.0) + 1.0)))
    } else {
      size * (scale * (2.0 / ((scale / size).hypot(1.0) + scale / size)))
    }
    :cauchy(scale) => {
      ratio = size / scale
      if ratio < 1e-8 { return size * size }
      growth = if ratio < 1e8 { (ratio * ratio).log1p() } else { 2.0 * (size.ln() - scale.ln()) }
      scale * (scale * growth)
    }
  }
}

pub fn total(loss: Loss, residuals: [F64]) -> F64 { math.sum_of(residuals, r => cost(loss, r)) }

// With each residual multiplied by this, plain least squares has the same gradient as the loss.
// It's the square root of cost'(r) / 2r.
pub fn discount(loss: Loss, residual: F64) -> F64 {
  size = residual.abs()
  match loss {
    :squared => 1.0
    :huber(scale) => if size <= scale { 1.0 } else { (scale / size).sqrt() }
    :soft_l1(scale) => (scale / size.hypot(scale)).sqrt()
    :cauchy(scale) => scale / size.hypot(scale)
  }
}

// Half the second derivative of the cost. It's 1 for a small residual, and less for an outlier.
pub fn curvature(loss: Loss, residual: F64) -> F64 {
  weight = discount(loss, residual).powi(2)
  match loss {
    :squared => 1.0
    :huber(scale) => if residual.abs() <= scale { 1.0 } else { 0.0 }
    :soft_l1(_) => weight.powi(3)
    :cauchy(_) => weight * (2.0 * weight - 1.0)
  }
}
