// Checks that several test files share. Each caller gives its own tolerance.

import leastsq { Bound, Derived, End, EndKind, Fit, Interval }
import math

// NaN stands for a parameter that has none, so that it agrees with nothing.
pub fn standard_errors(fit: Fit) -> List<F64> {
  List.filled_by(fit.parameters.size, j => fit.standard_error(j) else F64.nan())
}

// Says whether each value is within a relative tolerance of the one expected.
pub fn agree(values: [F64], expected: [F64], tolerance: F64) -> Bool {
  if values.size != expected.size { return false }
  for j, value in values {
    if not value.is_near(expected[j], tolerance * expected[j].abs()) { return false }
  }

  true
}

// Says whether a standard error is between those of a corner's sides, to within 2%.
pub fn is_between(error: F64, low: F64, high: F64) -> Bool { 0.98 * low <= error <= 1.02 * high }

// The variance that a covariance matrix gives a weighted sum of the parameters.
pub fn variance_of(matrix: [List<F64>], weights: [F64]) -> F64 {
  var total = 0.0
  for j, row in matrix {
    for k, entry in row { total += weights[j] * entry * weights[k] }
  }

  total
}

// Rule 2 in NOTES.md.
pub fn check_allowed(parameters: [F64], bounds: [Bound]) {
  expect parameters.size == bounds.size
  for j, value in parameters {
    expect value.is_finite() and bounds[j].low <= value <= bounds[j].high
  }
}

// Both tolerances are relative, and the first serves for the loss too unless it has its own.
pub fn check_minimum(
  fit: Fit,
  parameters: [F64],
  loss: F64,
  tolerance: F64,
  loss_tolerance: F64? = none,
) {
  expect fit.stop.is_converged
  expect agree(fit.parameters, parameters, tolerance)
  expect agree([fit.loss], [loss], loss_tolerance else tolerance)
}

// Both tolerances are relative, and the first serves for the error too unless it has its own.
pub fn check_derived(
  found: Derived,
  value: F64,
  error: F64,
  tolerance: F64,
  error_tolerance: F64? = none,
) {
  expect agree([found.value], [value], tolerance)
  expect found.uncertainty is :standard_error(own)
    and agree([own], [error], error_tolerance else tolerance)
}

// The tolerance is relative.
pub fn check_derived_interval(found: Derived, low: F64, high: F64, tolerance: F64) {
  expect found.interval is some((from, to)) and agree([from, to], [low, high], tolerance)
}

pub fn ends(interval: Interval) -> (End, End) {
  :between(low, high) = interval else panic("there's no interval: {interval}")
  (low, high)
}

// How far an end may be from where it's expected.
pub type Tolerance = absolute(F64) | relative(F64)

pub fn check_end(end: End, value: F64, tolerance: Tolerance, kind: EndKind = :found) {
  expect end.kind == kind
  expect end.value.is_near(value, match tolerance {
    :absolute(distance) => distance
    :relative(share) => share * value.abs()
  })
}

pub fn check_found(interval: Interval, low: F64, high: F64, tolerance: Tolerance) {
  check_end(ends(interval).0, low, tolerance)
  check_end(ends(interval).1, high, tolerance)
}

// Rule 10 in NOTES.md. In units of each standard deviation, Cholesky's method only succeeds if no
// weighted sum has a variance below minus the allowance for rounding.
pub fn check_covariance(matrix: [List<F64>]) {
  var factor = List<List<F64>>()
  for j, row in matrix {
    expect row.size == matrix.size and row.all(entry => entry.is_finite()) and row[j] >= 0.0
    var own = List<F64>()
    for k in 0..=j {
      expect row[k].bits() == matrix[k][j].bits()
      scaled = if row[k] == 0.0 { 0.0 } else { row[k] / row[j].sqrt() / matrix[k][k].sqrt() }
      if k < j {
        own.push((scaled - math.dot(own, factor[k][..k])) / factor[k][k])
      } else {
        left = scaled + 1e-14 - math.dot(own, own)
        expect left > 0.0
        own.push(left.sqrt())
      }
    }

    factor.push(own)
  }
}
