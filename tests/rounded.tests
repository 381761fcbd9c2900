// Derived values whose functions are flat at the fit, because they round or stop iterating early.

import leastsq { Derived, Options }
import ./models { agree, line, line_gradient, measured }

// The line's parameters are 1.057 ± 0.12 and 1.977 ± 0.04.
fn of_line(function: fn([F64]) -> F64) -> Derived {
  points = measured([1.1, 2.9, 5.2, 6.8, 9.1, 10.9])
  if each(false, true) {
    return leastsq.fit(points, [0.0, 0.0], line).derive(function, points, line, Options {})
  }

  fit = leastsq.fit_with_derivatives(points, [0.0, 0.0], line, line_gradient)
  fit.derive_with_derivatives(function, points, line, line_gradient, Options {})
}

fn check(found: Derived, value: F64, error: F64, tolerance: F64) {
  expect agree([found.value], [value], 2e-4)
  expect found.uncertainty is :standard_error(own) and agree([own], [error], tolerance)
}

// Where a rising function reaches 0.
fn bisect(from: F64, to: F64, tolerance: F64, function: fn(F64) -> F64) -> F64 {
  var low = from, high = to
  while high - low > tolerance {
    middle = 0.5 * (low + high)
    if function(middle) < 0.0 { low = middle } else { high = middle }
  }

  0.5 * (low + high)
}

fn round_to(grain: F64, value: F64) -> F64 { grain * (value / grain).round() }

test "a value that's bisected or rounded gets about the unrounded one's error" {
  check(of_line(p => bisect(0.0, 10.0, 0.001, x => p[0] + p[1] * x - 7.0)), 3.006, 0.03585, 0.1)
  check(of_line(p => round_to(0.001, p[0] + 3.0 * p[1])), 6.989, 0.07082, 0.1)
}

test "a formula keeps its error, and a value that the noise can't change is exact" {
  check(of_line(p => (7.0 - p[0]) / p[1]), 3.006, 0.03585, 2e-4)
  check(of_line(_ => 5.0), 5.0, 0.0, 0.0)
  check(of_line(p => min(p[1], 1.0)), 1.0, 0.0, 0.0)
}
