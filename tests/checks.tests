// Checks that several test files share. Each caller gives its own tolerance.

import leastsq { Derived, End, EndKind, Fit, Interval }
import ./models { agree }

// Both tolerances are relative, and the first serves for the loss too unless it has its own.
pub fn check_minimum(
  fit: Fit,
  parameters: [F64],
  loss: F64,
  tolerance: F64,
  loss_tolerance: F64? = none,
) {
  expect fit.stop.is_converged
  expect agree(fit.parameters, parameters, tolerance)
  expect agree([fit.loss], [loss], loss_tolerance else tolerance)
}

// Both tolerances are relative, and the first serves for the error too unless it has its own.
pub fn check_derived(
  found: Derived,
  value: F64,
  error: F64,
  tolerance: F64,
  error_tolerance: F64? = none,
) {
  expect agree([found.value], [value], tolerance)
  expect found.uncertainty is :standard_error(own)
    and agree([own], [error], error_tolerance else tolerance)
}

// The tolerance is relative.
pub fn check_derived_interval(found: Derived, low: F64, high: F64, tolerance: F64) {
  expect found.interval is some((from, to)) and agree([from, to], [low, high], tolerance)
}

pub fn ends(interval: Interval) -> (End, End) {
  :between(low, high) = interval else panic("there's no interval: {interval}")
  (low, high)
}

// How far an end may be from where it's expected.
pub type Tolerance = absolute(F64) | relative(F64)

pub fn check_end(end: End, value: F64, tolerance: Tolerance, kind: EndKind = :found) {
  expect end.kind == kind
  expect end.value.is_near(value, match tolerance {
    :absolute(distance) => distance
    :relative(share) => share * value.abs()
  })
}

pub fn check_found(interval: Interval, low: F64, high: F64, tolerance: Tolerance) {
  check_end(ends(interval).0, low, tolerance)
  check_end(ends(interval).1, high, tolerance)
}
