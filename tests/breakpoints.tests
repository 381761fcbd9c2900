// Thresholds whose breakpoint ends on an observation, where the model has a corner.

import leastsq { Bound, Fit, Options, RequestError }
import ./checks { agree, check_minimum, is_between, standard_errors }
import ./models { Sample, measured, rises_at_8, samples, threshold }

const start = [0.0, 1.0, 5.5]
const rises_at_4 = [0.6, 0.8, 0.7, 1.3, 0.7, 2.6, 5.4, 6.9, 9.4, 11.4, 13.0, 15.2]
const rises_at_7 = [0.8, 1.0, 0.6, 0.1, 1.8, 0.5, 0.5, 0.5, 3.1, 5.9, 7.9, 10.3]

fn check_error(fit: Fit, parameter: Int, low: F64, high: F64) {
  expect fit.uncertainties[parameter] is :standard_error(error) and is_between(error, low, high)
}

test "a slope and a breakpoint on an observation are separable" {
  fit = leastsq.fit(measured(rises_at_4), start, threshold)
  check_minimum(fit, [0.8406, 2.0683, 4.0], 0.81165, 1e-4, loss_tolerance: 1e-5)
  check_error(fit, 0, 0.1343, 0.1502)
  check_error(fit, 1, 0.04634, 0.05675)
  check_error(fit, 2, 0.1186, 0.1388)
}

test "a breakpoint on an observation doesn't shrink the slope's error" {
  fit = leastsq.fit(measured(rises_at_8), start, threshold)
  check_minimum(fit, [0.9818, 2.0364, 8.0], 2.68545, 1e-4, loss_tolerance: 1e-5)
  check_errors_at_8(fit)
}

fn check_errors_at_8(fit: Fit) {
  check_error(fit, 0, 0.1821, 0.1931)
  check_error(fit, 1, 0.2443, 0.3863)
  check_error(fit, 2, 0.2436, 0.4194)
}

test "a breakpoint on an observation is detectable" {
  fit = leastsq.fit(measured(rises_at_7), start, threshold)
  check_minimum(fit, [0.7385, 2.4138, 7.0], 1.92585, 1e-4, loss_tolerance: 1e-5)
  check_error(fit, 0, 0.1635, 0.1748)
  check_error(fit, 1, 0.1463, 0.2069)
  check_error(fit, 2, 0.1652, 0.2443)
}

test "exact weights set the errors of a breakpoint on an observation" {
  options = Options { weights: List.filled(12, 4.0), noise: :from_weights }
  fit = leastsq.fit(measured(rises_at_8), start, threshold, options)
  check_minimum(fit, [0.9818, 2.0364, 8.0], 10.7418, 1e-4, loss_tolerance: 1e-5)
  check_error(fit, 0, 0.1667, 0.1768)
  check_error(fit, 1, 0.2236, 0.3536)
  check_error(fit, 2, 0.2230, 0.3839)
}

test "two levels are inseparable, and a breakpoint on an observation keeps its error" {
  fit = leastsq.fit(measured(rises_at_4), [0.0, 1.0, 5.5, 0.0], (p, s) => threshold(p, s) + p[3])
  expect fit.stop.is_converged and agree([fit.loss], [0.81165], 1e-5)
  expect agree(fit.parameters[1..3], [2.0683, 4.0], 1e-4)
  expect fit.uncertainties[0] == :inseparable and fit.uncertainties[3] == :inseparable
  check_error(fit, 1, 0.04634, 0.05675)
  check_error(fit, 2, 0.1186, 0.1388)
}

test "a breakpoint that's bounded beyond the data is undetectable, and so is its slope" {
  options = Options { bounds: [Bound {}, Bound {}, Bound { low: 12.0, high: 20.0 }] }
  fit = leastsq.fit(measured(rises_at_4), [0.0, 1.0, 15.0], threshold, options)
  expect fit.stop.is_converged and fit.uncertainties[1..] == [:undetectable, :undetectable]
  expect agree([fit.parameters[0], standard_errors(fit)[0]], [5.667, 1.558], 1e-3)
}

test "a corner gives each parameter the larger of its two errors" {
  bound = each(Bound {}, Bound { high: 20.0 }, Bound { low: 0.0, high: 11.0 })
  options = Options { bounds: [Bound {}, Bound {}, bound] }
  fit = leastsq.fit(measured(rises_at_8), start, threshold, options)
  expect agree(standard_errors(fit), [0.1931, 0.3863, 0.4194], 1e-3)
}

fn describe(parameters: [F64], bound: Bound = Bound {}) -> Fit {
  options = Options { bounds: [Bound {}, Bound {}, bound], max_iterations: 0 }
  leastsq.fit(measured(rises_at_8), parameters, (p, s) => {
    expect bound.low <= p[2] <= bound.high
    threshold(p, s)
  }, options)
}

test "a parameter that only one side determines is flagged" {
  // Below the first observation the breakpoint is just a second level.
  expect describe([1.0, 2.0, 0.0]).uncertainties is [:inseparable, :standard_error(_), :inseparable]

  // Above the last but one it shares one observation with the slope, and then it has none.
  expect describe([1.0, 2.0, 10.0]).uncertainties
    is [:standard_error(_), :inseparable, :inseparable]
  expect describe([1.0, 2.0, 11.0], each(Bound {}, Bound { low: 0.0, high: 11.1 })).uncertainties
    is [:standard_error(_), :undetectable, :undetectable]
}

const minimum_at_8 = [54.0 / 55.0, 112.0 / 55.0, 8.0]

test "a side that a bound shuts out doesn't count" {
  below = describe(minimum_at_8, Bound { high: 8.0 })
  expect agree(standard_errors(below), [0.1931, 0.2443, 0.2436], 1e-3)
  above = describe(minimum_at_8, Bound { low: 8.0 })
  expect agree(standard_errors(above), [0.1821, 0.3863, 0.4194], 1e-3)
}

test "a corner is found between close bounds" {
  bound = Bound { low: 8.0 - each(1e-8, 1e-4, 1.0), high: 8.0 + each(1e-8, 1e-4, 1.0) }
  check_errors_at_8(describe(minimum_at_8, bound))
}

test "a corner is found far from the origin, and in single precision" {
  origin = each(1e3, 1e6, 1.8e9)
  points = measured(rises_at_8).map(s => Sample { x: origin + s.x, y: s.y })
  far = leastsq.fit(points, [0.0, 1.0, origin + 5.5], threshold)
  single = leastsq.fit(measured(rises_at_8), start, (p, s) => {
    F64(F32(p[0]) + F32(p[1]) * max(0.0, F32(s.x) - F32(p[2]))) - s.y
  })

  check_errors_at_8(far)
  check_errors_at_8(single)
}

test "a parameter that only has an effect beside the corner is still undetectable" {
  // The amplitude would have to be negative, so it ends at 0.
  fit = leastsq.fit(measured(rises_at_8), [each(0.0, 1e-17), 0.1], (p, s) => {
    p[0].abs() * (p[1] * s.x).exp() + s.y
  })

  expect fit.stop.is_converged and fit.uncertainties is [:standard_error(_), :undetectable]
}

test "unused and fixed parameters stay as they are at a corner" {
  options = Options { bounds: [Bound {}, Bound {}, Bound {}, Bound {}, Bound.fixed(1.0)] }
  fit = leastsq.fit(
    measured(rises_at_8),
    [0.0, 1.0, 5.5, 1.0, 1.0],
    (p, s) => p[4] * threshold(p, s),
    options,
  )
  expect fit.uncertainties[3..] == [:undetectable, :fixed]
  expect agree(standard_errors(fit)[..3], [0.1931, 0.3863, 0.4194], 1e-3)
}

test "supplied derivatives are believed at a corner" {
  fit = leastsq.fit_with_derivatives(
    measured(rises_at_8),
    minimum_at_8,
    threshold,
    (p, s, edit slopes) => {
      slopes[0] = 1.0
      if s.x >= p[2] { (slopes[1], slopes[2]) = (s.x - p[2], -p[1]) }
    },
    Options { max_iterations: 0 },
  )

  expect agree(standard_errors(fit), [0.1931, 0.2443, 0.2436], 1e-3)
}

test "a corner is found where two parameters meet at their bounds" {
  options = Options { bounds: [Bound { low: 0.0 }, Bound { low: 0.0 }], noise: :from_weights }
  fit = leastsq.fit(
    [0, 1],
    [0.0, 0.0],
    (p, i) => 1.0 + [p[0] + p[1], (p[0] - p[1]).abs()][i],
    options,
  )
  expect fit.stop.is_converged and agree(standard_errors(fit), [0.5.sqrt(); 2], 1e-6)
}

fn by_abs(p: [F64], s: Sample) -> F64 {
  p[0] + p[1] * (s.x - p[2] + (s.x - p[2]).abs()) / 2.0 - s.y
}

fn check_both_sides(ys: [F64], parameters: [F64], errors: [F64]) {
  fit = leastsq.fit(measured(ys), start, by_abs)
  expect fit.stop.is_converged and agree(fit.parameters, parameters, 1e-4)
  expect agree(standard_errors(fit), errors, 1e-3)
  matrix = fit.covariance(measured(ys), by_abs, Options {})
  for j, error in errors { expect matrix[j][j].sqrt() >= 0.999 * error }
}

test "a breakpoint that stops a hair short of an observation gets the worse side's errors" {
  check_both_sides(
    [0.7, 1.3, 0.2, 0.3, 0.7, 0.9, 1.5, 0.4, 3.1, 5.1, 6.2, 8.5],
    [0.8, 1.93, 7.0],
    [0.1792, 0.2120, 0.3131],
  )

  check_both_sides(
    [-0.2, 1.3, 1.2, 1.0, 2.0, 0.7, 0.8, 2.8, 5.5, 7.1, 9.1, 10.7],
    [1.0, 2.0, 6.0],
    [0.2396, 0.1856, 0.3271],
  )
}

fn two_thresholds(p: [F64], s: Sample) -> F64 {
  p[0] + p[1] * max(0.0, s.x - p[2]) + p[3] * max(0.0, s.x - p[4]) - s.y
}

test "a parameter that's inseparable a hair away is flagged" {
  points = measured([0.8, 1.1, 0.9, 1.4, 3.2, 3.8, 5.2, 7.6])
  fit = leastsq.fit(points, [1.0, 1.0, 2.0, 1.0, 5.0], two_thresholds)
  expect fit.stop.is_converged and agree([fit.loss], [0.2867], 2e-4)
  expect fit.parameters[4].is_near(6.0, 1e-7) and fit.undetermined() == [3, 4]
  expect fit.covariance(points, two_thresholds, Options {}) fails RequestError.no_standard_error(
    3,
    :inseparable,
  )
}
