// Thresholds whose breakpoint ends on an observation, where the model has a corner.

import leastsq { Bound, Fit, Options }
import ./models { Sample, agree, is_between, samples, standard_errors }

fn threshold(p: [F64], s: Sample) -> F64 { p[0] + p[1] * max(0.0, s.x - p[2]) - s.y }

fn measured(ys: [F64]) -> List<Sample> { samples(ys.size, x => ys[Int(x)]) }

const start = [0.0, 1.0, 5.5]
const rises_at_4 = [0.6, 0.8, 0.7, 1.3, 0.7, 2.6, 5.4, 6.9, 9.4, 11.4, 13.0, 15.2]
const rises_at_7 = [0.8, 1.0, 0.6, 0.1, 1.8, 0.5, 0.5, 0.5, 3.1, 5.9, 7.9, 10.3]
const rises_at_8 = [1.1, 1.5, 0.9, 1.0, 0.2, 2.0, 0.5, 1.0, 0.5, 3.4, 4.7, 7.2]

fn check_minimum(fit: Fit, parameters: [F64], loss: F64) {
  expect fit.stop.is_converged
  expect agree(fit.parameters, parameters, 1e-4) and agree([fit.loss], [loss], 1e-5)
}

fn check_error(fit: Fit, parameter: Int, low: F64, high: F64) {
  expect fit.uncertainties[parameter] is :standard_error(error) and is_between(error, low, high)
}

test "a slope and a breakpoint on an observation are separable" {
  fit = leastsq.fit(measured(rises_at_4), start, threshold)
  check_minimum(fit, [0.8406, 2.0683, 4.0], 0.81165)
  check_error(fit, 0, 0.1343, 0.1502)
  check_error(fit, 1, 0.04634, 0.05675)
  check_error(fit, 2, 0.1186, 0.1388)
}

test "a breakpoint on an observation doesn't shrink the slope's error" {
  fit = leastsq.fit(measured(rises_at_8), start, threshold)
  check_minimum(fit, [0.9818, 2.0364, 8.0], 2.68545)
  check_error(fit, 0, 0.1821, 0.1931)
  check_error(fit, 1, 0.2443, 0.3863)
  check_error(fit, 2, 0.2436, 0.4194)
}

test "a breakpoint on an observation is detectable" {
  fit = leastsq.fit(measured(rises_at_7), start, threshold)
  check_minimum(fit, [0.7385, 2.4138, 7.0], 1.92585)
  check_error(fit, 0, 0.1635, 0.1748)
  check_error(fit, 1, 0.1463, 0.2069)
  check_error(fit, 2, 0.1652, 0.2443)
}

test "exact weights set the errors of a breakpoint on an observation" {
  options = Options { weights: List.filled(12, 4.0), noise: :from_weights }
  fit = leastsq.fit(measured(rises_at_8), start, threshold, options)
  check_minimum(fit, [0.9818, 2.0364, 8.0], 10.7418)
  check_error(fit, 0, 0.1667, 0.1768)
  check_error(fit, 1, 0.2236, 0.3536)
  check_error(fit, 2, 0.2230, 0.3839)
}

test "two levels are inseparable, and a breakpoint on an observation keeps its error" {
  fit = leastsq.fit(measured(rises_at_4), [0.0, 1.0, 5.5, 0.0], (p, s) => threshold(p, s) + p[3])
  expect fit.stop.is_converged and agree([fit.loss], [0.81165], 1e-5)
  expect agree(fit.parameters[1..3], [2.0683, 4.0], 1e-4)
  expect fit.uncertainties[0] == :inseparable and fit.uncertainties[3] == :inseparable
  check_error(fit, 1, 0.04634, 0.05675)
  check_error(fit, 2, 0.1186, 0.1388)
}

test "a breakpoint that's bounded beyond the data is undetectable, and so is its slope" {
  options = Options { bounds: [Bound {}, Bound {}, Bound { low: 12.0, high: 20.0 }] }
  fit = leastsq.fit(measured(rises_at_4), [0.0, 1.0, 15.0], threshold, options)
  expect fit.stop.is_converged and fit.uncertainties[1..] == [:undetectable, :undetectable]
  expect agree([fit.parameters[0], standard_errors(fit)[0]], [5.667, 1.558], 1e-3)
}
