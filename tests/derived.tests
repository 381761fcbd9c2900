// Derived values, on examples whose answers are known.

import leastsq { Bound, Derived, Options, RequestError, Uncertainty }
import ./calls { Derivatives }
import ./checks { check_derived, check_derived_interval }
import ./models {
  Sample, all_losses, decay, doses, hill, hill_gradient, line, measured, near_a_line, noisy_decay,
  rises_at_8, split_line, threshold,
}

// Fits the model, and asks for the function's value.
fn derive(
  points: [Sample],
  start: [F64],
  model: fn([F64], Sample) -> F64,
  function: fn([F64]) -> F64,
  options: Options = Options {},
  level: F64 = 0.95,
) -> Derived {
  leastsq.fit(points, start, model, options).derive(function, points, model, options, level)
}

fn of_three(model: fn([F64], Sample) -> F64, function: fn([F64]) -> F64) -> Derived {
  derive(measured(near_a_line), [0.0, 0.0, 0.0], model, function)
}

const tolerance = 1e-4
const end_tolerance = 3e-5

fn check_no_error(found: Derived, reason: Uncertainty) {
  expect found.uncertainty == reason and found.interval is none
}

fn at_10(p: [F64]) -> F64 { p[0] + 10.0 * p[1] }

test "a prediction allows for how the parameters vary together" {
  points = measured(near_a_line)
  found = leastsq.fit(points, [0.0, 0.0], line).derive(at_10, points, line, Options {})
  check_derived(found, 39.9143, 0.17854, tolerance)
  check_derived_interval(found, 39.4186, 40.4100, end_tolerance)
}

test "a derived interval follows the level and the kind of noise" {
  points = measured(near_a_line)
  at_99 = derive(points, [0.0, 0.0], line, p => p[1], level: 0.99)
  check_derived_interval(at_99, 1.8817, 2.0954, end_tolerance)
  known = Options { weights: points.map(_ => 100.0), noise: :from_weights }
  by_weights = derive(points, [0.0, 0.0], line, p => p[1], known)
  check_derived_interval(by_weights, 1.9417, 2.0354, end_tolerance)
}

test "a derived value needs a level between 0 and 1, and a fit that has converged" {
  points = measured(near_a_line)
  expect derive(
    points,
    [0.0, 0.0],
    line,
    at_10,
    level: each(0.0, 1.0, F64.nan()),
  ) fails RequestError.invalid_level
  expect derive(points, [0.0, 0.0], line, at_10, Options {
    max_iterations: 0,
  }) fails RequestError.not_converged
}

test "inseparable parameters give an error only to a combination that's determined" {
  check_derived(of_three(split_line, p => p[0] + p[2] + 10.0 * p[1]), 39.9143, 0.17854, tolerance)
  logarithm = of_three(split_line, p => (p[0] + p[2]).ln())
  check_derived(logarithm, 2.99716, 0.070276 / 20.02857, tolerance)
  check_no_error(of_three(split_line, p => p[0] - p[2]), :inseparable)
  check_no_error(of_three(split_line, p => p[0] + 1.000001 * p[2]), :inseparable)
  check_no_error(of_three(split_line, p => p[1] + 1e-14 * p[2]), :inseparable)
}

test "a value that uses an undetectable parameter is flagged, however faintly it does" {
  share = each(1.0, 1e-20)
  check_no_error(of_three(line, p => at_10(p) + share * p[2]), :undetectable)
  check_derived(of_three(line, at_10), 39.9143, 0.17854, tolerance)
}

test "fixed parameters count as exact" {
  options = Options { bounds: [Bound.fixed(20.0), Bound {}] }
  prediction = derive(measured(near_a_line), [20.0, 0.0], line, at_10, options)
  check_derived(prediction, 39.9636, 0.11950, tolerance)
  exact = derive(measured(near_a_line), [20.0, 0.0], line, p => p[0], options)
  check_derived(exact, 20.0, 0.0, tolerance)
  check_derived_interval(exact, 20.0, 20.0, end_tolerance)
}

test "a function that returns a parameter has that parameter's standard error" {
  options = Options { loss: each(all_losses(0.04)), noise: each(:from_residuals, :from_weights) }
  fit = leastsq.fit(noisy_decay(), [1.0, 1.0], decay, options)
  for j, value in fit.parameters {
    error = fit.standard_error(j) else panic("a decay is determined")
    check_derived(fit.derive(p => p[j], noisy_decay(), decay, options), value, error, tolerance)
  }
}

test "with no spare observations, a derived value's noise is unknown" {
  check_no_error(derive(measured([1.0, 3.0]), [0.0, 0.0], line, at_10), :unknown_noise)
}

test "an interval too large for a float makes its value undetectable" {
  points = measured([-1.0, 2.0, -1.0])
  check_no_error(derive(points, [0.0, 0.0], line, p => 1e308 * p[1].tanh()), :undetectable)
}

fn of_doses(derivatives: Derivatives, function: fn([F64]) -> F64) -> Derived {
  options = Options { bounds: [Bound {}, Bound { low: 0.0 }, Bound {}] }
  fit = derivatives.fit(doses(), [100.0, 30.0, 1.0], hill, hill_gradient, options)
  derivatives.derive(fit, function, doses(), hill, hill_gradient, options)
}

test "a dose-response curve gives an EC90 and a prediction, with or without derivatives" {
  derivatives = each(Derivatives.all)
  check_derived(of_doses(derivatives, p => p[1] * 9.0.pow(1.0 / p[2])), 293.65, 252.85, tolerance)
  prediction = of_doses(derivatives, p => hill(p, Sample { x: 50.0, y: 0.0 }))
  check_derived(prediction, 52.963, 2.8152, tolerance)
  check_derived_interval(prediction, 45.726, 60.200, end_tolerance)
}

test "a function whose value or slope isn't finite is refused" {
  points = measured([0.5, -0.1, 0.4, 0.0])
  expect derive(
    points,
    [1.0],
    (p, s) => p[0].sqrt() - s.y,
    p => (p[0] - 1.0).sqrt(),
  ) fails RequestError.value_not_finite

  positive = Options { bounds: [Bound { low: 0.0 }] }
  expect derive(
    points,
    [1.0],
    (p, s) => p[0] + s.y,
    p => p[0].sqrt(),
    positive,
  ) fails RequestError.slope_not_finite(0)
}

fn threshold_at(x: F64) -> Derived {
  derive(measured(rises_at_8), [0.0, 1.0, 5.5], threshold, p => threshold(p, Sample { x, y: 0.0 }))
}

test "on a corner, the worse side decides" {
  check_derived(threshold_at(12.0), 9.1273, 0.8344, tolerance)
}

test "a function that shares the model's corner is judged on the same side as the model" {
  // This is the error at the end of a line through the last four points.
  check_derived(threshold_at(8.0), 0.98182, (0.7 * 2.68545 / 9.0).sqrt(), tolerance)
  check_derived(threshold_at(7.0), 0.98182, 0.19313, tolerance)
}

test "a function with a corner of its own gets its worse side's error" {
  points = measured(near_a_line)
  fit = leastsq.fit(points, [0.0, 0.0], line)
  sign = each(1.0, -1.0)
  excess =
    fit.derive(p => max(sign * (at_10(p) - at_10(fit.parameters)), 0.0), points, line, Options {})
  check_derived(excess, 0.0, 0.17854, tolerance)
}

test "where a corner's sides have different degrees of freedom, both requests use the fewer" {
  // Beyond the last observation, the breakpoint is undetectable. So the sides have 3 degrees and 4.
  points = measured([1.1, 0.9, 1.2, 1.0, 0.8])
  options = Options { bounds: [Bound {}, Bound.fixed(1.0), Bound {}] }
  fit = leastsq.fit(points, [1.0, 1.0, 4.0], threshold, options)
  reach = 3.18245 * (0.1 / 3.0).sqrt()
  level = fit.derive(p => p[0], points, threshold, options)
  check_derived_interval(level, 1.0 - reach / 2.0, 1.0 + reach / 2.0, end_tolerance)
  expect fit.interval(0, points, threshold, options) is :between(_, high)
    and high.value.is_near(1.0 + reach / 5.0.sqrt(), 1e-4)
}

test "a value is flagged even where it has no slope along the direction that the data miss" {
  check_no_error(of_three(line, p => p[2] * p[2]), :undetectable)
  check_no_error(of_three(line, p => at_10(p) * p[2].cos()), :undetectable)
  check_no_error(derive(measured(near_a_line), [0.0; 4], line, p => p[2] * p[3]), :undetectable)
  check_no_error(derive(measured([0.0; 4]), [0.0; 3], line, p => p[2] * p[2]), :undetectable)

  gap = of_three(split_line, p => p[0] - p[2]).value
  check_no_error(of_three(split_line, p => p[1] + (p[0] - p[2] - gap).powi(2)), :inseparable)
}

test "a combination that's determined gets an error, though the direction that it ignores curves" {
  found = derive(
    measured(near_a_line),
    [1.0, 1.0, 1.0],
    (p, s) => p[0] * p[2] + p[1] * s.x - s.y,
    p => p[0] * p[2] + 10.0 * p[1],
  )

  check_derived(found, 39.9143, 0.17854, tolerance)
}
