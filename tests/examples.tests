// Everyday uses from start to finish, with the owner's answers to four digits.

import leastsq { Bound, End, Options, RequestError }
import ./calls { Derivatives }
import ./checks {
  agree, check_derived, check_derived_interval, check_end, check_found, check_minimum, ends,
}
import ./models { Sample, hill, hill_gradient, line, line_gradient, measured }

const four_digits = 5e-4

const with_outlier = [1.1, 2.9, 5.2, 16.8, 9.1, 10.9, 13.2, 14.8]

fn at_10(p: [F64]) -> F64 { p[0] + 10.0 * p[1] }

test "a line under a Cauchy loss has its intervals at a level of 0.9" {
  derivatives = each(Derivatives.all)
  (points, options) = (measured(with_outlier), Options { loss: :cauchy(0.5) })
  fit = derivatives.fit(points, [1.0, 2.0], line, line_gradient, options)
  check_minimum(fit, [1.099, 1.981], 1.620, four_digits)

  slope = derivatives.interval(fit, 1, points, line, line_gradient, options, 0.9)
  check_found(slope, 1.920, 2.044, :relative(four_digits))

  prediction = derivatives.derive(fit, at_10, points, line, line_gradient, options, 0.9)
  check_derived(prediction, 20.91, 0.2315, four_digits)
  check_derived_interval(prediction, 20.46, 21.36, four_digits)
}

test "a weighted line under a soft L1 loss has its intervals" {
  (derivatives, points) = (each(Derivatives.all), measured(with_outlier))
  options = Options { loss: :soft_l1(0.5), weights: [4.0, 4.0, 1.0, 1.0, 0.0, 4.0, 1.0, 1.0] }
  fit = derivatives.fit(points, [1.0, 2.0], line, line_gradient, options)
  check_minimum(fit, [1.072, 1.982], 9.511, four_digits)

  slope = derivatives.interval(fit, 1, points, line, line_gradient, options)
  check_found(slope, 1.865, 2.109, :relative(four_digits))

  prediction = derivatives.derive(fit, at_10, points, line, line_gradient, options)
  check_derived(prediction, 20.89, 0.3783, four_digits)
  check_derived_interval(prediction, 19.92, 21.87, four_digits)
}

test "a steepness that ends on its bound has that as its high end" {
  derivatives = each(Derivatives.all)
  responses = [5.0, -4.0, 2.0, 42.0, 96.0, 95.0, 93.0, 96.0]
  wells = measured(responses).map(s => Sample { ..s, x: 3.0.pow(s.x) })
  options = Options { bounds: [Bound {}, Bound { low: 0.0 }, Bound { low: 0.3, high: 5.0 }] }
  fit = derivatives.fit(wells, [100.0, 30.0, 1.0], hill, hill_gradient, options)
  expect fit.parameters[2] == 5.0

  (low, high) = ends(derivatives.interval(fit, 2, wells, hill, hill_gradient, options))
  check_end(low, 2.429, :relative(four_digits))
  expect high == End { kind: :at_bound, value: 5.0 }

  ec50 = derivatives.interval(fit, 1, wells, hill, hill_gradient, options)
  check_found(ec50, 26.16, 32.14, :relative(four_digits))
}

// Its parameters are the center's two coordinates, and the radius.
fn circle(p: [F64], s: Sample) -> F64 { (s.x - p[0]).hypot(s.y - p[1]) - p[2] }

fn circle_gradient(p: [F64], s: Sample, edit slopes: [F64]) {
  distance = (s.x - p[0]).hypot(s.y - p[1])
  slopes.copy_from([(p[0] - s.x) / distance, (p[1] - s.y) / distance, -1.0])
}

test "a circle has an interval for its radius, and a covariance matrix" {
  derivatives = each(Derivatives.all)
  points = [(3.1, 2.0), (2.4, 3.5), (0.9, 4.0), (-0.5, 3.3), (-1.0, 2.1), (-0.3, 0.5)].map(
    ((x, y)) => Sample { x, y }
  )
  fit = derivatives.fit(points, [0.0, 0.0, 1.0], circle, circle_gradient)
  expect fit.stop.is_converged and agree(fit.parameters, [1.053, 1.987, 2.032], four_digits)

  radius = derivatives.interval(fit, 2, points, circle, circle_gradient)
  check_found(radius, 1.999, 2.066, :relative(four_digits))

  matrix = derivatives.covariance(fit, points, circle, circle_gradient)
  millionths = [[156.4, -47.63, 35.64], [-47.63, 258.9, -80.54], [35.64, -80.54, 110.7]]
  for j, row in millionths {
    expect agree(matrix[j].map(entry => 1e6 * entry), row, four_digits)
  }
}

// `ec50` is the index of the parameter that holds its compound's EC50.
data Well { ec50: Int, dose: F64, response: F64 }

fn shared_top(p: [F64], well: Well) -> F64 {
  p[0] * well.dose / (p[well.ec50] + well.dose) - well.response
}

fn shared_top_gradient(p: [F64], well: Well, edit slopes: [F64]) {
  slopes[0] = well.dose / (p[well.ec50] + well.dose)
  slopes[well.ec50] = -p[0] * slopes[0] / (p[well.ec50] + well.dose)
}

test "two compounds that share a top give the ratio of their EC50s" {
  derivatives = each(Derivatives.all)
  responses = [8.0, 24.0, 49.0, 76.0, 90.0, 3.0, 8.0, 26.0, 51.0, 74.0]
  wells =
    List.filled_by(10, i => Well { ec50: 1 + i / 5, dose: 3.0.powi(i % 5), response: responses[i] })
  fit = derivatives.fit(wells, [100.0, 10.0, 10.0], shared_top, shared_top_gradient)
  expect fit.stop.is_converged and agree(fit.parameters, [100.8, 9.455, 27.40], four_digits)

  ratio = derivatives.derive(fit, p => p[2] / p[1], wells, shared_top, shared_top_gradient)
  check_derived(ratio, 2.898, 0.1444, four_digits)
  check_derived_interval(ratio, 2.556, 3.239, four_digits)
}

// What a user is told when the fit, or its slope's interval, fails.
fn failure_text(options: Options, level: F64 = 0.95) -> Text {
  points = measured(with_outlier)
  _ = leastsq.fit(points, [1.0, 2.0], line, options)
      .interval(1, points, line, options, level) catch e {
    return "{e}"
  }

  panic("nothing failed")
}

test "a failure says what's wrong" {
  expect failure_text(Options { bounds: [Bound {}, Bound { low: 3.0 }] })
    == "the starting guess for parameter 1 is outside its bound"
  expect failure_text(Options { weights: [1.0, 1.0, -1.0, 1.0, 1.0, 1.0, 1.0, 1.0] })
    == "the weight of observation 2 is negative or isn't finite"
  expect failure_text(Options {}, 95.0) == "the level must be above 0 and less than 1"
}

test "with derivatives too, the level is 0.95 unless it's given" {
  points = measured(with_outlier)
  fit = leastsq.fit_with_derivatives(points, [1.0, 2.0], line, line_gradient)
  expect fit.interval_with_derivatives(1, points, line, line_gradient, Options {})
    == fit.interval_with_derivatives(1, points, line, line_gradient, Options {}, 0.95)
  expect fit.derive_with_derivatives(at_10, points, line, line_gradient, Options {})
    == fit.derive_with_derivatives(at_10, points, line, line_gradient, Options {}, 0.95)
}

// This is a limit that README.md gives.
test "a parabola at its vertex is refused, unless a bound is close" {
  (derivatives, points) = (each(Derivatives.all), measured([3.1, 2.8, 3.2, 2.7, 3.0, 2.8]))
  (low, is_refused) = each((-1.0, true), (-0.041, false))
  options = Options { bounds: [Bound {}, Bound { low }] }
  fit = derivatives.fit(points, [0.0, 1.0], line, line_gradient, options)
  found = derivatives.derive(
    fit,
    p => (p[1] + 0.0400001).powi(2),
    points,
    line,
    line_gradient,
    options,
  ) catch e {
    expect is_refused and e is RequestError(:no_usable_slope(1))
    return
  }

  expect not is_refused and found.uncertainty is :standard_error(error) and 5e-9 < error < 2e-8
}
