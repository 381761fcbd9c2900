// Rule 5 in NOTES.md: a fit doesn't say that it converged when it only gave up.

import leastsq { Bound, Fit, Options, Stop }
import ./calls { Derivatives }
import ./models { Sample, decay, decay_gradient, line, line_gradient, noisy_decay, samples, wobble }

fn fit_decay(derivatives: Derivatives, max_iterations: Size) -> Fit {
  options = Options { max_iterations, tolerance: 1e-8 }
  derivatives.fit(noisy_decay(), [1.0, 1.0], decay, decay_gradient, options)
}

test "a fit that's settled on its last allowed step has converged" {
  derivatives = each(Derivatives.all)
  unlimited = fit_decay(derivatives, 1000)
  expect unlimited.stop == :within_tolerance
  expect fit_decay(derivatives, unlimited.iterations) == unlimited
  expect fit_decay(derivatives, unlimited.iterations - 1).stop == :iteration_limit
}

test "a fit that runs out of steps on a kink or a crest hasn't converged" {
  power = each(0.5, 1.0, 2.0)
  fit = leastsq.fit(
    samples(5, x => 2.0 * x),
    [0.0],
    (p, s) => p[0].abs().pow(power) * s.x - s.y,
    Options { max_iterations: 0 },
  )

  expect fit.stop == :iteration_limit and fit.parameters == [0.0]
}

test "a loose tolerance doesn't settle for a kink or a crest" {
  power = each(0.5, 1.0, 2.0)
  fit = leastsq.fit(
    samples(5, x => 2.0 * x),
    [0.0],
    (p, s) => p[0].abs().pow(power) * s.x - s.y,
    Options { tolerance: each(1e-8, 1e-2) },
  )

  expect fit.stop.is_converged and fit.loss < 1e-20
}

test "a loose tolerance still stops a fit with inseparable parameters early" {
  options = Options { tolerance: 1e-2 }
  fit = leastsq.fit(
    noisy_decay(),
    [1.0, 1.0, 1.0],
    (p, s) => decay([p[0] * p[2], p[1]], s),
    options,
  )
  tight = leastsq.fit(noisy_decay(), [1.0, 1.0, 1.0], (p, s) => decay([p[0] * p[2], p[1]], s))
  expect fit.stop == :within_tolerance and fit.iterations < tight.iterations
}

test "a fit leaves a kink on whichever side is downhill, though other parameters are idle" {
  side = each(1.0, -1.0)
  bound = if each(false, true) {
    Bound {}
  } else if side > 0.0 {
    Bound { low: 0.0 }
  } else {
    Bound { high: 0.0 }
  }

  fit = leastsq.fit([2.0], [0.0, 0.0], (p, y) => max(side * p[1], 0.0).powi(2) - y, Options {
    bounds: [Bound {}, bound],
  })

  expect fit.stop.is_converged and fit.parameters[1].is_near(side * 2.0.sqrt(), 1e-12)
}

test "a parameter that only acts through rounding doesn't keep a fit going" {
  points = samples(20, x => 3.0 * x + wobble(x))
  fit = leastsq.fit(
    points,
    [1.0, each(0.3, 0.7, 1.1, 1.9, 2.3)],
    (p, s) => p[0] * s.x * p[1] / p[1] - s.y,
    Options { tolerance: 0.0 },
  )

  expect fit.stop.is_converged and fit.uncertainties[1] == :undetectable
}

test "a kink that's a minimum has converged, even with no steps allowed" {
  fit = leastsq.fit([-1.0], [0.0], (p, y) => p[0].abs() - y, Options { max_iterations: each(0, 9) })
  expect fit.stop == :within_tolerance and fit.parameters == [0.0]
}

// Samples so far from x = 0 let the intercept all but cancel the slope. Neither parameter promises
// anything alone, although together they could remove the whole loss.
test "a fit that's stopped by nonfinite values in a narrow valley hasn't converged" {
  points = samples(5, x => x).map(s => Sample { x: 1e4 + s.x, y: s.y })
  start = [2.0, 0.0]
  fit = match each(0..3) {
    0 => leastsq.fit(points, start, walled_line)
    1 => leastsq.fit_with_derivatives(points, start, walled_line, line_gradient)
    else => leastsq.fit_with_derivatives(points, start, line, (p, s, edit slopes) => {
      line_gradient(p, s, edit slopes)
      if p[1] > 0.5 { slopes[1] = F64.nan() }
    })
  }

  expect fit.stop == :stalled and 0.499 < fit.parameters[1] <= 0.5
}

fn walled_line(p: [F64], s: Sample) -> F64 {
  if p[1] > 0.5 { F64.nan() } else { line(p, s) }
}

test "nonfinite values just beyond the minimum don't keep a fit from converging" {
  points = samples(5, x => 0.5 * x + [1.0, -1.0, 0.0, -1.0, 1.0][x.to_int_clamped(0, 4)])
  fit = leastsq.fit_with_derivatives(points, [0.0, 0.0], walled_line, line_gradient, Options {
    tolerance: 0.0,
  })

  expect fit.stop.is_converged and fit.parameters[1].is_near(0.5, 1e-6)
}

// The mean of these values is `offset`, so a step from 0 promises about offset^2 of the loss. None
// delivers it, since the derivative has the wrong sign.
fn stop_when_stuck(offset: F64) -> Stop {
  values = [offset - 1.0, offset + 1.0]
  leastsq.fit_with_derivatives(
    values,
    [0.0],
    (p, y) => p[0] - y,
    (_, _, edit d) => d[0] = -1.0,
  ).stop
}

test "a fit that can't get a millionth of its loss has stalled, and less than that is noise" {
  side = each(1.0, -1.0)
  expect stop_when_stuck(side * each(1.05e-3, 1e-2, 0.1, 10.0)) == :stalled
  expect stop_when_stuck(side * each(0.95e-3, 1e-6)) == :precision_limit
}

// The model ignores its parameter, although its gradient gives this slope. So no step helps.
fn stop_when_ignored(residuals: [F64], start: F64, slope: F64, bound: Bound = Bound {}) -> Stop {
  options = Options { bounds: [bound] }
  leastsq.fit_with_derivatives(
    residuals,
    [start],
    (_, r) => r,
    (_, _, edit d) => d[0] = slope,
    options,
  ).stop
}

test "only a parameter's last few bits are put down to rounding, in any units" {
  unit = each(1.0, -1e-20, 1e20)

  // Sixteen epsilons of the parameter move this residual by 3.6e-15.
  expect stop_when_ignored([1e-14], unit, 1.0 / unit) == :stalled
  expect stop_when_ignored([7e-15], unit, 1.0 / unit) == :precision_limit

  // Here they move each by 3.6e-6, and the loss by 1.4e-5. A step promises twice the mean squared.
  expect stop_when_ignored([1.003, -0.997], 1e9 * unit, 1.0 / unit) == :stalled
  expect stop_when_ignored([1.0025, -0.9975], 1e9 * unit, 1.0 / unit) == :precision_limit
}

test "a bound only excuses the gain that lies beyond it, in any units" {
  unit = each(1.0, 1e-20, 1e20)

  // The promised way down is upward, and reaching `high` would gain 2 * high / unit of the loss.
  expect stop_when_ignored([-1.0], 0.0, 1.0 / unit, Bound { low: 0.0, high: 1e-6 * unit })
    == :stalled
  expect stop_when_ignored([-1.0], 0.0, 1.0 / unit, Bound { high: 1e-7 * unit }) == :precision_limit
  expect stop_when_ignored([-1.0], 0.0, 1.0 / unit, Bound { high: 0.0 }) == :within_tolerance
}

test "the tolerance is a share of the loss" {
  // From 0, a step would take the loss from 20 to 18.
  options = Options { tolerance: 0.101 }
  expect leastsq.fit([-2.0, 4.0], [0.0], (p, y) => p[0] - y, options).iterations == 0
  tighter = Options { tolerance: 0.099 }
  expect leastsq.fit([-2.0, 4.0], [0.0], (p, y) => p[0] - y, tighter).iterations == 1
}
