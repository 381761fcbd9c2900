import leastsq { Options, fit_with_derivatives }
import ./checks { agree }
import ./models { Sample, decay, decay_gradient, line, line_gradient, noisy_decay, samples }

test "a line through three points has the textbook intercept and slope" {
  points = [Sample { x: 0.0, y: 6.0 }, Sample { x: 1.0, y: 0.0 }, Sample { x: 2.0, y: 0.0 }]
  fit = fit_with_derivatives(points, [0.0, 0.0], line, line_gradient)
  expect agree(fit.parameters, [5.0, -3.0], 1e-7)
  expect fit.start_loss == 36.0 and fit.loss.is_near(6.0, 1e-12)
  expect fit.stop == :within_tolerance
}

test "exact data gives back its parameters, from near and far" {
  exact = samples(20, x => 5.0 * (-0.3 * x).exp())
  start = [each(0.0, 1.0, 1000.0), each(-1.0, 0.0, 3.0)]
  fit = fit_with_derivatives(exact, start, decay, decay_gradient)
  expect agree(fit.parameters, [5.0, 0.3], 1e-12)
  expect fit.stop.is_converged
}

test "each step lowers the loss, and max_iterations counts the steps" {
  var previous = F64.infinity()
  for max_iterations in 0..6 {
    options = Options { max_iterations }
    fit = fit_with_derivatives(noisy_decay(), [100.0, 3.0], decay, decay_gradient, options)
    expect fit.stop == :iteration_limit and fit.iterations == max_iterations
    expect fit.loss < previous
    previous = fit.loss
  }
}

test "a looser tolerance stops sooner" {
  options = Options { tolerance: 1e-2 }
  loose = fit_with_derivatives(noisy_decay(), [1.0, 1.0], decay, decay_gradient, options)
  tight = fit_with_derivatives(noisy_decay(), [1.0, 1.0], decay, decay_gradient)
  expect loose.stop == :within_tolerance and loose.iterations < tight.iterations
  expect loose.loss < 1.02 * tight.loss
}

test "a trial with a nonfinite residual is rejected, and the fit goes on" {
  var rejected = 0
  fit = fit_with_derivatives(
    [0.0],
    [100.0],
    (p, y) => {
      if p[0] <= 0.0 { rejected += 1 }
      p[0].ln() - y
    },
    (p, _, edit slopes) => slopes[0] = 1.0 / p[0],
  )
  expect rejected > 0
  expect agree(fit.parameters, [1.0], 1e-12) and fit.stop.is_converged
}

test "a fit that's stopped by nonfinite derivatives doesn't claim to have converged" {
  fit = fit_with_derivatives(
    [5.0],
    [0.0],
    (p, y) => p[0] - y,
    (p, _, edit slopes) => {
      slopes[0] = if p[0] > 2.0 { F64.nan() } else { 1.0 }
    },
  )

  expect fit.stop == :stalled and 1.99 < fit.parameters[0] <= 2.0
}

test "a parameter with almost no effect doesn't hold up the others" {
  points = samples(5, x => 5.0 * (-0.3 * x).exp())
  fit = fit_with_derivatives(points, [1.0, 200.0], decay, decay_gradient)
  expect fit.parameters[0].is_near(5.0, 1e-6)
}

test "derivatives with the wrong sign stall at the start" {
  fit = fit_with_derivatives([5.0], [1.0], (p, y) => p[0] - y, (_, _, edit d) => d[0] = -1.0)
  expect fit.stop == :stalled and fit.parameters == [1.0] and fit.loss == fit.start_loss
}

test "residuals whose squares underflow stop the fit, and a weight revives it" {
  tiny = fit_with_derivatives([1e-170], [0.0], (p, y) => p[0] - y, (_, _, edit d) => d[0] = 1.0)
  expect tiny.stop == :precision_limit and tiny.iterations == 0

  weighted = leastsq.fit([1e-170], [0.0], (p, y) => p[0] - y, Options { weights: [1e300] })
  expect agree(weighted.parameters, [1e-170], 1e-12)
}

test "a gradient starts from zeros, so it need only set the slopes that it has" {
  fit = fit_with_derivatives(
    [0, 1],
    [0.0, 0.0],
    (p, i) => p[i] - 3.0,
    (_, i, edit slopes) => {
      expect slopes == [0.0, 0.0]
      slopes[i] = 1.0
    },
  )

  expect agree(fit.parameters, [3.0, 3.0], 1e-12)
}

test "a model may have no parameters" {
  fit = leastsq.fit([3.0, 4.0], [], (_, y) => y)
  expect fit.loss == 25.0 and fit.stop.is_converged and fit.uncertainties.is_empty()
}

test "a fit that can't begin says why" {
  points = samples(3, x => x)
  expect fit_with_derivatives(points[..0], [0.0, 0.0], line, line_gradient) fails :no_observations
  expect fit_with_derivatives(
    points,
    [0.0, F64.nan()],
    line,
    line_gradient,
  ) fails :start_not_finite(1)
  expect fit_with_derivatives(points, [0.0, 1e308], line, line_gradient) fails :residual_not_finite(
    2
  )
  expect fit_with_derivatives(points, [1e200, 0.0], line, line_gradient) fails :loss_not_finite
  expect fit_with_derivatives(
    points,
    [0.0, 0.0],
    line,
    (_, s, edit d) => d[1] = s.x.ln(),
  ) fails :derivative_not_finite(1)

  options = Options { tolerance: each(-1.0, 1.0, F64.nan()) }
  expect fit_with_derivatives(
    points,
    [0.0, 0.0],
    line,
    line_gradient,
    options,
  ) fails :invalid_tolerance
}
