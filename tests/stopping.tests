// Rule 5 in NOTES.md: a fit doesn't say that it converged when it only gave up.

import leastsq { Fit, Options }
import ./models { decay, decay_gradient, noisy_decay, samples }

fn fit_decay(is_exact: Bool, max_iterations: Size) -> Fit {
  options = Options { max_iterations, tolerance: 1e-8 }
  if not is_exact {
    return leastsq.fit(noisy_decay(), [1.0, 1.0], decay, options)
  }

  leastsq.fit_with_derivatives(noisy_decay(), [1.0, 1.0], decay, decay_gradient, options)
}

test "a fit that's settled on its last allowed step has converged" {
  is_exact = each(false, true)
  unlimited = fit_decay(is_exact, 1000)
  expect unlimited.stop == :within_tolerance
  expect fit_decay(is_exact, unlimited.iterations) == unlimited
  expect fit_decay(is_exact, unlimited.iterations - 1).stop == :iteration_limit
}

test "a fit that runs out of steps on a kink or a crest hasn't converged" {
  power = each(0.5, 1.0, 2.0)
  fit = leastsq.fit(
    samples(5, x => 2.0 * x),
    [0.0],
    (p, s) => p[0].abs().pow(power) * s.x - s.y,
    Options { max_iterations: 0 },
  )

  expect fit.stop == :iteration_limit and fit.parameters == [0.0]
}

test "a kink that's a minimum has converged, even with no steps allowed" {
  fit = leastsq.fit([-1.0], [0.0], (p, y) => p[0].abs() - y, Options { max_iterations: each(0, 9) })
  expect fit.stop == :within_tolerance and fit.parameters == [0.0]
}
