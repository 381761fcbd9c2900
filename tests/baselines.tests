// Intervals of decays whose baseline is kept positive by a transform. Near 0 its parameter has no
// effect to speak of, though the data may want it back when another one moves.

import leastsq { End, Interval, Options }
import ./models { Sample, agree, decay, decay_gradient, measured }

fn on_baseline(p: [F64], s: Sample) -> F64 { decay(p, s) + p[2].exp() }

fn on_baseline_gradient(p: [F64], s: Sample, edit slopes: [F64]) {
  decay_gradient(p, s, edit slopes)
  slopes[2] = p[2].exp()
}

fn check_found(interval: Interval, expected: [F64]) {
  expect interval is :between(End { kind: :found, value: low }, End { kind: :found, value: high })
    and agree([low, high], expected, 5e-4)
}

test "a baseline that has vanished comes back where it lowers the profile" {
  points = measured([9.9, 6.6, 4.6, 3.3, 2.0, 1.4, 1.2, 0.5])
  fit = leastsq.fit(points, [10.0, 0.5, 0.0], on_baseline)
  expect agree(fit.parameters[..2] + [fit.loss], [9.858, 0.3832, 0.1420], 5e-4)
  expect fit.stop.is_converged and fit.uncertainties[2] == :undetectable
  check_found(fit.interval(1, points, on_baseline, Options {}), [0.3608, 0.4359])
  check_found(fit.interval(0, points, on_baseline, Options {}), [9.383, 10.19])
}

test "it does so with supplied derivatives too" {
  points = measured([9.9, 6.6, 4.6, 2.7, 2.1, 1.3, 0.9, 0.5])
  fit = leastsq.fit_with_derivatives(points, [10.0, 0.5, 0.0], on_baseline, on_baseline_gradient)
  expect agree([fit.parameters[1]], [0.4042], 5e-4)
  expect fit.stop.is_converged and fit.uncertainties[2] == :undetectable
  check_found(
    fit.interval_with_derivatives(1, points, on_baseline, on_baseline_gradient, Options {}),
    [0.3824, 0.4493],
  )
}
