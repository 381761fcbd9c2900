import leastsq { Bound, Fit, Options }
import ./checks { agree, standard_errors }
import ./models { Sample, decay, decay_gradient, line, line_gradient, noisy_decay, samples, wobble }

test "estimated derivatives lead to the same fit as exact ones" {
  start = [each(0.0, 1e-300, 1.0, 1000.0), each(-0.1, 0.0, 1e-17, 3.0)]
  exact = leastsq.fit_with_derivatives(noisy_decay(), [5.0, 0.3], decay, decay_gradient)
  fit = leastsq.fit(noisy_decay(), start, decay)
  expect agree(fit.parameters, exact.parameters, 1e-7) and fit.stop.is_converged
}

// From here the curve can only grow, and it ends up fitting the noise in the last few samples.
test "estimated and exact derivatives find the same local minimum" {
  exact = leastsq.fit_with_derivatives(noisy_decay(), [0.0, -1.0], decay, decay_gradient)
  fit = leastsq.fit(noisy_decay(), [0.0, -1.0], decay)
  expect fit.loss.is_near(exact.loss, 1e-11) and 55.0 < fit.loss < fit.start_loss
  expect fit.parameters[1].is_near(exact.parameters[1], 1e-3) and fit.stop.is_converged
}

test "a parameter's units don't matter, even from a start of 0" {
  unit = each(1e-18, 1e-9, 1e9, 1e18)
  plain = leastsq.fit(noisy_decay(), [1.0, 0.0], decay)
  fit = leastsq.fit(noisy_decay(), [1.0, 0.0], (p, s) => decay([p[0], p[1] / unit], s))
  expect agree([fit.parameters[0], fit.parameters[1] / unit], plain.parameters, 1e-7)
  expect fit.stop.is_converged
}

test "a rate in tiny units is fitted" {
  (unit, start) = each((1e-30, 0.0), (1e-60, 1e-60))
  plain = leastsq.fit(noisy_decay(), [1.0, 0.0], decay)
  fit = leastsq.fit(noisy_decay(), [1.0, start], (p, s) => decay([p[0], p[1] / unit], s))
  expect agree([fit.parameters[0], fit.parameters[1] / unit], plain.parameters, 1e-7)
  expect fit.stop.is_converged
}

fn peak(p: [F64], s: Sample) -> F64 { p[0] * (-((s.x - p[1]) / p[2]).powi(2)).exp() - s.y }

test "a narrow peak is found far from the origin" {
  origin = 1.7e9
  points = samples(30, x => 2.0 * (-((x - 14.25) / 3.0).powi(2)).exp())
    .map(s => Sample { x: origin + s.x, y: s.y })
  fit = leastsq.fit(points, [1.0, origin + 12.0, 5.0], peak)
  expect agree(
    [fit.parameters[0], fit.parameters[1] - origin, fit.parameters[2]],
    [2.0, 14.25, 3.0],
    1e-7,
  )
  expect fit.stop.is_converged
}

fn fit_peak_on_slope(origin: F64) -> Fit {
  points = samples(
    30,
    x => 2.0 * (-((x - 14.25) / 3.0).powi(2)).exp() + 0.05 * x + 0.01 * wobble(x),
  ).map(s => Sample { x: origin + s.x, y: s.y })
  start = [1.0, origin + 12.0, 5.0, 1.0, 0.1]
  leastsq.fit(points, start, (p, s) => peak(p, s) + p[3] + p[4] * (s.x - p[1]))
}

test "a peak on a sloping baseline is the same far from the origin" {
  near = fit_peak_on_slope(0.0)
  far = fit_peak_on_slope(1.7e9)
  expect far.stop.is_converged and agree([far.loss], [near.loss], 1e-6)
  expect agree(standard_errors(far), standard_errors(near), 1e-4)
}

test "a threshold beyond all the data is undetectable, even with a bound on one side" {
  points = samples(20, x => 1.0 + 0.1 * wobble(x))
  options = Options { bounds: [Bound {}, Bound { high: each(50.0, 100.0) }] }
  fit = leastsq.fit(points, [0.0, 50.0], (p, s) => p[0] + s.x * max(s.x - p[1], 0.0) - s.y, options)
  expect fit.uncertainties[1] == :undetectable and fit.stop.is_converged

  mean = leastsq.fit(points, [0.0], (p, s) => p[0] - s.y)
  expect agree(standard_errors(fit)[..1], standard_errors(mean), 1e-6)
}

// The blank's residual is exact, so it registers a step that all the others round away.
fn with_blank(size: F64) -> List<Sample> {
  samples(10, x => if x == 0.0 { 0.0 } else { size * (3.0 + 2.0 * x + 0.1 * wobble(x)) })
}

test "a line is fitted to data with a blank, however small the intercept starts" {
  (size, intercept) = each((1.0, 1e-9), (1.0, 1e-100), (1e13, 1.0), (1e13, 0.0))
  exact = leastsq.fit_with_derivatives(with_blank(size), [intercept, 1.0], line, line_gradient)
  fit = leastsq.fit(with_blank(size), [intercept, 1.0], line)
  expect agree(fit.parameters, exact.parameters, 1e-7) and fit.stop.is_converged
  expect agree(standard_errors(fit), standard_errors(exact), 1e-7)
}

test "a line is fitted against timestamps" {
  points = samples(100, x => 3.0 + 0.5 * x + 0.1 * wobble(x))
  centered = leastsq.fit(points, [1.0, 1.0], line)
  fit = leastsq.fit(points.map(s => Sample { x: 1.7e9 + s.x, y: s.y }), [1.0, 1.0], line)
  expect fit.parameters[1].is_near(centered.parameters[1], 1e-5) and fit.stop.is_converged
}

fn fit_readings(center: F64) -> Fit {
  readings = [20.1, 21.9, 24.0, 26.1, 27.9, 30.0]
  points = List.filled_by(6, i => Sample { x: 1.8e9 + F64(i), y: readings[i] })
  leastsq.fit(points, [0.0, 0.0], (p, s) => p[0] + p[1] * (s.x - center) - s.y)
}

test "readings a second apart are fitted once their timestamps are centered" {
  fit = fit_readings(1.8e9)
  expect fit.stop.is_converged and agree(fit.parameters, [20.0286, 1.98857], 1e-5)
  expect agree(standard_errors(fit), [0.0703, 0.02321], 1e-3)
  expect agree([fit.loss], [0.037714], 1e-4)
}

test "without centering they're inseparable, and end at the loss that README.md warns of" {
  fit = fit_readings(0.0)
  expect fit.uncertainties == [:inseparable, :inseparable]
  expect fit.stop.is_converged and agree([fit.loss], [69.24], 1e-4)
}

test "a model that's computed in single precision is fitted" {
  plain = leastsq.fit(noisy_decay(), [1.0, 1.0], decay)
  fit = leastsq.fit(
    noisy_decay(),
    [1.0, 1.0],
    (p, s) => F64(F32(p[0]) * F32(-p[1] * s.x).exp()) - s.y,
  )
  expect agree(fit.parameters, plain.parameters, 1e-4) and fit.stop.is_converged
}

test "a model in single precision converges on precise data" {
  points = samples(each(5, 6, 13, 17), x => 5.0 * (-0.3 * x).exp() + 0.002 * wobble(x))
  fit = leastsq.fit(points, [1.0, 1.0], (p, s) => F64(F32(p[0]) * F32(-p[1] * s.x).exp()) - s.y)
  expect fit.stop.is_converged
}

test "single precision's rounding isn't mistaken for a dead zone" {
  for count in 4..60 {
    points = samples(count, x => if x == 0.0 { 0.0 } else { 2.1 * x + 0.1 * wobble(x) })
    plain = leastsq.fit(points, [1.0, 1.0], line)
    fit = leastsq.fit(points, [1.0, 1.0], (p, s) => F64(F32(p[0]) + F32(p[1]) * F32(s.x)) - s.y)
    expect agree(standard_errors(fit), standard_errors(plain), 1e-3)
  }
}

test "a start on a kink, or on the edge of the model's domain, moves off it" {
  points = samples(5, x => 2.0 * x)
  root = leastsq.fit(points, [0.0], (p, s) => p[0].sqrt() * s.x - s.y)
  expect agree(root.parameters, [4.0], 1e-12)
  kink = leastsq.fit(points, [0.0], (p, s) => p[0].abs() * s.x - s.y)
  expect kink.parameters[0].abs().is_near(2.0, 1e-12)
}

test "redundant parameters don't drift" {
  points = samples(20, x => 3.0 * x + wobble(x))
  fit = leastsq.fit(points, [1.0, 0.7, 0.3], (p, s) => (p[0] + p[1]) * p[2] / p[2] * s.x - s.y)
  single = leastsq.fit(points, [1.0], (p, s) => p[0] * s.x - s.y)
  expect fit.loss.is_near(single.loss, 1e-10) and fit.stop.is_converged
  expect fit.parameters.all(x => x.abs() < 4.0)
}

test "a model that's only finite at the start is refused" {
  expect leastsq.fit([0.0], [1.0], (p, _) => if p[0] == 1.0 {
    1.0
  } else {
    F64.nan()
  }) fails :derivative_not_finite(0)
}
