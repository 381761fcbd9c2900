import leastsq { Fit, Options }
import ./calls { Derivatives }
import ./checks { agree }
import ./models { Sample, decay, decay_gradient, line, noisy_decay, samples }

test "a constant's fit is the weighted mean" {
  fit = leastsq.fit([1.0, 5.0], [0.0], (p, y) => p[0] - y, Options { weights: [3.0, 1.0] })
  expect agree(fit.parameters, [2.0], 1e-7)
  expect fit.start_loss.is_near(28.0, 1e-12) and fit.loss.is_near(12.0, 1e-12)
}

test "a whole weight is the same as that many copies" {
  points = noisy_decay()
  var repeated = List<Sample>()
  for i, point in points { repeated.grow_by(i % 4, point) }
  expected = leastsq.fit(repeated, [1.0, 1.0], decay)

  options = Options { weights: List.filled_by(points.size, i => F64(i % 4)) }
  fit = each(Derivatives.all).fit(points, [1.0, 1.0], decay, decay_gradient, options)
  expect agree(fit.parameters, expected.parameters, 1e-7) and fit.loss.is_near(expected.loss, 1e-12)
}

test "an observation with weight 0 is never looked at" {
  fit = leastsq.fit(
    [2.0, F64.nan()],
    [0.0],
    (p, y) => {
      expect y == 2.0
      p[0] - y
    },
    Options { weights: [1.0, 0.0] },
  )
  expect agree(fit.parameters, [2.0], 1e-12)
}

test "a failure counts observations as the caller does" {
  options = Options { weights: [0.0, 1.0, 1.0] }
  expect leastsq.fit(
    [1.0, 2.0, F64.nan()],
    [0.0],
    (p, y) => p[0] - y,
    options,
  ) fails :residual_not_finite(2)
}

fn fit_line(weights: [F64]) -> Fit {
  leastsq.fit(samples(2, x => x), [0.0, 0.0], line, Options { weights })
}

expect fit_line([1.0]) fails :wrong_weight_count
expect fit_line([0.0, 0.0]) fails :no_observations

test "a weight must be finite, and can't be negative" {
  expect fit_line([1.0, each(-1.0, F64.nan(), F64.infinity())]) fails :invalid_weight(1)
}
