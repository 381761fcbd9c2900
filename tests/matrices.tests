// Covariance matrices of drawn smooth models, and what they cost.

import leastsq { Bound, Options, RequestError }
import math
import random
import ./checks { check_covariance, standard_errors }
import ./models { Row, decay, decay_gradient, noisy_decay, row_residual, samples }

test "a covariance matrix inverts the normal equations, in any order and units" (seed: u32) {
  var rng = random.new(seed)
  units = List.filled_by(rng.between(1, 8), _ => 10.0.powi(rng.between(-9, 9)))
  rows = List.filled_by(rng.between(units.size + 3, 20), _ => {
    common = 3.0 * rng.normal()
    Row { factors: units.map(unit => (common + rng.normal()) / unit), y: rng.normal() }
  })

  bounds = units.map(unit => if rng.chance(0.2) { Bound.fixed(unit) } else { Bound {} })
  options = Options { bounds }
  fit = leastsq.fit(rows, units, row_residual, options)
  matrix = fit.covariance(rows, row_residual, options)
  check_covariance(matrix)

  free = List.filled_by(units.size, j => j).filter(j => not bounds[j].is_fixed())
  variance = fit.loss / F64(rows.size - free.size)
  for j, bound in bounds {
    if bound.is_fixed() { expect matrix[j].all(entry => entry == 0.0) }
  }

  for j in free {
    for k in free {
      product = math.sum_of(rows, row => math.dot(matrix[j], row.factors) * row.factors[k])
      expect (product / variance * units[k] / units[j]).is_near(
        if j == k { 1.0 } else { 0.0 },
        1e-5,
      )
    }
  }
}

// Its differences don't repeat, and the closer its two rates are, the more that matters.
fn two_decays(p: [F64], x: F64) -> F64 {
  F64(F32(p[0] * (-p[1] * x).exp()) + F32(p[2] * (-p[3] * x).exp()))
}

fn check_noisy_model(seed: u32) {
  var rng = random.new(seed)
  truth = [1.0 + rng.float(), 0.2, 1.0 + rng.float(), 0.25 + rng.float()]
  points = samples(16, x => two_decays(truth, x) + 0.003 * rng.normal())
  fit = leastsq.fit(points, truth, (p, s) => two_decays(p, s.x) - s.y)
  if not fit.stop.is_converged or not fit.undetermined().is_empty() { return }

  matrix = fit.covariance(points, (p, s) => two_decays(p, s.x) - s.y, Options {})
  check_covariance(matrix)
  for j, error in standard_errors(fit) { expect matrix[j][j] == error * error }
}

test "a noisy model's covariance matrix has exactly its squared standard errors" (seed: u32) {
  check_noisy_model(seed)
}

// This is a limit that README.md gives. A derived value is flagged there too.
test "a covariance matrix is refused where only the request takes noise for a corner" {
  expect check_noisy_model(each(9356, 17885)) fails RequestError.no_standard_error(0, :inseparable)
}

test "a covariance matrix takes no more calls of the model than a derived value" {
  points = noisy_decay()
  fit = leastsq.fit(points, [1.0, 1.0], decay)
  var for_matrix = 0, for_value = 0
  _ = fit.covariance(points, (p, s) => {
    for_matrix += 1
    decay(p, s)
  }, Options {})

  _ = fit.derive(
    p => p[0],
    points,
    (p, s) => {
      for_value += 1
      decay(p, s)
    },
    Options {},
  )
  expect 0 < for_matrix <= for_value
}

test "with derivatives, a covariance matrix takes one pass over the observations" {
  points = noisy_decay()
  fit = leastsq.fit_with_derivatives(points, [1.0, 1.0], decay, decay_gradient)
  var residuals = 0, gradients = 0
  _ = fit.covariance_with_derivatives(
    points,
    (p, s) => {
      residuals += 1
      decay(p, s)
    },
    (p, s, edit slopes) => {
      gradients += 1
      decay_gradient(p, s, edit slopes)
    },
    Options {},
  )

  expect residuals == points.size and gradients == points.size
}
