// Standard errors and covariances against a plain version, which solves a line's normal equations
// by hand.

import leastsq { Bound, Loss, Noise, Options, RequestError }
import random
import ./calls { supplied_if }
import ./checks { agree, standard_errors }
import ./models { Sample, all_losses, line, line_gradient }

// Half the cost's first derivative, divided by r, and half its second derivative.
fn weight_and_curvature(loss: Loss, r: F64) -> (F64, F64) {
  match loss {
    :squared => (1.0, 1.0)
    :huber(s) => if r.abs() <= s { (1.0, 1.0) } else { (s / r.abs(), 0.0) }
    :soft_l1(s) => ((1.0 + r * r / (s * s)).pow(-0.5), (1.0 + r * r / (s * s)).pow(-1.5))
    :cauchy(s) => {
      z = r * r / (s * s)
      (1.0 / (1.0 + z), (1.0 - z) / ((1.0 + z) * (1.0 + z)))
    }
  }
}

// The covariance matrix that NOTES.md gives for a line, or none if the noise is unknown.
fn plain_matrix(points: [Sample], p: [F64], options: Options) -> List<List<F64>>? {
  var count = 0.0, discounts = 0.0, pulls = 0.0, curvatures = 0.0
  var ones = 0.0, xs = 0.0, squares = 0.0
  for i, s in points {
    weight = options.weights[i]
    if weight == 0.0 { continue }
    r = weight.sqrt() * line(p, s)
    (discount, curvature) = weight_and_curvature(options.loss, r)
    count += 1.0
    discounts += discount
    pulls += (discount * r).powi(2)
    curvatures += curvature
    ones += discount * weight
    xs += discount * weight * s.x
    squares += discount * weight * s.x * s.x
  }

  var variance = 1.0
  if options.noise is :from_residuals {
    if count <= 2.0 or curvatures <= 2.0 { return none }
    variance = discounts / count * (count - 2.0) * pulls / (curvatures - 2.0).powi(2)
  }

  factor = variance / (ones * squares - xs * xs)
  [[factor * squares, -factor * xs], [-factor * xs, factor * ones]]
}

fn draw_line(edit rng: random.Rng) -> (List<Sample>, Options) {
  points = List.filled_by(rng.between(2, 12), i => {
    Sample { x: F64(i), y: F64(i) + rng.normal() * if rng.chance(0.2) { 10.0 } else { 1.0 } }
  })

  weights = points.map(s => if s.x > 1.0 and rng.chance(0.2) { 0.0 } else { 0.1 + rng.float() })

  // A parameter that ends at a bound still uses a degree of freedom.
  bounds = [Bound { low: if rng.chance(0.3) { 0.0 } else { -F64.infinity() } }, Bound {}]
  (points, Options { weights, bounds })
}

test "standard errors are the plain version's, for every loss and kind of noise" (seed: u32) {
  var rng = random.new(seed)
  (points, drawn) = draw_line(edit rng)
  for loss in all_losses(0.3 + 2.0 * rng.float()) {
    for noise in Noise.all {
      options = Options { ..drawn, loss, noise, max_iterations: rng.below(20) }
      fit = supplied_if(not rng.chance(0.5)).fit(points, [1.0, 0.5], line, line_gradient, options)
      if plain_matrix(points, fit.parameters, options) is some(matrix) {
        expect agree(standard_errors(fit), [matrix[0][0].sqrt(), matrix[1][1].sqrt()], 1e-6)
      } else {
        expect fit.uncertainties == [:unknown_noise, :unknown_noise]
      }
    }
  }
}

test "covariances are the plain version's, for every loss and kind of noise" (seed: u32) {
  var rng = random.new(seed)
  (points, drawn) = draw_line(edit rng)
  for loss in all_losses(0.3 + 2.0 * rng.float()) {
    for noise in Noise.all {
      options = Options { ..drawn, loss, noise }
      fit = leastsq.fit(points, [1.0, 0.5], line, options)
      if not fit.stop.is_converged { continue }

      if plain_matrix(points, fit.parameters, options) is some(expected) {
        found = fit.covariance(points, line, options)
        supplied = fit.covariance_with_derivatives(points, line, line_gradient, options)
        expect agree(found[0] + found[1], expected[0] + expected[1], 2e-6)
        expect agree(supplied[0] + supplied[1], expected[0] + expected[1], 2e-6)
      } else {
        expect fit.covariance(points, line, options) fails RequestError.no_standard_error(
          0,
          :unknown_noise,
        )
      }
    }
  }
}

// At 0, three of these are within the scale, and two are discounted to a quarter.
fn error_of_huber_mean(noise: Noise) -> List<F64> {
  options = Options { loss: :huber(2.0), noise }
  standard_errors(leastsq.fit([-8.0, -1.0, 0.0, 1.0, 8.0], [0.0], (p, y) => p[0] - y, options))
}

test "Huber's variance is corrected for the spare observations, as worked by hand" {
  // The pulls' squares add up to 10. Of 5 observations 4 are spare, and 2 of those are curved.
  variance = (10.0 / 4.0) * (4.0 / 2.0).powi(2) / 5.0
  expect agree(error_of_huber_mean(:from_residuals), [variance.sqrt()], 1e-9)
}

test "exact weights under a robust loss apply only the discount" {
  expect agree(error_of_huber_mean(:from_weights), [(1.0 / 3.5).sqrt()], 1e-9)
}

test "a perfect fit's standard error is that of rounding" {
  value = each(1.0, -1e9)
  fit = leastsq.fit([value; 2], [value], (p, y) => p[0] - y)
  expect agree(standard_errors(fit), [16.0 * F64.epsilon() * value.abs()], 1e-6)
}
