import leastsq { Bound, Loss, Options }
import math
import random
import ./calls { Derivatives, supplied_if }
import ./checks { agree, standard_errors }
import ./models {
  Row, Sample, decay, decay_gradient, line, line_gradient, noisy_decay, row_gradient, row_residual,
  samples, wobble,
}

fn noisy_line() -> List<Sample> { samples(12, x => 1.0 + 2.0 * x + wobble(x)) }

test "a line's standard errors follow the textbook formulas" {
  fit = each(Derivatives.all).fit(noisy_line(), [0.0, 0.0], line, line_gradient)

  // For x from 0 to 11, the mean is 5.5 and the squared deviations add up to 143.
  variance = fit.loss / 10.0
  expected = [(variance * (1.0 / 12.0 + 5.5 * 5.5 / 143.0)).sqrt(), (variance / 143.0).sqrt()]
  expect agree(standard_errors(fit), expected, 1e-9)
  expect fit.undetermined() == [] and fit.is_at_bound == [false, false]
}

test "relative weights can be rescaled, and a weight of 0 adds no degree of freedom" {
  plain = leastsq.fit(noisy_line()[..10], [0.0, 0.0], line)
  options = Options { weights: List.filled(10, each(1e-30, 1e30)) + [0.0, 0.0] }
  fit = each(Derivatives.all).fit(noisy_line(), [0.0, 0.0], line, line_gradient, options)
  expect agree(standard_errors(fit), standard_errors(plain), 1e-9)
}

test "exact weights set the noise, even with no observation to spare" {
  two = samples(2, x => 1.0 + x)
  relative = each(Derivatives.all).fit(two, [0.0, 0.0], line, line_gradient)
  expect relative.uncertainties == [:unknown_noise, :unknown_noise]
    and relative.undetermined() == []

  options = Options { weights: [1.0 / 9.0, 1.0 / 16.0], noise: :from_weights }
  expect agree(
    standard_errors(each(Derivatives.all).fit(two, [0.0, 0.0], line, line_gradient, options)),
    [3.0, 5.0],
    1e-9,
  )
}

test "an unused parameter is undetectable, and changes nothing else" {
  fit = each(Derivatives.all).fit(noisy_line(), [0.0, 0.0, 7.0], line, line_gradient)
  expect fit.uncertainties[2] == :undetectable and fit.undetermined() == [2]
  expect fit.parameters[2] == 7.0
  expect agree(
    standard_errors(fit)[..2],
    standard_errors(leastsq.fit(noisy_line(), [0.0, 0.0], line)),
    1e-9,
  )
}

test "two factors of one amplitude are inseparable, and the rate keeps its standard error" {
  fit = each(Derivatives.all).fit(
    noisy_decay(),
    [1.0, 1.0, each(1e-9, 2.0, 1e9)],
    (p, s) => decay([p[0] * p[2], p[1]], s),
    (p, s, edit slopes) => {
      decay_gradient([p[0] * p[2], p[1]], s, edit slopes)
      (slopes[0], slopes[2]) = (slopes[0] * p[2], slopes[0] * p[0])
    },
  )

  plain = leastsq.fit(noisy_decay(), [1.0, 1.0], decay)
  expect fit.uncertainties[0] == :inseparable and fit.uncertainties[2] == :inseparable
  expect fit.undetermined() == [0, 2] and fit.standard_error(0) is none
  expect agree([standard_errors(fit)[1], fit.loss], [standard_errors(plain)[1], plain.loss], 1e-6)
}

fn check_random_dependency(seed: u32) {
  var rng = random.new(seed)
  count = rng.between(2, 7)
  mix = List.filled_by(count - 1, j => if j == 0 or rng.chance(0.4) {
    1.0 + rng.float()
  } else {
    0.0
  })

  units = List.filled_by(count, _ => 10.0.powi(rng.between(-6, 6)))
  rows = List.filled_by(rng.between(count + 2, 30), _ => {
    independent = mix.map(_ => rng.normal())
    factors = independent + [math.dot(mix, independent)]
    Row { factors: List.filled_by(count, j => factors[j] * units[j]), y: rng.normal() }
  })

  start = units.map(_ => 0.0)
  fit = supplied_if(not rng.chance(0.5)).fit(rows, start, row_residual, row_gradient)

  // Leaving the last column out changes nothing for the columns that it isn't made from.
  reduced = leastsq.fit(rows, start[1..], (p, row) => math.dot(p, row.factors[..count - 1]) - row.y)
  expect fit.stop.is_converged and fit.uncertainties[count - 1] == :inseparable
  for j, share in mix {
    if share > 0.0 {
      expect fit.uncertainties[j] == :inseparable
    } else {
      expect agree([standard_errors(fit)[j]], [standard_errors(reduced)[j]], 1e-7)
    }
  }
}

test "exactly the columns that take part in a dependency are flagged, in any units" (seed: u32) {
  check_random_dependency(seed)
}

test "one lucky error estimate doesn't end the search for a difference step" {
  check_random_dependency(3319020517)
}

test "a line isn't determined by samples at one x" {
  points = noisy_line()[..each(1, 2, 12)].map(s => Sample { x: 3.0, y: s.y })
  fit = each(Derivatives.all).fit(points, [0.0, 0.0], line, line_gradient)
  expect fit.uncertainties == [:inseparable, :inseparable] and fit.stop.is_converged
}

test "a rate is undetectable once its amplitude is held at 0" {
  options = Options { bounds: [Bound { high: 0.0 }, Bound {}] }
  fit = each(Derivatives.all)
    .fit(samples(9, x => 1.0 + 0.5 * wobble(x)), [0.0, 0.1], decay, decay_gradient, options)
  expect fit.is_at_bound == [true, false]
  expect fit.standard_error(0) is not none and fit.uncertainties[1] == :undetectable
}

test "a perfect fit to flat data doesn't vouch for a rate" {
  fit = each(Derivatives.all).fit(
    samples(9, _ => 4.0),
    [1.0, 0.5, 1.0],
    (p, s) => decay(p, s) + p[2],
    (p, s, edit slopes) => {
      decay_gradient(p, s, edit slopes)
      slopes[2] = 1.0
    },
  )

  expect fit.loss < 1e-25
  expect (fit.standard_error(1) else F64.infinity()) > fit.parameters[1].abs()
}

test "a fixed parameter has no error, and uses no degree of freedom" {
  options = Options { bounds: [Bound.fixed(1.0), Bound {}] }
  fit = each(Derivatives.all).fit(noisy_line(), [1.0, 0.0], line, line_gradient, options)
  expect fit.uncertainties[0] == :fixed and fit.undetermined() == []

  // The squares from 0 to 11 add up to 506.
  expect agree(standard_errors(fit)[1..], [(fit.loss / 11.0 / 506.0).sqrt()], 1e-9)
}

test "a robust scale far below the noise gives no standard errors" {
  fit = leastsq.fit(noisy_line(), [0.0, 0.0], line, Options { loss: :huber(1e-4) })
  expect fit.uncertainties == [:unknown_noise, :unknown_noise]
}

test "standard errors match the scatter of repeated experiments" {
  loss = each(Loss.squared, :huber(0.05), :soft_l1(0.05), :cauchy(0.1))
  var rng = random.new(1), rates = List<F64>(), errors = List<F64>()
  for _ in 0..300 {
    points = samples(40, x => {
      size = if rng.chance(0.1) { 0.3 } else { 0.05 }
      5.0 * (-0.05 * x).exp() + size * rng.normal()
    })

    fit = leastsq.fit_with_derivatives(points, [5.0, 0.05], decay, decay_gradient, Options {
      loss,
      tolerance: 1e-6,
    })

    rates.push(fit.parameters[1] - 0.05)
    errors.push(standard_errors(fit)[1])
  }

  expect (math.dot(errors, errors) / math.dot(rates, rates)).sqrt().is_near(1.0, 0.15)
}
