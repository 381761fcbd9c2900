import leastsq { Bound, Fit, Options }
import math
import random
import ./calls { Derivatives, supplied_if }
import ./checks { agree, check_allowed }
import ./models {
  Row, Sample, decay, decay_gradient, line, line_gradient, noisy_decay, row_gradient, row_residual,
  samples,
}

// Fits the decay each way, and checks the parameters of every call that's made of the model.
fn watched_fit(start: [F64], bounds: [Bound]) -> Fit {
  each(Derivatives.all)
    .fit(
      noisy_decay(),
      start,
      (p, s) => {
        check_allowed(p, bounds)
        decay(p, s)
      },
      (p, s, edit slopes) => {
        check_allowed(p, bounds)
        decay_gradient(p, s, edit slopes)
      },
      Options { bounds },
    )
}

// The best amplitude for a given rate is a linear problem.
fn best_amplitude(rate: F64) -> F64 {
  shape = noisy_decay().map(s => (-rate * s.x).exp())
  math.dot(shape, noisy_decay().map(s => s.y)) / math.dot(shape, shape)
}

test "a parameter stops exactly at its bound, and the other adapts" {
  fit = watched_fit([1.0, each(0.0, 0.1, 0.2)], [Bound {}, Bound { low: 0.0, high: 0.2 }])
  expect fit.parameters[1] == 0.2 and fit.stop.is_converged
  expect fit.parameters[0].is_near(best_amplitude(0.2), 1e-6)
}

test "a parameter is at its bound only if it's exactly at either end" {
  options = Options { bounds: [Bound { low: 1.0, high: 2.0 }], max_iterations: 0 }
  (start, expected) =
    each((1.0, true), (2.0, true), (1.0.nextafter(2.0), false), (2.0.nextafter(1.0), false))
  expect leastsq.fit([0.0], [start], (p, y) => p[0] - y, options).is_at_bound == [expected]
}

test "a start on a bound moves inward" {
  free = leastsq.fit(noisy_decay(), [1.0, 1.0], decay)
  bounds = [Bound { low: 0.0, high: 9.0 }, Bound { low: 0.0, high: 2.0 }]
  fit = watched_fit([each(0.0, 9.0), each(0.0, 2.0)], bounds)
  expect agree(fit.parameters, free.parameters, 1e-7) and fit.stop.is_converged
}

test "bounds may be equal, or narrower than any difference step" {
  high = each(0.2, 0.2.nextafter(1.0), 0.2 + 1e-14, 0.2 + 1e-9)
  fit = watched_fit([1.0, 0.2], [Bound {}, Bound { low: 0.2, high }])
  expect fit.parameters[0].is_near(best_amplitude(0.2), 1e-6) and fit.stop.is_converged
}

test "a bound may be as narrow as the smallest float" {
  fit = watched_fit([1.0, 0.0], [Bound {}, Bound { low: 0.0, high: 5e-324 }])
  expect fit.parameters[0].is_near(best_amplitude(0.0), 1e-6) and fit.stop.is_converged
}

test "with every parameter fixed, the result is the start" {
  fit = watched_fit([1.0, 0.2], [Bound.fixed(1.0), Bound.fixed(0.2)])
  expect fit.parameters == [1.0, 0.2] and fit.iterations == 0 and fit.stop.is_converged
}

test "a fixed parameter's derivative is ignored" {
  options = Options { bounds: [Bound.fixed(0.0), Bound {}] }
  fit = leastsq.fit_with_derivatives(
    samples(3, x => 2.0 * x),
    [0.0, 0.0],
    line,
    (p, s, edit slopes) => {
      line_gradient(p, s, edit slopes)
      slopes[0] = F64.nan()
    },
    options,
  )
  expect agree(fit.parameters, [0.0, 2.0], 1e-12)
}

// A linear problem is convex, so a point where no parameter can go downhill is the best there is.
test "a bounded linear fit reaches the true minimum" (seed: u32) {
  var rng = random.new(seed)
  count = rng.between(1, 8)
  rows = List.filled_by(rng.between(1, 16), _ => {
    common = 3.0 * rng.normal()
    Row { factors: List.filled_by(count, _ => common + rng.normal()), y: 5.0 * rng.normal() }
  })

  bounds = List.filled_by(count, _ => Bound { low: -rng.float(), high: F64(rng.below(3)) })

  fit = leastsq.fit(
    rows,
    bounds.map(_ => 0.0),
    (p, row) => {
      check_allowed(p, bounds)
      row_residual(p, row)
    },
    Options { bounds },
  )

  expect fit.stop.is_converged
  for j, value in fit.parameters {
    slope = math.sum_of(rows, row => row.factors[j] * row_residual(fit.parameters, row))
    expect fit.is_at_bound[j] == (value == bounds[j].low or value == bounds[j].high)
    expect slope <= 1e-4 or value == bounds[j].low
    expect slope >= -1e-4 or value == bounds[j].high
  }
}

fn fit_line(bounds: [Bound]) -> Fit {
  leastsq.fit([Sample { x: 0.0, y: 0.0 }], [0.0, 0.0], line, Options { bounds })
}

expect fit_line([Bound {}]) fails :wrong_bound_count
expect fit_line([Bound {}, Bound { low: 1.0, high: -1.0 }]) fails :invalid_bound(1)
expect fit_line([Bound { high: F64.nan() }, Bound {}]) fails :invalid_bound(0)
expect fit_line([Bound {}, Bound { low: 1e-300 }]) fails :start_out_of_bounds(1)

// While the intercept is a little too high, the slope alone would do best to fall below 0.
test "a trend that can't be negative is found from a start of 0" {
  rows = List.filled_by(20, i => Row { factors: [1.0, 2000.0 + F64(i)], y: 3.0 + 0.5 * F64(i) })
  options = Options { bounds: [Bound {}, Bound { low: 0.0 }], tolerance: 1e-4 }
  fit = each(Derivatives.all).fit(rows, [20.0, 0.0], row_residual, row_gradient, options)
  expect fit.stop.is_converged and agree(fit.parameters, [-997.0, 0.5], 1e-9)
}

test "a parameter that's just inside its bound doesn't hold back one that can stand in for it" {
  rows = [-4.0, -6.0].map(y => Row { factors: [1.0, 1.0], y })
  options = Options { bounds: [Bound { low: 0.0 }, Bound {}] }
  start = [each(1e-16, 1e-20), 0.0]
  fit = each(Derivatives.all).fit(rows, start, row_residual, row_gradient, options)
  expect fit.stop.is_converged and fit.loss.is_near(2.0, 1e-12) and fit.iterations < 10
}

// The best point has each parameter at one end of its bound or else free, so this tries every such
// choice. The fits that it makes never meet a bound.
fn least_loss(rows: [Row], bounds: [Bound], handicap: fn([F64]) -> F64) -> F64 {
  var faces: List<List<Bound>> = [[]]
  for bound in bounds {
    ends = [bound.low, bound.high].filter(end => end.is_finite()).map(Bound.fixed)
    faces = faces.flat_map(face => (ends + [Bound {}]).map(choice => face + [choice]))
  }

  var least = F64.infinity()
  for face in faces {
    start = face.map(choice => if choice.is_fixed() { choice.low } else { 0.0 })
    options = Options { bounds: face }
    fit = leastsq.fit_with_derivatives(rows, start, row_residual, row_gradient, options)
    if every j in 0..bounds.size { bounds[j].low <= fit.parameters[j] <= bounds[j].high } {
      least = min(least, fit.loss + handicap(fit.parameters))
    }
  }

  least
}

// The gain on the way to `other` that flagged derivatives could hide, if they're off by this share.
fn hidden_gain(rows: [Row], fit: Fit, other: [F64], share: F64) -> F64 {
  shift = math.sum_of(fit.undetermined(), j => {
    length = math.sum_of(rows, row => row.factors[j].powi(2)).sqrt()
    share * length * (other[j] - fit.parameters[j]).abs()
  })

  2.0 * shift * fit.loss.sqrt()
}

// The columns share a part that makes a narrow valley, and there may be fewer rows than columns.
fn check_bounded_minimum(edit rng: random.Rng) {
  count = rng.between(2, 4)
  narrowness = 10.0.powi(rng.between(0, 6))
  var rows = List.filled_by(rng.between(1, 8), _ => {
    common = narrowness * rng.normal()
    Row { factors: List.filled_by(count, _ => common + rng.normal()), y: common + rng.normal() }
  })

  rows.push(Row { factors: List.filled(count, 0.0), y: 1.0 })  // No fit is perfect.
  bounds = List.filled_by(count, _ => Bound {
    low: if rng.chance(0.7) { 0.0 } else { -F64.infinity() },
    high: if rng.chance(0.3) { 1.0 } else { F64.infinity() },
  })

  start = bounds.map(_ => [0.0, 0.0, 1e-18, 0.5, 1.0][rng.below(5)])
  tolerance = [1e-14, 1e-8, 1e-4][rng.below(3)]
  derivatives = supplied_if(rng.chance(0.5))
  fit = derivatives.fit(rows, start, row_residual, row_gradient, Options { bounds, tolerance })
  expect fit.stop.is_converged

  // NOTES.md lets parameters be flagged as inseparable if they're this close.
  share = if derivatives is :supplied { 1e-11 } else { 1e-9 }
  least = least_loss(rows, bounds, other => hidden_gain(rows, fit, other, share))
  expect fit.loss - least <= (tolerance + 1e-6) * fit.loss
}

test "a bounded linear fit leaves no more than the tolerance to gain" (seed: u32) {
  var rng = random.new(seed)
  for _ in 0..5 { check_bounded_minimum(edit rng) }
}
