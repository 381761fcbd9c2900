// Data with no signal in them. The amplitude goes to 0, and then every shape fits.

import leastsq { Bound, Fit, Noise, Options, RequestError }
import random
import ./calls { Derivatives, supplied_if }
import ./checks { agree, check_found, standard_errors }
import ./models {
  Sample, all_losses, decay, decay_gradient, doses, hill, hill_gradient, line, measured, peak,
  peak_gradient,
}

const positive_ec50 = Options { bounds: [Bound {}, Bound { low: 0.0 }, Bound {}] }

fn fit_hill(points: [Sample], start: [F64]) -> Fit {
  each(Derivatives.all).fit(points, start, hill, hill_gradient, positive_ec50)
}

test "blank data determine no EC50 or steepness, from any start" {
  points = doses().map(s => Sample { ..s, y: 0.0 })
  fit = fit_hill(points, [100.0, F64(each(1..=100)), 1.0])
  expect fit.undetermined() == [1, 2]
  for j in [1, 2] {
    expect fit.interval(j, points, hill, positive_ec50) == :unavailable(fit.uncertainties[j])
  }

  ec90 = fit.derive(p => p[1] * 9.0.pow(1.0 / p[2]), points, hill, positive_ec50)
  expect ec90.uncertainty is :undetectable | :inseparable and ec90.interval is none
  expect fit.covariance(points, hill, positive_ec50) fails RequestError.no_standard_error(1, _)
}

test "blank data determine no rate" {
  (points, start) = (measured([0.0; 6]), [10.0, 0.5])
  expect each(Derivatives.all).fit(points, start, decay, decay_gradient).undetermined() == [1]
}

test "real data in tiny units keep their errors and ends" {
  points = doses().map(s => Sample { ..s, y: 1e-100 * s.y })
  fit = fit_hill(points, [1e-98, 30.0, 1.0])
  expect fit.undetermined() == []
  expect agree([fit.parameters[1], standard_errors(fit)[1]], [35.35, 15.73], 5e-4)
  check_found(fit.interval(1, points, hill, positive_ec50), 17.2, 1297.0, :relative(2e-3))
}

test "a line is determined by blank data, and its ends are at 0" {
  points = measured([0.0; 6])
  fit = leastsq.fit(points, [3.0, 0.2], line)
  expect fit.undetermined() == []
  expect fit.interval(1, points, line, Options {}) is :between(low, high)
    and [low, high].all(end => end.kind == :found and end.value.abs() < 1e-150)
}

test "a peak of no height on a level has no place or width, though its derivatives aren't 0" {
  fit = leastsq.fit_with_derivatives(measured([5.0; 8]), [10.0, 3.0, 2.0, 1.0], peak, peak_gradient)
  expect fit.undetermined() == [1, 2]
}

type Shape = decay | saturation | peak | trend

// The shape at x, and its slope by the parameter k.
fn Shape.at(self, k: F64, x: F64) -> (F64, F64) {
  match self {
    :decay => ((-0.1 * k * x).exp(), -0.1 * x * (-0.1 * k * x).exp())
    :saturation => (x / (k + x), -x / (k + x).powi(2))
    :peak => ((-0.1 * (x - k).powi(2)).exp(), 0.2 * (x - k) * (-0.1 * (x - k).powi(2)).exp())
    :trend => (x + k * x * x, x * x)
  }
}

// The parameters are an amplitude, the shape's own in a unit, and perhaps a baseline.
data Curve { shape: Shape, power: Int, unit: F64 }

fn Curve.at(self, p: [F64], x: F64) -> F64 {
  p[0].powi(@power) * @shape.at(p[1] / @unit, x).0 + p[2..].sum()
}

fn Curve.gradient(self, p: [F64], x: F64, edit slopes: [F64]) {
  (value, slope) = @shape.at(p[1] / @unit, x)
  slopes.fill(1.0)
  slopes[0] = F64(@power) * p[0].powi(@power - 1) * value
  slopes[1] = p[0].powi(@power) * slope / @unit
}

fn Curve.fit(
  self,
  points: [Sample],
  start: [F64],
  options: Options,
  derivatives: Derivatives,
) -> Fit {
  derivatives.fit(
    points,
    start,
    (p, s) => @at(p, s.x) - s.y,
    (p, s, edit slopes) => @gradient(p, s.x, edit slopes),
    options,
  )
}

fn draw_curve(edit rng: random.Rng, power: Int) -> Curve {
  unit = if rng.chance(0.5) { 1.0 } else { 10.0.pow(20.0 * rng.float() - 10.0) }
  Curve { shape: Shape.all[rng.below(Shape.all.size)], power, unit }
}

test "level data determine no shape, whatever the model and options are" (seed: u32) {
  var rng = random.new(seed)
  has_baseline = rng.chance(0.5)
  curve = draw_curve(edit rng, if has_baseline or rng.chance(0.8) { 1 } else { 2 })

  // On a level other than 0, a shape that's linear in its parameter is a limit in README.md.
  level = if has_baseline and curve.shape != :trend and rng.chance(0.5) {
    rng.normal()
  } else {
    0.0
  }

  points = List.filled_by(rng.between(5, 12), i => Sample { x: F64(i + 1), y: level })
  guess = [10.0.pow(4.0 * rng.float() - 2.0), (1.0 + 5.0 * rng.float()) * curve.unit, 1.0]
  start = guess.first_items(if has_baseline { 3 } else { 2 })
  weight = 10.0.pow(40.0 * rng.float() - 20.0)
  options = Options {
    weights: if rng.chance(0.5) { [] } else { points.map(_ => weight * (0.5 + rng.float())) },
    loss: all_losses(100.0 * max(weight.sqrt(), 1.0))[rng.below(4)],
    noise: Noise.all[rng.below(2)],
  }

  fit = curve.fit(points, start, options, supplied_if(rng.chance(0.5)))

  // A shape can also make itself level, as a rate of 0 does. README.md gives that limit too.
  is_level = fit.undetermined() == [0, 2] and fit.parameters[1].abs() < 1e-6 * curve.unit
  expect not fit.stop.is_converged or fit.undetermined().has(1) or is_level
}

test "data with a signal determine its shape, and no end is exact, in any units" (seed: u32) {
  var rng = random.new(seed)
  curve = draw_curve(edit rng, 1)
  size = 10.0.pow(-100.0 - 150.0 * rng.float())
  truth = [size, (2.0 + 3.0 * rng.float()) * curve.unit]
  points = List.filled_by(9, i => {
    Sample { x: F64(i + 1), y: curve.at(truth, F64(i + 1)) + 0.02 * size * rng.normal() }
  })

  fit = curve.fit(points, truth, Options {}, :supplied)
  expect fit.undetermined() == []
  if not fit.stop.is_converged { return }

  interval = fit.interval_with_derivatives(
    1,
    points,
    (p, s) => curve.at(p, s.x) - s.y,
    (p, s, edit slopes) => curve.gradient(p, s.x, edit slopes),
    Options {},
  )

  if interval is :between(low, high) {
    expect [low, high].all(end => end.kind != :found or end.value != fit.parameters[1])
  }
}
