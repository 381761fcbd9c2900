// Drawn fits that end on a corner, judged by the smooth models that meet there.

import leastsq { Bound, Fit, Loss, Noise, Options }
import math
import random
import ./checks { check_covariance, is_between, variance_of }
import ./experiments { Curve, Experiment }
import ./models { Sample, all_losses }

table Shape   | others: List<F64> {
  hinge       | []
  vee         | []
  saturation  | [0.2]
  on_a_trend  | [0.5]
  two_lines   | [-0.5]  // Every parameter moves the corner.
  split_place | [0.5]   // Two parameters move it in opposite ways, and are inseparable.
  scaled_ramp | [1.5]   // Three parameters are inseparable, and only two of them move it.
  trough      | [2.0]   // It has two corners, which share their parameters.
}

// Parameters that put a corner at `place`. They begin with a level, a slope and a position.
fn Shape.truth(self, level: F64, slope: F64, place: F64) -> List<F64> {
  position = match self {
    :hinge | :vee | :saturation | :on_a_trend => place
    :two_lines => level + (@others[0] - slope) * place
    :split_place => place + @others[0]
    :scaled_ramp => place * @others[0]
    :trough => place - @others[0]
  }

  [level, slope, position] + @others
}

// The model has a corner where either of these is 0.
fn Shape.gaps(self, p: [F64], x: F64) -> [F64; 2] {
  match self {
    :hinge | :vee | :saturation | :on_a_trend => [x - p[2], 1.0]
    :two_lines => [p[2] + p[1] * x - (p[0] + p[3] * x), 1.0]
    :split_place => [x - p[2] + p[3], 1.0]
    :scaled_ramp => [p[3] * x - p[2], 1.0]
    :trough => [x - p[2] - p[3], p[2] - p[3] - x]
  }
}

// The smooth piece of the model in which the given gaps are above 0.
fn Shape.piece(self, p: [F64], x: F64, is_open: [Bool; 2]) -> F64 {
  gaps = @gaps(p, x)
  ramp = if is_open[0] { gaps[0] } else { 0.0 }
  p[0] + match self {
    :hinge | :split_place | :scaled_ramp => p[1] * ramp
    :vee => p[1] * (2.0 * ramp - gaps[0])
    :saturation => p[1] * ramp / (1.0 + p[3] * ramp)
    :on_a_trend => p[1] * ramp + p[3] * gaps[0]
    :two_lines => p[3] * x + ramp
    :trough => p[1] * (ramp + if is_open[1] { gaps[1] } else { 0.0 })
  }
}

Shape is Curve {
  fn at(self, p: [F64], x: F64) -> F64 {
    gaps = @gaps(p, x)
    @piece(p, x, [gaps[0] > 0.0, gaps[1] > 0.0])
  }
}

// Differences may not tell a gap that's less than this from a corner.
const on_corner = 0.02

// Describes the result once for each side, with every observation held to one smooth piece. All of
// them have the result's own residuals.
fn sides_of(experiment: Experiment<Shape>, fit: Fit) -> List<Fit> {
  options = Options { ..experiment.options, bounds: [], max_iterations: 0 }
  end = experiment.plain(fit.parameters)
  var sides = List<Fit>()
  for first in [-on_corner, on_corner] {
    for second in [-on_corner, on_corner] {
      sides.push(
        leastsq.fit(experiment.points, fit.parameters, (p, s) => {
          gaps = experiment.shape.gaps(end, s.x)
          is_open = [gaps[0] > first, gaps[1] > second]
          offset = experiment.shape.at(end, s.x) - experiment.shape.piece(end, s.x, is_open)
          experiment.shape.piece(experiment.plain(p), s.x, is_open) + offset - s.y
        }, options)
      )
    }
  }

  sides
}

fn draw_experiment(edit rng: random.Rng) -> Experiment<Shape> {
  shape = Shape.all[rng.below(Shape.all.size)]
  place = [0.0, 1.0, 7.0, -30.0, 2000.0][rng.below(5)]
  (level, slope) = (rng.normal(), 1.0 + 2.0 * rng.float())
  truth = shape.truth(level, slope, place)
  noise = [0.0, 1e-5, 0.01, 0.1, 0.1][rng.below(5)]
  var points = List<Sample>()
  for i in -rng.between(7, 9)..rng.between(4, 9) {
    x = place + F64(i)
    gaps = shape.gaps(truth, x)

    // A low observation draws the corner onto itself.
    dip = if gaps.any(gap => gap.abs() < on_corner) { 3.0 * noise } else { 0.0 }
    y = shape.at(truth, x) - dip
    repeats = if rng.chance(0.2) { 2 } else { 1 }
    for _ in 0..repeats { points.push(Sample { x, y: y + noise * rng.normal() }) }
  }

  units = truth.map(_ => if rng.chance(0.5) { 1.0 } else { 10.0.pow(20.0 * rng.float() - 10.0) })
  miss = if rng.chance(0.3) { 0.0 } else { rng.float() - 0.5 }
  guess = shape.truth(level + miss, slope + miss, place + miss)
  start = List.filled_by(truth.size, j => guess[j] * units[j])
  bounds = List.filled_by(truth.size, j => {
    room = [0.0, 1e-7, 1e-3, 0.3, 10.0][rng.below(5)]
    match rng.below(8) {
      0 => Bound { low: (min(guess[j], truth[j]) - room) * units[j] }
      1 => Bound { high: (max(guess[j], truth[j]) + room) * units[j] }
      else => Bound {}
    }
  })

  options = Options {
    bounds,
    weights: if rng.chance(0.5) { [] } else { points.map(_ => 10.0.pow(2.0 * rng.float() - 1.0)) },
    loss: all_losses(max(3.0 * noise, 1e-5))[rng.below(4)],
    noise: Noise.all[rng.below(2)],
    max_iterations: 100,
  }

  Experiment { shape, units, points, start, options }
}

// Returns the parameters whose uncertainty isn't one that the sides allow.
fn misjudged(fit: Fit, sides: [Fit]) -> List<Int> {
  List.filled_by(fit.parameters.size, j => j).filter(j => {
    errors = sides.filter_map(side => side.standard_error(j)).sorted()
    match fit.standard_error(j) {
      some(error) => errors.is_empty() or not is_between(error, errors[0], errors[errors.size - 1])
      none => errors.size == sides.size
    }
  })
}

test "an error is between the sides', and what no side determines is flagged" (seed: u32) {
  var rng = random.new(seed)
  experiment = draw_experiment(edit rng)
  fit = experiment.fit()
  expect misjudged(fit, sides_of(experiment, fit)) == []
}

// Each parameter's standard error after a fit from `start`, or infinity if it has none.
fn errors_from(experiment: Experiment<Shape>, start: [F64], max_iterations: Size) -> List<F64> {
  options = Options { ..experiment.options, max_iterations }
  fit = Experiment { ..experiment, start, options }.fit()
  List.filled_by(start.size, j => fit.standard_error(j) else F64.infinity())
}

test "a hair from a corner, no parameter looks more precise than on it" (seed: u32) {
  var rng = random.new(seed)
  drawn = draw_experiment(edit rng)
  if drawn.shape is :trough { return }  // README.md gives the limit for two corners at once.

  // If the weights far overstate the noise, even a hair changes a robust loss's discounts.
  loss = if drawn.options.noise is :from_weights { Loss.squared } else { drawn.options.loss }
  experiment = Experiment { ..drawn, options: Options { ..drawn.options, bounds: [], loss } }

  // The third parameter moves every shape's first gap, which this closes at the nearest
  // observation.
  var corner = copy experiment.fit().parameters
  plain = experiment.plain(corner)
  gaps = experiment.points.map(s => experiment.shape.gaps(plain, s.x)[0])
  gap = gaps.min_by(gap => gap.abs()) else panic("there are observations")
  corner[2] += (if experiment.shape is :two_lines { -gap } else { gap }) * experiment.units[2]
  expected = errors_from(experiment, corner, 0)
  if not expected[2].is_finite() { return }

  var beside = copy corner
  sign = if rng.chance(0.5) { 1.0 } else { -1.0 }
  beside[2] += sign * 10.0.pow(-6.0 - 4.0 * rng.float()) * expected[2]
  errors = errors_from(experiment, beside, 0)

  // README.md gives the limit for a side whose error is far less than the other's.
  if (beside[2] - corner[2]).abs() > 5e-6 * errors[2] { return }
  for j, error in errors { expect error >= 0.98 * expected[j] }
}

fn error_of(experiment: Experiment<Shape>, fit: Fit, function: fn([F64]) -> F64) -> F64? {
  found =
    fit.derive(function, experiment.points, (p, s) => experiment.residual(p, s), experiment.options)
  if found.uncertainty is :standard_error(error) { error } else { none }
}

test "a function that returns a parameter gets its verdict on a corner too" (seed: u32) {
  var rng = random.new(seed)
  experiment = draw_experiment(edit rng)
  fit = experiment.fit()
  if not fit.stop.is_converged { return }

  j = rng.below(fit.parameters.size)
  (own, found) = (fit.standard_error(j), error_of(experiment, fit, p => p[j]))
  expect match (own, found) {
    (some(expected), some(error)) => error.is_near(expected, 1e-9 * expected)
    else => own == found
  }
}

// The few that aren't are on the corner itself, with inseparable parameters (see README.md).
test "nearly all predictions at an observation get an error, even if no parameter does" {
  var rng = random.new(1), judged = 0, flagged = 0
  for _ in 0..200 {
    experiment = draw_experiment(edit rng)
    fit = experiment.fit()
    if not fit.stop.is_converged or fit.uncertainties.has(:unknown_noise) { continue }

    x = experiment.points[rng.below(experiment.points.size)].x
    judged += 1
    if error_of(experiment, fit, p => experiment.shape.at(experiment.plain(p), x)) is none {
      flagged += 1
    }
  }

  expect judged >= 100 and flagged <= 1
}

fn check_matrix(seed: u32) {
  var rng = random.new(seed)
  experiment = draw_experiment(edit rng)
  fit = experiment.fit()
  if not fit.stop.is_converged { return }
  if fit.uncertainties.any(verdict => verdict is not :standard_error(_) | :fixed) { return }

  matrix =
    fit.covariance(experiment.points, (p, s) => experiment.residual(p, s), experiment.options)
  check_covariance(matrix)
  errors = List.filled_by(matrix.size, j => fit.standard_error(j) else 0.0)
  for j, error in errors { expect error * error <= matrix[j][j] }
  for _ in 0..3 {
    weights = errors.map(error => if error == 0.0 { 1.0 } else { rng.normal() / error })
    worse = error_of(experiment, fit, p => {
      math.dot(weights, List.filled_by(p.size, j => p[j] - fit.parameters[j]))
    }) else panic("every parameter is determined")

    expect variance_of(matrix, weights).sqrt() >= 0.98 * worse
  }
}

test "a covariance matrix gives no weighted sum less error than its worse side" (seed: u32) {
  check_matrix(seed)
}

test "a corner's rounding can't leave a covariance matrix short of the squared errors" {
  check_matrix(3808543877)
}

// In these, a bound all but shuts one side out.
test "a covariance matrix covers a side that the fit's own differences missed" {
  check_matrix(each(199, 2662, 13406, 17644))
}
