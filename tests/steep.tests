// Derived values whose functions have a slope at the fit, and far outrun it within a standard
// error.

import leastsq { Bound, Derived, Fit, Options, RequestError }
import random
import ./calls { Derivatives, supplied_if }
import ./checks { agree, check_derived, check_derived_interval, standard_errors, variance_of }
import ./models {
  Sample, decay, decay_gradient, hill, hill_gradient, line, line_gradient, measured, samples,
}

table Model | start: [F64] {
  plate     | [100.0, 30.0, 1.0]
  decay     | [10.0, 1.0]
  line      | [0.0, 1.0]
}

fn Model.residual(self, p: [F64], s: Sample) -> F64 {
  match self {
    :plate => hill(p, s)
    :decay => decay(p, s)
    :line => line(p, s)
  }
}

fn Model.gradient(self, p: [F64], s: Sample, edit slopes: [F64]) {
  match self {
    :plate => hill_gradient(p, s, edit slopes)
    :decay => decay_gradient(p, s, edit slopes)
    :line => line_gradient(p, s, edit slopes)
  }
}

data Experiment {
  model: Model,
  points: List<Sample>,
  options: Options,
  derivatives: Derivatives,
  fit: Fit,
}

fn Experiment.new(
  model: Model,
  points: [Sample],
  bounds: [Bound],
  derivatives: Derivatives,
) -> Experiment {
  options = Options { bounds }
  fit = derivatives.fit(
    points,
    model.start,
    (p, s) => model.residual(p, s),
    (p, s, edit slopes) => model.gradient(p, s, edit slopes),
    options,
  )

  Experiment { model, points, options, derivatives, fit }
}

fn Experiment.derive(self, function: fn([F64]) -> F64) -> Derived {
  @derivatives.derive(
    @fit,
    function,
    @points,
    (p, s) => @model.residual(p, s),
    (p, s, edit slopes) => @model.gradient(p, s, edit slopes),
    @options,
  )
}

fn plate(
  responses: [F64],
  derivatives: Derivatives,
  least_steepness: F64 = 0.3,
  most_steepness: F64 = 5.0,
) -> Experiment {
  wells = measured(responses).map(s => Sample { ..s, x: 3.0.pow(s.x) })
  bounds = [Bound {}, Bound { low: 0.0 }, Bound { low: least_steepness, high: most_steepness }]
  Experiment.new(:plate, wells, bounds, derivatives)
}

const steep_responses = [5.0, -4.0, 2.0, 42.0, 96.0, 95.0, 93.0, 96.0]

// The dose at which the response has these odds of the top, which are 9 for the EC90.
fn dose_at(odds: F64, p: [F64]) -> F64 { p[1] * odds.pow(1.0 / p[2]) }

fn dose_gradient(odds: F64, p: [F64]) -> [F64; 3] {
  dose = dose_at(odds, p)
  [0.0, dose / p[1], -dose * odds.ln() / p[2].powi(2)]
}

// Its slope ends on its bound of 0, with an error of 0.05255.
fn level_line(derivatives: Derivatives) -> Experiment {
  points = measured([3.1, 2.8, 3.2, 2.7, 3.0, 2.8])
  Experiment.new(:line, points, [Bound {}, Bound { low: 0.0 }], derivatives)
}

const four_digits = 5e-4

test "a plate whose steepness ends on its bound gives its EC90 an error" {
  steep = plate(steep_responses, each(Derivatives.all), least_steepness: each(0.3, 0.5, 0.01))
  expect agree(steep.fit.parameters, [95.12, 28.29, 5.0], four_digits)
  expect agree(standard_errors(steep.fit), [1.769, 1.728, 5.552], four_digits)

  ec90 = steep.derive(p => dose_at(9.0, p))
  check_derived(ec90, 43.90, 23.84, four_digits)
  check_derived_interval(ec90, -17.38, 105.2, four_digits)
  check_derived(steep.derive(p => dose_at(99.0, p)), 70.91, 76.24, four_digits)
  check_derived(steep.derive(p => dose_at(4.0, p)), 37.32, 13.56, four_digits)
}

test "so does its EC10, which passes a pole if the steepness has no low bound" {
  steep = plate(steep_responses, each(Derivatives.all), least_steepness: each(0.3, -F64.infinity()))
  steep.check_error(p => dose_at(1.0 / 9.0, p), dose_gradient(1.0 / 9.0, steep.fit.parameters))
}

test "its EC90 gets about that error when it's rounded, unless that's too coarse" {
  steep = plate(steep_responses, each(Derivatives.all))
  found = steep.derive(p => (1000.0 * dose_at(9.0, p)).round() / 1000.0)
  expect found.uncertainty is :standard_error(error) and agree([error], [23.84], 0.1)
  expect steep.derive(p => (dose_at(9.0, p) / 10.0).round()) fails RequestError.no_usable_slope(_)
}

test "a steep plate that rises at a higher dose gives its EC90 an error too" {
  steep = plate([-4.0, 4.0, 0.0, -3.0, 51.0, 100.0, 95.0, 96.0], each(Derivatives.all))
  expect agree(steep.fit.parameters, [97.11, 79.39, 5.0], four_digits)
  check_derived(steep.derive(p => dose_at(9.0, p)), 123.2, 62.53, four_digits)
}

test "a decay whose rate ends on its bound gives its half-life and area errors" {
  points = measured([10.2, -0.6, 0.9, -0.8, 0.7, -0.5])
  fast = Experiment.new(
    :decay,
    points,
    [Bound {}, Bound { low: 1e-4, high: 5.0 }],
    each(Derivatives.all),
  )
  expect agree(fast.fit.parameters, [10.20, 5.0], four_digits)
  check_derived(fast.derive(p => 2.0.ln() / p[1]), 0.1386, 0.3276, four_digits)
  check_derived(fast.derive(p => p[0] / p[1]), 2.039, 4.821, four_digits)
}

test "a value that's flat at a bound is refused, and one with a slope or a constant isn't" {
  level = level_line(each(Derivatives.all))
  expect level.fit.parameters[1] == 0.0
    and agree(standard_errors(level.fit)[1..], [0.05255], four_digits)
  expect level.derive(p => p[1] * p[1]) fails RequestError.no_usable_slope(1)
  expect level.derive(p => max(0.0, p[1] - 0.01)) fails RequestError.no_usable_slope(1)
  check_derived(level.derive(p => p[0] + 3.0 * p[1]), 2.933, 0.09352, four_digits)
  check_derived(level.derive(_ => 5.0), 5.0, 0.0, four_digits)
}

test "an exponential that takes off late isn't taken for a kink" {
  level = level_line(each(Derivatives.all))
  check_derived(
    level.derive(p => 1.0 + p[1] + (2e4 * (p[1] - 0.03)).exp()),
    1.0,
    0.05255,
    four_digits,
  )
}

test "with no bounds too, a flat value is refused, and a partly flat one isn't" {
  free = Experiment.new(:line, measured([1.1, 2.9, 5.2, 6.8, 9.1, 10.9]), [], each(Derivatives.all))
  expect free.derive(p => (p[1] - 1.97714).powi(2)) fails RequestError.no_usable_slope(1)
  expect free.derive(p => max(p[1], 2.0)) fails RequestError.no_usable_slope(1)
  check_derived(free.derive(p => p[0] + min(p[1], 1.97)), 3.027, 0.1205, four_digits)
}

test "a value that depends on an undetectable steepness gets no error" {
  responses = each(
    [-3.0, -5.0, 1.0, -4.0, 51.0, 105.0, 100.0, 107.0],
    [-4.0, -1.0, 4.0, 24.0, 100.0, 99.0, 99.0, 100.0],
  )

  sheer = plate(responses, :estimated, least_steepness: -F64.infinity(), most_steepness: 20.0)
  expect sheer.fit.uncertainties[2] == :undetectable
  expect sheer.derive(p => p[0] / p[2]).uncertainty == :undetectable
  expect sheer.derive(p => 10.0.pow(-3.0 * p[2])).uncertainty == :undetectable
}

// Judges a value by the covariance matrix, and the gradient that it has on paper.
fn Experiment.check_error(self, function: fn([F64]) -> F64, gradient: [F64]) {
  matrix = @fit.covariance(@points, (p, s) => @model.residual(p, s), @options)
  expect @derive(function).uncertainty is :standard_error(error)
    and agree([error], [variance_of(matrix, gradient).sqrt()], 1e-3)
}

fn draw_responses(edit rng: random.Rng) -> List<F64> {
  truth = [100.0, 3.0.pow(2.0 + 3.0 * rng.float()), 3.0 + 5.0 * rng.float()]
  List.filled_by(8, i => hill(truth, Sample { x: 3.0.powi(i), y: 0.0 }) + 4.0 * rng.normal())
}

test "any steep plate's effective doses get their usual errors" (seed: u32) {
  var rng = random.new(seed)
  responses = draw_responses(edit rng)
  derivatives = supplied_if(rng.chance(0.5))
  steep = plate(responses, derivatives, least_steepness: [0.5, 0.3, 0.02][rng.below(3)])
  if not steep.fit.stop.is_converged or not steep.fit.undetermined().is_empty() { return }

  odds = [4.0, 9.0, 99.0][rng.below(3)]
  steep.check_error(p => dose_at(odds, p), dose_gradient(odds, steep.fit.parameters))
}

test "a value is never surer than the steepness that it depends on" (seed: u32) {
  var rng = random.new(seed)
  responses = draw_responses(edit rng)
  (least, most) = ([0.3, -F64.infinity()][rng.below(2)], [20.0, F64.infinity()][rng.below(2)])
  sheer = plate(responses, :estimated, least, most)
  (top, steepness) = (sheer.fit.parameters[0], sheer.fit.parameters[2])
  top_error = sheer.fit.standard_error(0) else return
  for power in [1, 2, 8] {
    found = sheer.derive(p => p[0] / p[2].powi(power)) catch _ { continue }
    :standard_error(error) = found.uncertainty else continue

    // The top can make up for no more of the steepness's error than its own. A steepness that's
    // only just inseparable may leave the value an error, but a huge one.
    expect error / found.value >= match sheer.fit.standard_error(2) {
      some(own) => 0.9 * F64(power) * own / steepness - top_error / top
      none => 1000.0
    }
  }
}

// A noisy line whose slope is free, or else ends on a bound at either side.
fn draw_line(edit rng: random.Rng) -> Experiment {
  noise = 10.0.pow(-1.0 - 2.0 * rng.float())
  (slope, bound) =
    [(1.0, Bound {}), (1.5, Bound { high: 1.0 }), (0.5, Bound { low: 1.0 })][rng.below(3)]
  points = samples(8, x => slope * x + noise * rng.normal())
  Experiment.new(:line, points, [Bound {}, bound], supplied_if(rng.chance(0.5)))
}

// How many standard errors the line's slope has moved, counted away from its bound.
fn Experiment.moved(self, p: [F64]) -> F64 {
  error = @fit.standard_error(1) else panic("a line is determined")
  (p[1] - @fit.parameters[1]) / if @options.bounds[1].high == 1.0 { -error } else { error }
}

type Curve = exponential | late | sinh | valley | cubic | sigmoid | pole | root_pole

// Each is smooth, with a slope of 1 at 0, and leaves that line within about this width. The late
// one only begins to at 0.6. The poles are just over 1 away, and the nearer for a smaller width.
fn Curve.at(self, t: F64, width: F64) -> F64 {
  (u, pole) = (t / width, 1.0 + width.powi(4))
  match self {
    :exponential => width * u.exp()
    :late => t + width * ((u - 0.6 / width).exp() - u * (-0.6 / width).exp())
    :sinh => width * u.sinh()
    :valley => width * (u + 1.0).cosh() / 1.0.sinh()
    :cubic => t + width * u.powi(3)
    :sigmoid => width * 30.0.exp() / (1.0 + (30.0 - u).exp())
    :pole => pole * pole / (pole - t)
    :root_pole => 2.0 * pole * (pole / (pole - t)).sqrt()
  }
}

test "a smooth value gets its usual error, however steeply it curves" (seed: u32) {
  var rng = random.new(seed)
  experiment = draw_line(edit rng)
  (curve, width) = (Curve.all[rng.below(Curve.all.size)], 10.0.pow(-3.0 * rng.float()))
  unit = 10.0.pow(20.0 * rng.float() - 10.0)
  found = experiment.derive(p => unit * curve.at(experiment.moved(p), width))
  expect found.uncertainty is :standard_error(error) and agree([error], [unit], 1e-3)
}

type Flat = bowl | cubic | dead_zone | step | stairs

// Each is flat at 0, and has risen by at least 0.2 at 1, either way.
fn Flat.at(self, t: F64, edge: F64) -> F64 {
  match self {
    :bowl => t * t
    :cubic => t.powi(3)
    :dead_zone => max(t.abs() - edge, 0.0)
    :step => if t.abs() > edge { 1.0 } else { 0.0 }
    :stairs => edge * (t / edge).round()
  }
}

test "a faint slope doesn't make a flat or coarse value look precise" (seed: u32) {
  var rng = random.new(seed)
  experiment = draw_line(edit rng)
  (flat, edge) = (Flat.all[rng.below(Flat.all.size)], 0.8 * 10.0.pow(-2.0 * rng.float()))
  tilt = 10.0.pow(-7.0 - 5.0 * rng.float())

  // Before a jump, the faint part may itself curve.
  width = if flat is :step | :stairs and rng.chance(0.5) { 0.3 } else { 1e3 }
  expect experiment.derive(p => {
    t = experiment.moved(p)
    flat.at(t, edge) + tilt * Curve.sinh.at(t, width)
  }) fails RequestError.no_usable_slope(1)
}
