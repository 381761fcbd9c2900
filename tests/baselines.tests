// Intervals of decays whose baseline is kept positive by a transform. Near 0 its parameter has no
// effect to speak of, though the data may want it back when another one moves.

import leastsq { Options }
import math
import random
import ./calls { supplied_if }
import ./checks { Tolerance, agree, check_found }
import ./models { Sample, decay, decay_gradient, measured, samples }
import ./textbook { best_line, normal_rise }

fn on_baseline(p: [F64], s: Sample) -> F64 { decay(p, s) + p[2].exp() }

fn on_baseline_gradient(p: [F64], s: Sample, edit slopes: [F64]) {
  decay_gradient(p, s, edit slopes)
  slopes[2] = p[2].exp()
}

fn on_clamped_baseline(p: [F64], s: Sample) -> F64 { decay(p, s) + max(p[2], 0.0) }

const four_digits = Tolerance.relative(5e-4)

test "a baseline that has vanished comes back where it lowers the profile" {
  points = measured([9.9, 6.6, 4.6, 3.3, 2.0, 1.4, 1.2, 0.5])
  fit = leastsq.fit(points, [10.0, 0.5, 0.0], on_baseline)
  expect agree(fit.parameters[..2] + [fit.loss], [9.858, 0.3832, 0.1420], 5e-4)
  expect fit.stop.is_converged and fit.uncertainties[2] == :undetectable
  check_found(fit.interval(1, points, on_baseline, Options {}), 0.3608, 0.4359, four_digits)
  check_found(fit.interval(0, points, on_baseline, Options {}), 9.383, 10.19, four_digits)
}

test "so does one that's clamped at 0" {
  points = measured([9.9, 6.6, 4.6, 3.3, 2.0, 1.4, 1.2, 0.5])
  fit = leastsq.fit(points, [10.0, 0.5, -1.0], on_clamped_baseline)
  check_found(fit.interval(1, points, on_clamped_baseline, Options {}), 0.3608, 0.4359, four_digits)
}

test "it does so with supplied derivatives too" {
  points = measured([9.9, 6.6, 4.6, 2.7, 2.1, 1.3, 0.9, 0.5])
  fit = leastsq.fit_with_derivatives(points, [10.0, 0.5, 0.0], on_baseline, on_baseline_gradient)
  expect agree([fit.parameters[1]], [0.4042], 5e-4)
  expect fit.stop.is_converged and fit.uncertainties[2] == :undetectable
  check_found(
    fit.interval_with_derivatives(1, points, on_baseline, on_baseline_gradient, Options {}),
    0.3824,
    0.4493,
    four_digits,
  )
}

test "exact data don't make a parameter seem dormant, and its interval slow" {
  var rng = random.new(1)
  truth = List.filled_by(12, _ => 0.2 * rng.normal())
  rows = List.filled_by(40, _ => truth.map(_ => rng.normal()))
  fit = leastsq.fit(rows, truth, (p, row) => math.dot(p, row).tanh() - math.dot(truth, row).tanh())
  var calls = 0
  _ = fit.interval(0, rows, (p, row) => {
    calls += 1
    math.dot(p, row).tanh() - math.dot(truth, row).tanh()
  }, Options {})

  expect calls / rows.size < 6000
}

table Form    | start: F64 {
  logarithm   | 0.0
  log_inverse | 0.0
  softplus    | 0.0
  logistic    | 0.0
  reciprocal  | 1.0
  square      | 0.0  // It has no slope there, so it stays.
  clamped     | -1.0
}

// The baseline, and its slope. Each form can give any baseline from 0 to 5.
fn Form.at(self, c: F64) -> (F64, F64) {
  share = 1.0 / (1.0 + (-c).exp())
  match self {
    :logarithm => (c.exp(), c.exp())
    :log_inverse => (10.0.pow(-c), -(10.0.ln()) * 10.0.pow(-c))
    :softplus => (c.exp().log1p(), share)
    :logistic => (5.0 * share, 5.0 * share * (1.0 - share))
    :reciprocal => (1.0 / (c * c), -2.0 / (c * c * c))
    :square => (c * c, 2.0 * c)
    :clamped => (max(c, 0.0), if c > 0.0 { 1.0 } else { 0.0 })
  }
}

// The third parameter has a unit of its own.
data Model { form: Form, unit: F64 }

fn Model.residual(self, p: [F64], s: Sample) -> F64 { decay(p, s) + @form.at(p[2] / @unit).0 }

fn Model.gradient(self, p: [F64], s: Sample, edit slopes: [F64]) {
  decay_gradient(p, s, edit slopes)
  slopes[2] = @form.at(p[2] / @unit).1 / @unit
}

// The least loss at this rate, by the textbook's line, with a baseline of at least 0.
fn profile(points: [Sample], rate: F64) -> F64 {
  shapes = points.map(s => Sample { ..s, x: (-rate * s.x).exp() })
  baseline = max(best_line(shapes)[0], 0.0)
  amplitude = shapes.sum(s => s.x * (s.y - baseline)) / shapes.sum(s => s.x * s.x)
  shapes.sum(s => (amplitude * s.x + baseline - s.y).powi(2))
}

test "however a baseline is kept positive, an end is where the profile has it" (seed: u32) {
  var rng = random.new(seed)
  form = Form.all[rng.below(Form.all.size)]
  model = Model {
    form,
    unit: if rng.chance(0.5) { 1.0 } else { 10.0.pow(12.0 * rng.float() - 6.0) },
  }

  noise = [1e-4, 0.02, 0.2][rng.below(3)]
  points = samples(8, x => 10.0 * (-0.4 * x).exp() + noise * rng.normal())
  options = Options { weights: points.map(_ => noise.powi(-2)), noise: :from_weights }
  start = [10.0, 0.5, form.start * model.unit]
  fit = leastsq.fit_with_derivatives(
    points,
    start,
    (p, s) => model.residual(p, s),
    (p, s, edit slopes) => model.gradient(p, s, edit slopes),
    options,
  )

  if not fit.stop.is_converged { return }
  interval = supplied_if(not rng.chance(0.5)).interval(
    fit,
    1,
    points,
    (p, s) => model.residual(p, s),
    (p, s, edit slopes) => model.gradient(p, s, edit slopes),
    options,
  )

  match interval {
    :between(low, high) => for end in [low, high] {
      height = profile(points, end.value) / (noise * noise) - fit.loss
      expect if end.kind == :found {
        height.is_near(normal_rise, 1e-3 * normal_rise)
      } else {
        end.kind == :unknown and height < normal_rise
      }
    }
    :better_fit(p) => expect points.sum(s => (model.residual(p, s) / noise).powi(2)) < fit.loss
    :unavailable(_) => panic("a rate is determined")
  }
}

test "a value that a vanished baseline leaves open isn't called exact" {
  points = measured([9.9, 6.6, 4.6, 2.7, 2.1, 1.3, 0.9, 0.5])
  fit = leastsq.fit(points, [10.0, 0.4, each(-30.0, -1e4, -1e10)], on_baseline)
  expect fit.derive(p => p[2].exp(), points, on_baseline, Options {}).uncertainty == :undetectable
  late =
    fit.derive(p => on_baseline(p, Sample { x: 100.0, y: 0.0 }), points, on_baseline, Options {})
  expect late.uncertainty == :undetectable
  expect fit.derive(_ => 5.0, points, on_baseline, Options {}).uncertainty == :standard_error(0.0)
  expect fit.derive(p => p[0] / p[1], points, on_baseline, Options {}).interval is not none
}
