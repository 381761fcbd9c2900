// Drawn intervals, judged by a plain profile that shares no code with the solver's.

import leastsq { Bound, End, Fit, Noise, Options }
import random
import ../solver/quantiles
import ./calls { supplied_if }
import ./models { Sample, all_losses, line, line_gradient, samples, threshold }
import ./textbook { best_line, least_between, textbook_cost }

type Shape = decay | logistic | peak | saturation | wave

fn Shape.at(self, t: F64) -> F64 {
  match self {
    :decay => (-t).exp()
    :logistic => t.tanh()
    :peak => 1.0 / (1.0 + t * t)
    :saturation => t / t.hypot(1.0)
    :wave => t.cos()
  }
}

// The parameters are an amplitude, and a rate in a unit of its own.
data Experiment {
  shape: Shape,
  unit: F64,
  points: List<Sample>,
  start: List<F64>,
  options: Options,
}

fn Experiment.residual(self, p: [F64], s: Sample) -> F64 {
  p[0] * @shape.at(p[1] / @unit * s.x) - s.y
}

fn draw_experiment(edit rng: random.Rng) -> Experiment {
  shape = Shape.all[rng.below(Shape.all.size)]
  (amplitude, rate) = (1.0 + rng.float(), 0.3 + 2.0 * rng.float())
  noise = [1e-6, 0.01, 0.1, 0.3][rng.below(4)]
  points = List.filled_by(rng.between(5, 9), i => {
    x = 0.25 * F64(i + 1)
    Sample { x, y: amplitude * shape.at(rate * x) + noise * rng.normal() }
  })

  unit = if rng.chance(0.5) { 1.0 } else { 10.0.pow(30.0 * rng.float() - 15.0) }
  options = Options {
    weights: points.map(_ => (0.5 + rng.float()) / (noise * noise)),
    bounds: [
      Bound { low: 0.0, high: if rng.chance(0.5) { amplitude + noise } else { 100.0 } },
      Bound {
        low: 0.0,
        high: if rng.chance(0.3) { (rate + noise) * unit } else { F64.infinity() },
      },
    ],
    loss: all_losses(1.0 + rng.float())[rng.below(3)],  // The plain profile needs a convex one.
    noise: Noise.all[rng.below(2)],
  }

  Experiment { shape, unit, points, start: [amplitude, rate * unit], options }
}

fn Experiment.weighted(self, p: [F64]) -> List<F64> {
  List.filled_by(@points.size, i => @options.weights[i].sqrt() * @residual(p, @points[i]))
}

fn Experiment.loss_at(self, p: [F64]) -> F64 {
  @weighted(p).sum(r => textbook_cost(@options.loss, r))
}

// The least loss at this rate, by a ternary search of the amplitude.
fn Experiment.profile(self, rate: F64) -> F64 {
  least_between(0.0, @options.bounds[0].high, 50, amplitude => @loss_at([amplitude, rate]))
}

// The formula in NOTES.md, with ψ and ψ' taken from differences of the cost.
fn Experiment.rise(self, fit: Fit, level: F64) -> F64 {
  if @options.noise is :from_weights { return quantiles.normal(level).powi(2) }
  var pulls = 0.0, curvature = 0.0
  for r in @weighted(fit.parameters) {
    costs = [-1e-5, 0.0, 1e-5].map(step => textbook_cost(@options.loss, r + step))
    pulls += ((costs[2] - costs[0]) / 4e-5).powi(2)
    curvature += (costs[0] - 2.0 * costs[1] + costs[2]) / 2e-10
  }

  quantiles.student(level, @points.size - 2).powi(2) * pulls / (curvature - 2.0)
}

fn Experiment.check_end(self, fit: Fit, rise: F64, end: End) {
  center = fit.parameters[1]
  for share in [1e-7, 1e-6, 1e-5, 1e-3, 0.1, 0.3, 0.5, 0.7, 0.9, 1.0] {
    expect @profile(center + share * (end.value - center)) <= fit.loss + 1.001 * rise
  }

  expect match end.kind {
    :found => @profile(end.value) >= fit.loss + 0.999 * rise
    :at_bound => @options.bounds[1].touches(end.value)
    :open => fit.standard_error(1) is some(error) and end.value - center > 1e5 * error
    :unknown => false
  }
}

test "each end is where the plain profile first reaches the limit, if it does" (seed: u32) {
  var rng = random.new(seed)
  experiment = draw_experiment(edit rng)
  (points, options) = (experiment.points, experiment.options)
  fit = leastsq.fit(points, experiment.start, (p, s) => experiment.residual(p, s), options)
  if not fit.stop.is_converged { return }

  level = [0.3, 0.95, 0.999][rng.below(3)]
  match fit.interval(1, points, (p, s) => experiment.residual(p, s), options, level) {
    :between(low, high) => {
      expect low.value <= fit.parameters[1] <= high.value
      for end in [low, high] { experiment.check_end(fit, experiment.rise(fit, level), end) }
    }
    :better_fit(p) => expect experiment.loss_at(p) < fit.loss - 0.01 * experiment.rise(fit, level)
    :unavailable(reason) => expect reason == fit.uncertainties[1] and fit.standard_error(1) is none
  }
}

test "a line's intervals are q standard errors either side, wherever its origin is" (seed: u32) {
  var rng = random.new(seed)
  origin = [0.0, 2000.0, -1e5][rng.below(3)]
  unit = 10.0.pow(200.0 * rng.float() - 100.0)
  noise = [0.0, 1e-6, 1.0, 100.0][rng.below(4)]
  (level, slope) = (rng.normal(), rng.normal())
  points = List.filled_by(rng.between(3, 20), i => Sample {
    x: origin + F64(i),
    y: unit * (level + slope * F64(i) + noise * rng.normal()),
  })

  // In such tiny units, `fit` itself now and then takes rounding for a corner (see README.md).
  derivatives = supplied_if(unit < 1e-20)
  fit = derivatives.fit(points, [unit, unit], line, line_gradient)

  // A fit may stop a little short of the best line, and its profile won't.
  for j, value in best_line(points) {
    error = fit.standard_error(j) else panic("a line is determined")
    width = quantiles.student(0.95, points.size - 2) * error

    // The second part is what rounding allows.
    slack = 5e-4 * width + 1e-15 * (value.abs() + points.sum(s => s.y.abs())) * (1.0 + origin.abs())
    interval = derivatives.interval(fit, j, points, line, line_gradient)
    :between(low, high) = interval else panic("no interval")
    expect low.kind == :found and high.kind == :found
    expect low.value.is_near(value - width, slack) and high.value.is_near(value + width, slack)
  }
}

// A threshold's least loss with its level or its slope held, over a fine grid of breakpoints.
fn threshold_profile(points: [Sample], held: Int, value: F64) -> F64 {
  var least = F64.infinity()
  for k in 2000..4000 {
    place = F64(k) / 500.0
    ramps = points.map(s => Sample { ..s, x: max(0.0, s.x - place) })
    p = if held == 0 {
      [value, ramps.sum(s => (s.y - value) * s.x) / ramps.sum(s => s.x * s.x), place]
    } else {
      [ramps.sum(s => s.y - value * s.x) / F64(points.size), value, place]
    }

    least = min(least, points.sum(s => threshold(p, s).powi(2)))
  }

  least
}

test "an end doesn't come early because a refit stuck on a corner, or in a higher valley" {
  var rng = random.new(each(309, 312, 349, 376, 408, 471))
  points = samples(12, x => 1.0 + 2.0 * max(0.0, x - 6.0) + 0.5 * rng.normal())
  fit = leastsq.fit(points, [0.0, 1.0, 5.5], threshold)
  rise = quantiles.student(0.95, 9).powi(2) * fit.loss / 9.0
  held = each(0, 1)
  :between(low, high) = fit.interval(held, points, threshold, Options {}) else panic("no interval")
  for end in [low, high] {
    expect end.kind == :found
    expect threshold_profile(points, held, end.value).is_near(fit.loss + rise, 1e-3 * rise)
  }
}
