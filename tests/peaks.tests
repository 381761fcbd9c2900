// Peaks on a free baseline. A parabola may fit too, and then the width's profile stays level while
// the height and the baseline grow until they can't be told apart.

import leastsq { Bound, End, Fit, Options }
import random
import ./calls { Derivatives, supplied_if }
import ./checks { agree, check_end, ends }
import ./models { Sample, line, measured, peak, peak_gradient, samples }
import ./textbook { best_line, least_between, normal_rise }

const start = [10.0, 4.0, 2.0, 2.0]
const broad = [4.1, 7.2, 8.4, 10.5, 12.0, 11.5, 9.1, 6.7, 3.9]

// A fit, and the ends for one of its parameters.
data Answer { fit: Fit, low: End, high: End }

fn ask(ys: [F64], parameter: Int, width: Bound = Bound {}) -> Answer {
  (points, options) = (measured(ys), Options { bounds: [Bound {}, Bound {}, width, Bound {}] })
  derivatives = each(Derivatives.all)
  fit = derivatives.fit(points, start, peak, peak_gradient, options)
  interval = derivatives.interval(fit, parameter, points, peak, peak_gradient, options)
  (low, high) = ends(interval)
  Answer { fit, low, high }
}

test "a peak that a parabola fits has no high end for its width" {
  answer = ask(broad, 2)
  expect agree([answer.fit.parameters[2], answer.fit.loss], [2.884, 1.460], 5e-4)
  check_end(answer.low, 1.800, :relative(5e-4))
  expect answer.high.kind is :open | :unknown
}

test "nor is one found short of a far bound" {
  high = ask(broad, 2, Bound { high: 1e5 }).high
  expect high.kind == :unknown or high == End { kind: :at_bound, value: 1e5 }
}

test "a peak that no parabola fits has both ends found" {
  answer = ask([4.3, 7.4, 9.1, 11.3, 12.2, 11.0, 8.6, 7.0, 4.5], 2)
  expect agree([answer.fit.parameters[2]], [2.665], 5e-4)
  check_end(answer.low, 1.863, :relative(5e-4))
  check_end(answer.high, 11.80, :relative(5e-4))
}

type Shape = bell | lorentzian | wave

// The shape's drop from its top, with no digits lost where t is small, and its slope.
fn Shape.drop(self, t: F64) -> (F64, F64) {
  match self {
    :bell => ((-0.5 * t * t).expm1(), -t * (-0.5 * t * t).exp())
    :lorentzian => (-t * t / (3.0 + t * t), -6.0 * t / (3.0 + t * t).powi(2))
    :wave => (-2.0 * (0.4 * t).sin().powi(2), -0.8 * (0.8 * t).sin())
  }
}

// How the third parameter gives the width.
type Form = plain | logarithm | reciprocal

fn Form.parameter(self, width: F64) -> F64 {
  match self {
    :plain => width
    :logarithm => width.ln()
    :reciprocal => 1.0 / width
  }
}

// The width, and the slope of its logarithm.
fn Form.width(self, parameter: F64) -> (F64, F64) {
  match self {
    :plain => (parameter, 1.0 / parameter)
    :logarithm => (parameter.exp(), 1.0)
    :reciprocal => (1.0 / parameter, -1.0 / parameter)
  }
}

data Experiment { shape: Shape, form: Form, noise: F64, points: List<Sample> }

fn Experiment.residual(self, p: [F64], s: Sample) -> F64 {
  p[0] * (1.0 + @shape.drop((s.x - p[1]) / @form.width(p[2]).0).0) + p[3] - s.y
}

fn Experiment.gradient(self, p: [F64], s: Sample, edit slopes: [F64]) {
  (width, growth) = @form.width(p[2])
  t = (s.x - p[1]) / width
  (drop, slope) = @shape.drop(t)
  slopes.copy_from([1.0 + drop, -p[0] * slope / width, -p[0] * slope * t * growth, 1.0])
}

// The least loss with this place and width, by the textbook's line.
fn Experiment.least_loss(self, place: F64, width: F64) -> F64 {
  drops = @points.map(s => Sample { ..s, x: @shape.drop((s.x - place) / width).0 })
  best = best_line(drops)
  drops.sum(s => (line(best, s) / @noise).powi(2))
}

// The profile of the place or the width.
fn Experiment.profile(self, parameter: Int, value: F64) -> F64 {
  if parameter == 1 {
    return least_between(1e-9, 1.2, 30, sharpness => @least_loss(value, 1.0 / sharpness))
  }

  least_between(3.0, 5.0, 30, place => @least_loss(place, min(@form.width(value).0.abs(), 1e30)))
}

test "a place's or a width's end is found just where its profile reaches the limit" (seed: u32) {
  var rng = random.new(seed)
  (shape, form) = (Shape.all[rng.below(3)], Form.all[rng.below(3)])
  (width, unit) = (2.0 + 2.0 * rng.float(), 10.0.pow(20.0 * rng.float() - 10.0))
  noise = unit * (0.1 + 0.3 * rng.float())
  points =
    samples(9, x => unit * (12.0 + 10.0 * shape.drop((x - 4.0) / width).0) + noise * rng.normal())
  experiment = Experiment { shape, form, noise, points }
  options = Options { weights: points.map(_ => noise.powi(-2)), noise: :from_weights }
  guess = [10.0 * unit, 4.0, form.parameter(width), 2.0 * unit]
  fit = leastsq.fit(points, guess, (p, s) => experiment.residual(p, s), options)
  if not fit.stop.is_converged or not fit.undetermined().is_empty() { return }

  // At a given place, a wave's width has more valleys than the plain profile can search.
  j = if rng.chance(0.4) and shape != :wave { 1 } else { 2 }
  interval = supplied_if(not rng.chance(0.5)).interval(
    fit,
    j,
    points,
    (p, s) => experiment.residual(p, s),
    (p, s, edit slopes) => experiment.gradient(p, s, edit slopes),
    options,
  )

  (low, high) = ends(interval)
  for end in [low, high] {
    height = experiment.profile(j, end.value) - fit.loss
    if end.kind == :found {
      expect height.is_near(normal_rise, 1e-3 * normal_rise)
    } else {
      // Only a width that's on its way to a parabola may have no end.
      expect j == 2 and form.width(end.value).0.abs() > 1e3 and height < 1.001 * normal_rise
    }
  }
}
