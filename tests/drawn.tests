// Rule 5 in NOTES.md, on drawn nonlinear models. A fit that says it converged is judged by a search
// of the textbook loss, which shares no code with the solver.

import leastsq { Bound, Fit, Options }
import random
import ./calls { Derivatives, supplied_if }
import ./models { Sample, all_losses }
import ./textbook { textbook_cost }

type Shape = decay | wave | logistic | peak | saturation

// The value at t, and the slope there.
fn Shape.at(self, t: F64) -> (F64, F64) {
  match self {
    :decay => ((-t).exp(), -((-t).exp()))
    :wave => (t.sin(), t.cos())
    :logistic => (t.tanh(), 1.0 / t.cosh().powi(2))
    :peak => (1.0 / (1.0 + t * t), -2.0 * t / (1.0 + t * t).powi(2))
    :saturation => (t / t.hypot(1.0), 1.0 / t.hypot(1.0).powi(3))
  }
}

// Each shape has two parameters, which are its amplitude and its rate.
data Experiment { shapes: List<Shape>, points: List<Sample>, start: List<F64>, options: Options }

fn curve(shapes: [Shape], p: [F64], x: F64) -> F64 {
  var total = 0.0
  for k, shape in shapes { total += p[2 * k] * shape.at(p[2 * k + 1] * x).0 }
  total
}

fn draw_experiment(edit rng: random.Rng) -> Experiment {
  shapes = rng.sample(Shape.all, rng.between(1, 2))
  truth = List.filled_by(2 * shapes.size, _ => 0.5 + 2.0 * rng.float())
  noise = [0.0, 1e-3, 0.1][rng.below(3)]
  points = List.filled_by(rng.between(8, 16), i => {
    x = 0.25 * F64(i)
    size = if rng.chance(0.1) { 20.0 * noise } else { noise }
    Sample { x, y: curve(shapes, truth, x) + size * rng.normal() }
  })

  start = truth.map(value => value * (0.5 * rng.normal()).exp())
  options = Options {
    weights: points.map(_ => 0.2 + rng.float()),
    bounds: start.map(value => Bound {
      low: if rng.chance(0.3) { value - rng.float() } else { -F64.infinity() },
      high: if rng.chance(0.3) { value + rng.float() } else { F64.infinity() },
    }),
    loss: all_losses(0.02 + rng.float())[rng.below(4)],
    max_iterations: 200,
  }

  Experiment { shapes, points, start, options }
}

// What may stop a fit short of a minimum.
type Obstacle =
  | clear
  | backward_slope(Int)  // The derivative by this parameter has the wrong sign.
  | wall(Int, F64)       // The model is NaN if this parameter is farther than this from its start.

fn Experiment.fit(self, derivatives: Derivatives, obstacle: Obstacle = :clear) -> Fit {
  derivatives.fit(
    @points,
    @start,
    (p, s) => @residual(p, s, obstacle),
    (p, s, edit slopes) => {
      for k, shape in @shapes {
        (value, slope) = shape.at(p[2 * k + 1] * s.x)
        (slopes[2 * k], slopes[2 * k + 1]) = (value, p[2 * k] * s.x * slope)
      }

      if obstacle is :backward_slope(j) { slopes[j] = -slopes[j] }
    },
    @options,
  )
}

fn Experiment.residual(self, p: [F64], s: Sample, obstacle: Obstacle) -> F64 {
  if obstacle is :wall(j, reach) and (p[j] - @start[j]).abs() > reach { return F64.nan() }
  curve(@shapes, p, s.x) - s.y
}

fn Experiment.loss_at(self, p: [F64]) -> F64 {
  var total = 0.0
  for i, s in @points {
    total += textbook_cost(@options.loss, @options.weights[i].sqrt() * @residual(p, s, :clear))
  }

  total
}

// The most that the loss falls as one parameter moves downhill, by up to 1% and within its bounds.
fn Experiment.gain_nearby(self, parameters: [F64]) -> F64 {
  here = @loss_at(parameters)
  var gain = 0.0
  for j, bound in @options.bounds {
    for direction in [1.0, -1.0] {
      var moved = copy parameters
      for halvings in reverse 7..30 {
        wanted = parameters[j] * (1.0 + direction * 0.5.powi(halvings))
        moved[j] = wanted.clamp(bound.low, bound.high)
        there = @loss_at(moved)
        if there > here * (1.0 + 1e-12) { break }  // Beyond a rise is another minimum's ground.
        gain = max(gain, here - there)
      }
    }
  }

  gain
}

// The data's own rounding leaves a loss of less than this.
const perfect_loss = 1e-24

fn Experiment.check_minimum(self, fit: Fit) {
  expect @gain_nearby(fit.parameters) <= 1e-10 * fit.loss + perfect_loss
}

test "a drawn fit that says it converged is at a minimum" (seed: u32) {
  var rng = random.new(seed)
  experiment = draw_experiment(edit rng)
  fit = experiment.fit(supplied_if(rng.chance(0.5)))
  if fit.stop.is_converged { experiment.check_minimum(fit) }
}

// A solver that never said it had converged would pass the other tests here.
test "nearly all drawn fits converge" {
  derivatives = each(Derivatives.all)
  var rng = random.new(1), converged = 0
  for _ in 0..100 {
    if draw_experiment(edit rng).fit(derivatives).stop.is_converged { converged += 1 }
  }

  expect converged >= 95
}

// What the true slope by parameter j promises, if the loss is no more curved than a squared one.
fn Experiment.promise(self, parameters: [F64], j: Int) -> F64 {
  var above = copy parameters, below = copy parameters
  above[j] *= 1.0 + 1e-6
  below[j] *= 1.0 - 1e-6
  var change = 0.0
  for i, s in @points {
    change += @options.weights[i]
      * (curve(@shapes, above, s.x) - curve(@shapes, below, s.x)).powi(2)
  }

  // A change near rounding shows no slope.
  if change < 1e-22 { return 0.0 }
  (@loss_at(above) - @loss_at(below)).powi(2) / (4.0 * change)
}

// A backward derivative can lead to a crest, which first derivatives can't tell from a minimum. And
// at a bound, a fit has only the gradient's word that the way down is outward.
fn check_backward_slope(seed: u32) {
  var rng = random.new(seed), experiment = draw_experiment(edit rng)
  j = rng.below(experiment.start.size)
  experiment.options.bounds[j] = Bound {}
  fit = experiment.fit(:supplied, obstacle: :backward_slope(j))
  expect not fit.stop.is_converged
    or experiment.promise(fit.parameters, j) <= 1.1e-6 * fit.loss + perfect_loss
}

test "a drawn fit with a backward derivative only converges where the loss is level" (seed: u32) {
  check_backward_slope(seed)
}

test "a backward derivative may converge on a crest" { check_backward_slope(3517156737) }

test "a drawn fit that's held back by nonfinite values doesn't say that it converged" (seed: u32) {
  var rng = random.new(seed)
  experiment = draw_experiment(edit rng)
  wall = Obstacle.wall(rng.below(experiment.start.size), 1e-3 + rng.float())
  fit = experiment.fit(supplied_if(rng.chance(0.5)), obstacle: wall)
  if not fit.stop.is_converged { return }
  experiment.check_minimum(fit)

  // Moving one parameter at a time can't follow a narrow valley, but a fit with no wall can.
  freed = Experiment { ..experiment, start: fit.parameters }.fit(:supplied)
  expect fit.loss - freed.loss <= 1e-6 * fit.loss + perfect_loss
}

test "max_iterations cuts a drawn fit short, and changes nothing else" (seed: u32) {
  var rng = random.new(seed), experiment = draw_experiment(edit rng)
  derivatives = supplied_if(rng.chance(0.5))
  whole = experiment.fit(derivatives)
  if whole.iterations > 0 {
    experiment.options.max_iterations = rng.below(whole.iterations)
    cut = experiment.fit(derivatives)
    expect cut.stop == :iteration_limit and cut.loss > whole.loss
  }

  if whole.stop is :within_tolerance {
    experiment.options.max_iterations = whole.iterations
    expect experiment.fit(derivatives) == whole
  }
}
