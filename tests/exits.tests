// Drawn fits that start on a corner, or near one. Where they stop is judged by small moves in the
// textbook loss, which share no code with the solver.

import leastsq { Bound, Fit, Options }
import random
import ./experiments { Curve, Experiment }
import ./models { Sample, all_losses }
import ./textbook { textbook_cost }

type Shape =
  | hinge
  | vee
  | knee
  | ceiling      // Its corner is curved, and every parameter moves it.
  | two_lines    // Every parameter moves the corner.
  | split_place  // Two inseparable parameters move it.
  | two_hinges   // Each of two corners has its own parameter.
  | trough       // Two corners share two parameters.
  | tent         // Three corners do.

// Parameters that put a corner at `place`, and any others a multiple of 2 beyond it.
fn Shape.placed(self, level: F64, slope: F64, place: F64) -> List<F64> {
  match self {
    :hinge | :vee | :knee => [level, slope, place]
    :ceiling => [slope, 0.2, slope * (0.2 * place).exp()]
    :two_lines => [level, slope, level - (0.5 + slope) * place, -0.5]
    :split_place => [level, slope, place + 0.5, 0.5]
    :two_hinges => [level, slope, place, -2.0 * slope, place + 4.0]
    :trough | :tent => [level, slope, place + 2.0, 2.0]
  }
}

Shape is Curve {
  fn at(self, p: [F64], x: F64) -> F64 {
    match self {
      :hinge => p[0] + p[1] * max(0.0, x - p[2])
      :vee => p[0] + p[1] * (x - p[2]).abs()
      :knee => p[0] + p[1] * min(x, p[2])
      :ceiling => min(p[0] * (p[1] * x).exp(), p[2])
      :two_lines => max(p[0] + p[3] * x, p[2] + p[1] * x)
      :split_place => p[0] + p[1] * max(0.0, x - p[2] + p[3])
      :two_hinges => p[0] + p[1] * max(0.0, x - p[2]) + p[3] * max(0.0, x - p[4])
      :trough => p[0] + p[1] * max(0.0, (x - p[2]).abs() - p[3])
      :tent => p[0] + p[1] * max(0.0, p[3] - (x - p[2]).abs())
    }
  }
}

// The model has a corner where any of these is 0.
fn Shape.gaps(self, p: [F64], x: F64) -> List<F64> {
  match self {
    :hinge | :vee | :knee => [x - p[2]]
    :ceiling => [p[0] * (p[1] * x).exp() - p[2]]
    :two_lines => [p[0] + p[3] * x - (p[2] + p[1] * x)]
    :split_place => [x - p[2] + p[3]]
    :two_hinges => [x - p[2], x - p[4]]
    :trough | :tent => [(x - p[2]).abs() - p[3], x - p[2]]
  }
}

fn is_allowed(experiment: Experiment<Shape>, p: [F64]) -> Bool {
  for j, bound in experiment.options.bounds {
    if not (bound.low <= p[j] <= bound.high) { return false }
  }

  true
}

fn draw_experiment(edit rng: random.Rng) -> Experiment<Shape> {
  shape = Shape.all[rng.below(Shape.all.size)]
  first = [0.0, -4.0, 10.0][rng.below(3)]
  (level, slope, place) = (rng.normal(), 1.0 + 2.0 * rng.float(), first + 3.0 + 3.0 * rng.float())
  truth = shape.placed(level, slope, if rng.chance(0.5) { place.round() } else { place })
  noise = [0.0, 1e-4, 0.1, 0.5, 0.5][rng.below(5)]
  points = List.filled_by(14, i => {
    x = first + F64(i)
    Sample { x, y: shape.at(truth, x) + noise * rng.normal() }
  })

  // The guess misses an observation by nothing, by a few floats or by a little more.
  miss = [0.0, 1e-15, 1e-14, 10.0.pow(-6.0 - 8.0 * rng.float())][rng.below(4)] * rng.normal()
  corner = if rng.chance(0.7) {
    place.round() + F64(rng.between(-1, 1))
  } else {
    points[rng.below(points.size)].x
  }

  guess = shape.placed(level + 0.5 * rng.normal(), slope * (0.5 + rng.float()), corner + miss)
  units = guess.map(_ => [1.0, 0.1, 10.0.pow(20.0 * rng.float() - 10.0)][rng.below(3)])
  bounds = List.filled_by(guess.size, j => {
    room = [0.0, 1e-15, 1e-7, 1e-3, 0.3, 10.0][rng.below(6)]
    match rng.below(12) {
      0 => Bound { low: (guess[j] - room) * units[j] }
      1 => Bound { high: (guess[j] + room) * units[j] }
      2 => Bound { low: (guess[j] - room) * units[j], high: (guess[j] + room) * units[j] }
      else => Bound {}
    }
  })

  options = Options {
    bounds,
    weights: points.map(_ => 10.0.pow(rng.float() - 0.5)),
    loss: all_losses(max(2.0 * noise, 0.1))[rng.below(4)],
  }

  start = List.filled_by(guess.size, j => guess[j] * units[j])
  Experiment { shape, units, points, start, options }
}

fn loss_at(experiment: Experiment<Shape>, parameters: [F64]) -> F64 {
  var total = 0.0
  for i, s in experiment.points {
    weighted = experiment.options.weights[i].sqrt() * experiment.residual(parameters, s)
    total += textbook_cost(experiment.options.loss, weighted)
  }

  total
}

// Each parameter alone, and each pair in the ratio that runs along a nearby corner.
fn directions_at(experiment: Experiment<Shape>, p: [F64]) -> List<List<F64>> {
  axes = List.filled_by(p.size, j => List.filled_by(p.size, k => if k == j { 1.0 } else { 0.0 }))
  var directions = copy axes
  for s in experiment.points {
    for which, gap in experiment.shape.gaps(p, s.x) {
      if gap.abs() > 1e-3 { continue }
      normal = axes.map(axis => {
        experiment.shape.gaps(List.filled_by(p.size, j => p[j] + 1e-7 * axis[j]), s.x)[which] - gap
      })

      for j in 0..p.size {
        for k in 0..j {
          if normal[j] == 0.0 or normal[k] == 0.0 { continue }
          length = normal[j].hypot(normal[k])
          var along = p.map(_ => 0.0)
          (along[j], along[k]) = (normal[k] / length, -normal[j] / length)
          directions.push(along)
        }
      }
    }
  }

  directions
}

// The most that the loss falls after a small move within the bounds.
fn gain_nearby(experiment: Experiment<Shape>, parameters: [F64]) -> F64 {
  here = loss_at(experiment, parameters)
  var gain = 0.0
  for direction in directions_at(experiment, experiment.plain(parameters)) {
    for sign in [1.0, -1.0] {
      for share in [1e-6, 1e-5, 1e-4, 1e-3] {
        length = share * here.sqrt()
        moved = List.filled_by(parameters.size, j => {
          parameters[j] + sign * length * direction[j] * experiment.units[j]
        })

        // Beyond a rise or a plateau is another minimum's ground.
        if not is_allowed(experiment, moved) { break }
        there = loss_at(experiment, moved)
        if there >= here * (1.0 - 1e-12) { break }
        gain = max(gain, here - there)
      }
    }
  }

  gain
}

// The data's own rounding leaves a loss of less than this.
const perfect_loss = 1e-20

fn check_no_way_down(experiment: Experiment<Shape>, fit: Fit) {
  expect gain_nearby(experiment, fit.parameters) <= 1e-7 * fit.loss + perfect_loss
}

test "a drawn fit doesn't converge or stall where a small move lowers the loss" (seed: u32) {
  var rng = random.new(seed)
  experiment = draw_experiment(edit rng)
  fit = experiment.fit()
  expect fit.loss <= fit.start_loss
  if fit.stop is not :iteration_limit { check_no_way_down(experiment, fit) }
}

// A solver that always ran out of steps would pass the test above.
test "nearly all drawn fits converge" {
  var rng = random.new(1), converged = 0
  for _ in 0..300 {
    if draw_experiment(edit rng).fit().stop.is_converged { converged += 1 }
  }

  expect converged >= 297
}

test "a fit of new data moves on from where an earlier fit ended" (seed: u32) {
  var rng = random.new(seed), experiment = draw_experiment(edit rng)
  experiment.start = experiment.fit().parameters
  for edit s in experiment.points { s.y += 0.1 * rng.normal() }

  // An interval's refits hold one parameter like this.
  if rng.chance(0.5) {
    held = rng.below(experiment.start.size)
    experiment.options.bounds[held] = Bound.fixed(experiment.start[held])
  }

  fit = experiment.fit()
  if fit.stop is not :iteration_limit { check_no_way_down(experiment, fit) }
}

test "a fit on several corners moves on when a bound leaves only one way off them" (seed: u32) {
  var rng = random.new(seed), experiment = draw_experiment(edit rng)
  while experiment.shape is not :trough | :tent { experiment = draw_experiment(edit rng) }

  // With only noise to fit, and the best level and slope for it, the corners are often a minimum.
  for edit s in experiment.points { s.y = rng.normal() }
  here = experiment.start
  experiment.options.bounds = [Bound {}, Bound {}, Bound.fixed(here[2]), Bound.fixed(here[3])]
  experiment.start = experiment.fit().parameters

  held = each(2, 3)
  experiment.options.bounds = here.map(_ => Bound {})
  experiment.options.bounds[held] = each(Bound { low: here[held] }, Bound { high: here[held] })
  fit = experiment.fit()
  if fit.stop is not :iteration_limit { check_no_way_down(experiment, fit) }
}

test "a fit moves on when a sliver beyond its corner fits the last observation" (seed: u32) {
  var rng = random.new(seed), experiment = draw_experiment(edit rng)
  while experiment.shape is not :hinge | :split_place { experiment = draw_experiment(edit rng) }

  last = experiment.points.last() else panic("there are observations")
  sliver = last.x * 10.0.pow(3.0 * rng.float() - 15.0)
  experiment.start = experiment.shape.placed(rng.normal(), last.y / sliver, last.x - sliver)
  experiment.units = experiment.start.map(_ => 1.0)
  experiment.options.bounds = experiment.start.map(_ => Bound {})
  experiment.options.bounds[1] = each(Bound {}, Bound.fixed(experiment.start[1]))
  fit = experiment.fit()
  if fit.stop is not :iteration_limit { check_no_way_down(experiment, fit) }
}

fn check_seed(seed: u32) {
  var rng = random.new(seed)
  experiment = draw_experiment(edit rng)
  fit = experiment.fit()
  expect fit.stop.is_converged
  check_no_way_down(experiment, fit)
}

test "a fit doesn't stall at a bound when a corner is halfway to the other" { check_seed(6926) }

test "a tent whose peak is at a bound moves one of its feet" { check_seed(each(57352, 555983)) }

test "a huge slope on a sliver doesn't hold another breakpoint on its corner" {
  check_seed(956425688)
}
