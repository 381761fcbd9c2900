// What's left to gain at a point, which decides whether a fit that stops there has converged.

import ./indexes { indexes_where }
import ./linear { Linear }
import ./problem { Point, Problem }

// Where no step helps, a promise of less than this share of the squared scatter is put down to
// noise.
const noise_share = 1e-6

pub data Outlook {
  moving: List<Int>,

  // A parameter that adds nothing to the others sits a step out. Its step would be noise divided
  // by noise.
  resting: List<Int>,

  least_gain: F64,   // The tolerance, as an amount of loss.
  is_settled: Bool,  // No step within the bounds promises more than that.
}

pub fn Outlook.new(problem: Problem, point: Point, slopes: Linear, tolerance: F64) -> Outlook {
  detected = slopes.detected(problem.bounds)

  // Convergence is judged by the undamped step, since a damped one can be short anywhere.
  best = slopes.best_move(point.parameters, problem.bounds, detected)
  moving = detected.filter(j => not best.redundant.has(j))
  resting =
    indexes_where(problem.bounds.size, j => not problem.bounds[j].is_fixed() and not moving.has(j))
  negligible = tolerance.sqrt() * point.scatter()
  Outlook {
    moving,
    resting,
    least_gain: negligible * negligible,
    is_settled: best.reach <= negligible,
  }
}

// Says whether no parameter with a known slope promises more by itself than noise could hide.
pub fn is_level(problem: Problem, point: Point, slopes: Linear) -> Bool {
  spec allowed = 1e-6 * (point.scatter() * point.scatter()) + rounding_in_loss(point, slopes)
  claim result == every j, error in slopes.relative_errors {
    if error * 10.0 < 1.0 { lone_promise(problem, point, slopes, j) <= allowed }
  }

  noise = noise_in_loss(point, slopes)
  for j, error in slopes.relative_errors {
    if linear.is_informative(error) and not (lone_promise(problem, point, slopes, j) <= noise) {
      return false
    }
  }

  true
}

// How much the loss should fall if parameter j alone moves, as far as its bound allows.
fn lone_promise(problem: Problem, point: Point, slopes: Linear, j: Int) -> F64 {
  pull = slopes.pull(j)
  distance = min(pull.abs(), problem.bounds[j].room(point.parameters[j], pull) * slopes.norms[j])
  distance * (2.0 * pull.abs() - distance)
}

pub fn noise_in_loss(point: Point, slopes: Linear) -> F64 {
  scatter = point.scatter()
  noise_share * (scatter * scatter) + rounding_in_loss(point, slopes)
}

pub fn rounding_in_loss(point: Point, slopes: Linear) -> F64 {
  shift = linear.rounding(point.parameters, slopes.norms)
  shift * (shift + 2.0 * point.scatter())
}
