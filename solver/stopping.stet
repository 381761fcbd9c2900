// What's left to gain at a point, which decides whether a fit that stops there has converged.

import ./linear { Linear }
import ./problem { Point, Problem }
import ./qr

// Where no step helps, a promise of less than this share of the squared scatter is put down to
// noise.
const noise_share = 1e-6

pub data Outlook {
  moving: List<Int>,

  // A parameter that adds nothing to the others sits a step out. Its step would be noise divided
  // by noise.
  resting: List<Int>,

  least_gain: F64,   // The tolerance, as an amount of loss.
  is_settled: Bool,  // No step promises more than that.
}

pub fn Outlook.new(problem: Problem, point: Point, slopes: Linear, tolerance: F64) -> Outlook {
  separated = slopes.separate(unblocked(problem, point, slopes))

  // Convergence is judged by the undamped step, since a damped one can be short anywhere.
  reachable = separated.target[..separated.rank]
  negligible = tolerance.sqrt() * point.scatter()
  Outlook {
    moving: separated.order[..separated.rank],
    resting: separated.order[separated.rank..],
    least_gain: negligible * negligible,
    is_settled: qr.norm(reachable) <= negligible,
  }
}

// The parameters that the loss isn't pressing against a bound.
fn unblocked(problem: Problem, point: Point, slopes: Linear) -> List<Int> {
  List.filled_by(point.parameters.size, j => j).filter(j => {
    bound = problem.bounds[j]
    is_unknown = not linear.is_informative(slopes.relative_errors[j])
    not bound.is_fixed() and (is_unknown or bound.room(point.parameters[j], slopes.pull(j)) > 0.0)
  })
}

// Says whether no parameter promises more by itself than noise could hide.
pub fn is_level(problem: Problem, point: Point, slopes: Linear, moving: [Int]) -> Bool {
  spec allowed = 1e-6 * (point.scatter() * point.scatter()) + rounding_in_loss(point, slopes)
  claim result == every j in moving { lone_promise(problem, point, slopes, j) <= allowed }

  scatter = point.scatter()
  noise = noise_share * (scatter * scatter) + rounding_in_loss(point, slopes)
  for j in moving {
    if not (lone_promise(problem, point, slopes, j) <= noise) { return false }
  }

  true
}

// How much the loss should fall if parameter j alone moves, as far as its bound allows.
fn lone_promise(problem: Problem, point: Point, slopes: Linear, j: Int) -> F64 {
  pull = slopes.pull(j)
  distance = min(pull.abs(), problem.bounds[j].room(point.parameters[j], pull) * slopes.norms[j])
  distance * (2.0 * pull.abs() - distance)
}

pub fn rounding_in_loss(point: Point, slopes: Linear) -> F64 {
  shift = slopes.rounding(point.parameters)
  shift * (shift + 2.0 * point.scatter())
}
