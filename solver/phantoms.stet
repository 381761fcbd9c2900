// Finds the parameters that only have an effect because a perfect fit stopped a hair short.
//
// On blank data an amplitude goes toward 0, until the loss underflows or rounding hides the rest. A
// shape's derivatives and the residuals are then both in proportion to what's left of it, so the
// standard errors look ordinary. Size alone can't tell that from real data in tiny units.

import ./approximation
import ./linear { Linear, error_margin }
import ./problem { Point, Problem }
import ./qr

// Once the residuals have shrunk to the first share, a phantom's derivative is under the second.
const vanished_share = 1e-8
const faded_share = 1e-4

// Enough for that, even if an amplitude is a logarithm and each step only divides it by e.
const max_steps = 30

pub fn find(
  problem: Problem,
  point: Point,
  slopes: Linear,
  residual: fn([F64], Int) -> F64,
  gradient: fn([F64], Int, edit [F64]),
) -> List<Int> {
  if point.has_underflowed() { return faded(problem, point, slopes, residual, gradient) }

  // Differences show for themselves when an effect is lost in rounding.
  rounding = linear.rounding(point.parameters, slopes.norms)
  if problem.derivatives is :estimated or not (point.scatter() < rounding) { return [] }

  // Moving them all at once clears most fits. Their drifts can offset each other, so it asks more.
  detected = slopes.detected(problem.bounds)
  if drift(problem, point, slopes, detected, residual, gradient) < 1.001 { return [] }

  var found = List<Int>()
  for j in detected {
    if drift(problem, point, slopes, [j], residual, gradient) > 2.0 { found.push(j) }
  }

  found
}

// Takes the steps that the loss was too small to judge, and returns the parameters whose
// derivatives vanish with the residuals.
fn faded(
  problem: Problem,
  point: Point,
  slopes: Linear,
  residual: fn([F64], Int) -> F64,
  gradient: fn([F64], Int, edit [F64]),
) -> List<Int> {
  var here = copy point.parameters, latest = copy slopes, scatter = point.scatter()
  for _ in 0..max_steps {
    move = latest.best_move(here, problem.bounds, latest.detected(problem.bounds))
    parameters = problem.confine(move.parameters) else break
    (next, next_slopes) = approximation.at(problem, parameters, residual, gradient) catch _ {
      break
    }

    if not (next.scatter() < scatter) { break }

    (here, latest, scatter) = (parameters, next_slopes, next.scatter())
    if scatter <= vanished_share * point.scatter() {
      detected = slopes.detected(problem.bounds)
      return detected.filter(j => latest.norms[j] < faded_share * slopes.norms[j])
    }
  }

  []
}

// The largest factor by which these parameters' derivatives change, when each moves just far enough
// to stand clear of rounding.
fn drift(
  problem: Problem,
  point: Point,
  slopes: Linear,
  moving: [Int],
  residual: fn([F64], Int) -> F64,
  gradient: fn([F64], Int, edit [F64]),
) -> F64 {
  change = error_margin * linear.rounding(point.parameters, slopes.norms)
  var wanted = copy point.parameters
  for j in moving {
    sign = problem.bounds[j].roomier_way(wanted[j], if_tied: 1.0)
    wanted[j] += sign * change / slopes.norms[j]
  }

  parameters = problem.confine(wanted) else return F64.infinity()
  there = problem.evaluate(parameters, residual) catch _ { return F64.infinity() }
  columns = problem.jacobian(there, gradient)
  ratios = moving.map(j => qr.norm(columns[j]) / slopes.norms[j])
  if ratios.any(ratio => ratio.is_nan()) { return F64.infinity() }
  ratios.map(ratio => max(ratio, 1.0 / ratio)).max() else 1.0
}
