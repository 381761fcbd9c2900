// The derivatives on one side of a corner.
//
// One-sided differences won't do. Where several parameters move a corner, raising one may cross it
// while raising another doesn't, and such a mixture belongs to neither side. It can even separate
// parameters that no data could. So all the derivatives are measured at the same points beside the
// corner, and extrapolated back to it.

import ./differences { Floor }
import ./linear { Derivative, Linear }
import ./problem { Point, Problem }
import ./qr

// The ratio of one step to the next, on or beside a corner. It isn't whole, so that steps don't
// round alike.
pub const corner_ratio = 7.389
pub const max_rungs = 100

// An extrapolated derivative that's this accurate ends the search.
const target_error = 1e-7

// The linear approximation on the side that `shift` leads to, or none if the model isn't finite
// there. Each parameter's difference takes at most its step.
pub fn linearize(
  problem: Problem,
  corner: Point,
  shift: [F64],
  steps: [F64],
  floor: Floor,
  residual: fn([F64], Int) -> F64,
) -> Linear? {
  var best: Linear? = none

  // A shorter path rounds more, but a longer one may curve, or cross another corner.
  for length in [1.0, 0.03, 0.001] {
    var path = List<Point>()
    for thirds in [1.0, 2.0, 3.0] {
      path.push(try beside(problem, corner, shift, length * thirds / 3.0, residual))
    }

    var derivatives = List<Derivative>()
    for j, step in steps {
      derivatives.push(try search(problem, path, j, step, floor, residual))
    }

    is_accurate =
      derivatives.all(found => found.norm == 0.0 or found.relative_error <= target_error)
    trial = Linear.new(derivatives, corner.discounted_residuals())
    if trial.relative_errors.sum() < (best?.relative_errors.sum() else F64.infinity()) {
      best = trial
    }

    if is_accurate { break }
  }

  best
}

// The point at a share of the way along `shift`, once that's been cut to fit the bounds.
pub fn beside(
  problem: Problem,
  corner: Point,
  shift: [F64],
  share: F64,
  residual: fn([F64], Int) -> F64,
) -> Point? {
  here = corner.parameters
  end = try problem.confine(List.filled_by(here.size, j => here[j] + shift[j]))
  wanted = List.filled_by(here.size, j => here[j] + share * (end[j] - here[j]))
  problem.evaluate_beside(corner, try problem.confine(wanted), residual) catch _ { return none }
}

// Tries ever shorter steps, in case a difference has reached back across the corner.
fn search(
  problem: Problem,
  path: [Point],
  j: Int,
  first_step: F64,
  floor: Floor,
  residual: fn([F64], Int) -> F64,
) -> Derivative? {
  room = problem.bounds[j].least_room(path[2].parameters[j])
  var best: Derivative? = none, has_worsened = false
  for rung in 0..max_rungs {
    step = first_step / corner_ratio.powi(rung)
    trial = extrapolate(problem, path, j, step, residual) else continue
    if best is some(longer) {
      // Noise makes steps ever worse, until they seem exact because it hides part of their effect.
      // One-sided steps may get worse for another reason, as they close in on the corner.
      if has_worsened and differences.loses_slopes(trial, longer) { break }
      has_worsened = step <= room and trial.relative_error > 3.0 * longer.relative_error
    }

    if trial.relative_error < (best?.relative_error else F64.infinity()) { best = trial }
    if trial.relative_error <= target_error or trial.norm * step <= floor.rounding { break }
  }

  best
}

// Takes three evenly spaced points that lead away from the corner. The nearer two give the
// derivative there, and the third shows how far off that is.
fn extrapolate(
  problem: Problem,
  path: [Point],
  j: Int,
  step: F64,
  residual: fn([F64], Int) -> F64,
) -> Derivative? {
  var measured = List<Derivative>()
  for point in path {
    measured.push(differences.with_step(problem, point, j, step, residual) else break)
  }

  [near, middle, far] = measured else return none
  rows = near.column.size
  column = List.filled_by(rows, i => 2.0 * near.column[i] - middle.column[i])
  bend = List.filled_by(rows, i => near.column[i] - 2.0 * middle.column[i] + far.column[i])
  inherited = 2.0 * near.relative_error * near.norm + middle.relative_error * middle.norm
  Derivative.of(column, max(qr.norm(bend), inherited), step)
}
