// Fits again with some parameters held still.

import ./bounds { are_within }
import ./descent { Descent }
import ./linear { Linear }
import ./problem { Options, Point, Problem }
import ./ranges
import ./stopping { Outlook }
import ./survey { Survey }
import ./uncertainty

// One that's out of range only shows that the loss can be this low, even if it has converged.
pub data Refit {
  point: Point,
  slopes: Linear? = none,  // None if they aren't finite.
  is_converged: Bool,
  is_out_of_range: Bool = false,
}

// Begins at whichever guess has the least loss, and keeps the `held` parameters there. Returns none
// if the model isn't finite at any of them.
pub fn refit(
  fitted: Survey,
  held: [Int],
  guesses: [List<F64>],
  options: Options,
  residual: fn([F64], Int) -> F64,
  gradient: fn([F64], Int, edit [F64]),
) -> Refit? {
  claim if result is some(found) { are_within(found.point.parameters, fitted.problem.bounds) }

  var best: Point? = none
  for guess in guesses {
    // Only a guess that's been confined is ever kept.
    invariant if best is some(point) { are_within(point.parameters, fitted.problem.bounds) }

    parameters = fitted.problem.confine(guess) else continue
    point = fitted.problem.evaluate(parameters, residual) catch _ { continue }
    if point.loss < (best?.loss else F64.infinity()) { best = point }
  }

  start = try best
  task = fitted.problem.holding(held, start.parameters)
  var search = Descent.new(task, start.parameters, residual, gradient) catch _ {
    return Refit { point: start, is_converged: false }
  }

  search.known_rounding = fitted.rounding
  search.stops_at_edge = true
  stop = search.run(task, options, residual, gradient)
  is_converged = stop.is_converged or (stop is :stalled and is_rounding(search, task, fitted))
  Refit {
    point: search.point,
    slopes: search.linear,
    is_converged,
    is_out_of_range: is_out_of_range(search, fitted),
  }
}

// A parameter with no effect may be anywhere, so it doesn't count. Nor does a held one, whose
// derivative is 0 too.
fn is_out_of_range(search: Descent, fitted: Survey) -> Bool {
  for j, value in search.point.parameters {
    if search.linear.norms[j] == 0.0 { continue }
    if ranges.has_run_out(fitted.magnitude(j), value, fitted.problem.bounds[j]) { return true }
  }

  false
}

// Says whether all that's left to gain is lost in the fit's rounding. A descent leaves fixed
// parameters out of its own, so on exact data it can stall at the right answer.
fn is_rounding(search: Descent, task: Problem, fitted: Survey) -> Bool {
  tolerance = (fitted.rounding / search.point.scatter()).powi(2)
  Outlook.new(task, search.point, search.linear, tolerance).is_settled
}

// Says whether it can't tell apart some parameters that the fit could.
pub fn Refit.has_merged(self, fitted: Survey) -> Bool {
  slopes = @slopes else return false
  count = dependent_count(fitted, slopes)
  fitted.sides.any(side => dependent_count(fitted, side.slopes) < count)
}

fn dependent_count(fitted: Survey, slopes: Linear) -> Int {
  separated = uncertainty.separate(fitted.problem, slopes)
  separated.order.size - separated.rank
}
