// Fits again with some parameters held still.

import ./descent { Descent }
import ./problem { Options, Point }
import ./survey { Survey }

pub data Refit { point: Point, is_converged: Bool }

// Begins at whichever guess has the least loss, and keeps the `held` parameters there. Returns none
// if the model isn't finite at any of them.
pub fn refit(
  fitted: Survey,
  held: [Int],
  guesses: [List<F64>],
  options: Options,
  residual: fn([F64], Int) -> F64,
  gradient: fn([F64], Int, edit [F64]),
) -> Refit? {
  var best: Point? = none
  for guess in guesses {
    parameters = fitted.problem.confine(guess) else continue
    point = fitted.problem.evaluate(parameters, residual) catch _ { continue }
    if point.loss < (best?.loss else F64.infinity()) { best = point }
  }

  start = try best
  task = fitted.problem.holding(held, start.parameters)
  var search = Descent.new(task, start.parameters, residual, gradient) catch _ {
    return Refit { point: start, is_converged: false }
  }

  stop = search.run(task, options, residual, gradient)
  Refit { point: search.point, is_converged: stop.is_converged }
}
