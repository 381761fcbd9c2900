// A parameter's confidence interval, by its profile: the least loss with the parameter held at a
// value, and the others refitted.

import ./bounds { are_within }
import ./problem { Options }
import ./survey { Survey }
import ./uncertainty { Uncertainty }
import ./walks { End, Goal }

pub type Interval =
  | between(End, End)      // The low end, and the high one.
  | better_fit(List<F64>)  // These parameters beat the fit, so fit again from them.
  | unavailable(Uncertainty)

pub fn interval(
  fitted: Survey,
  parameter: Int,
  options: Options,
  residual: fn([F64], Int) -> F64,
  gradient: fn([F64], Int, edit [F64]),
) -> Interval {
  require 0 <= parameter < fitted.problem.bounds.size and parameter < fitted.verdicts.size

  spec verdict = fitted.verdicts[parameter]
  spec center = fitted.point.parameters[parameter]
  spec bound = fitted.problem.bounds[parameter]
  claim if succeeds {
    match result {
      :between(low, high) =>
        low.is_toward(-1.0, center, bound) and high.is_toward(1.0, center, bound)
      :better_fit(parameters) => are_within(parameters, fitted.problem.bounds)
      :unavailable(reason) => verdict is not :standard_error(_) or reason == :unknown_noise
    }
  }

  claim if verdict is not :standard_error(_) { succeeds and result == :unavailable(verdict) }

  :standard_error(error) =
    fitted.verdicts[parameter] else return :unavailable(fitted.verdicts[parameter])
  margin = fitted.margin else return :unavailable(:unknown_noise)
  goal = Goal.new(fitted, parameter, error, margin)
  effort = goal.refit_options(options)

  // The proof that the model stays in bounds follows each call site, so there's only one.
  var ends = List<End>()
  for k in 0..2 {
    invariant ends.size == k
    invariant if k > 0 { ends[0].is_toward(-1.0, center, bound) }
    invariant if k > 1 { ends[1].is_toward(1.0, center, bound) }  // The high end comes second.

    sign = if k == 0 { -1.0 } else { 1.0 }
    match take walks.follow(fitted, goal, sign, effort, residual, gradient) {
      :end(end) => ends.push(end)
      :better_fit(parameters) => return :better_fit(parameters)
    }
  }

  :between(ends[0], ends[1])
}
