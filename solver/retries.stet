// Checks a refit that would end an interval's search, by starting it again from somewhere else.
//
// Throughout, `held` is the parameter that the interval is for, and `slack` is a change in the loss
// that's too small to move an end.

import ./dormant
import ./problem { Options }
import ./refits { Refit }
import ./survey { Survey }

// A slide along a valley is this share of the way that a refit has come from the fit.
const slide_share = 0.03

// A way to look for a lower loss. Each F64 is a sign.
type Retry =
  | thrown(F64)      // The refit may have kept to a valley after the next one became lower.
  | woken(Int, F64)  // It may have left this parameter dormant.

// Returns the lowest refit that the retries find. They stop once it no longer `would_end` the
// search.
pub fn improve(
  fitted: Survey,
  held: Int,
  take first: Refit,
  slack: F64,
  would_end: fn(Refit) -> Bool,
  options: Options,
  residual: fn([F64], Int) -> F64,
  gradient: fn([F64], Int, edit [F64]),
) -> Refit {
  var best = first
  for retry in list(fitted.verdicts.size, held) {
    if not would_end(best) { break }

    guess = match retry {
      :thrown(sign) => thrown(fitted, held, best.point.parameters, sign)
      :woken(j, sign) =>
        dormant.wake(fitted, best.point, best.slopes else continue, j, sign, residual) else continue
    }

    other = refits.refit(fitted, [held], [guess], options, residual, gradient) else continue
    if other.point.loss - best.point.loss < -2.0 * slack { best = other }
  }

  best
}

fn list(parameter_count: Int, held: Int) -> List<Retry> {
  var all: List<Retry> = [:thrown(1.0), :thrown(-1.0)]
  for j in 0..parameter_count {
    if j != held { all.extend([:woken(j, 1.0), :woken(j, -1.0)]) }
  }

  all
}

// Moves each parameter but the held one by up to this many of its own widths.
fn thrown(fitted: Survey, held: Int, parameters: [F64], widths: F64) -> List<F64> {
  var moved = copy parameters
  for j, verdict in fitted.verdicts {
    if j != held and verdict is :standard_error(error) and fitted.margin is some(margin) {
      moved[j] += widths * margin.quantile * error
    }
  }

  moved
}

// Says whether the refit has merged parameters, along a valley that isn't as level as it seemed.
pub fn is_blind(
  fitted: Survey,
  held: Int,
  refit: Refit,
  slack: F64,
  options: Options,
  residual: fn([F64], Int) -> F64,
  gradient: fn([F64], Int, edit [F64]),
) -> Bool {
  if not refit.has_merged(fitted) { return false }

  var changes = List<F64>()
  for sign in [1.0, -1.0] {
    guess = slid(fitted, held, refit.point.parameters, sign)
    other = refits.refit(fitted, [held], [guess], options, residual, gradient)
    changes.push((other?.point.loss else F64.infinity()) - refit.point.loss)
  }

  // A valley that's exactly level may end just beside the refit, and then one slide goes up.
  is_level = changes.all(change => change.abs() <= slack)
    or min(changes[0], changes[1]).abs() <= 1e-3 * slack
  not is_level
}

// Moves each parameter but the held one a little farther from the fit, or back toward it.
fn slid(fitted: Survey, held: Int, parameters: [F64], sign: F64) -> List<F64> {
  List.filled_by(parameters.size, j => {
    share = if j == held { 0.0 } else { sign * slide_share }
    parameters[j] + share * (parameters[j] - fitted.point.parameters[j])
  })
}
