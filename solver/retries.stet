// Refits at one value of an interval's parameter. A refit that would end the search is checked by
// starting it again from somewhere else.

import ./dormant
import ./problem { Options }
import ./refits { Refit }
import ./survey { Survey }

// A slide along a valley is this share of the way that a refit has come from the fit.
const slide_share = 0.03

// Each F64 in these two is a sign.
type Attempt =
  | first
  | retry(Retry)  // It looks for a lower loss.
  | slide(F64)    // It only measures whether merged parameters' valley is as level as it seemed.

type Retry =
  | thrown(F64)      // The refit may have kept to a valley after the next one became lower.
  | woken(Int, F64)  // It may have left this parameter dormant.

// The lowest refit that was found. A blind one only seems to have converged, since the loss changes
// along a direction that it couldn't separate, and so never moved in.
pub data Trial { refit: Refit, is_blind: Bool }

// Refits with the `held` parameter still, and goes on for as long as the result `would_end` the
// search. `slack` is a change in the loss that's too small to move an end. Returns none if the
// model isn't finite at the first guesses.
pub fn best_refit(
  fitted: Survey,
  held: Int,
  first_guesses: [List<F64>],
  slack: F64,
  would_end: fn(Refit) -> Bool,
  options: Options,
  residual: fn([F64], Int) -> F64,
  gradient: fn([F64], Int, edit [F64]),
) -> Trial? {
  var best: Refit? = none, slides = List<F64>()

  // All three kinds of attempt share one call of `refit`. The proof that the model stays in bounds
  // follows each call site, and gives up if each kind has its own.
  for attempt in attempts(fitted.verdicts.size, held) {
    guesses: List<List<F64>> = match attempt {
      :first => copy first_guesses
      :retry(retry) => [retry.guess(fitted, held, try best, residual) else continue]
      :slide(sign) => [slid(fitted, held, try best, sign) else continue]
    }

    refit = refits.refit(fitted, [held], guesses, options, residual, gradient)
    match attempt {
      :first => best = refit
      :retry(_) => if change_in_loss(try best, refit) < -2.0 * slack { best = refit }
      :slide(_) => slides.push(change_in_loss(try best, refit))
    }

    if not would_end(try best) { break }
  }

  Trial { refit: try best, is_blind: not is_level_valley(slides, slack) }
}

fn attempts(parameter_count: Int, held: Int) -> List<Attempt> {
  var all: List<Attempt> = [:first, :retry(:thrown(1.0)), :retry(:thrown(-1.0))]
  for j in 0..parameter_count {
    if j != held {
      all.extend([:retry(:woken(j, 1.0)), :retry(:woken(j, -1.0))])
    }
  }

  all.extend([:slide(1.0), :slide(-1.0)])
  all
}

fn change_in_loss(from: Refit, to: Refit?) -> F64 {
  (to?.point.loss else F64.infinity()) - from.point.loss
}

// Returns none if the refit gives no cause for this retry.
fn Retry.guess(
  self,
  fitted: Survey,
  held: Int,
  refit: Refit,
  residual: fn([F64], Int) -> F64,
) -> List<F64>? {
  match self {
    :thrown(sign) => thrown(fitted, held, refit.point.parameters, sign)
    :woken(j, sign) => dormant.wake(fitted, refit.point, try refit.slopes, j, sign, residual)
  }
}

// Moves each parameter but the held one by up to this many of its own widths.
fn thrown(fitted: Survey, held: Int, parameters: [F64], widths: F64) -> List<F64> {
  var moved = copy parameters
  for j, verdict in fitted.verdicts {
    if j != held and verdict is :standard_error(error) and fitted.margin is some(margin) {
      moved[j] += widths * margin.quantile * error
    }
  }

  moved
}

// Moves each parameter but the held one a little farther from the fit, or back toward it. Returns
// none if the refit has merged none of them.
fn slid(fitted: Survey, held: Int, refit: Refit, sign: F64) -> List<F64>? {
  if not refit.has_merged(fitted) { return none }

  parameters = refit.point.parameters
  List.filled_by(parameters.size, j => {
    share = if j == held { 0.0 } else { sign * slide_share }
    parameters[j] + share * (parameters[j] - fitted.point.parameters[j])
  })
}

// Takes how much each slide changed the loss. A valley that's exactly level may end just beside the
// refit, and then one of them goes up.
fn is_level_valley(changes: [F64], slack: F64) -> Bool {
  least = changes.min() else return true
  changes.all(change => change.abs() <= slack) or least.abs() <= 1e-3 * slack
}
