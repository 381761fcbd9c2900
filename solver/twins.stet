// Looks for a twin of the fit: other parameters with the same residuals, but another derived value.
//
// Slopes alone can't rule one out. If the data can't detect c, it stays where it started, which is
// often 0. There c² has no slope, and would seem to be known exactly.

import ./corners
import ./problem { Options }
import ./qr
import ./refits
import ./survey { Survey }
import ./uncertainty { Uncertainty }

// How far to move, as shares of each parameter's size. A long move may come within sight of the
// data, or push another parameter against its bound.
const move_shares = [0.5, -0.5, 0.01, -0.01]

// The data can't tell apart residuals that differ by less than this share of the noise.
const twin_share = 1e-3

// Returns why the value is undetermined, if a twin shows that. `error` is its standard error, and
// `rounding` is how far rounding may move it.
pub fn find(
  fitted: Survey,
  value: F64,
  error: F64,
  rounding: F64,
  options: Options,
  function: fn([F64]) -> F64,
  residual: fn([F64], Int) -> F64,
  gradient: fn([F64], Int, edit [F64]),
) -> Uncertainty? {
  noise = try fitted.positive_noise()
  here = fitted.point.parameters
  var moved = List<Int>()
  for reason in [Uncertainty.undetectable, :inseparable] {
    more = free_parameters(fitted, reason)
    if more.is_empty() { continue }

    moved.extend(more)
    for share in move_shares {
      var guess = copy here
      for j in moved {
        size = max(fitted.magnitude(j), fitted.step_for(j, noise) else 0.0)
        guess[j] += share * corners.uneven(j) * size
        if fitted.problem.bounds[j].room(here[j], share) == 0.0 {
          guess[j] = 2.0 * here[j] - guess[j]
        }
      }

      twin = refits.refit(fitted, moved, [guess], options, residual, gradient)?.point else continue
      gap = qr.distance(twin.residuals, fitted.point.residuals)
      if gap > max(twin_share * noise, fitted.rounding) { continue }

      // Parameters that have a standard error keep it, so what they do alone doesn't count.
      flagged_only = List.filled_by(here.size, j => {
        if fitted.verdicts[j] is :standard_error(_) { here[j] } else { twin.parameters[j] }
      })

      explained = 100.0 * (error * ((gap + fitted.rounding) / noise) + rounding)
      differs = [twin.parameters, flagged_only].all(wanted => {
        fitted.problem.confine(wanted) is some(p) and (function(p) - value).abs() > explained
      })

      if differs { return reason }
    }
  }

  none
}

// The parameters with this flag that can be moved at will, while the others make up for it.
fn free_parameters(fitted: Survey, flag: Uncertainty) -> List<Int> {
  flagged = fitted.flagged(flag)
  if flagged.is_empty() or flag is :undetectable { return flagged }

  separated = uncertainty.separate(fitted.problem, fitted.sides[0].slopes)
  flagged.filter(j => not separated.order[..separated.rank].has(j))
}
