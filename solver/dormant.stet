// Wakes a parameter that has lost its effect, as c has in exp(c) when it's far below 0.
//
// A refit sees no slope there, so it converges even if the data now want the effect back.

import ./differences { longest_step }
import ./linear { Linear, error_margin }
import ./problem { Point }
import ./qr
import ./survey { Survey }

// These are shares of the noise. A woken parameter changes the residuals by between the two, which
// gives it a slope and leaves the refit in its valley.
const least_share = 1e-3
const most_share = 0.1

// A difference with more error than this may have found its slope beyond the end of a dead zone.
const rough_error = 1e-3

// The ratio of one probe's distance to the last.
const probe_ratio = 100.0

// Enough to cross all the floats, and then to bisect them.
const max_probes = 2500

// On exact data, this keeps the least change that counts well clear of rounding.
fn noise_of(fitted: Survey) -> F64 {
  max(fitted.margin?.noise else 0.0, error_margin * fitted.rounding / least_share)
}

// Says whether a refit could follow the parameter's slope in the direction of `sign`. Few need a
// call of the model to show that.
fn is_awake(
  fitted: Survey,
  point: Point,
  slopes: Linear,
  j: Int,
  sign: F64,
  residual: fn([F64], Int) -> F64,
) -> Bool {
  // On a corner, a parameter has no one slope, but a refit tries each side. So unless the fit saw
  // no effect either, the probe below decides.
  if not slopes.has_slope(j) and fitted.verdicts[j] is :undetectable { return false }

  (value, norm, noise) = (point.parameters[j], slopes.norms[j], noise_of(fitted))
  is_local = slopes.relative_errors[j] < rough_error
  if is_local and value.abs() * norm >= most_share * noise { return true }

  step = sign * least_share * noise / norm
  secant = differences.secant(fitted.problem, point, j, step, residual) else return false
  0.5 * norm <= qr.norm(secant.slopes) <= 2.0 * norm
}

// Moves a dormant parameter in the direction of `sign`, until it begins to have an effect. Returns
// none if it isn't dormant, or never does.
pub fn wake(
  fitted: Survey,
  point: Point,
  slopes: Linear,
  j: Int,
  sign: F64,
  residual: fn([F64], Int) -> F64,
) -> List<F64>? {
  (problem, start, noise) = (fitted.problem, point.parameters[j], noise_of(fitted))
  if problem.bounds[j].room(start, sign) == 0.0 { return none }
  if is_awake(fitted, point, slopes, j, sign, residual) { return none }

  var quiet = start, loud: F64? = none, woken: List<F64>? = none

  // One way, the first probe is at 0, where most parameters have an effect.
  var step = if start == 0.0 { 1.0 } else { start.abs() }
  for _ in 0..max_probes {
    var wanted = copy point.parameters
    wanted[j] = if loud is some(far) { 0.5 * quiet + 0.5 * far } else { start + sign * step }
    probe = problem.confine(wanted) else break
    if probe[j] == quiet or probe[j] == loud or step > longest_step(start) { break }

    change = qr.distance(problem.residuals(probe, residual), point.residuals)
    if change < least_share * noise {
      quiet = probe[j]
      if loud is none { step *= probe_ratio }
      continue
    }

    loud = probe[j]
    if change.is_finite() { woken = probe }
    if change <= most_share * noise { break }
  }

  woken
}

// Says whether waking an undetectable parameter changes a derived value by more than its `error`,
// while the residuals stay within the noise. That may take a far longer move than a twin's.
pub fn changes_on_waking(
  fitted: Survey,
  value: F64,
  error: F64,
  function: fn([F64]) -> F64,
  residual: fn([F64], Int) -> F64,
) -> Bool {
  noise = fitted.positive_noise() else return false
  for j in fitted.flagged(:undetectable) {
    for sign in [1.0, -1.0] {
      woken = wake(fitted, fitted.point, fitted.sides[0].slopes, j, sign, residual) else continue
      parameters = fitted.problem.confine(woken) else continue
      gap = qr.distance(fitted.problem.residuals(parameters, residual), fitted.point.residuals)
      if gap <= noise and (function(parameters) - value).abs() > error { return true }
    }
  }

  false
}
