// A function of the parameters, and its standard error by the linear approximation.

import math
import ./curves
import ./gradients { OneSided, Slope }
import ./indexes { indexes_where }
import ./linear { Linear, error_margin }
import ./probes
import ./problem { Options }
import ./qr { Pivoted }
import ./stairs
import ./survey { RequestError, Survey }
import ./twins
import ./uncertainty { StandardError, Uncertainty }

// A stair that's under this share of a value's error doesn't spoil its slopes.
const fine_share = 1e-5

// A staircase is refused if its slopes' errors could add up to this share of its own.
const blur_share = 0.1

// A function that changes this many times as much as its slopes say is all but flat, or else steep.
const flat_factor = 1e3

pub data Derived {
  value: F64,
  uncertainty: Uncertainty,

  // The low and high ends, if there's a standard error. They're symmetric, and ignore the bounds.
  interval: (F64, F64)?,
}

// Every number is finite, and there's an interval just when the value has an error.
pub spec fn Derived.is_sound(self) -> Bool {
  @value.is_finite() and match @interval {
    some((low, high)) => @uncertainty is :standard_error(_) and low.is_finite() and high.is_finite()
    none => @uncertainty is not :standard_error(_)
  }
}

pub fn derive(
  fitted: Survey,
  options: Options,
  function: fn([F64]) -> F64,
  residual: fn([F64], Int) -> F64,
  gradient: fn([F64], Int, edit [F64]),
) -> Derived {
  claim if succeeds { result.is_sound() }

  here = fitted.point.parameters
  value = function(here)
  if not value.is_finite() { fail RequestError.value_not_finite }

  var one_sided = gradients.measure(fitted, value, function)
  var verdict = inherit(fitted.verdicts, one_sided) else assess_sides(fitted, one_sided, function)
  sizes = one_sided.map(slopes => slopes.sum(slope => slope.value.abs()))
  rounding = F64.epsilon() * value.abs() + linear.rounding(here, sizes)
  if verdict is :standard_error(error) {
    stair = stairs.tallest(fitted, value, function)
    if stair.height > max(fine_share * error, error_margin * rounding) {
      one_sided = stairs.measure(fitted, value, stair, function)
      verdict = assess_sides(fitted, one_sided, function)
      if verdict is :standard_error(own)
          and stairs.blur(fitted, stair, one_sided) > blur_share * own {
        fail RequestError.no_usable_slope(stair.parameter)
      }
    }
  }

  :standard_error(error) = verdict else return describe(fitted, value, verdict)
  flag = twins.find(fitted, value, error, rounding, options, function, residual, gradient)
  describe(
    fitted,
    value,
    flag else :standard_error(vouch(fitted, value, error, one_sided, function)),
  )
}

// Refuses an error that's next to nothing only because the function is flat at the fit.
fn vouch(
  fitted: Survey,
  value: F64,
  error: StandardError,
  one_sided: [OneSided],
  function: fn([F64]) -> F64,
) -> StandardError {
  var expected = 0.0, vouched = error
  for j, slopes in one_sided {
    for slope in slopes.filter(slope => slope.is_clear()) {
      expected += slope.value.abs() * fitted.reach(j)
    }
  }

  last_digits = error_margin * F64.epsilon() * value.abs()
  for j in 0..one_sided.size {
    changes = probes.changes_over_reach(fitted, value, j, function)
    if error == 0.0 or expected == 0.0 {
      // A constant such as 3b / b may still change in its last digits.
      if not changes.all(change => change <= last_digits) { fail RequestError.no_usable_slope(j) }
      vouched = max(vouched, changes.max() else 0.0)
    } else if changes.filter(change => change.is_finite()).min() is some(least) {
      // A function that keeps near its slopes on one side is at most partly flat.
      outruns_slopes = least > max(flat_factor * expected, last_digits)
      if outruns_slopes and not curves.is_curve(fitted, value, j, one_sided, function) {
        fail RequestError.no_usable_slope(j)
      }
    }
  }

  vouched
}

fn describe(fitted: Survey, value: F64, verdict: Uncertainty) -> Derived {
  bare = Derived { value, uncertainty: verdict, interval: none }
  :standard_error(error) = verdict else return bare
  margin = fitted.margin else return Derived { ..bare, uncertainty: :unknown_noise }
  (low, high) = (value - margin.quantile * error, value + margin.quantile * error)
  if not low.is_finite() or not high.is_finite() {
    return Derived { ..bare, uncertainty: :undetectable }
  }

  Derived { ..bare, interval: (low, high) }
}

// The verdict that follows from a single parameter's, if there is one. The survey's differences may
// take other steps than the fit's did, and mustn't contradict what the fit said.
fn inherit(verdicts: [Uncertainty], one_sided: [OneSided]) -> Uncertainty? {
  used = indexes_where(one_sided.size, j => one_sided[j].any(slope => slope.is_clear()))
  if used.any(j => verdicts[j] == :undetectable) { return :undetectable }

  [j] = used else return none
  if gradients.is_kink(one_sided[j]) { return none }
  :standard_error(error) = verdicts[j] else return verdicts[j]
  slope = try one_sided[j].min_by(slope => slope.error)
  :standard_error(StandardError.of(slope.value.abs() * error) else return :undetectable)
}

fn assess_sides(fitted: Survey, one_sided: [OneSided], function: fn([F64]) -> F64) -> Uncertainty {
  var worst = Uncertainty.standard_error(0.0)
  for side in fitted.sides {
    for slopes in gradients.on_side(fitted, side, one_sided, function) {
      worst = uncertainty.worse(worst, assess(fitted, side.slopes, slopes))
    }
  }

  worst
}

// The verdict of one side of the model on a function with these slopes.
fn assess(fitted: Survey, side: Linear, slopes: [Slope]) -> Uncertainty {
  separated = uncertainty.separate(fitted.problem, side)
  for j, slope in slopes {
    if slope.is_clear() and not separated.order.has(j) { return :undetectable }
  }

  // A parameter that's determined can't make the value any less so. Leaving those out keeps them
  // from hiding a faint dependence on the others.
  spreads = uncertainty.spreads(separated)
  var doubtful = slopes.map(_ => Slope {})
  for k, j in separated.order {
    if spreads[k] is none { doubtful[j] = slopes[j] }
  }

  if not is_determined(side, separated, doubtful) { return :inseparable }
  noise = uncertainty.noise_level(fitted.problem, fitted.point, side, separated.rank)
    else return :unknown_noise
  combination = Combination.of(side, separated, slopes)
  error = combination.spread(separated) * (noise * combination.unit)
  :standard_error(StandardError.of(error) else return :undetectable)
}

// These are the tests that `uncertainty.spreads` makes of a single parameter.
fn is_determined(side: Linear, separated: Pivoted, slopes: [Slope]) -> Bool {
  if not slopes.any(slope => slope.is_clear()) { return true }

  combination = Combination.of(side, separated, slopes)
  (weights, errors, rank) = (combination.weights, combination.errors, separated.rank)
  spread = combination.spread(separated)
  for k in rank..weights.size {
    // The value mustn't change when independent parameters stand in for a dependent one.
    shares = qr.back_substitute(separated.columns, separated.columns[k][..rank])
    change = weights[k] - math.dot(shares, weights[..rank])
    blur =
      errors[k] + math.sum_of_pairs(shares, errors[..rank], (share, error) => share.abs() * error)
    if not (change.abs() <= error_margin * (spread + blur)) { return false }
  }

  error_margin * spread < qr.norm(weights)
}

// A function's slopes, in the order and the units of separated columns. They're also divided by
// `unit`, which keeps them from overflowing.
data Combination { weights: List<F64>, errors: List<F64>, unit: F64 }

fn Combination.of(side: Linear, separated: Pivoted, slopes: [Slope]) -> Combination {
  order = separated.order
  unit = max(qr.norm(order.map(j => slopes[j].value / side.norms[j])), F64.smallest_normal())
  Combination {
    weights: order.map(j => slopes[j].value / side.norms[j] / unit / side.relative_errors[j]),
    errors: order.map(j => slopes[j].error / side.norms[j] / unit / side.relative_errors[j]),
    unit,
  }
}

// Its standard deviation under unit noise.
fn Combination.spread(self, separated: Pivoted) -> F64 {
  qr.norm(qr.forward_substitute(separated.columns, @weights[..separated.rank]))
}
