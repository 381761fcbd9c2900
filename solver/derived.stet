// A function of the parameters, and its standard error by the linear approximation.

import math
import ./dormant
import ./flatness
import ./gradients { OneSided, Slope }
import ./indexes { indexes_where }
import ./linear { Linear, error_margin }
import ./problem { Options }
import ./qr { Pivoted }
import ./stairs { Stair }
import ./survey { RequestError, Survey }
import ./twins
import ./uncertainty { StandardError, Uncertainty }

// A stair that's under this share of a value's error doesn't spoil its slopes.
const fine_share = 1e-5

// A staircase is refused if its slopes' errors could add up to this share of its own.
const blur_share = 0.1

pub data Derived {
  value: F64,
  uncertainty: Uncertainty,

  // The low and high ends, if there's a standard error. They're symmetric, and ignore the bounds.
  interval: (F64, F64)?,
}

// Every number is finite, and there's an interval just when the value has an error.
pub spec fn Derived.is_sound(self) -> Bool {
  @value.is_finite() and match @interval {
    some((low, high)) => @uncertainty is :standard_error(_) and low.is_finite() and high.is_finite()
    none => @uncertainty is not :standard_error(_)
  }
}

pub fn derive(
  fitted: Survey,
  options: Options,
  function: fn([F64]) -> F64,
  residual: fn([F64], Int) -> F64,
  gradient: fn([F64], Int, edit [F64]),
) -> Derived {
  claim if succeeds { result.is_sound() }

  value = function(fitted.point.parameters)
  if not value.is_finite() { fail RequestError.value_not_finite }

  // First the slopes give a verdict. They're taken from close up, unless that shows a staircase.
  close_up = Estimate.close_up(fitted, value, function)
  rounding = close_up.rounding(fitted, value)
  estimate = match close_up.spoiling_stair(fitted, value, rounding, function) {
    some(stair) => Estimate.across_stairs(fitted, value, stair, function)
    none => close_up
  }

  :standard_error(error) = estimate.verdict else return describe(fitted, value, estimate.verdict)

  // Then it's flagged if it changes with a move that the data can't see, though its slopes don't.
  if twins.find(fitted, value, error, rounding, options, function, residual, gradient)
      is some(flag) {
    return describe(fitted, value, flag)
  }

  if dormant.changes_on_waking(fitted, value, error + rounding, function, residual) {
    return describe(fitted, value, :undetectable)
  }

  // Last, the error has to account for what the function does within each parameter's own.
  match flatness.judge(fitted, value, error, estimate.one_sided, function) {
    :sloped => describe(fitted, value, :standard_error(error))
    :constant(change) => describe(fitted, value, :standard_error(max(error, change)))
    :flat(j) => fail RequestError.no_usable_slope(j)
  }
}

// A function's slopes by each parameter, and what they alone say of its value.
data Estimate { one_sided: List<OneSided>, verdict: Uncertainty }

fn Estimate.close_up(fitted: Survey, value: F64, function: fn([F64]) -> F64) -> Estimate {
  one_sided = gradients.measure(fitted, value, function)
  verdict = inherit(fitted.verdicts, one_sided) else assess_sides(fitted, one_sided, function)
  Estimate { one_sided, verdict }
}

// How far rounding may move the value.
fn Estimate.rounding(self, fitted: Survey, value: F64) -> F64 {
  sizes = @one_sided.map(slopes => slopes.sum(slope => slope.value.abs()))
  F64.epsilon() * value.abs() + linear.rounding(fitted.point.parameters, sizes)
}

// The tallest stair near the fit, if it's tall enough to have spoiled this estimate's error.
fn Estimate.spoiling_stair(
  self,
  fitted: Survey,
  value: F64,
  rounding: F64,
  function: fn([F64]) -> F64,
) -> Stair? {
  :standard_error(error) = @verdict else return none
  stair = stairs.tallest(fitted, value, function)
  if stair.height > max(fine_share * error, error_margin * rounding) { stair } else { none }
}

// Refuses a staircase that's too coarse to give an error.
fn Estimate.across_stairs(
  fitted: Survey,
  value: F64,
  stair: Stair,
  function: fn([F64]) -> F64,
) -> Estimate {
  one_sided = stairs.measure(fitted, value, stair, function)
  verdict = assess_sides(fitted, one_sided, function)
  if verdict is :standard_error(error)
      and stairs.blur(fitted, stair, one_sided) > blur_share * error {
    fail RequestError.no_usable_slope(stair.parameter)
  }

  Estimate { one_sided, verdict }
}

fn describe(fitted: Survey, value: F64, verdict: Uncertainty) -> Derived {
  bare = Derived { value, uncertainty: verdict, interval: none }
  :standard_error(error) = verdict else return bare
  margin = fitted.margin else return Derived { ..bare, uncertainty: :unknown_noise }
  (low, high) = (value - margin.quantile * error, value + margin.quantile * error)
  if not low.is_finite() or not high.is_finite() {
    return Derived { ..bare, uncertainty: :undetectable }
  }

  Derived { ..bare, interval: (low, high) }
}

// The verdict that follows from a single parameter's, if there is one. The survey's differences may
// take other steps than the fit's did, and mustn't contradict what the fit said.
fn inherit(verdicts: [Uncertainty], one_sided: [OneSided]) -> Uncertainty? {
  used = indexes_where(one_sided.size, j => one_sided[j].any(slope => slope.is_clear()))
  if used.any(j => verdicts[j] == :undetectable) { return :undetectable }

  [j] = used else return none
  if gradients.is_kink(one_sided[j]) { return none }
  :standard_error(error) = verdicts[j] else return verdicts[j]
  slope = try one_sided[j].min_by(slope => slope.error)
  :standard_error(StandardError.of(slope.value.abs() * error) else return :undetectable)
}

fn assess_sides(fitted: Survey, one_sided: [OneSided], function: fn([F64]) -> F64) -> Uncertainty {
  var worst = Uncertainty.standard_error(0.0)
  for side in fitted.sides {
    for slopes in gradients.on_side(fitted, side, one_sided, function) {
      worst = uncertainty.worse(worst, assess(fitted, side.slopes, slopes))
    }
  }

  worst
}

// The verdict of one side of the model on a function with these slopes.
fn assess(fitted: Survey, side: Linear, slopes: [Slope]) -> Uncertainty {
  separated = uncertainty.separate(fitted.problem, side)
  for j, slope in slopes {
    if slope.is_clear() and not separated.order.has(j) { return :undetectable }
  }

  // A parameter that's determined can't make the value any less so. Leaving those out keeps them
  // from hiding a faint dependence on the others.
  spreads = uncertainty.spreads(separated)
  var doubtful = slopes.map(_ => Slope {})
  for k, j in separated.order {
    if spreads[k] is none { doubtful[j] = slopes[j] }
  }

  if not is_determined(side, separated, doubtful) { return :inseparable }
  noise = uncertainty.noise_level(fitted.problem, fitted.point, side, separated.rank)
    else return :unknown_noise
  combination = Combination.of(side, separated, slopes)
  error = combination.spread(separated) * (noise * combination.unit)
  :standard_error(StandardError.of(error) else return :undetectable)
}

// These are the tests that `uncertainty.spreads` makes of a single parameter.
fn is_determined(side: Linear, separated: Pivoted, slopes: [Slope]) -> Bool {
  if not slopes.any(slope => slope.is_clear()) { return true }

  combination = Combination.of(side, separated, slopes)
  (weights, errors, rank) = (combination.weights, combination.errors, separated.rank)
  spread = combination.spread(separated)
  for k in rank..weights.size {
    // The value mustn't change when independent parameters stand in for a dependent one.
    shares = qr.back_substitute(separated.columns, separated.columns[k][..rank])
    change = weights[k] - math.dot(shares, weights[..rank])
    blur =
      errors[k] + math.sum_of_pairs(shares, errors[..rank], (share, error) => share.abs() * error)
    if not (change.abs() <= error_margin * (spread + blur)) { return false }
  }

  error_margin * spread < qr.norm(weights)
}

// A function's slopes, in the order and the units of separated columns. They're also divided by
// `unit`, which keeps them from overflowing.
data Combination { weights: List<F64>, errors: List<F64>, unit: F64 }

fn Combination.of(side: Linear, separated: Pivoted, slopes: [Slope]) -> Combination {
  order = separated.order
  unit = max(qr.norm(order.map(j => slopes[j].value / side.norms[j])), F64.smallest_normal())
  Combination {
    weights: order.map(j => slopes[j].value / side.norms[j] / unit / side.relative_errors[j]),
    errors: order.map(j => slopes[j].error / side.norms[j] / unit / side.relative_errors[j]),
    unit,
  }
}

// Its standard deviation under unit noise.
fn Combination.spread(self, separated: Pivoted) -> F64 {
  qr.norm(qr.forward_substitute(separated.columns, @weights[..separated.rank]))
}
