// The search for one end of a parameter's interval.
//
// It walks outward in short steps, since a long one could pass over the first place where the
// profile reaches the limit, or leave a refit in another valley.

import ./bounds { Bound, are_within }
import ./differences { longest_step, shortest_step }
import ./problem { Options }
import ./qr
import ./refits { Refit }
import ./retries
import ./survey { Margin, RequestError, Survey }

// These are shares of the rise. An end is promised to 1e-3, which leaves room for a refit's error.
const found_share = 1e-4
const refit_share = 1e-6
const better_share = 0.01

// A width is the quantile times the standard error. The search goes at least this many, and on
// from there until a step raises the profile by less than `level_share` of its height.
const far_widths = 1e6
const level_share = 1e-3

// A step is at most a quarter of a width, or half of the way that's been covered.
const first_step_share = 0.25
const step_share = 0.5

// A step whose reach is within this share of the scatter would leave next to nothing of it.
const perfect_share = 1e-12

// Each setback quarters the step, so after this many, length wasn't the trouble.
const max_setbacks = 40

// Enough to walk across all the floats, or to bisect them.
const max_trials = 5000

pub type EndKind =
  | found     // The profile reaches the limit here.
  | at_bound  // The parameter's bound came first.
  | open      // The profile stays under the limit as far as the search goes.
  | unknown   // The search gave up, or ran out of floating-point range or precision.

// The value of an open or unknown end is only the farthest that was seen to be under the limit.
pub data End { kind: EndKind, value: F64 }

// Says whether an end lies between the fitted value and the bound, in the direction of `sign`.
pub spec fn End.is_toward(self, sign: F64, center: F64, bound: Bound) -> Bool {
  @value.is_finite()
    and if sign > 0.0 {
      center <= @value <= bound.high and (@kind is not :at_bound or @value == bound.high)
    } else {
      bound.low <= @value <= center and (@kind is not :at_bound or @value == bound.low)
    }
}

// What a walk looks for: where the loss has risen by `rise` from the fit's.
pub data Goal {
  parameter: Int,
  center: F64,
  width: F64,
  noise: F64,
  loss: F64,
  rise: F64,
  slack: F64,       // How near the limit an end has to be.
  least_gain: F64,  // How far a refit has to beat the fit to be reported.
}

// Takes the parameter's standard error.
pub fn Goal.new(fitted: Survey, parameter: Int, error: F64, margin: Margin) -> Goal {
  loss = fitted.point.loss
  rise = (margin.quantile * margin.noise).powi(2)
  if not (loss + rise).is_finite() { fail RequestError.limit_not_finite }

  // A rise can be so small that these shares of it are lost in rounding.
  last_digit = 4.0 * F64.epsilon() * loss
  chance_gain = fitted.rounding * (fitted.rounding + margin.noise)
  Goal {
    parameter,
    center: fitted.point.parameters[parameter],
    width: min(margin.quantile * error, F64.max_value()),
    noise: margin.noise,
    loss,
    rise,
    slack: max(found_share * rise, last_digit),
    least_gain: max(better_share * rise, max(last_digit, chance_gain)),
  }
}

// A tolerance that suits the fit may be too loose to place an end.
pub fn Goal.refit_options(self, options: Options) -> Options {
  tolerance = options.tolerance.min_ignoring_nan(refit_share * @rise / (@loss + @rise))
  Options { max_iterations: options.max_iterations, tolerance }
}

pub type Outcome = end(End) | better_fit(List<F64>)

// Walks from the fit in the direction of `sign`.
pub fn follow(
  fitted: Survey,
  goal: Goal,
  sign: F64,
  options: Options,
  residual: fn([F64], Int) -> F64,
  gradient: fn([F64], Int, edit [F64]),
) -> Outcome {
  proved require 0 <= goal.parameter < fitted.problem.bounds.size
  proved require goal.center == fitted.point.parameters[goal.parameter]
  claim match result {
    :end(end) => end.is_toward(sign, goal.center, fitted.problem.bounds[goal.parameter])
    :better_fit(parameters) => are_within(parameters, fitted.problem.bounds)
  }

  // An end is only found by a refit that converged within range, wasn't blind, and came up to the
  // limit.
  claim if result is :end(End { kind: :found, .. }) and not (goal.rise <= goal.slack) {
    last retries.best_refit returned some(trial)
      and trial.refit.is_converged
      and not trial.refit.is_out_of_range
      and not trial.is_blind
      and (trial.refit.point.loss - goal.loss > goal.rise
        or (trial.refit.point.loss - goal.loss).is_near(goal.rise, goal.slack))
  }

  claim if result is :end(End { kind: :open, value }) {
    (value - goal.center).abs() >= 1e6 * goal.width or value == sign * F64.max_value()
  }

  if is_too_small_to_follow(fitted, goal) {
    return :end(End { kind: :unknown, value: goal.center })
  }

  if goal.rise <= goal.slack { return :end(End { kind: :found, value: goal.center }) }

  bound = fitted.problem.bounds[goal.parameter]
  edge = if sign > 0.0 { bound.high } else { bound.low }
  start = Sample { value: goal.center, height: 0.0, parameters: fitted.point.parameters }
  step = first_step(fitted, goal, sign, residual)
  var walk = Walk { goal, sign, first_step: step, step, inside: start, behind: start }
  for _ in 0..max_trials {
    // Wherever it gives up, it's between the fit and the bound.
    invariant End { kind: :unknown, value: walk.inside.value }.is_toward(sign, goal.center, bound)

    if walk.inside.value == edge { return :end(End { kind: :at_bound, value: edge }) }
    if walk.has_gone_far() { return :end(End { kind: :open, value: walk.inside.value }) }
    if walk.setbacks >= max_setbacks { break }

    value = walk.next_value().clamp(bound.low, bound.high)
    is_outward = if sign > 0.0 { value >= goal.center } else { value <= goal.center }
    if not is_outward or not value.is_finite() {
      panic("a walk takes finite steps away from the fit")
    }

    // Out of range, the walk may yet reach a bound. But its first trial that isn't under the limit
    // ends it, since no rise from there can be believed.
    trial = retries.best_refit(
      fitted,
      goal.parameter,
      walk.guesses(value),
      goal.slack,
      refit => walk.would_end(value, refit),
      options,
      residual,
      gradient,
    ) else {
      if walk.inside.is_out_of_range { break }
      walk.shorten(value)
      continue
    }

    refit = trial.refit
    height = refit.point.loss - goal.loss
    if -height > goal.least_gain and not refit.is_out_of_range {
      return :better_fit(refit.point.parameters)
    }

    if trial.is_blind or (walk.inside.is_out_of_range and height >= goal.rise) { break }
    is_believed = refit.is_converged and not refit.is_out_of_range
    if is_believed and walk.is_end(value, height) { return :end(End { kind: :found, value }) }

    // A refit that's under the limit needn't have converged, since going on could only lower it.
    sample = Sample {
      value,
      height,
      parameters: refit.point.parameters,
      is_out_of_range: refit.is_out_of_range,
    }

    if height < goal.rise {
      walk.advance(sample)
    } else if is_believed {
      walk.enclose(sample)
    } else {
      walk.shorten(value)
    }
  }

  :end(End { kind: :unknown, value: walk.inside.value })
}

// Says whether the noise is real, but its square underflows, so that no loss can show the profile.
// A fit that one more step would make perfect has no noise.
fn is_too_small_to_follow(fitted: Survey, goal: Goal) -> Bool {
  (point, problem) = (fitted.point, fitted.problem)
  if found_share * goal.noise * goal.noise > 0.0 or point.scatter() <= fitted.rounding {
    return false
  }

  slopes = fitted.sides[0].slopes
  move = slopes.best_move(point.parameters, problem.bounds, slopes.detected(problem.bounds))
  move.reach < (1.0 - perfect_share) * point.scatter()
}

// A derivative near 0 makes the width far too large, so this also keeps to where the residuals are
// roughly linear.
fn first_step(fitted: Survey, goal: Goal, sign: F64, residual: fn([F64], Int) -> F64) -> F64 {
  j = goal.parameter
  norms = fitted.sides.map(side => side.slopes.norms[j])
  room = fitted.problem.bounds[j].room(goal.center, sign)
  var step = min(first_step_share * goal.width, room), probe = step
  for _ in 0..max_trials {
    // A model that swings back and forth may look linear to a few probes by chance.
    if probe <= max(0.01 * step, shortest_step(goal.center)) { break }
    if norms.all(norm => norm * probe <= fitted.rounding) { break }

    secant = differences.secant(fitted.problem, fitted.point, j, sign * probe, residual)
    is_linear = secant.map(found => qr.norm(found.slopes)) is some(slope)
      and (slope == 0.0 or norms.any(norm => 0.5 * norm <= slope <= 2.0 * norm))
    probe /= 4.0
    if not is_linear { step = probe }
  }

  step
}

// A point on the profile. Its height is its loss, less the fit's.
data Sample { value: F64, height: F64, parameters: List<F64>, is_out_of_range: Bool = false }

// How far a walk has got.
type Walk {
  goal: Goal,
  sign: F64,
  first_step: F64,
  step: F64,                // The longest that the next may be.
  inside: Sample,           // The farthest that's under the limit.
  behind: Sample,           // The one before it.
  outside: Sample? = none,  // The nearest that's over the limit.
  streak: Int = 0,          // How many samples in a row were inside, or if negative, outside.
  setbacks: Int = 0,
}

fn Walk.distance(self) -> F64 { (@inside.value - @goal.center).abs() }

fn Walk.next_float(self) -> F64 { @inside.value.nextafter(@sign * F64.max_value()) }

// A profile that jumps over the limit has its end where no float is left between the two sides.
fn Walk.is_end(self, value: F64, height: F64) -> Bool {
  height.is_near(@goal.rise, @goal.slack) or (height > @goal.rise and value == @next_float())
}

fn Walk.would_end(self, value: F64, refit: Refit) -> Bool {
  refit.is_converged and @is_end(value, refit.point.loss - @goal.loss)
}

fn Walk.has_gone_far(self) -> Bool {
  if @outside is not none { return false }
  if @inside.value == @sign * F64.max_value() { return true }

  // A steep derivative makes the width far too small, and the profile may have yet to begin rising.
  is_level = refit_share * @goal.rise < @inside.height < (1.0 + level_share) * @behind.height
  @distance() >= far_widths * @goal.width
    and (is_level or @distance() >= longest_step(@goal.center))
}

fn Walk.next_value(self) -> F64 {
  var step = @step, farthest = @sign * F64.max_value()
  if @outside is some(outside) {
    // Its refit began farther back, and may have missed the valley that these have kept to.
    if @streak >= 4 { return outside.value }

    farthest = outside.value
    half = (0.5 * outside.value - 0.5 * @inside.value).abs()
    step = min(step, if @streak.abs() >= 2 { half } else { @step_to_limit(outside) })
  } else if @inside.height > max(@behind.height, 0.0) {
    step = min(step, @step_to_limit(@behind))
  }

  nearest = @next_float()
  (@inside.value + @sign * step).clamp(min(nearest, farthest), max(nearest, farthest))
}

// Takes the height's square root to be a straight line through `other`, as a linear model's is.
fn Walk.step_to_limit(self, other: Sample) -> F64 {
  here = max(@inside.height, 0.0).sqrt()
  share = (@goal.rise.sqrt() - here) / (max(other.height, 0.0).sqrt() - here)
  (share * (other.value - @inside.value)).abs().min_ignoring_nan(F64.max_value())
}

// The other parameters may stay where they are, or carry on the way that they've been going.
fn Walk.guesses(self, value: F64) -> List<List<F64>> {
  here = @inside.parameters
  share = (value - @inside.value) / (@inside.value - @behind.value)
  var guesses: List<List<F64>> = [here]
  if share.is_finite() {
    guesses.push(
      List.filled_by(here.size, j => here[j] + share * (here[j] - @behind.parameters[j]))
    )
  }

  for edit guess in guesses { guess[@goal.parameter] = value }
  guesses
}

fn Walk.advance(edit self, take sample: Sample) {
  // A fall may mean a lower valley, which the sample outside knew nothing of.
  if @outside?.value == sample.value or sample.height < @inside.height - @goal.slack {
    @outside = none
  }

  @behind = replace(edit @inside, sample)
  @streak = max(@streak, 0) + 1
  @step = min(2.0 * @step, max(@first_step, step_share * @distance()))
}

fn Walk.enclose(edit self, take sample: Sample) {
  @outside = sample
  @streak = min(@streak, 0) - 1
}

// A trial that showed nothing may only have been too long.
fn Walk.shorten(edit self, failed: F64) {
  @step = (0.25 * failed - 0.25 * @inside.value).abs()
  @streak = 0
  @setbacks += 1
}
