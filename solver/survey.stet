// Measures a finished fit again, for a request that needs more than its result holds.

import ./approximation
import ./bounds { Bound, are_within }
import ./corners { Side }
import ./descent { Stop }
import ./indexes { indexes_where }
import ./linear
import ./problem { Derivatives, Options, Point, Problem }
import ./quantiles
import ./uncertainty { Uncertainty }

// Why a request about a fit was refused.
pub type RequestError =
  | invalid_level
  | not_converged
  | limit_not_finite
  | value_not_finite
  | slope_not_finite(Int)
  | no_usable_slope(Int)
  | no_standard_error(Int, Uncertainty)
  | variance_out_of_range(Int)

pub RequestError is Shown {
  fn text(self) -> Text {
    match self {
      :invalid_level => "the level must be above 0 and less than 1"
      :not_converged => "the fit hasn't converged"
      :limit_not_finite => "the interval's limit on the loss overflows"
      :value_not_finite => "the function's value isn't finite at the fit"
      :slope_not_finite(j) => "the function's slope by parameter {j} isn't finite at the fit"
      :no_usable_slope(j) =>
        "the function changes with parameter {j}, but is too flat or coarse to give an error"
      :no_standard_error(j, reason) => "parameter {j} has no standard error: {reason}"
      :variance_out_of_range(j) => "parameter {j}'s variance is too large or too small for a float"
    }
  }
}

// Every request begins with `pose` and then `measure`. They're apart so that a request can be
// refused in between, before it has called the model.
pub fn pose(
  observation_count: Size,
  parameters: [F64],
  stop: Stop,
  options: Options,
  derivatives: Derivatives,
) -> Problem {
  if not stop.is_converged { fail RequestError.not_converged }
  Problem.new(observation_count, parameters, options, derivatives)
}

// The fit's residuals, and its derivatives on each side that decides its errors.
pub fn measure(
  task: Problem,
  parameters: [F64],
  residual: fn([F64], Int) -> F64,
  gradient: fn([F64], Int, edit [F64]),
) -> (Point, List<Side>) {
  proved require are_within(parameters, task.bounds)
  claim if succeeds {
    identical(result.0.parameters, parameters) and result.1.size > 0
  }

  (point, slopes) = approximation.at(task, parameters, residual, gradient)
  sides = corners.sides_near(task, point, slopes, residual)
  (point, sides)
}

// The rise in the loss at an interval's ends is the square of these two's product.
pub data Margin { quantile: F64, noise: F64 }

// A measured fit, with what an interval or a derived value needs to know of its noise.
pub type Survey {
  pub readonly problem: Problem,
  pub readonly point: Point,
  pub readonly verdicts: List<Uncertainty>,  // What the fit said of its parameters.
  pub readonly sides: List<Side>,
  pub readonly rounding: F64,    // How far rounding may move the residuals.
  pub readonly margin: Margin?,  // None if the noise is unknown.
}
  claim are_within(@point.parameters, @problem.bounds)

pub fn Survey.new(
  observation_count: Size,
  parameters: [F64],
  verdicts: [Uncertainty],
  stop: Stop,
  options: Options,
  derivatives: Derivatives,
  level: F64,
  residual: fn([F64], Int) -> F64,
  gradient: fn([F64], Int, edit [F64]),
) -> Survey {
  claim if succeeds { 0.0 < level < 1.0 and stop.is_converged }
  claim if succeeds {
    identical(result.point.parameters, parameters) and identical(result.verdicts, verdicts)
  }

  claim if succeeds {
    if options.bounds.is_empty() {
      every bound in result.problem.bounds { bound == Bound {} }
    } else {
      identical(result.problem.bounds, options.bounds)
    }
  }

  if not (0.0 < level < 1.0) { fail RequestError.invalid_level }

  task = pose(observation_count, parameters, stop, options, derivatives)
  (point, sides) = measure(task, parameters, residual, gradient)
  var rank = 0, rounding = 0.0
  for side in sides {
    rank = max(rank, uncertainty.separate(task, side.slopes).rank)
    rounding = max(rounding, linear.rounding(parameters, side.slopes.norms))
  }

  // A noisy model's differences may detect by luck a parameter that the fit's didn't.
  if sides.size == 1 {
    rank = min(rank, verdicts.count(verdict => verdict is not :undetectable))
  }

  margin = margin_of(task, point, rank, rounding, level)
  Survey { problem: task, point, verdicts, sides, rounding, margin }
}

fn margin_of(task: Problem, point: Point, rank: Int, rounding: F64, level: F64) -> Margin? {
  if task.noise is :from_weights {
    return Margin { quantile: quantiles.normal(level), noise: 1.0 }
  }

  spare = try uncertainty.spare_of(task, point, rank)
  Margin {
    quantile: quantiles.student(level, spare.degrees),
    noise: max(point.scatter(), rounding) / spare.curvature.sqrt(),
  }
}

// The size of the residuals, or of the noise if the weights say that it's larger.
pub fn Survey.scatter(self) -> F64 {
  max(@point.scatter(), if @problem.noise is :from_weights { 1.0 } else { 0.0 })
}

// The noise, if it's known, kept above the 0 that a perfect fit's can be.
pub fn Survey.positive_noise(self) -> F64? { max(try @margin?.noise, F64.smallest_normal()) }

// The parameters that the fit gave this flag.
pub fn Survey.flagged(self, flag: Uncertainty) -> List<Int> {
  indexes_where(@verdicts.size, j => @verdicts[j] == flag)
}

// A parameter's size, where 0 counts as 1.
pub fn Survey.magnitude(self, j: Int) -> F64 {
  if @point.parameters[j] == 0.0 { 1.0 } else { @point.parameters[j].abs() }
}

// How far parameter j alone has to move to change the residuals this much, if the data show that.
pub fn Survey.step_for(self, j: Int, change: F64) -> F64? {
  side = try @sides.first_where(side => side.slopes.has_slope(j))
  step = change / side.slopes.norms[j]
  if 0.0 < step < F64.infinity() { step } else { none }
}

// How far the noise leaves a parameter uncertain, if the data limit it. An inseparable one is taken
// by itself.
pub fn Survey.reach(self, j: Int) -> F64 {
  match @verdicts[j] {
    :standard_error(error) => error
    :inseparable => @step_for(j, @margin?.noise else 0.0) else 0.0
    :undetectable | :fixed | :unknown_noise => 0.0
  }
}
