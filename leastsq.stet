// Fits a parametric model to observations by Levenberg-Marquardt.

pub module

import ./solver/bounds
import ./solver/corners
import ./solver/covariance
import ./solver/derived
import ./solver/descent { Descent }
import ./solver/indexes { indexes_where }
import ./solver/losses
import ./solver/phantoms
import ./solver/problem { Derivatives, Problem }
import ./solver/profiles
import ./solver/survey { Survey }
import ./solver/uncertainty
import ./solver/walks

pub type StandardError = uncertainty.StandardError

pub type Bound = bounds.Bound
pub type Derived = derived.Derived
pub type End = walks.End
pub type EndKind = walks.EndKind
pub type FitError = problem.FitError
pub type Interval = profiles.Interval
pub type Loss = losses.Loss
pub type Noise = problem.Noise
pub type Options = problem.Options
pub type RequestError = survey.RequestError
pub type Stop = descent.Stop
pub type Uncertainty = uncertainty.Uncertainty

pub data Fit {
  parameters: List<F64>,

  // Each parameter's standard error, or else why it has none. These come from a linear
  // approximation around the result, so trust them less near a bound, or if it hasn't converged.
  uncertainties: List<Uncertainty>,

  is_at_bound: List<Bool>,

  // The sum of the chosen loss over the weighted residuals, at the result and at the starting
  // guess.
  loss: F64,
  start_loss: F64,

  stop: Stop,
  iterations: Int,  // How many steps were accepted.
}

pub fn Fit.standard_error(self, parameter: Int) -> F64? {
  require 0 <= parameter < @uncertainties.size

  claim match @uncertainties[parameter] {
    :standard_error(error) => result == error
    else => result is none
  }

  if @uncertainties[parameter] is :standard_error(error) { error } else { none }
}

// The indexes of the parameters that the data can't detect or separate. Their values mean little.
pub fn Fit.undetermined(self) -> List<Int> {
  claim every j in result { 0 <= j < @uncertainties.size }
  claim every j, verdict in @uncertainties {
    result.has(j) == (verdict == :undetectable or verdict == :inseparable)
  }

  indexes_where(@uncertainties.size, j => { @uncertainties[j] is :undetectable | :inseparable })
}

// Looks for the parameters that minimize the loss, beginning at `start`. A residual is usually the
// model's prediction minus what was measured. Its derivatives are estimated by finite differences.
pub fn fit<T: Any>(
  observations: [T],
  start: [F64],
  residual: fn([F64], T) -> F64,
  options: Options = Options {},
) -> Fit fails FitError {
  solve(
    observations.size,
    start,
    options,
    :estimated,
    (parameters, i) => residual(parameters, observations[i]),
    (_, _, edit _slopes) => panic("estimated derivatives need no gradient"),
  )
}

// The same as `fit`, with exact derivatives, which are faster and can separate closer parameters.
//
// `gradient` is given a slice of zeros, and sets item j to the derivative of the observation's
// residual by parameter j.
pub fn fit_with_derivatives<T: Any>(
  observations: [T],
  start: [F64],
  residual: fn([F64], T) -> F64,
  gradient: fn([F64], T, edit [F64]),
  options: Options = Options {},
) -> Fit fails FitError {
  solve(
    observations.size,
    start,
    options,
    :supplied,
    (parameters, i) => residual(parameters, observations[i]),
    (parameters, i, edit slopes) => gradient(parameters, observations[i], edit slopes),
  )
}

fn solve(
  observation_count: Size,
  start: [F64],
  options: Options,
  derivatives: Derivatives,
  residual: fn([F64], Int) -> F64,
  gradient: fn([F64], Int, edit [F64]),
) -> Fit {
  claim if succeeds {
    identical(result.start_loss, options.loss_at(observation_count, start, residual))
      and identical(result.loss, options.loss_at(observation_count, result.parameters, residual))
  }

  claim if succeeds { last Descent.run returned reason and reason == result.stop }

  task = Problem.new(observation_count, start, options, derivatives)
  var search = Descent.new(task, start, residual, gradient)
  start_loss = search.point.loss
  stop = search.run(task, options, residual, gradient)
  parameters = search.point.parameters

  // The search's loss is the caller's, at the start.
  proof task.keeps_loss(observation_count, options, start, residual)

  // And so it is at the result.
  proof task.keeps_loss(observation_count, options, parameters, residual)

  var sides =
    corners.sides_near(task, search.point, search.linear, residual).map(side => side.slopes)
  unreal = phantoms.find(task, search.point, search.linear, residual, gradient)
  for edit side in sides { side.forget_slopes(unreal) }
  Fit {
    parameters,
    uncertainties: uncertainty.assess_sides(task, search.point, sides),
    is_at_bound: List.filled_by(parameters.size, j => task.bounds[j].touches(parameters[j])),
    loss: search.point.loss,
    start_loss,
    stop,
    iterations: search.iterations,
  }
}

// A parameter's confidence interval, by its profile. Give it the observations, model and options
// that the fit had. The options have no default, since forgetting them would drop the bounds.
pub fn Fit.interval<T: Any>(
  self,
  parameter: Int,
  observations: [T],
  residual: fn([F64], T) -> F64,
  options: Options,
  level: F64 = 0.95,
) -> Interval fails FitError | RequestError {
  require 0 <= parameter < @uncertainties.size

  @profile(
    parameter,
    observations.size,
    options,
    :estimated,
    level,
    (parameters, i) => residual(parameters, observations[i]),
    (_, _, edit _slopes) => panic("estimated derivatives need no gradient"),
  )
}

// The same as `interval`, for a fit by `fit_with_derivatives`.
pub fn Fit.interval_with_derivatives<T: Any>(
  self,
  parameter: Int,
  observations: [T],
  residual: fn([F64], T) -> F64,
  gradient: fn([F64], T, edit [F64]),
  options: Options,
  level: F64 = 0.95,
) -> Interval fails FitError | RequestError {
  require 0 <= parameter < @uncertainties.size

  @profile(
    parameter,
    observations.size,
    options,
    :supplied,
    level,
    (parameters, i) => residual(parameters, observations[i]),
    (parameters, i, edit slopes) => gradient(parameters, observations[i], edit slopes),
  )
}

fn Fit.profile(
  self,
  parameter: Int,
  observation_count: Size,
  options: Options,
  derivatives: Derivatives,
  level: F64,
  residual: fn([F64], Int) -> F64,
  gradient: fn([F64], Int, edit [F64]),
) -> Interval {
  fitted = Survey.new(
    observation_count, @parameters, @uncertainties, @stop, options, derivatives, level, residual,
    gradient,
  )
  profiles.interval(fitted, parameter, options, residual, gradient)
}

// The value of a function of the parameters, with its standard error and confidence interval. The
// other arguments are as for `interval`.
pub fn Fit.derive<T: Any>(
  self,
  function: fn([F64]) -> F64,
  observations: [T],
  residual: fn([F64], T) -> F64,
  options: Options,
  level: F64 = 0.95,
) -> Derived fails FitError | RequestError {
  @propagate(
    function,
    observations.size,
    options,
    :estimated,
    level,
    (parameters, i) => residual(parameters, observations[i]),
    (_, _, edit _slopes) => panic("estimated derivatives need no gradient"),
  )
}

// The same as `derive`, for a fit by `fit_with_derivatives`. The gradient is the model's.
pub fn Fit.derive_with_derivatives<T: Any>(
  self,
  function: fn([F64]) -> F64,
  observations: [T],
  residual: fn([F64], T) -> F64,
  gradient: fn([F64], T, edit [F64]),
  options: Options,
  level: F64 = 0.95,
) -> Derived fails FitError | RequestError {
  @propagate(
    function,
    observations.size,
    options,
    :supplied,
    level,
    (parameters, i) => residual(parameters, observations[i]),
    (parameters, i, edit slopes) => gradient(parameters, observations[i], edit slopes),
  )
}

fn Fit.propagate(
  self,
  function: fn([F64]) -> F64,
  observation_count: Size,
  options: Options,
  derivatives: Derivatives,
  level: F64,
  residual: fn([F64], Int) -> F64,
  gradient: fn([F64], Int, edit [F64]),
) -> Derived {
  fitted = Survey.new(
    observation_count, @parameters, @uncertainties, @stop, options, derivatives, level, residual,
    gradient,
  )
  derived.derive(fitted, options, function, residual, gradient)
}

// The parameters' covariance matrix, row by row. Its diagonal holds their squared standard errors,
// or more on a corner. A fixed parameter's row and column are 0, and it fails if any other has no
// standard error. The arguments are as for `interval`.
pub fn Fit.covariance<T: Any>(
  self,
  observations: [T],
  residual: fn([F64], T) -> F64,
  options: Options,
) -> List<List<F64>> fails FitError | RequestError {
  covariance.matrix_of(
    observations.size,
    @parameters,
    @uncertainties,
    @stop,
    options,
    :estimated,
    (parameters, i) => residual(parameters, observations[i]),
    (_, _, edit _slopes) => panic("estimated derivatives need no gradient"),
  )
}

// The same as `covariance`, for a fit by `fit_with_derivatives`.
pub fn Fit.covariance_with_derivatives<T: Any>(
  self,
  observations: [T],
  residual: fn([F64], T) -> F64,
  gradient: fn([F64], T, edit [F64]),
  options: Options,
) -> List<List<F64>> fails FitError | RequestError {
  covariance.matrix_of(
    observations.size,
    @parameters,
    @uncertainties,
    @stop,
    options,
    :supplied,
    (parameters, i) => residual(parameters, observations[i]),
    (parameters, i, edit slopes) => gradient(parameters, observations[i], edit slopes),
  )
}
