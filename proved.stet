// The package's rules, proved of its public functions. Users don't import this file.

import ./leastsq { Bound, Derived, End, Fit, Interval, Options }
import ./solver/losses

// Stands for any model. A proof assumes nothing about what a port answers, so it covers a model
// that returns NaN, or a different answer each time.
pub port Model {
  residual(parameters: [F64], observation: Int) -> F64
  slope(parameters: [F64], observation: Int, parameter: Int) -> F64
  function(parameters: [F64]) -> F64
}

spec fn is_allowed(parameters: [F64], start: [F64], options: Options) -> Bool {
  parameters.size == start.size and every j, value in parameters {
    value.is_finite()
      and (j >= options.bounds.size or options.bounds[j].low <= value <= options.bounds[j].high)
  }
}

spec fn marks_bounds(fit: Fit, options: Options) -> Bool {
  fit.is_at_bound.size == fit.parameters.size and every j, value in fit.parameters {
    fit.is_at_bound[j]
      == (options.bounds.get(j) is some(bound) and (value == bound.low or value == bound.high))
  }
}

spec fn marks_fixed(fit: Fit, options: Options) -> Bool {
  every j, verdict in fit.uncertainties {
    (verdict == :fixed) == (options.bounds.get(j) is some(bound) and bound.low == bound.high)
  }
}

spec fn is_sound(fit: Fit, start: [F64], options: Options) -> Bool {
  fit.loss <= fit.start_loss
    and fit.loss.is_finite()
    and fit.start_loss.is_finite()
    and is_allowed(fit.parameters, start, options)
    and fit.iterations <= options.max_iterations
    and (fit.stop is not :iteration_limit or fit.iterations == options.max_iterations)
    and fit.uncertainties.size == start.size
}

pub fn fit_any_model(observations: [Int], start: [F64], options: Options) -> Fit {
  claim before Model.residual(parameters, _) { is_allowed(parameters, start, options) }
  claim if succeeds { is_sound(result, start, options) }
  claim if succeeds {
    marks_bounds(result, options) and marks_fixed(result, options)
  }

  claim if succeeds { options.are_valid(observations.size, start) }
  claim if fails error {
    error.blames_model() == options.are_valid(observations.size, start)
  }

  claim terminates

  leastsq.fit(observations, start, (p, observation) => Model.residual(p, observation), options)
}

pub fn fit_any_model_with_derivatives(observations: [Int], start: [F64], options: Options) -> Fit {
  claim before Model.residual(parameters, _) { is_allowed(parameters, start, options) }
  claim before Model.slope(parameters, _, _) { is_allowed(parameters, start, options) }
  claim if succeeds { is_sound(result, start, options) }
  claim if succeeds {
    marks_bounds(result, options) and marks_fixed(result, options)
  }

  claim if succeeds { options.are_valid(observations.size, start) }
  claim if fails error {
    error.blames_model() == options.are_valid(observations.size, start)
  }

  claim terminates

  leastsq.fit_with_derivatives(
    observations,
    start,
    (p, observation) => Model.residual(p, observation),
    (p, observation, edit slopes) => {
      for j in 0..slopes.size { slopes[j] = Model.slope(p, observation, j) }
    },
    options,
  )
}

// Stands for any model that gives the same answer whenever it's asked the same question. Only such
// a model has a loss at given parameters.
pub port Formula {
  residual(parameters: [F64], observation: Int) pure -> F64
}

spec fn chosen_loss(observations: [Int], parameters: [F64], options: Options) -> F64 {
  weighted_residuals = options.counted(observations.size).map(i => {
    options.factor_of(i) * Formula.residual(parameters, observations[i])
  })

  losses.total(options.loss, weighted_residuals)
}

spec fn has_true_losses(fit: Fit, observations: [Int], start: [F64], options: Options) -> Bool {
  identical(fit.loss, chosen_loss(observations, fit.parameters, options))
    and identical(fit.start_loss, chosen_loss(observations, start, options))
}

pub fn fit_any_formula(observations: [Int], start: [F64], options: Options) -> Fit {
  claim if succeeds { has_true_losses(result, observations, start, options) }
  claim if succeeds { result.loss <= result.start_loss }

  leastsq.fit(observations, start, (p, observation) => Formula.residual(p, observation), options)
}

// The gradient may still answer anything.
pub fn fit_any_formula_with_derivatives(
  observations: [Int],
  start: [F64],
  options: Options,
) -> Fit {
  claim if succeeds { has_true_losses(result, observations, start, options) }
  claim if succeeds { result.loss <= result.start_loss }

  leastsq.fit_with_derivatives(
    observations,
    start,
    (p, observation) => Formula.residual(p, observation),
    (p, observation, edit slopes) => {
      for j in 0..slopes.size { slopes[j] = Model.slope(p, observation, j) }
    },
    options,
  )
}

spec fn are_sound_ends(low: End, high: End, fit: Fit, parameter: Int, options: Options) -> Bool {
  bound = options.bounds.get(parameter) else Bound {}
  fit.parameters.get(parameter) is some(fitted)
    and bound.low <= low.value <= fitted <= high.value <= bound.high
    and low.value.is_finite()
    and high.value.is_finite()
    and (low.kind is not :at_bound or low.value == bound.low)
    and (high.kind is not :at_bound or high.value == bound.high)
}

spec fn is_sound_interval(interval: Interval, fit: Fit, parameter: Int, options: Options) -> Bool {
  has_error = fit.uncertainties.get(parameter) is some(:standard_error(_))
  match interval {
    :between(low, high) => has_error and are_sound_ends(low, high, fit, parameter, options)
    :better_fit(parameters) => has_error and is_allowed(parameters, fit.parameters, options)
    :unavailable(reason) => if has_error {
      reason == :unknown_noise
    } else {
      fit.uncertainties.get(parameter) == reason
    }
  }
}

pub fn interval_of_any_model(
  fit: Fit,
  parameter: Int,
  observations: [Int],
  options: Options,
  level: F64,
) -> Interval {
  require 0 <= parameter < fit.uncertainties.size

  claim before Model.residual(parameters, _) { is_allowed(parameters, fit.parameters, options) }
  claim if succeeds { is_sound_interval(result, fit, parameter, options) }
  claim if succeeds { 0.0 < level < 1.0 and fit.stop.is_converged }
  claim terminates

  fit.interval(
    parameter,
    observations,
    (p, observation) => Model.residual(p, observation),
    options,
    level,
  )
}

pub fn interval_of_any_model_with_derivatives(
  fit: Fit,
  parameter: Int,
  observations: [Int],
  options: Options,
  level: F64,
) -> Interval {
  require 0 <= parameter < fit.uncertainties.size

  claim before Model.residual(parameters, _) { is_allowed(parameters, fit.parameters, options) }
  claim before Model.slope(parameters, _, _) { is_allowed(parameters, fit.parameters, options) }
  claim if succeeds { is_sound_interval(result, fit, parameter, options) }
  claim if succeeds { 0.0 < level < 1.0 and fit.stop.is_converged }
  claim terminates

  fit.interval_with_derivatives(
    parameter,
    observations,
    (p, observation) => Model.residual(p, observation),
    (p, observation, edit slopes) => {
      for j in 0..slopes.size { slopes[j] = Model.slope(p, observation, j) }
    },
    options,
    level,
  )
}

pub fn derive_any_value(fit: Fit, observations: [Int], options: Options, level: F64) -> Derived {
  claim before Model.residual(parameters, _) { is_allowed(parameters, fit.parameters, options) }
  claim before Model.function(parameters) { is_allowed(parameters, fit.parameters, options) }
  claim if succeeds { result.is_sound() }
  claim if succeeds { 0.0 < level < 1.0 and fit.stop.is_converged }
  claim terminates

  fit.derive(
    p => Model.function(p),
    observations,
    (p, observation) => Model.residual(p, observation),
    options,
    level,
  )
}

pub fn derive_any_value_with_derivatives(
  fit: Fit,
  observations: [Int],
  options: Options,
  level: F64,
) -> Derived {
  claim before Model.residual(parameters, _) { is_allowed(parameters, fit.parameters, options) }
  claim before Model.slope(parameters, _, _) { is_allowed(parameters, fit.parameters, options) }
  claim before Model.function(parameters) { is_allowed(parameters, fit.parameters, options) }
  claim if succeeds { result.is_sound() }
  claim if succeeds { 0.0 < level < 1.0 and fit.stop.is_converged }
  claim terminates

  fit.derive_with_derivatives(
    p => Model.function(p),
    observations,
    (p, observation) => Model.residual(p, observation),
    (p, observation, edit slopes) => {
      for j in 0..slopes.size { slopes[j] = Model.slope(p, observation, j) }
    },
    options,
    level,
  )
}

spec fn is_sound_matrix(matrix: [List<F64>], fit: Fit) -> Bool {
  count = fit.uncertainties.size
  matrix.size == count and every row in matrix { row.size == count } and every j in 0..count {
    every k in 0..count {
      matrix[j][k].is_finite() and identical(matrix[j][k], matrix[k][j])
    }
  }
}

// No parameter looks more precise than the fit said, and one with no error is only there if it's
// fixed.
spec fn keeps_verdicts(matrix: [List<F64>], fit: Fit) -> Bool {
  every j, verdict in fit.uncertainties {
    match verdict {
      :standard_error(error) => matrix[j][j] >= error * error
      :fixed => every entry in matrix[j] { entry == 0.0 }
      else => false
    }
  }
}

pub fn covariance_of_any_model(fit: Fit, observations: [Int], options: Options) -> List<List<F64>> {
  claim before Model.residual(parameters, _) { is_allowed(parameters, fit.parameters, options) }
  claim if succeeds { is_sound_matrix(result, fit) and keeps_verdicts(result, fit) }
  claim if succeeds { fit.stop.is_converged }
  claim terminates

  fit.covariance(observations, (p, observation) => Model.residual(p, observation), options)
}

pub fn covariance_of_any_model_with_derivatives(
  fit: Fit,
  observations: [Int],
  options: Options,
) -> List<List<F64>> {
  claim before Model.residual(parameters, _) { is_allowed(parameters, fit.parameters, options) }
  claim before Model.slope(parameters, _, _) { is_allowed(parameters, fit.parameters, options) }
  claim if succeeds { is_sound_matrix(result, fit) and keeps_verdicts(result, fit) }
  claim if succeeds { fit.stop.is_converged }
  claim terminates

  fit.covariance_with_derivatives(
    observations,
    (p, observation) => Model.residual(p, observation),
    (p, observation, edit slopes) => {
      for j in 0..slopes.size { slopes[j] = Model.slope(p, observation, j) }
    },
    options,
  )
}
