// The package's calls, made with or without the model's derivatives.

import leastsq { Derived, Fit, Interval, Options }

// A test tries both by `each(Derivatives.all)`. With estimated ones, the gradient is never called.
pub type Derivatives = estimated | supplied

pub fn supplied_if(condition: Bool) -> Derivatives {
  if condition { :supplied } else { :estimated }
}

pub fn Derivatives.fit<T: Any>(
  self,
  observations: [T],
  start: [F64],
  residual: fn([F64], T) -> F64,
  gradient: fn([F64], T, edit [F64]),
  options: Options = Options {},
) -> Fit {
  match self {
    :estimated => leastsq.fit(observations, start, residual, options)
    :supplied => leastsq.fit_with_derivatives(observations, start, residual, gradient, options)
  }
}

pub fn Derivatives.interval<T: Any>(
  self,
  fit: Fit,
  parameter: Int,
  observations: [T],
  residual: fn([F64], T) -> F64,
  gradient: fn([F64], T, edit [F64]),
  options: Options = Options {},
  level: F64 = 0.95,
) -> Interval {
  match self {
    :estimated => fit.interval(parameter, observations, residual, options, level)
    :supplied =>
      fit.interval_with_derivatives(parameter, observations, residual, gradient, options, level)
  }
}

pub fn Derivatives.derive<T: Any>(
  self,
  fit: Fit,
  function: fn([F64]) -> F64,
  observations: [T],
  residual: fn([F64], T) -> F64,
  gradient: fn([F64], T, edit [F64]),
  options: Options = Options {},
  level: F64 = 0.95,
) -> Derived {
  match self {
    :estimated => fit.derive(function, observations, residual, options, level)
    :supplied =>
      fit.derive_with_derivatives(function, observations, residual, gradient, options, level)
  }
}

pub fn Derivatives.covariance<T: Any>(
  self,
  fit: Fit,
  observations: [T],
  residual: fn([F64], T) -> F64,
  gradient: fn([F64], T, edit [F64]),
  options: Options = Options {},
) -> List<List<F64>> {
  match self {
    :estimated => fit.covariance(observations, residual, options)
    :supplied => fit.covariance_with_derivatives(observations, residual, gradient, options)
  }
}
