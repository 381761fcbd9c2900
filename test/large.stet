// Fits many observations, and many parameters, with the built package, and makes each request.

import leastsq { Bound, Fit, Options }
import math
import random

data Row { inputs: List<F64>, y: F64 }

fn neuron(p: [F64], row: Row) -> F64 { math.dot(p, row.inputs).tanh() - row.y }

fn check(fit: Fit, truth: [F64]) {
  if not fit.stop.is_converged { panic("stopped because {fit.stop.reason}") }
  for j, value in truth {
    error = fit.standard_error(j) else panic("parameter {j} has no standard error")
    if not fit.parameters[j].is_near(value, 5.0 * error) or error > 0.01 {
      panic("parameter {j} is {fit.parameters[j]} ± {error}, and should be {value}")
    }
  }
}

// With so much data the model is all but linear, so the two kinds of interval agree.
fn check_requests(fit: Fit, rows: [Row], options: Options) {
  profiled = fit.interval(0, rows, neuron, options)
  derived = fit.derive(p => p[0] + 1e-9 * p[1], rows, neuron, options)
  :between(low, high) = profiled else panic("the parameter has no interval: {profiled}")
  (from, to) = derived.interval else panic("the value has no interval: {derived.uncertainty}")
  for (end, expected) in [(low, from), (high, to)] {
    if end.kind != :found or not end.value.is_near(expected, 0.01 * (to - from)) {
      panic("an end is {end}, and should be near {expected}")
    }
  }
}

// The sum of all the parameters uses every entry of the matrix.
fn check_covariance(fit: Fit, rows: [Row], options: Options) {
  error = fit.covariance(rows, neuron, options).sum(row => row.sum()).sqrt()
  derived = fit.derive(p => p.sum(), rows, neuron, options).uncertainty
  if not (derived is :standard_error(expected) and error.is_near(expected, 1e-6 * expected)) {
    panic("the matrix gives the sum an error of {error}, and as a derived value it has {derived}")
  }
}

fn fit_neuron(edit rng: random.Rng, row_count: Int, parameter_count: Int) {
  truth = List.filled_by(parameter_count, _ => rng.float() / F64(parameter_count).sqrt())
  rows = List.filled_by(row_count, _ => {
    inputs = truth.map(_ => rng.normal())
    Row { y: math.dot(truth, inputs).tanh() + 0.01 * rng.normal(), inputs }
  })

  options = Options { bounds: truth.map(_ => Bound { low: 0.0 }) }
  start = truth.map(_ => 0.0)
  fit = leastsq.fit(rows, start, neuron, options)
  check(fit, truth)
  check_requests(fit, rows, options)
  check_covariance(fit, rows, options)
}

fn main() {
  var rng = random.new(1)
  fit_neuron(edit rng, 1_000_000, 3)
  fit_neuron(edit rng, 1000, 200)
}
