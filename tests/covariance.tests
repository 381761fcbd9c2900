// Covariance matrices, on examples whose answers are known.

import leastsq { Bound, FitError, Options, RequestError }
import ./calls { Derivatives }
import ./checks { agree, standard_errors, variance_of }
import ./models {
  Sample, decay, decay_gradient, line, line_gradient, measured, rises_at_8, split_line, threshold,
}

const rising = [1.1, 2.9, 5.2, 6.8, 9.1, 10.9]
const falling = [10.1, 6.0, 3.7, 2.2, 1.4, 0.8]

data Answer { parameters: List<F64>, matrix: List<List<F64>> }

fn ask(ys: [F64], start: [F64], model: fn([F64], Sample) -> F64, options: Options) -> Answer {
  fit = leastsq.fit(measured(ys), start, model, options)
  Answer { parameters: fit.parameters, matrix: fit.covariance(measured(ys), model, options) }
}

fn ask_each_way(
  ys: [F64],
  start: [F64],
  model: fn([F64], Sample) -> F64,
  gradient: fn([F64], Sample, edit [F64]),
  options: Options = Options {},
) -> Answer {
  derivatives = each(Derivatives.all)
  fit = derivatives.fit(measured(ys), start, model, gradient, options)
  matrix = derivatives.covariance(fit, measured(ys), model, gradient, options)
  Answer { parameters: fit.parameters, matrix }
}

fn of_line(ys: [F64], options: Options = Options {}) -> Answer {
  ask_each_way(ys, [0.0, 0.0], line, line_gradient, options)
}

// The expected numbers have four digits.
fn check(found: Answer, parameters: [F64], matrix: [List<F64>]) {
  expect agree(found.parameters, parameters, 5e-4) and found.matrix.size == matrix.size
  for j, row in found.matrix { expect agree(row, matrix[j], 5e-4) }
}

test "a line's matrix gives a prediction the error that it has as a derived value" {
  found = of_line(rising)
  check(found, [1.057, 1.977], [[0.01452, -0.003959], [-0.003959, 0.001584]])
  error = variance_of(found.matrix, [1.0, 3.0]).sqrt()
  expect agree([error], [0.07082], 1e-4)

  points = measured(rising)
  derived =
    leastsq.fit(points, [0.0, 0.0], line).derive(p => p[0] + 3.0 * p[1], points, line, Options {})
  expect derived.uncertainty is :standard_error(own) and agree([error], [own], 1e-9)
}

test "the noise can come from the weights" {
  options = Options { weights: [4.0, 4.0, 1.0, 1.0, 0.0, 4.0], noise: :from_weights }
  check(of_line(rising, options), [1.036, 1.969], [[0.1468, -0.03639], [-0.03639, 0.01757]])
}

test "a decay has the same matrix with or without derivatives" {
  found = ask_each_way(falling, [1.0, 1.0], decay, decay_gradient)
  check(found, [10.07, 0.5050], [[0.002699, 0.0001327], [0.0001327, 0.00002358]])
}

test "a fixed parameter's row and column are 0" {
  found = ask_each_way(
    rising,
    [0.0, 2.0, 0.0],
    (p, s) => line(p, s) + p[2] * s.x * s.x,
    (_, s, edit slopes) => slopes.copy_from([1.0, s.x, s.x * s.x]),
    Options { bounds: [Bound {}, Bound.fixed(2.0), Bound {}] },
  )

  check(
    found,
    [1.039, 2.0, -0.004212],
    [[0.009585, 0.0, -0.0005385], [0.0, 0.0, 0.0], [-0.0005385, 0.0, 0.00005874]],
  )
}

test "a robust loss discounts an outlier" {
  found = of_line([1.1, 2.9, 5.2, 16.8, 9.1, 10.9], Options { loss: :huber(0.5) })
  check(found, [1.137, 2.001], [[0.07450, -0.01949], [-0.01949, 0.008099]])
}

test "a parameter that only ended at a bound counts as free" {
  found = of_line(rising, Options { bounds: [Bound {}, Bound { high: 1.9 }] })
  check(found, [1.25, 1.9], [[0.02815, -0.007679], [-0.007679, 0.003071]])
}

test "a fit that hasn't converged has no matrix" {
  expect ask_each_way(falling, [1.0, 1.0], decay, decay_gradient, Options {
    max_iterations: 1,
  }) fails RequestError.not_converged
}

test "options that a new fit couldn't start with are refused" {
  fit = leastsq.fit(measured(rising), [0.0, 0.0], line)
  options = Options { bounds: [Bound {}, Bound { high: 1.9 }] }
  expect fit.covariance(measured(rising), line, options) fails FitError.start_out_of_bounds(1)
}

test "a parameter with no standard error is named, with its reason" {
  expect ask(rising, [0.0; 3], line, Options {}) fails RequestError.no_standard_error(
    2,
    :undetectable,
  )
  expect ask(rising, [0.0; 3], split_line, Options {}) fails RequestError.no_standard_error(
    0,
    :inseparable,
  )
  expect of_line([1.0, 3.0]) fails RequestError.no_standard_error(0, :unknown_noise)
  expect "{RequestError.no_standard_error(2, :undetectable)}"
    == "parameter 2 has no standard error: the data can't detect it"
}

test "that refusal comes after one for the options, and before any call of the model" {
  points = measured(rising)
  fit = leastsq.fit(points, [0.0; 3], line)
  expect fit.covariance(points, line, Options { weights: [1.0] }) fails FitError.wrong_weight_count
  expect fit.covariance(
    points,
    (_, _) => panic("it was called"),
    Options {},
  ) fails RequestError.no_standard_error(2, :undetectable)
}

test "fixing a parameter that the data can't detect gives the others their matrix" {
  options = Options { bounds: [Bound {}, Bound {}, Bound.fixed(0.0)] }
  check(
    ask(rising, [0.0; 3], line, options),
    [1.057, 1.977, 0.0],
    [[0.01452, -0.003959, 0.0], [-0.003959, 0.001584, 0.0], [0.0, 0.0, 0.0]],
  )
}

test "a parameter is also refused if only the request's derivatives flag it" {
  fit = leastsq.fit(measured(rising), [0.0, 0.0], line)
  expect fit.covariance(
    measured(rising),
    (p, s) => p[0] + p[1] - s.y,
    Options {},
  ) fails RequestError.no_standard_error(0, :inseparable)
}

test "with nothing left to vary, the matrix is all 0" {
  zeros: List<List<F64>> = [[0.0, 0.0], [0.0, 0.0]]
  expect of_line([0.0; 4]).matrix == zeros
  expect of_line(rising, Options { bounds: [Bound.fixed(0.0); 2] }).matrix == zeros
  expect ask(rising, [], (_, s) => s.y, Options {}).matrix == []
}

fn with_slope_in(unit: F64) -> Answer {
  ask(rising, [0.0, unit], (p, s) => line([p[0], p[1] / unit], s), Options {})
}

test "the matrix is in the caller's units, so long as a float can hold each variance" {
  unit = each(1e-152, 1e155)
  check(
    with_slope_in(unit),
    [1.057, 1.977 * unit],
    [[0.01452, -0.003959 * unit], [-0.003959 * unit, 0.001584 * unit * unit]],
  )
}

test "a variance that would overflow or underflow is refused" {
  expect with_slope_in(each(1e-200, 1e-153, 1e156)) fails RequestError.variance_out_of_range(1)
}

// The breakpoint ends on the observation at 8. A bound there leaves just one side.
fn of_threshold(bound: Bound) -> Answer {
  options = Options { bounds: [Bound {}, Bound {}, bound] }
  ask(rises_at_8, [54.0 / 55.0, 112.0 / 55.0, 8.0], threshold, options)
}

test "a corner's side that a bound shuts out doesn't count" {
  (bound, errors) = each(
    (Bound { high: 8.0 }, [0.1931, 0.2443, 0.2436]),
    (Bound { low: 8.0 }, [0.1821, 0.3863, 0.4194]),
  )

  matrix = of_threshold(bound).matrix
  expect agree(List.filled_by(3, j => matrix[j][j].sqrt()), errors, 5e-4)
}

test "on a corner, no weighted sum looks more precise than on either side" {
  both = of_threshold(Bound {}).matrix
  side = of_threshold(each(Bound { high: 8.0 }, Bound { low: 8.0 })).matrix
  for a in -10..=10 {
    for b in -10..=10 {
      for c in -10..=10 {
        weights = [F64(a), F64(b), F64(c)]
        expect variance_of(both, weights) >= (1.0 - 1e-6) * variance_of(side, weights)
      }
    }
  }
}

test "covering both sides of a breakpoint barely raises the diagonal" {
  fit = leastsq.fit(measured(rises_at_8), [0.0, 1.0, 5.5], threshold)
  matrix = fit.covariance(measured(rises_at_8), threshold, Options {})
  for j, error in standard_errors(fit) { expect error <= matrix[j][j].sqrt() <= 1.002 * error }

  // As a derived value, the prediction at 12 has an error of 0.8344.
  expect 0.8344 <= variance_of(matrix, [1.0, 4.0, -fit.parameters[1]]).sqrt() <= 0.84
}

test "the diagonal is unchanged when one side of a corner is the worse for every sum" {
  // The first parameter ends on its corner, where it has half the effect on one side.
  options = Options { noise: :from_weights }
  found = ask([-1.0, 5.0], [1.0, 0.0], (p, s) => {
    if s.x == 0.0 { max(p[0], -0.5 * p[0]) - s.y } else { p[1] - s.y }
  }, options)

  expect agree([found.matrix[0][0], found.matrix[1][1]], [4.0, 1.0], 1e-9)
}
