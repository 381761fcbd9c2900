const readings = [20.1, 21.9, 24.0, 26.1, 27.9, 30.0, 40.0, 34.1]
const best_line = [20.028571428571428, 1.9885714285714286]

// The line is p[0] + p[1] * x, and any further parameters are added to p[0].
fn survey_line(count: Size, p: [F64], options: Options, level: F64, stop: Stop) -> Survey {
  Survey.new(
    count,
    p,
    p.map(_ => Uncertainty.standard_error(1.0)),
    stop,
    options,
    :estimated,
    level,
    (q, i) => q[0] + q[2..].sum() + q[1] * F64(i) - readings[i],
    (_, _, edit _slopes) => {},
  )
}

fn rise(count: Size, p: [F64], options: Options = Options {}) -> F64? {
  margin = try survey_line(count, p, options, 0.95, :within_tolerance).margin
  (margin.quantile * margin.noise).powi(2)
}

test "the rise counts independent directions, and not parameters" {
  expect rise(6, best_line) is some(two) and two.is_near(0.072682, 1e-6)
  expect rise(6, best_line + [0.0]) is some(three) and three.is_near(0.072682, 1e-6)
}

test "with noise from the weights, the rise is the normal quantile's square" {
  expect rise(each(2, 6), best_line, Options { noise: :from_weights }) is some(found)
    and found.is_near(3.8415, 1e-4)
}

test "under a robust loss, outliers add to the rise only as much as they pull" {
  expect rise(8, [19.974590, 2.021721], Options { loss: :huber(0.2) }) is some(found)
    and found.is_near(0.12294, 1e-5)
}

test "with no spare observations, there's no rise" { expect rise(2, [20.1, 1.8]) is none }

test "a bad level or an unconverged fit is refused" {
  expect survey_line(
    6,
    best_line,
    Options {},
    each(0.0, 1.0, -0.5, 95.0, F64.nan()),
    :precision_limit,
  ) fails RequestError.invalid_level
  expect survey_line(
    6,
    best_line,
    Options {},
    0.95,
    each(:stalled, :iteration_limit),
  ) fails RequestError.not_converged
}
