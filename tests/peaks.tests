// Peaks on a free baseline. A parabola may fit too, and then the width's profile stays level while
// the height and the baseline grow until they can't be told apart.

import leastsq { Bound, End, Fit, Options }
import ./models { agree, measured, peak, peak_gradient }

const start = [10.0, 4.0, 2.0, 2.0]
const broad = [4.1, 7.2, 8.4, 10.5, 12.0, 11.5, 9.1, 6.7, 3.9]

// A fit, and the ends for one of its parameters.
data Answer { fit: Fit, low: End, high: End }

fn ask(ys: [F64], parameter: Int, width: Bound = Bound {}) -> Answer {
  (points, options) = (measured(ys), Options { bounds: [Bound {}, Bound {}, width, Bound {}] })
  (fit, interval) = if each(false, true) {
    fit = leastsq.fit_with_derivatives(points, start, peak, peak_gradient, options)
    (fit, fit.interval_with_derivatives(parameter, points, peak, peak_gradient, options))
  } else {
    fit = leastsq.fit(points, start, peak, options)
    (fit, fit.interval(parameter, points, peak, options))
  }

  :between(low, high) = interval else panic("there's no interval: {interval}")
  Answer { fit, low, high }
}

fn check_found(end: End, value: F64) {
  expect end.kind == :found and agree([end.value], [value], 5e-4)
}

test "a peak that a parabola fits has no high end for its width" {
  answer = ask(broad, 2)
  expect agree([answer.fit.parameters[2], answer.fit.loss], [2.884, 1.460], 5e-4)
  check_found(answer.low, 1.800)
  expect answer.high.kind is :open | :unknown
}

test "nor is one found short of a far bound" {
  high = ask(broad, 2, Bound { high: 1e5 }).high
  expect high.kind == :unknown or high == End { kind: :at_bound, value: 1e5 }
}

test "a peak that no parabola fits has both ends found" {
  answer = ask([4.3, 7.4, 9.1, 11.3, 12.2, 11.0, 8.6, 7.0, 4.5], 2)
  expect agree([answer.fit.parameters[2]], [2.665], 5e-4)
  check_found(answer.low, 1.863)
  check_found(answer.high, 11.80)
}
