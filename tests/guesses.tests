// Fits that start on a corner, or a few floats from one.

import leastsq { Bound, Options }
import ./checks { agree, check_found, check_minimum, standard_errors }
import ./models { Sample, measured, rises_at_8, threshold }

// These products miss the round numbers, so the seventh is 0.6000000000000001.
fn in_tenths(ys: [F64]) -> List<Sample> { measured(ys).map(s => Sample { ..s, x: 0.1 * s.x }) }

const readings = [1.2, 1.1, 0.8, 0.8, 1.2, 1.6, 1.9, 4.4, 6.2, 8.7, 10.1, 12.1]

const five_digits = 5e-5

test "a breakpoint moves on from a round guess" {
  points = in_tenths(readings)
  fit = leastsq.fit(points, [0.0, 10.0, each(0.6, 0.3, 0.7)], threshold)
  check_minimum(fit, [1.1167, 20.171, 0.54677], 0.83652, five_digits)
  expect agree(standard_errors(fit), [0.12446, 0.72878, 0.014006], 5e-5)
  check_found(fit.interval(2, points, threshold, Options {}), 0.5129, 0.5766, :relative(1e-4))
}

test "a breakpoint moves on with weights, bounds and a robust loss" {
  options = Options {
    weights: List.filled(12, 4.0),
    bounds: [Bound {}, Bound { low: 0.0 }, Bound { low: 0.1, high: 1.0 }],
    loss: :huber(0.5),
  }

  fit = leastsq.fit(in_tenths(readings), [0.0, 10.0, 0.6], threshold, options)
  check_minimum(fit, [1.0833, 20.050, 0.54505], 2.8657, five_digits)
}

const rises_before_7 = [1.0, 0.8, 1.0, 1.2, 0.8, 0.9, 1.0, 1.5, 3.2, 5.4, 7.0, 9.0]

test "a breakpoint moves on from every float near an observation" {
  points = measured(rises_before_7)
  gap = 7.0.nextafter(8.0) - 7.0
  for floats in -300..=300 {
    fit = leastsq.fit(points, [1.2, 2.0, 7.0 + F64(floats) * gap], threshold)
    check_minimum(fit, [0.95714, 1.8800, 6.7325], 0.18114, five_digits)
  }
}

test "a sensor's knee moves on from a round guess" {
  points = in_tenths([0.1, 0.9, 2.1, 3.0, 3.9, 4.6, 4.4, 4.5, 4.6, 4.4])
  fit = leastsq.fit(points, [10.0, 0.6], (p, s) => p[0] * min(s.x, p[1]) - s.y)
  check_minimum(fit, [9.9000, 0.45455], 0.077000, five_digits)
  expect agree(standard_errors(fit), [0.17912, 0.0093421], 5e-5)
}

test "a breakpoint stays where its bound shuts out the way down" {
  options = Options { bounds: [Bound {}, Bound {}, Bound { low: 0.6 }] }
  fit = leastsq.fit(in_tenths(readings), [0.0, 10.0, 0.6], (p, s) => {
    expect p[2] >= 0.6
    threshold(p, s)
  }, options)

  check_minimum(fit, [1.3759, 22.393, 0.6], 2.5065, five_digits)
}

test "a breakpoint that's bounded evenly around a round guess gets its own side's error" {
  room = each(1e-5, 1e-4, 1e-3)
  options = Options { bounds: [Bound {}, Bound {}, Bound { low: 6.0 - room, high: 6.0 + room }] }
  fit = leastsq.fit(measured(rises_before_7), [1.2, 2.0, 6.0], threshold, options)
  expect fit.stop.is_converged and fit.parameters[2] == 6.0 + room
  expect agree(standard_errors(fit)[2..], [0.3137], 2e-3)
}

test "a breakpoint stays on a corner that's the minimum" {
  start = [0.0, 1.0, each(7.999999999999999, 8.000000000000005)]
  fit = leastsq.fit(measured(rises_at_8), start, threshold)
  check_minimum(fit, [0.98182, 2.0364, 8.0], 2.6855, five_digits)
  expect agree(standard_errors(fit), [0.1931, 0.3863, 0.4194], 3e-4)
}

test "a guess that the fit could leave hasn't converged when the steps run out" {
  points = in_tenths(readings)
  held = Options { bounds: [Bound {}, Bound {}, Bound.fixed(0.6)] }
  stuck = leastsq.fit(points, [0.0, 10.0, 0.6], threshold, held).parameters
  expect leastsq.fit(points, stuck, threshold, Options { max_iterations: 0 }).stop
    == :iteration_limit
}

test "a breakpoint moves on at any tolerance" {
  options = Options { tolerance: each(0.0, 1e-6, 1e-2) }
  fit = leastsq.fit(in_tenths(readings), [0.0, 10.0, 0.6], threshold, options)
  expect fit.stop.is_converged and agree([fit.loss], [0.83652], 5e-5 + options.tolerance)
}

// Below the first observation the loss is level. Just below the last, a huge slope would fit it.
test "a breakpoint moves on from either end of the data" {
  guess = each(-1e-7, -1e-17, 1.1 - 1e-15)
  fit = leastsq.fit(in_tenths(readings), [0.0, 10.0, guess], threshold)
  check_minimum(fit, [1.1167, 20.171, 0.54677], 0.83652, five_digits)
}

test "a breakpoint just beyond the data moves in, at least to the nearest local minimum" {
  fit = leastsq.fit(in_tenths(readings), [0.0, 10.0, 1.1 + each(1e-15, 1e-7)], threshold)

  // That's between the last two observations. Staying beyond them leaves a loss of 184.
  expect fit.stop.is_converged and fit.parameters[2] < 1.1 and fit.loss < 115.768
}

test "a fit leaves a corner that only two parameters together can" {
  bound = each(Bound {}, Bound { low: 0.0 })
  points = measured([0.0, 2.0, 4.0, 5.0, 5.0])
  options = Options { bounds: [bound, bound] }
  fit = leastsq.fit(points, [0.0, 0.0], (p, s) => min(p[0], p[1]) * s.x - s.y, options)
  expect fit.stop.is_converged and agree([fit.loss], [2.5], 1e-9)
}

test "a fit converges on a minimum whose corner every parameter moves" {
  fit = leastsq.fit(measured(rises_at_8), [0.0, 1.0, -5.5], (p, s) => {
    max(p[0], p[1] * s.x + p[2]) - s.y
  })

  check_minimum(fit, [0.98182, 2.0364, -15.309], 2.6855, five_digits)
}
