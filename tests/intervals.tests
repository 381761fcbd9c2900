// Confidence intervals for parameters, on examples whose answers are known.

import leastsq { Bound, End, EndKind, Interval, Options, RequestError }
import ./calls { Derivatives }
import ./checks { Tolerance, agree, check_end, check_found, ends }
import ./models {
  Sample, doses, hill, hill_gradient, line, measured, near_a_line, rises_at_8, split_line,
  threshold,
}

// Fits the model, and asks for every parameter's interval.
fn intervals(
  points: [Sample],
  start: [F64],
  model: fn([F64], Sample) -> F64,
  options: Options = Options {},
  level: F64 = 0.95,
) -> List<Interval> {
  fit = leastsq.fit(points, start, model, options)
  List.filled_by(start.size, j => fit.interval(j, points, model, options, level))
}

const four_places = Tolerance.absolute(1e-4)

test "a line's intervals follow the level and the kind of noise" {
  points = measured(near_a_line)
  fit = leastsq.fit(points, [0.0, 0.0], line)
  check_found(fit.interval(0, points, line, Options {}), 19.8335, 20.2237, four_places)
  check_found(fit.interval(1, points, line, Options {}), 1.9241, 2.0530, four_places)
  check_found(fit.interval(1, points, line, Options {}, 0.99), 1.8817, 2.0954, four_places)

  known = Options { weights: points.map(_ => 100.0), noise: :from_weights }
  check_found(intervals(points, [0.0, 0.0], line, known)[1], 1.9417, 2.0354, four_places)
}

test "an interval needs a level between 0 and 1, and a fit that has converged" {
  points = measured(near_a_line)
  expect intervals(
    points,
    [0.0, 0.0],
    line,
    level: each(0.0, 1.0, F64.nan()),
  ) fails RequestError.invalid_level
  expect intervals(points, [0.0, 0.0], line, Options {
    max_iterations: 0,
  }) fails RequestError.not_converged
}

test "a parameter with no standard error gets no interval, and the others keep theirs" {
  points = measured(near_a_line)
  split = intervals(points, [0.0, 0.0, 0.0], split_line)
  expect split[0] == :unavailable(:inseparable) and split[2] == :unavailable(:inseparable)
  check_found(split[1], 1.9241, 2.0530, four_places)

  held = intervals(points, [20.0, 0.0], line, Options { bounds: [Bound.fixed(20.0), Bound {}] })
  expect held[0] == :unavailable(:fixed)
  check_found(held[1], 1.9656, 2.0271, four_places)

  expect intervals(points, [0.0, 0.0, 0.0], line)[2] == :unavailable(:undetectable)
  expect intervals(points[..2], [0.0, 0.0], line)[1] == :unavailable(:unknown_noise)
}

test "a dose-response curve's intervals are lopsided, with or without derivatives" {
  options = Options { bounds: [Bound {}, Bound { low: 0.0 }, Bound {}] }
  derivatives = each(Derivatives.all)
  fit = derivatives.fit(doses(), [100.0, 30.0, 1.0], hill, hill_gradient, options)
  expect agree(fit.parameters, [89.919, 35.349, 1.0378], 1e-4)

  found =
    List.filled_by(3, j => derivatives.interval(fit, j, doses(), hill, hill_gradient, options))
  check_end(ends(found[0]).0, 65.92, :absolute(0.01))
  check_end(ends(found[0]).1, 367.1, :absolute(0.2))
  check_end(ends(found[1]).0, 17.19, :absolute(0.01))
  check_end(ends(found[1]).1, 1298.0, :absolute(1.5))
  check_found(found[2], 0.5700, 1.724, :absolute(1e-3))
}

fn saturation(p: [F64], s: Sample) -> F64 { p[0] * (s.x + 1.0) / (p[1] + s.x + 1.0) - s.y }

test "a curve that hasn't begun to saturate has open ends, unless a bound closes them" {
  points = measured([1.1, 1.8, 3.0, 3.5, 4.5])
  positive = Bound { low: 0.0 }
  free = intervals(points, [10.0, 10.0], saturation, Options { bounds: [positive, positive] })
  for j, low in [9.236, 6.287] {
    check_end(ends(free[j]).0, low, :absolute(1e-3))
    expect ends(free[j]).1 is End { kind: :open, value } and value > 1e7
  }

  capped = Options { bounds: [Bound { low: 0.0, high: 50.0 }, positive] }
  closed = intervals(points, [10.0, 10.0], saturation, capped)
  expect ends(closed[0]).1 == End { kind: :at_bound, value: 50.0 }
  check_end(ends(closed[1]).1, 55.43, :absolute(0.01))
}

test "a robust loss's intervals resist an outlier" {
  points = measured([20.1, 21.9, 24.0, 26.1, 27.9, 30.0, 40.0, 34.1])
  found = intervals(points, [0.0, 0.0], line, Options { loss: :huber(0.2) })
  check_found(found[0], 19.7161, 20.2097, four_places)
  check_found(found[1], 1.9622, 2.0864, four_places)
}

test "a breakpoint on an observation gets an interval" {
  breakpoint = intervals(measured(rises_at_8), [0.0, 1.0, 5.5], threshold)[2]
  check_found(breakpoint, 7.484, 8.609, :absolute(1e-3))
}

fn root(p: [F64], s: Sample) -> F64 { p[0].sqrt() - s.y }

fn root_gradient(p: [F64], _s: Sample, edit slopes: [F64]) { slopes[0] = 0.5 / p[0].sqrt() }

test "an end is unknown where the model is NaN, unless a bound comes first" {
  (bound, kind) = each((Bound {}, EndKind.unknown), (Bound { low: 0.0 }, EndKind.at_bound))
  (low, high) =
    ends(intervals(measured([0.5, -0.1, 0.4, 0.0]), [1.0], root, Options { bounds: [bound] })[0])
  check_end(low, 0.0, :absolute(1e-9), kind)
  check_end(high, 0.4468, :absolute(1e-4))
}

fn two_wells(p: [F64], s: Sample) -> F64 {
  if s.x == 0.0 { p[0] * p[0] - 1.0 } else { (p[0] - 1.0) / 2.0 }
}

test "a better minimum is given in place of an interval" {
  points = measured([0.0, 0.0])
  options = Options { noise: :from_weights }
  :better_fit(better) = intervals(points, [-1.0], two_wells, options)[0] else panic("it was missed")
  fit = leastsq.fit(points, better, two_wells, options)
  expect fit.start_loss < 0.8942 and agree(fit.parameters, [1.0], 1e-9)
}

// The ends for a single residual with a noise of 1, so that the limit is where it's 1.96.
fn ends_of_one(start: F64, bound: Bound, residual: fn(F64) -> F64) -> (End, End) {
  options = Options { bounds: [bound], noise: :from_weights }
  ends(intervals(measured([0.0]), [start], (p, _) => residual(p[0]), options)[0])
}

test "an end is on a hump that barely passes the limit, and not beyond it" {
  (low, high) = ends_of_one(0.0, Bound {}, p => 1.97 * p.sin())
  check_end(low, -1.4698, :absolute(2e-3))
  check_end(high, 1.4698, :absolute(2e-3))
}

test "a profile that jumps over the limit ends at the jump" {
  (low, high) = ends_of_one(1.0, Bound {}, p => if 0.0 < p < 1.5 { p - 1.0 } else { 9.0 })
  check_end(low, 0.0, :absolute(0.0))
  check_end(high, 1.5, :absolute(0.0))
}

test "an overlong trial isn't a reason to give up" {
  // It's gentle until just before it becomes NaN.
  (_, high) = ends_of_one(0.0, Bound {}, p => 0.1 * p / (1.0 - p).pow(0.25))
  check_end(high, 1.0 - 6.776e-6, :absolute(1e-8))
}

test "a standard error that's far too large doesn't hide the nearest end" {
  (_, high) = ends_of_one(1e-6, Bound { low: 1e-6 }, p => 2.0 * p.sin().powi(2))
  check_end(high, 1.4288, :absolute(1e-3))
}

test "a standard error that's far too small doesn't make an end open" {
  low = each(1e-20, 1e-200)
  (points, options) = (measured([-1.0]), Options { bounds: [Bound { low }], noise: :from_weights })
  fit = leastsq.fit_with_derivatives(points, [low], root, root_gradient, options)
  (_, high) = ends(fit.interval_with_derivatives(0, points, root, root_gradient, options))
  check_end(high, 1.4408, :absolute(1e-3))
}

test "a refit that can't converge gives an unknown end" {
  points = measured(near_a_line)
  fit = leastsq.fit(points, [0.0, 0.0], line)
  (low, high) = ends(intervals(points, fit.parameters, line, Options { max_iterations: 0 })[1])
  expect low.kind == :unknown and high.kind == :unknown
  expect 1.9241 < low.value < fit.parameters[1] < high.value < 2.0530
}

test "a loose tolerance doesn't move an end" {
  points = measured(near_a_line)
  best = leastsq.fit(points, [0.0, 0.0], line).parameters
  slope = intervals(points, best, line, Options { tolerance: 0.5 })[1]
  check_found(slope, 1.9241, 2.0530, four_places)
}

test "a rise that's lost in rounding leaves just the fitted value" {
  tiny = intervals(measured(near_a_line), [0.0, 0.0], line, level: each(1e-7, 1e-300))
  check_found(tiny[1], 1.988571, 1.988571, :absolute(1e-6))
  check_found(intervals(measured([0.0, 0.0, 0.0]), [0.0, 0.0], line)[1], 0.0, 0.0, :absolute(0.0))
}

test "a limit that overflows is refused" {
  expect intervals(
    measured([5e153, -5e153]),
    [0.0],
    (p, s) => 1e150 * p[0] - s.y,
  ) fails RequestError.limit_not_finite
}

test "every parameter of a threshold has its ends found, though refits end on corners" {
  for interval in intervals(measured(rises_at_8), [0.0, 1.0, 5.5], threshold) {
    expect ends(interval).0.kind == :found and ends(interval).1.kind == :found
  }
}
