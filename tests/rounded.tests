// Derived values whose functions are flat at the fit, because they round or stop iterating early.

import leastsq { Bound, Derived, Fit, Options, RequestError }
import random
import ./calls { Derivatives }
import ./checks { agree, check_derived }
import ./models { Sample, decay, line, line_gradient, measured, samples }

// The line's parameters are 1.057 ± 0.12 and 1.977 ± 0.04.
fn of_line(function: fn([F64]) -> F64) -> Derived {
  points = measured([1.1, 2.9, 5.2, 6.8, 9.1, 10.9])
  derivatives = each(Derivatives.all)
  fit = derivatives.fit(points, [0.0, 0.0], line, line_gradient)
  derivatives.derive(fit, function, points, line, line_gradient)
}

// Where a rising function reaches 0.
fn bisect(from: F64, to: F64, tolerance: F64, function: fn(F64) -> F64) -> F64 {
  var low = from, high = to
  while high - low > tolerance {
    middle = 0.5 * (low + high)
    if function(middle) < 0.0 { low = middle } else { high = middle }
  }

  0.5 * (low + high)
}

fn round_to(grain: F64, value: F64) -> F64 { grain * (value / grain).round() }

test "a value that's bisected or rounded gets about the unrounded one's error" {
  crossing = of_line(p => bisect(0.0, 10.0, 0.001, x => p[0] + p[1] * x - 7.0))
  check_derived(crossing, 3.006, 0.03585, 2e-4, error_tolerance: 0.1)
  prediction = of_line(p => round_to(0.001, p[0] + 3.0 * p[1]))
  check_derived(prediction, 6.989, 0.07082, 2e-4, error_tolerance: 0.1)
}

test "a formula keeps its error, and a value that the noise can't change is exact" {
  check_derived(of_line(p => (7.0 - p[0]) / p[1]), 3.006, 0.03585, 2e-4)
  check_derived(of_line(_ => 5.0), 5.0, 0.0, 2e-4, error_tolerance: 0.0)
  check_derived(of_line(p => min(p[1], 1.0)), 1.0, 0.0, 2e-4, error_tolerance: 0.0)
}

test "a value that's too flat or coarse for an error is refused, and its parameter is named" {
  kind = each(0..5)
  expect of_line(p => {
    [
      min(p[1], 1.96),
      (p[1] - 1.97714286).powi(2),
      if p[1] > 2.0 { 1.0 } else { 0.0 },
      p[0] + if p[1] > 2.0 { 1.0 } else { 0.0 },
      round_to(0.001, p[1]) + 1e-9 * p[1],
    ][kind]
  }) fails RequestError.no_usable_slope(1)
}

test "a value keeps its error if only a part is flat, or if it curves steeply" {
  check_derived(of_line(p => p[0] + min(p[1], 1.96)), 3.017, 0.12049, 2e-4)
  check_derived(of_line(p => (500.0 * (p[1] - 1.977142857)).exp()), 1.0, 500.0 * 0.039795, 2e-4)
}

test "a constant that only changes in its last digits isn't refused" {
  expect of_line(p => 3.0 * p[1] / p[1]).uncertainty is :standard_error(error) and error < 1e-14
}

// A decay whose amplitude may be split between the first parameter and a third.
data Experiment { points: List<Sample>, options: Options, fit: Fit }

fn merged(p: [F64]) -> [F64; 2] { [p[0] + p[2..].sum(), p[1]] }

fn draw_experiment(edit rng: random.Rng, is_split: Bool) -> Experiment {
  unit = 10.0.pow(20.0 * rng.float() - 10.0)
  noise = 10.0.pow(-1.0 - 3.0 * rng.float())
  points = samples(8, x => unit * (5.0 * (-0.3 * x).exp() + noise * rng.normal()))
  start = [2.5 * unit, 0.3, 2.5 * unit].first_items(if is_split { 3 } else { 2 })
  var bounds = start.map(_ => Bound {})
  if rng.chance(0.3) { bounds[1] = Bound { high: 0.3 } }
  options = Options { bounds }
  Experiment {
    fit: leastsq.fit(points, start, (p, s) => decay(merged(p), s), options),
    points,
    options,
  }
}

// Returns none if the value is refused or flagged.
fn Experiment.error_of(self, function: fn([F64]) -> F64) -> F64? {
  found = @fit.derive(
    p => {
      expect p[1] <= @options.bounds[1].high
      function(merged(p))
    },
    @points,
    (p, s) => decay(merged(p), s),
    @options,
  ) catch _ {
    return none
  }

  if found.uncertainty is :standard_error(error) { error } else { none }
}

// Says whether moving any parameter by its standard error, within its bounds, changes the value.
fn Experiment.is_uncertain(self, function: fn([F64]) -> F64) -> Bool {
  for j, bound in @options.bounds {
    error = @fit.standard_error(j) else continue
    for sign in [1.0, -1.0] {
      var moved = copy @fit.parameters
      moved[j] = (moved[j] + sign * error).clamp(bound.low, bound.high)
      if function(merged(moved)) != function(merged(@fit.parameters)) { return true }
    }
  }

  false
}

type Quantity = prediction | half_life | area

fn Quantity.of(self, p: [F64]) -> F64 {
  match self {
    :prediction => p[0] * (-3.0 * p[1]).exp()
    :half_life => 2.0.ln() / p[1]
    :area => p[0] / p[1]
  }
}

type Method = rounded | bisected | rounded_rate | rounded_then_scaled

// The quantity, worked out to about this share of its size at the fit.
fn Method.of(self, quantity: Quantity, share: F64, fitted: [F64], p: [F64]) -> F64 {
  size = quantity.of(fitted)
  match self {
    :rounded => round_to(0.937 * share * size, quantity.of(p))
    :bisected => bisect(0.0, 3.3 * size, share * size, x => x - quantity.of(p))
    :rounded_rate => quantity.of([p[0], round_to(0.3 * share, p[1])])
    :rounded_then_scaled => p[1] * round_to(0.937 * share * size / fitted[1], quantity.of(p) / p[1])
  }
}

test "however a value is rounded, it gets about the unrounded one's error or none" (seed: u32) {
  var rng = random.new(seed)
  experiment = draw_experiment(edit rng, is_split: rng.chance(0.3))
  fitted = merged(experiment.fit.parameters)
  (quantity, method) = (Quantity.all[rng.below(3)], Method.all[rng.below(4)])
  expected = experiment.error_of(p => quantity.of(p)) else panic("a decay is determined")

  // This is the rounding, as a share of the error.
  coarseness = 10.0.pow(-0.5 - 7.0 * rng.float())
  share = coarseness * expected / quantity.of(fitted)
  expect match experiment.error_of(p => method.of(quantity, share, fitted, p)) {
    some(error) => agree([error], [expected], 0.1)
    none => coarseness > 1e-3
  }
}

type Flat = stairs | step | floor | bowl | hole

// Each is flat at 0, unless its edge is there.
fn Flat.at(self, t: F64, edge: F64) -> F64 {
  match self {
    :stairs => (t / edge + 0.3).floor()
    :step => if t > edge { 1.0 } else { 0.0 }
    :floor => max(t, edge)
    :bowl => (t / edge).cosh()
    :hole => if t > edge { F64.nan() } else { 1.0 }
  }
}

test "a value that changes within a standard error is never called exact" (seed: u32) {
  var rng = random.new(seed)
  experiment = draw_experiment(edit rng, is_split: false)
  (j, flat) = (rng.below(2), Flat.all[rng.below(Flat.all.size)])
  unit = experiment.fit.standard_error(j) else panic("a decay is determined")
  (center, edge) = (experiment.fit.parameters[j], 10.0.pow(2.0 * rng.float() - 1.0))
  sign = if rng.chance(0.5) { 1.0 } else { -1.0 }
  error = experiment.error_of(p => flat.at(sign * (p[j] - center) / unit, edge))
  if experiment.is_uncertain(p => flat.at(sign * (p[j] - center) / unit, edge)) {
    expect (error else 1.0) > 0.01
  } else if flat is :floor | :hole {
    // A jump that's farther off may be refused too, or give a staircase's error.
    expect error == 0.0
  }
}
