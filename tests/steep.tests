// Derived values whose functions have a slope at the fit, and far outrun it within a standard
// error.

import leastsq { Bound, Derived, Fit, Options, RequestError }
import ./models {
  Sample, agree, decay, decay_gradient, hill, hill_gradient, line, line_gradient, measured,
  standard_errors,
}

table Model | start: [F64] {
  plate     | [100.0, 30.0, 1.0]
  decay     | [10.0, 1.0]
  line      | [0.0, 1.0]
}

fn Model.residual(self, p: [F64], s: Sample) -> F64 {
  match self {
    :plate => hill(p, s)
    :decay => decay(p, s)
    :line => line(p, s)
  }
}

fn Model.gradient(self, p: [F64], s: Sample, edit slopes: [F64]) {
  match self {
    :plate => hill_gradient(p, s, edit slopes)
    :decay => decay_gradient(p, s, edit slopes)
    :line => line_gradient(p, s, edit slopes)
  }
}

data Experiment { model: Model, points: List<Sample>, options: Options, is_exact: Bool, fit: Fit }

fn Experiment.new(model: Model, points: [Sample], bounds: [Bound], is_exact: Bool) -> Experiment {
  options = Options { bounds }
  fit = if is_exact {
    leastsq.fit_with_derivatives(
      points,
      model.start,
      (p, s) => model.residual(p, s),
      (p, s, edit slopes) => model.gradient(p, s, edit slopes),
      options,
    )
  } else {
    leastsq.fit(points, model.start, (p, s) => model.residual(p, s), options)
  }

  Experiment { model, points, options, is_exact, fit }
}

fn Experiment.derive(self, function: fn([F64]) -> F64) -> Derived {
  if not @is_exact {
    return @fit.derive(function, @points, (p, s) => @model.residual(p, s), @options)
  }

  @fit.derive_with_derivatives(
    function,
    @points,
    (p, s) => @model.residual(p, s),
    (p, s, edit slopes) => @model.gradient(p, s, edit slopes),
    @options,
  )
}

fn plate(responses: [F64], is_exact: Bool, least_steepness: F64 = 0.3) -> Experiment {
  wells = measured(responses).map(s => Sample { ..s, x: 3.0.pow(s.x) })
  bounds = [Bound {}, Bound { low: 0.0 }, Bound { low: least_steepness, high: 5.0 }]
  Experiment.new(:plate, wells, bounds, is_exact)
}

const steep_responses = [5.0, -4.0, 2.0, 42.0, 96.0, 95.0, 93.0, 96.0]

// The dose at which the response has these odds of the top, which are 9 for the EC90.
fn dose_at(odds: F64, p: [F64]) -> F64 { p[1] * odds.pow(1.0 / p[2]) }

// Its slope ends on its bound of 0, with an error of 0.05255.
fn level_line(is_exact: Bool) -> Experiment {
  points = measured([3.1, 2.8, 3.2, 2.7, 3.0, 2.8])
  Experiment.new(:line, points, [Bound {}, Bound { low: 0.0 }], is_exact)
}

fn check(found: Derived, value: F64, error: F64) {
  expect found.uncertainty is :standard_error(own)
    and agree([found.value, own], [value, error], 5e-4)
}

test "a plate whose steepness ends on its bound gives its EC90 an error" {
  steep = plate(steep_responses, each(false, true), least_steepness: each(0.3, 0.5, 0.01))
  expect agree(steep.fit.parameters, [95.12, 28.29, 5.0], 5e-4)
  expect agree(standard_errors(steep.fit), [1.769, 1.728, 5.552], 5e-4)

  ec90 = steep.derive(p => dose_at(9.0, p))
  check(ec90, 43.90, 23.84)
  expect ec90.interval is some((low, high)) and agree([low, high], [-17.38, 105.2], 5e-4)
  check(steep.derive(p => dose_at(99.0, p)), 70.91, 76.24)
  check(steep.derive(p => dose_at(4.0, p)), 37.32, 13.56)
}

test "so does one that rises at a higher dose" {
  steep = plate([-4.0, 4.0, 0.0, -3.0, 51.0, 100.0, 95.0, 96.0], each(false, true))
  expect agree(steep.fit.parameters, [97.11, 79.39, 5.0], 5e-4)
  check(steep.derive(p => dose_at(9.0, p)), 123.2, 62.53)
}

test "a decay whose rate ends on its bound gives its half-life and area errors" {
  points = measured([10.2, -0.6, 0.9, -0.8, 0.7, -0.5])
  fast =
    Experiment.new(:decay, points, [Bound {}, Bound { low: 1e-4, high: 5.0 }], each(false, true))
  expect agree(fast.fit.parameters, [10.20, 5.0], 5e-4)
  check(fast.derive(p => 2.0.ln() / p[1]), 0.1386, 0.3276)
  check(fast.derive(p => p[0] / p[1]), 2.039, 4.821)
}

test "a value that's flat at a bound is refused, and one with a slope or a constant isn't" {
  level = level_line(each(false, true))
  expect level.fit.parameters[1] == 0.0 and agree(standard_errors(level.fit)[1..], [0.05255], 5e-4)
  expect level.derive(p => p[1] * p[1]) fails RequestError.no_usable_slope(1)
  expect level.derive(p => max(0.0, p[1] - 0.01)) fails RequestError.no_usable_slope(1)
  check(level.derive(p => p[0] + 3.0 * p[1]), 2.933, 0.09352)
  check(level.derive(_ => 5.0), 5.0, 0.0)
}

test "with no bounds too, a flat value is refused, and a partly flat one isn't" {
  free = Experiment.new(:line, measured([1.1, 2.9, 5.2, 6.8, 9.1, 10.9]), [], each(false, true))
  expect free.derive(p => (p[1] - 1.97714).powi(2)) fails RequestError.no_usable_slope(1)
  expect free.derive(p => max(p[1], 2.0)) fails RequestError.no_usable_slope(1)
  check(free.derive(p => p[0] + min(p[1], 1.97)), 3.027, 0.1205)
}
