// Intervals of sensors that saturate. Every gain moves each of their corners, and refits often end
// on one. Time is counted in passes over the readings, which is the same on any machine.

import leastsq { Bound, End, Fit, Interval, Options }
import math
import random
import ./checks { agree }

data Reading { inputs: List<F64>, y: F64 }

fn clamped(p: [F64], reading: Reading) -> F64 {
  math.dot(p, reading.inputs).clamp(-1.0, 1.0) - reading.y
}

fn readings_of(input_count: Int) -> List<Reading> {
  gains = List.filled_by(input_count, k => F64(k + 1).cos() / 2.0)
  List.filled_by(20 * input_count, row => {
    i = row + 1
    inputs = List.filled_by(input_count, k => F64(i * (k + 1) * (i + k + 1)).sin())
    Reading { y: math.dot(gains, inputs).clamp(-1.0, 1.0) + 0.1 * F64(i * i).cos(), inputs }
  })
}

// The interval of the second gain, and how many passes it took.
fn second_gain(
  fit: Fit,
  readings: [Reading],
  residual: fn([F64], Reading) -> F64,
) -> (Interval, Int) {
  var calls = 0
  interval = fit.interval(1, readings, (p, reading) => {
    calls += 1
    residual(p, reading)
  }, Options {})

  (interval, calls / readings.size)
}

fn found_ends(interval: Interval) -> [F64; 2] {
  :between(End { kind: :found, value: low }, End { kind: :found, value: high }) =
    interval else panic("the ends aren't found: {interval}")
  [low, high]
}

// The usual passes are those that an interval took before any parameter was ever woken.
test "a saturating sensor's interval takes at most half as long again as it used to" {
  set_time_limit(120s)
  (input_count, loss, gain, ends, usual_passes) = each(
    (10, 0.9891, -0.2067, [-0.2233, -0.1891], 124_047),
    (15, 1.468, -0.2051, [-0.2195, -0.1914], 239_500),
  )

  readings = readings_of(input_count)
  fit = leastsq.fit(readings, List.filled(input_count, 0.0), clamped)
  expect fit.stop.is_converged and agree([fit.loss, fit.parameters[1]], [loss, gain], 5e-4)

  (interval, passes) = second_gain(fit, readings, clamped)
  expect agree(found_ends(interval), ends, 5e-4)
  expect 2 * passes <= 3 * usual_passes
}

// Each has the passes that its draws below took before any parameter was ever woken.
table Response | usual_passes: Int {
  clamped      | 689_662
  rectified    | 534_789
  folded       | 107_367
  leaky        | 215_018
}

fn Response.at(self, signal: F64) -> F64 {
  match self {
    :clamped => signal.clamp(-1.0, 1.0)
    :rectified => max(signal, 0.0)
    :folded => signal.abs()
    :leaky => max(signal, 0.2 * signal)
  }
}

fn Response.residual(self, gains: [F64], reading: Reading) -> F64 {
  @at(math.dot(gains, reading.inputs)) - reading.y
}

fn Response.draw(self, edit rng: random.Rng, gains: [F64], count: Int) -> List<Reading> {
  List.filled_by(count, _ => {
    inputs = gains.map(_ => rng.normal())
    Reading { y: @at(math.dot(gains, inputs)) + 0.1 * rng.normal(), inputs }
  })
}

test "whatever its corners are like, a model with no dormant parameter pays nothing to wake one" {
  set_time_limit(120s)
  response = each(Response.all)
  var rng = random.new(1), total = 0
  for _ in 0..40 {
    gains = List.filled_by(4 + rng.below(3), _ => 0.7 * rng.normal())
    readings = response.draw(edit rng, gains, [4, 8][rng.below(2)] * gains.size)
    fit = leastsq.fit(readings, gains, (p, reading) => response.residual(p, reading))
    if fit.stop.is_converged {
      total += second_gain(fit, readings, (p, reading) => response.residual(p, reading)).1
    }
  }

  expect 10 * total <= 11 * response.usual_passes
}

// The last parameter is an offset, which is kept positive by a transform or by a bound.
fn offset_by(offset: F64, p: [F64], reading: Reading) -> F64 {
  Response.clamped.residual(p[..p.size - 1], reading) + offset
}

test "a sensor's vanished offset is still woken, among gains that are on a corner" {
  set_time_limit(120s)

  // In each of these draws, a refit that would place an end is on a corner, and wants an offset.
  var rng = random.new(each(15, 210, 258, 295, 328, 352))
  gains = List.filled_by(3, _ => rng.normal())
  readings = Response.clamped.draw(edit rng, gains, 24)
  known = Options { weights: readings.map(_ => 100.0), noise: :from_weights }
  bounded = Options { ..known, bounds: gains.map(_ => Bound {}) + [Bound { low: 0.0 }] }
  plain = leastsq.fit(readings, gains + [0.0], (p, r) => offset_by(p[3], p, r), bounded)
  expect plain.parameters[3] == 0.0

  start = plain.parameters[..3] + [-50.0]
  fit = leastsq.fit(readings, start, (p, r) => offset_by(p[3].exp(), p, r), known)
  for j in 0..gains.size {
    expected = found_ends(plain.interval(j, readings, (p, r) => offset_by(p[3], p, r), bounded))
    ends = found_ends(fit.interval(j, readings, (p, r) => offset_by(p[3].exp(), p, r), known))
    for k, end in ends {
      expect end.is_near(expected[k], 1e-3 * (expected[1] - expected[0]))
    }
  }
}
