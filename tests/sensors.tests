// Intervals of sensors that saturate. Every gain moves each of their corners, and refits often end
// on one. Time is counted in passes over the readings, which is the same on any machine.

import leastsq { End, Fit, Interval, Options }
import math
import ./models { agree }

data Reading { inputs: List<F64>, y: F64 }

fn clamped(p: [F64], reading: Reading) -> F64 {
  math.dot(p, reading.inputs).clamp(-1.0, 1.0) - reading.y
}

fn readings_of(input_count: Int) -> List<Reading> {
  gains = List.filled_by(input_count, k => F64(k + 1).cos() / 2.0)
  List.filled_by(20 * input_count, row => {
    i = row + 1
    inputs = List.filled_by(input_count, k => F64(i * (k + 1) * (i + k + 1)).sin())
    Reading { y: math.dot(gains, inputs).clamp(-1.0, 1.0) + 0.1 * F64(i * i).cos(), inputs }
  })
}

// The interval of the second gain, and how many passes it took.
fn second_gain(
  fit: Fit,
  readings: [Reading],
  residual: fn([F64], Reading) -> F64,
) -> (Interval, Int) {
  var calls = 0
  interval = fit.interval(1, readings, (p, reading) => {
    calls += 1
    residual(p, reading)
  }, Options {})

  (interval, calls / readings.size)
}

fn found_ends(interval: Interval) -> [F64; 2] {
  :between(End { kind: :found, value: low }, End { kind: :found, value: high }) =
    interval else panic("the ends aren't found: {interval}")
  [low, high]
}

// The usual passes are those that an interval took before any parameter was ever woken.
test "a saturating sensor's interval takes at most half as long again as it used to" {
  set_time_limit(120s)
  (input_count, loss, gain, ends, usual_passes) = each(
    (10, 0.9891, -0.2067, [-0.2233, -0.1891], 124_047),
    (15, 1.468, -0.2051, [-0.2195, -0.1914], 239_500),
  )

  readings = readings_of(input_count)
  fit = leastsq.fit(readings, List.filled(input_count, 0.0), clamped)
  expect fit.stop.is_converged and agree([fit.loss, fit.parameters[1]], [loss, gain], 5e-4)

  (interval, passes) = second_gain(fit, readings, clamped)
  expect agree(found_ends(interval), ends, 5e-4)
  expect 2 * passes <= 3 * usual_passes
}
