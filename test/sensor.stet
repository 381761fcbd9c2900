// Asks the built package for every interval of a sensor that saturates, and counts its passes over
// the readings.

import leastsq { End, Options }
import math

const input_count = 15

// What these intervals took before any parameter was ever woken.
const usual_passes = 3_857_068

data Reading { inputs: List<F64>, y: F64 }

fn output(gains: [F64], inputs: [F64]) -> F64 { math.dot(gains, inputs).clamp(-1.0, 1.0) }

fn main() {
  gains = List.filled_by(input_count, k => F64(k + 1).cos() / 2.0)
  readings = List.filled_by(20 * input_count, row => {
    i = row + 1
    inputs = List.filled_by(input_count, k => F64(i * (k + 1) * (i + k + 1)).sin())
    Reading { y: output(gains, inputs) + 0.1 * F64(i * i).cos(), inputs }
  })

  fit = leastsq.fit(readings, gains.map(_ => 0.0), (p, r) => output(p, r.inputs) - r.y)
  var calls = 0
  for j in 0..input_count {
    interval = fit.interval(j, readings, (p, r) => {
      calls += 1
      output(p, r.inputs) - r.y
    }, Options {})

    if interval is not :between(End { kind: :found, .. }, End { kind: :found, .. }) {
      panic("gain {j}'s ends aren't found: {interval}")
    }
  }

  passes = calls / readings.size
  if 2 * passes > 3 * usual_passes {
    panic("it took {passes} passes, and used to take {usual_passes}")
  }
}
