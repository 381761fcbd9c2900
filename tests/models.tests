// Models and data that several test files share.

import leastsq { Fit }

pub data Sample { x: F64, y: F64 }

// Samples a curve at x = 0, 1, 2 and so on.
pub fn samples(count: Int, curve: fn(F64) -> F64) -> List<Sample> {
  List.filled_by(count, i => Sample { x: F64(i), y: curve(F64(i)) })
}

// Stands in for measurement noise. It's between -1 and 1.
pub fn wobble(x: F64) -> F64 { (7.3 * x * x + 1.0).sin() }

pub fn line(p: [F64], s: Sample) -> F64 { p[0] + p[1] * s.x - s.y }

pub fn line_gradient(_p: [F64], s: Sample, edit slopes: [F64]) {
  slopes[0] = 1.0
  slopes[1] = s.x
}

pub fn decay(p: [F64], s: Sample) -> F64 { p[0] * (-p[1] * s.x).exp() - s.y }

pub fn decay_gradient(p: [F64], s: Sample, edit slopes: [F64]) {
  slopes[0] = (-p[1] * s.x).exp()
  slopes[1] = -p[0] * s.x * slopes[0]
}

pub fn noisy_decay() -> List<Sample> { samples(20, x => 5.0 * (-0.3 * x).exp() + 0.05 * wobble(x)) }

// NaN stands for a parameter that has none, so that it agrees with nothing.
pub fn standard_errors(fit: Fit) -> List<F64> {
  List.filled_by(fit.parameters.size, j => fit.standard_error(j) else F64.nan())
}

// Says whether each value is within a relative tolerance of the one expected.
pub fn agree(values: [F64], expected: [F64], tolerance: F64) -> Bool {
  if values.size != expected.size { return false }
  for j, value in values {
    if not value.is_near(expected[j], tolerance * expected[j].abs()) { return false }
  }

  true
}
