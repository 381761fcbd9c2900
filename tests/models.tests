// Models and data that several test files share.

import leastsq { Loss }
import math

pub data Sample { x: F64, y: F64 }

// Samples a curve at x = 0, 1, 2 and so on.
pub fn samples(count: Int, curve: fn(F64) -> F64) -> List<Sample> {
  List.filled_by(count, i => Sample { x: F64(i), y: curve(F64(i)) })
}

pub fn measured(ys: [F64]) -> List<Sample> { samples(ys.size, x => ys[Int(x)]) }

// Stands in for measurement noise. It's between -1 and 1.
pub fn wobble(x: F64) -> F64 { (7.3 * x * x + 1.0).sin() }

pub fn line(p: [F64], s: Sample) -> F64 { p[0] + p[1] * s.x - s.y }

pub fn line_gradient(_p: [F64], s: Sample, edit slopes: [F64]) {
  slopes[0] = 1.0
  slopes[1] = s.x
}

pub const near_a_line = [20.1, 21.9, 24.0, 26.1, 27.9, 30.0]

// Its first and last parameters are inseparable.
pub fn split_line(p: [F64], s: Sample) -> F64 { p[0] + p[2] + p[1] * s.x - s.y }

pub fn threshold(p: [F64], s: Sample) -> F64 { p[0] + p[1] * max(0.0, s.x - p[2]) - s.y }

pub const rises_at_8 = [1.1, 1.5, 0.9, 1.0, 0.2, 2.0, 0.5, 1.0, 0.5, 3.4, 4.7, 7.2]

// Its parameters are the top, the EC50 and the steepness.
pub fn hill(p: [F64], s: Sample) -> F64 { p[0] / (1.0 + (p[1] / s.x).pow(p[2])) - s.y }

pub fn hill_gradient(p: [F64], s: Sample, edit slopes: [F64]) {
  odds = (p[1] / s.x).pow(p[2])
  by_log_odds = -p[0] * odds / (1.0 + odds).powi(2)
  slopes.copy_from([1.0 / (1.0 + odds), by_log_odds * p[2] / p[1], by_log_odds * (p[1] / s.x).ln()])
}

pub fn doses() -> List<Sample> {
  measured([4.0, 1.0, 12.0, 13.0, 31.0, 38.0, 62.0, 70.0]).map(s => Sample { ..s, x: s.x.exp2() })
}

pub fn decay(p: [F64], s: Sample) -> F64 { p[0] * (-p[1] * s.x).exp() - s.y }

pub fn decay_gradient(p: [F64], s: Sample, edit slopes: [F64]) {
  slopes[0] = (-p[1] * s.x).exp()
  slopes[1] = -p[0] * s.x * slopes[0]
}

// Its parameters are the height, the place, the width and the baseline.
pub fn peak(p: [F64], s: Sample) -> F64 {
  p[0] * (-0.5 * ((s.x - p[1]) / p[2]).powi(2)).exp() + p[3] - s.y
}

pub fn peak_gradient(p: [F64], s: Sample, edit slopes: [F64]) {
  t = (s.x - p[1]) / p[2]
  shape = (-0.5 * t * t).exp()
  slopes.copy_from([shape, p[0] * shape * t / p[2], p[0] * shape * t * t / p[2], 1.0])
}

// An observation of a linear model, with a factor for each parameter.
pub data Row { factors: List<F64>, y: F64 }

pub fn row_residual(p: [F64], row: Row) -> F64 { math.dot(p, row.factors) - row.y }

pub fn row_gradient(_p: [F64], row: Row, edit slopes: [F64]) { slopes.copy_from(row.factors) }

pub fn noisy_decay() -> List<Sample> { samples(20, x => 5.0 * (-0.3 * x).exp() + 0.05 * wobble(x)) }

pub fn all_losses(scale: F64) -> List<Loss> {
  [:squared, :huber(scale), :soft_l1(scale), :cauchy(scale)]
}
