// Published problems, whose answers were worked out by other people's programs.

import leastsq { Fit, Options }
import math { tau }
import ./checks { agree, standard_errors }
import ./models { Sample }

fn paired(xs: [F64], ys: [F64]) -> List<Sample> {
  List.filled_by(xs.size, i => Sample { x: xs[i], y: ys[i] })
}

fn check_certified(fit: Fit, parameters: [F64], errors: [F64], loss: F64) {
  expect fit.stop.is_converged
  expect agree(fit.parameters, parameters, 1e-6)
  expect agree(standard_errors(fit), errors, 1e-6)
  expect agree([fit.loss], [loss], 1e-9)
}

fn saturation(p: [F64], s: Sample) -> F64 { p[0] * (1.0 - (-p[1] * s.x).exp()) - s.y }

// These are from NIST's Statistical Reference Datasets, each with both of its starting points.

test "NIST Misra1a" {
  points = paired(
    [
      77.6, 114.9, 141.1, 190.8, 239.9, 289.0, 332.8, 378.4, 434.8, 477.3, 536.8, 593.1, 689.1,
      760.0,
    ],
    [
      10.07, 14.73, 17.94, 23.93, 29.61, 35.18, 40.02, 44.82, 50.76, 55.05, 61.01, 66.40, 75.47,
      81.78,
    ],
  )
  fit = leastsq.fit(points, each([500.0, 1e-4], [250.0, 5e-4]), saturation)
  check_certified(
    fit,
    [238.94212918, 5.5015643181e-4],
    [2.7070075241, 7.2668688436e-6],
    0.12455138894,
  )
}

test "NIST BoxBOD" {
  points = paired([1.0, 2.0, 3.0, 5.0, 7.0, 10.0], [109.0, 149.0, 149.0, 191.0, 213.0, 224.0])
  fit = leastsq.fit(points, each([1.0, 1.0], [100.0, 0.75]), saturation)
  check_certified(fit, [213.80940889, 0.54723748542], [12.354515176, 0.10455993237], 1168.0088766)
}

test "NIST Rat42" {
  points = paired(
    [9.0, 14.0, 21.0, 28.0, 42.0, 57.0, 63.0, 70.0, 79.0],
    [8.93, 10.80, 18.59, 22.33, 39.35, 56.11, 61.73, 64.62, 67.08],
  )
  fit = leastsq.fit(
    points,
    each([100.0, 1.0, 0.1], [75.0, 2.5, 0.07]),
    (p, s) => p[0] / (1.0 + (p[1] - p[2] * s.x).exp()) - s.y,
  )
  check_certified(
    fit,
    [72.462237576, 2.6180768402, 0.067359200066],
    [1.7340283401, 0.088295217536, 0.0034465663377],
    8.0565229338,
  )
}

test "NIST MGH09" {
  points = paired(
    [4.0, 2.0, 1.0, 0.5, 0.25, 0.167, 0.125, 0.1, 0.0833, 0.0714, 0.0625],
    [0.1957, 0.1947, 0.1735, 0.16, 0.0844, 0.0627, 0.0456, 0.0342, 0.0323, 0.0235, 0.0246],
  )
  fit = leastsq.fit(points, each([25.0, 39.0, 41.5, 39.0], [0.25, 0.39, 0.415, 0.39]), (p, s) => {
    p[0] * s.x * (s.x + p[1]) / (s.x * (s.x + p[2]) + p[3]) - s.y
  })

  check_certified(
    fit,
    [0.19280693458, 0.19128232873, 0.12305650693, 0.13606233068],
    [0.011435312227, 0.19633220911, 0.080842031232, 0.090025542308],
    3.0750560385e-4,
  )
}

// From the first start, this follows a long, curved valley for some thousands of steps.
test "NIST MGH10" {
  points = paired(List.filled_by(16, i => 50.0 + 5.0 * F64(i)), [
    34780.0, 28610.0, 23650.0, 19630.0, 16370.0, 13720.0, 11540.0, 9744.0, 8261.0, 7030.0, 6005.0,
    5147.0, 4427.0, 3820.0, 3307.0, 2872.0,
  ])
  start = each([2.0, 400000.0, 25000.0], [0.02, 4000.0, 250.0])
  options = Options { max_iterations: 10_000 }
  fit = leastsq.fit(points, start, (p, s) => p[0] * (p[1] / (s.x + p[2])).exp() - s.y, options)
  check_certified(
    fit,
    [5.609636471e-3, 6181.3463463, 345.22363462],
    [1.5687892471e-4, 23.309021107, 0.78486103508],
    87.945855171,
  )
}

// These are from Moré, Garbow and Hillstrom, "Testing Unconstrained Optimization Software" (1981).
// Each residual has its own formula, so an observation is just a number, counting from 1.

fn fit_numbered(count: Int, start: [F64], residual: fn([F64], Int) -> F64) -> Fit {
  leastsq.fit(List.filled_by(count, i => i + 1), start, residual)
}

test "Rosenbrock's valley" {
  far = each(1.0, 10.0, 100.0)
  fit = fit_numbered(
    2,
    [-1.2 * far, far],
    (p, i) => [10.0 * (p[1] - p[0] * p[0]), 1.0 - p[0]][i - 1],
  )
  expect agree(fit.parameters, [1.0, 1.0], 1e-12) and fit.stop.is_converged
}

test "Freudenstein and Roth's local minimum" {
  fit = fit_numbered(2, [0.5, -2.0], (p, i) => {
    if i == 1 { return p[0] - 13.0 + ((5.0 - p[1]) * p[1] - 2.0) * p[1] }
    p[0] - 29.0 + ((p[1] + 1.0) * p[1] - 14.0) * p[1]
  })

  expect fit.loss.is_near(48.9842, 1e-4) and fit.stop.is_converged
}

test "Powell's badly scaled function" {
  fit = fit_numbered(
    2,
    [0.0, 1.0],
    (p, i) => [1e4 * p[0] * p[1] - 1.0, (-p[0]).exp() + (-p[1]).exp() - 1.0001][i - 1],
  )
  expect agree(fit.parameters, [1.098e-5, 9.106], 1e-3) and fit.stop.is_converged
}

test "Brown's badly scaled function" {
  fit = fit_numbered(3, [1.0, 1.0], (p, i) => [p[0] - 1e6, p[1] - 2e-6, p[0] * p[1] - 2.0][i - 1])
  expect agree(fit.parameters, [1e6, 2e-6], 1e-12) and fit.stop.is_converged
}

test "Jennrich and Sampson's function" {
  fit = fit_numbered(
    10,
    [0.3, 0.4],
    (p, i) => 2.0 + 2.0 * F64(i) - (F64(i) * p[0]).exp() - (F64(i) * p[1]).exp(),
  )
  expect fit.loss.is_near(124.362, 1e-3) and fit.stop.is_converged
}

test "the helical valley" {
  fit = fit_numbered(3, [-1.0, 0.0, 0.0], (p, i) => {
    turn = (p[1] / p[0]).atan() / tau + if p[0] < 0.0 { 0.5 } else { 0.0 }
    [10.0 * (p[2] - 10.0 * turn), 10.0 * (p[0].hypot(p[1]) - 1.0), p[2]][i - 1]
  })

  expect fit.parameters[0].is_near(1.0, 1e-12) and fit.loss < 1e-25 and fit.stop.is_converged
}

test "Powell's singular function" {
  fit = fit_numbered(4, [3.0, -1.0, 0.0, 1.0], (p, i) => match i {
    1 => p[0] + 10.0 * p[1]
    2 => 5.0.sqrt() * (p[2] - p[3])
    3 => (p[1] - 2.0 * p[2]).powi(2)
    else => 10.0.sqrt() * (p[0] - p[3]).powi(2)
  })

  expect fit.parameters.all(x => x.abs() < 1e-7) and fit.stop.is_converged
}

test "Brown and Dennis's large residuals" {
  fit = fit_numbered(20, [25.0, 5.0, -5.0, -1.0], (p, i) => {
    t = F64(i) / 5.0
    (p[0] + t * p[1] - t.exp()).powi(2) + (p[2] + p[3] * t.sin() - t.cos()).powi(2)
  })

  expect fit.loss.is_near(85822.2, 0.1) and fit.stop.is_converged
}
