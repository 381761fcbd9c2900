// The thresholds in NOTES.md for flagging a parameter, held from both sides.

import leastsq { Bound, Fit, Noise, Options }
import math
import ./calls { Derivatives }
import ./checks { agree, standard_errors }

// Describes a linear model at 0 under unit noise. Each row is one residual's derivatives, and
// differences find them exactly, so their error is the least that NOTES.md allows.
fn describe(rows: [[F64; 3]], derivatives: Derivatives) -> Fit {
  options = Options { noise: :from_weights, max_iterations: 0 }
  derivatives.fit(
    rows,
    [0.0; 3],
    (p, row) => math.dot(p, row),
    (_, row, edit slopes) => slopes.copy_from(row),
    options,
  )
}

// Ten times the least error of a derivative.
fn threshold(derivatives: Derivatives) -> F64 {
  if derivatives is :supplied { 1e-11 } else { 1e-9 }
}

// The first two parameters' derivatives are this angle apart, and the second has its own unit.
fn describe_pair(angle: F64, unit: F64, derivatives: Derivatives) -> Fit {
  describe([[1.0, unit, 0.0], [0.0, angle * unit, 0.0], [0.0, 0.0, 4.0]], derivatives)
}

test "parameters that are close but separable get their large standard errors" {
  derivatives = each(Derivatives.all)
  angle = threshold(derivatives) * each(1.05, 10.0, 1e3, 1e6)
  unit = each(1.0, 1e-30, 1e30)
  fit = describe_pair(angle, unit, derivatives)
  expect agree(standard_errors(fit), [1.0.hypot(1.0 / angle), 1.0 / angle / unit, 0.25], 1e-6)
  expect fit.undetermined() == []
}

test "parameters that are any closer are inseparable, and the others keep their errors" {
  derivatives = each(Derivatives.all)
  fit = describe_pair(
    threshold(derivatives) * each(0.95, 0.1, 0.0),
    each(1.0, 1e-30, 1e30),
    derivatives,
  )
  expect fit.uncertainties[..2] == [:inseparable, :inseparable] and fit.undetermined() == [0, 1]
  expect agree(standard_errors(fit)[2..], [0.25], 1e-9)
}

test "a small part in a dependency is flagged once it's beyond the derivatives' error" {
  derivatives = each(Derivatives.all)
  (share, flagged) = each((1.05, 3), (0.95, 2))

  // The second parameter's derivatives are the first's, and this much of the third's.
  part = share * threshold(derivatives)
  fit = describe([[1.0, 1.0, 0.0], [0.0, part, 1.0], [0.0, 0.0, 0.0]], derivatives)
  expect fit.undetermined() == [0, 1, 2][..flagged]
}

test "a parameter that two others can imitate together is flagged, wherever it's listed" {
  derivatives = each(Derivatives.all)

  // The blend is 0.85 thresholds from the other two, though each of them is 1.2 from the rest.
  blend = each(0..3)
  columns = [[1.0, 0.0, 0.0], [1.0, 1.0, 0.0], [1.0, -1.0, 1.7 * threshold(derivatives)]]
  var rows = [[0.0; 3]; 3]
  for j, column in columns {
    for i, x in column { rows[i][(blend + j) % 3] = x }
  }

  expect describe(rows, derivatives).uncertainties[blend] == :inseparable
}

test "two separate dependencies are both flagged" {
  fit = leastsq.fit([0, 1, 2, 2], [0.0; 5], (p, i) => [p[0] + p[1], p[2] - p[3], p[4]][i] - 1.0)
  expect fit.undetermined() == [0, 1, 2, 3] and fit.standard_error(4) is not none
}

test "inseparable parameters use one degree of freedom between them" {
  (angle, spare) = each((0.95e-11, 2.0), (1.05e-11, 1.0))
  rows = [
    ([1.0, 1.0, 0.0], 0.0),
    ([0.0, angle, 0.0], 0.0),
    ([0.0, 0.0, 1.0], 1.0),
    ([0.0, 0.0, 1.0], -1.0),
  ]
  fit = leastsq.fit_with_derivatives(
    rows,
    [0.0; 3],
    (p, row) => math.dot(p, row.0) - row.1,
    (_, row, edit slopes) => slopes.copy_from(row.0),
  )

  expect agree(standard_errors(fit)[2..], [(1.0 / spare).sqrt()], 1e-9)
}

fn describe_at_zero(curve: fn(F64) -> F64) -> Fit {
  options = Options { noise: :from_weights, max_iterations: 0 }
  leastsq.fit([0.0], [0.0], (p, y) => curve(p[0]) - y, options)
}

test "a parameter is detected until its derivative's error is a tenth of its size" {
  // These have no slope on either side, and differences of any length disagree alike. They measure
  // an error of 9.6% for the first, and 10.4% for the second.
  expect describe_at_zero(x => x.abs().pow(0.81).copysign(x)).standard_error(0) is not none
  expect describe_at_zero(x => x.abs().pow(0.795).copysign(x)).uncertainties == [:undetectable]
}

test "the jump at a corner doesn't count as its derivative's error" {
  bend = each(1e-3, 0.19, 0.21, 0.99, -0.5)
  fit = describe_at_zero(x => x + bend * x.abs())
  expect agree(standard_errors(fit), [1.0 / (1.0 - bend.abs())], 1e-6)
}

fn describe_faint(slope: F64, noise: Noise) -> Fit {
  leastsq.fit_with_derivatives(
    [-1e10, 1e10],
    [0.0],
    (p, y) => slope * p[0] - y,
    (_, _, edit slopes) => slopes[0] = slope,
    Options { noise, weights: [1e-20, 1e-20] },
  )
}

test "a standard error too large for a float makes its parameter undetectable" {
  noise = each(Noise.from_residuals, :from_weights)
  largest = if noise is :from_weights { 0.5.sqrt() * 1e308 } else { 1e308 }
  expect agree(standard_errors(describe_faint(1e-298, noise)), [largest], 1e-9)

  fit = describe_faint(1e-299, noise)
  expect fit.uncertainties == [:undetectable] and fit.undetermined() == [0]
}

fn fit_between(low: F64, high: F64) -> Fit {
  leastsq.fit([0.0, 2.0], [low], (p, y) => p[0] - y, Options { bounds: [Bound { low, high }] })
}

test "differences can't detect a parameter whose bounds are only a few floats apart" {
  expect fit_between(1.0, 1.0 + 1e-15).uncertainties == [:undetectable]
  expect agree(standard_errors(fit_between(1.0, 1.0 + 1e-9)), [1.0], 1e-3)
}
