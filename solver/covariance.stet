// The parameters' covariance matrix, by the linear approximation that gives their standard errors.

import math
import ./corners
import ./descent { Descent, Stop }
import ./envelope
import ./linear { Linear }
import ./problem { Derivatives, Options, Point, Problem }
import ./qr { Column }
import ./survey { RequestError }
import ./uncertainty { Uncertainty }

// `verdicts` and `stop` are the fit's. The variances come from those verdicts, because differences
// may take other steps here than the fit's did, and mustn't contradict what it said.
pub fn measure(
  observation_count: Size,
  parameters: [F64],
  verdicts: [Uncertainty],
  stop: Stop,
  options: Options,
  derivatives: Derivatives,
  residual: fn([F64], Int) -> F64,
  gradient: fn([F64], Int, edit [F64]),
) -> List<List<F64>> {
  if not stop.is_converged { fail RequestError.not_converged }

  task = Problem.new(observation_count, parameters, options, derivatives)
  errors = errors_of(verdicts)
  here = Descent.new(task, parameters, residual, gradient)
  sides = corners.sides_at(task, here.point, here.linear, residual).map(side => side.slopes)
  in_units(shape_of(task, here.point, sides), errors)
}

// Each parameter's standard error, where a fixed one's is 0.
fn errors_of(verdicts: [Uncertainty]) -> List<F64> {
  var errors = List<F64>()
  for j, verdict in verdicts {
    errors.push(match verdict {
      :standard_error(error) => error
      :fixed => 0.0
      else => fail RequestError.no_standard_error(j, verdict)
    })
  }

  errors
}

// The matrix with each parameter in units of its standard error, so that nothing can overflow.
fn shape_of(task: Problem, point: Point, sides: [Linear]) -> List<Column> {
  var errors = List<List<F64>>()
  for k in 0..sides.size {
    errors.push(errors_of(uncertainty.assess_sides(task, point, sides[k..k + 1])))
  }

  var shape = List<Column>()
  for k, side in sides {
    shares = List.filled_by(errors[k].size, j => {
      worst = errors.map(own => own[j]).max() else panic("there's always a side")
      if errors[k][j] == worst { 1.0 } else { errors[k][j] / worst }
    })

    own = of_side(task, side, shares)
    shape = if k == 0 { own } else { envelope.of(shape, own) }
  }

  shape
}

// The matrix with this side's correlations, and the given standard errors. Its entries are the dot
// products of one set of vectors, so no weighted sum's variance can be negative.
fn of_side(task: Problem, side: Linear, errors: [F64]) -> List<Column> {
  separated = uncertainty.separate(task, side)
  var vectors = errors.map(_ => List.filled(separated.rank, 0.0))
  for k, j in separated.order {
    // This is a row of the triangle's inverse.
    unit = List.filled_by(separated.rank, i => if i == k { 1.0 } else { 0.0 })
    row = qr.forward_substitute(separated.columns, unit)
    qr.add_multiple(edit vectors[j], errors[j] / qr.norm(row), row)
  }

  List.filled_by(errors.size, j => List.filled_by(errors.size, k => {
    if j == k { errors[j] * errors[j] } else { math.dot(vectors[j], vectors[k]) }
  }))
}

// Puts a shape in the caller's units. Only one triangle is read, so the result is symmetric.
fn in_units(shape: [Column], errors: [F64]) -> List<List<F64>> {
  matrix = List.filled_by(errors.size, j => List.filled_by(errors.size, k => {
    (first, last) = (min(j, k), max(j, k))
    scale = errors[first] * errors[last]
    if scale == 0.0 { return 0.0 }

    // An envelope's rounding can leave a variance just short of the squared error.
    if j == k { max(scale, scale * shape[j][j]) } else { scale * shape[first][last] }
  }))

  // A variance that underflows would pass for exact, or be too small for its covariances.
  for j, row in matrix {
    is_too_small = errors[j] > 0.0 and row[j] < F64.smallest_normal()
    if is_too_small or not row[..j + 1].all(entry => entry.is_finite()) {
      fail RequestError.variance_out_of_range(j)
    }
  }

  matrix
}
