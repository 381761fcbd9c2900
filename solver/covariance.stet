// The parameters' covariance matrix, by the linear approximation that gives their standard errors.

import math
import ./descent { Stop }
import ./envelope
import ./linear { Linear, error_margin }
import ./problem { Derivatives, Options, Point, Problem }
import ./qr { Column }
import ./survey { RequestError }
import ./uncertainty { Uncertainty }

// Standard errors that are closer than this share may come from the same side of a corner.
const same_side_share = 0.02

// `verdicts` and `stop` are the fit's. The variances come from those verdicts, because differences
// may take other steps here than the fit's did, and mustn't contradict what it said.
pub fn matrix_of(
  observation_count: Size,
  parameters: [F64],
  verdicts: [Uncertainty],
  stop: Stop,
  options: Options,
  derivatives: Derivatives,
  residual: fn([F64], Int) -> F64,
  gradient: fn([F64], Int, edit [F64]),
) -> List<List<F64>> {
  task = survey.pose(observation_count, parameters, stop, options, derivatives)
  errors = errors_of(verdicts)
  (point, found) = survey.measure(task, parameters, residual, gradient)
  sides = found.map(side => side.slopes)
  shape = Shape.of(task, point, sides)

  // One side's errors with another's correlations could look more precise than both.
  is_other_side = derivatives is :estimated and contradicts(task, sides, shape.errors, errors)
  in_units(shape.matrix, if is_other_side { shape.errors } else { errors }, errors)
}

// Says whether the errors that were measured again differ from the fit's by more than noise in the
// derivatives explains. That happens when a bound all but shuts out a side of a corner, and only
// one set of differences finds it.
fn contradicts(task: Problem, sides: [Linear], measured: [F64], errors: [F64]) -> Bool {
  if every j in 0..errors.size { measured[j].is_near(errors[j], same_side_share * errors[j]) } {
    return false
  }

  sides.all(side => {
    spreads = uncertainty.spreads(uncertainty.separate(task, side))
    spreads.all(spread => spread is some(blur) and error_margin * blur < same_side_share)
  })
}

// Each parameter's standard error, where a fixed one's is 0.
fn errors_of(verdicts: [Uncertainty]) -> List<F64> {
  claim if succeeds {
    result.size == verdicts.size and every j, verdict in verdicts {
      match verdict {
        :standard_error(error) => identical(result[j], error)
        :fixed => result[j] == 0.0
        else => false
      }
    }
  }

  var errors = List<F64>()
  for j, verdict in verdicts {
    errors.push(match verdict {
      :standard_error(error) => error
      :fixed => 0.0
      else => fail RequestError.no_standard_error(j, verdict)
    })
  }

  errors
}

// A covariance matrix with each parameter in units of its standard error, where nothing overflows.
data Shape { matrix: List<Column>, errors: List<F64> }

fn Shape.of(task: Problem, point: Point, sides: [Linear]) -> Shape {
  var by_side = List<List<F64>>()
  for k in 0..sides.size {
    by_side.push(errors_of(uncertainty.assess_sides(task, point, sides[k..k + 1])))
  }

  errors = List.filled_by(point.parameters.size, j => {
    by_side.map(own => own[j]).max() else panic("there's always a side")
  })

  var matrix = List<Column>()
  for k, own in by_side {
    shares =
      List.filled_by(own.size, j => if own[j] == errors[j] { 1.0 } else { own[j] / errors[j] })
    one = of_side(task, sides[k], shares)
    matrix = if k == 0 { one } else { envelope.of(matrix, one) }
  }

  Shape { matrix, errors }
}

// The matrix with this side's correlations, and the given standard errors. Its entries are the dot
// products of one set of vectors, so no weighted sum's variance can be negative.
fn of_side(task: Problem, side: Linear, errors: [F64]) -> List<Column> {
  separated = uncertainty.separate(task, side)
  var vectors = errors.map(_ => List.filled(separated.rank, 0.0))
  for k, j in separated.order {
    // This is a row of the triangle's inverse.
    unit = List.filled_by(separated.rank, i => if i == k { 1.0 } else { 0.0 })
    row = qr.forward_substitute(separated.columns, unit)
    qr.add_multiple(edit vectors[j], errors[j] / qr.norm(row), row)
  }

  List.filled_by(errors.size, j => List.filled_by(errors.size, k => {
    if j == k { errors[j] * errors[j] } else { math.dot(vectors[j], vectors[k]) }
  }))
}

// Multiplies a shape by its units, and leaves no variance below the square of the fit's error.
// Only one triangle is read, so the result is symmetric.
fn in_units(shape: [Column], units: [F64], errors: [F64]) -> List<List<F64>> {
  claim if succeeds {
    result.size == errors.size and every row in result { row.size == errors.size }
  }

  claim if succeeds {
    every j in 0..errors.size {
      every k in 0..errors.size {
        result[j][k].is_finite() and identical(result[j][k], result[k][j])
      }
    }
  }

  claim if succeeds {
    every j, error in errors {
      if error == 0.0 {
        every entry in result[j] { entry == 0.0 }
      } else {
        not (result[j][j] < error * error)
      }
    }
  }

  matrix = List.filled_by(errors.size, j => List.filled_by(errors.size, k => {
    if errors[j] == 0.0 or errors[k] == 0.0 { return 0.0 }
    (first, last) = (min(j, k), max(j, k))
    entry = units[first] * units[last] * shape[first][last]
    if j == k { max(entry, errors[j] * errors[j]) } else { entry }
  }))

  // A variance that underflows would pass for exact, or be too small for its covariances.
  for j, row in matrix {
    is_too_small = errors[j] > 0.0 and row[j] < F64.smallest_normal()
    if is_too_small or not row[..j + 1].all(entry => entry.is_finite()) {
      fail RequestError.variance_out_of_range(j)
    }
  }

  matrix
}
