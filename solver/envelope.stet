// One covariance matrix that stands for both sides of a corner.
//
// Taking the larger of each entry won't do, and nor will one side's correlations with the larger
// errors. Either can make a weighted sum look more precise than both sides do.

import math
import ./qr { Column }

// Rotations converge quadratically, and about ten sweeps are enough.
const max_sweeps = 60

// Of the matrices that give no weighted sum less variance than `a` or `b` does, this has the least
// trace. As with the larger of two numbers, that's (a + b + |a - b|) / 2. Both must be symmetric,
// with no entry above about 1.
pub fn of(a: [Column], b: [Column]) -> List<Column> {
  require a.size == b.size

  var gaps = copy a, total = copy a
  for j, column in b {
    qr.add_multiple(edit gaps[j], -1.0, column)
    qr.add_multiple(edit total[j], 1.0, column)
  }

  // Each axis adds a multiple of its own square, so none can make a variance negative.
  for axis in principal_axes(condense(gaps)) {
    length = qr.norm(axis)
    if length == 0.0 { continue }
    for j, x in axis { qr.add_multiple(edit total[j], x / length, axis) }
  }

  total.map(column => column.map(x => 0.5 * x))
}

// Columns whose squares add up to the same as a symmetric matrix's. These are usually few, and
// nearly perpendicular already, which spares most of the rotations.
fn condense(take matrix: List<Column>) -> List<Column> {
  zeros = matrix.map(_ => 0.0)
  pivoted = qr.pivot(matrix, zeros, 16.0 * F64.epsilon())
  var columns = List.filled(pivoted.rank, zeros)
  for k, j in pivoted.order {
    for i, edit column in columns { column[j] = pivoted.columns[k][i] }
  }

  columns
}

// The matrix's left singular vectors, each as long as its singular value. Pairs of columns are
// rotated until they're all perpendicular (Hestenes, 1958).
fn principal_axes(take columns: List<Column>) -> List<Column> {
  for _ in 0..max_sweeps {
    var is_settled = true
    for j in 0..columns.size {
      for k in 0..j {
        angle = angle_to_square(columns[j], columns[k]) else continue
        columns.edit_two(j, k, (edit x, edit y) => rotate(edit x, edit y, angle.cos(), angle.sin()))
        is_settled = false
      }
    }

    if is_settled { break }
  }

  columns
}

// The rotation that makes two columns perpendicular, or none if its effect is lost in rounding.
fn angle_to_square(x: [F64], y: [F64]) -> F64? {
  (overlap, x_length, y_length) = (math.dot(x, y), qr.norm(x), qr.norm(y))
  if overlap.abs() <= F64.epsilon() * (x_length + y_length + x_length * y_length) { return none }
  0.5 * (2.0 * overlap / ((y_length - x_length) * (y_length + x_length))).atan()
}

simd fn rotate(edit x: [F64], edit y: [F64], cosine: F64, sine: F64) {
  require x.size == y.size

  for i in 0..x.size {
    (x[i], y[i]) = (cosine * x[i] - sine * y[i], sine * x[i] + cosine * y[i])
  }
}
