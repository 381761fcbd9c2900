// Linear least squares by Householder reflections. They work on the matrix itself, whereas the
// normal equations would square its condition number and lose half the digits.

import math

// A matrix is a list of columns, which all have the same size.
pub type Column = List<F64>

// The Euclidean length, which is right even where the squares would overflow or underflow.
pub fn norm(values: [F64]) -> F64 {
  squares = math.dot(values, values)
  if squares.is_nan() or 1e-280 < squares < 1e280 { return squares.sqrt() }

  var largest = 0.0
  for x in values { largest = max(largest, x.abs()) }
  if largest == 0.0 or not largest.is_finite() { return largest }
  largest * math.sum_of(values, x => (x / largest) * (x / largest)).sqrt()
}

pub simd fn add_multiple(edit total: [F64], factor: F64, values: [F64]) {
  require total.size == values.size

  for i in 0..total.size { total[i] += factor * values[i] }
}

simd fn reflect(edit values: [F64], normal: [F64]) {
  add_multiple(edit values, -2.0 * math.dot(normal, values), normal)
}

// Zeroes column k below the diagonal, and reflects the later columns and the target to match.
fn eliminate(edit columns: [Column], edit target: [F64], k: Int) {
  length = norm(columns[k][k..])
  if length == 0.0 { return }

  // This sign avoids cancellation.
  diagonal = -length.copysign(columns[k][k])
  var normal = copy columns[k][k..]
  normal[0] -= diagonal
  normal_length = norm(normal)
  for edit x in normal { x /= normal_length }

  for j in k + 1..columns.size { reflect(edit columns[j][k..], normal) }
  reflect(edit target[k..], normal)
  columns[k][k..].fill(0.0)
  columns[k][k] = diagonal
}

// Makes the matrix upper triangular, and drops the rows that are left as zeros. The distance from
// `columns * x` to the target changes only by a constant in its square.
pub fn triangularize(edit columns: [Column], edit target: Column) {
  rows = min(columns.size, target.size)
  for k in 0..rows { eliminate(edit columns, edit target, k) }
  for edit column in columns { column = copy column[..rows] }
  target = copy target[..rows]
}

// Solves `triangle * x == target`, using as many rows and columns as the target has items.
pub fn back_substitute(triangle: [Column], target: [F64]) -> List<F64> {
  var x = copy target
  for k in reverse 0..x.size {
    x[k] /= triangle[k][k]
    factor = -x[k]
    add_multiple(edit x[..k], factor, triangle[k][..k])
  }

  x
}

// Returns the x that minimizes |columns * x - target|^2 + sum((penalties[j] * x[j])^2).
pub fn solve_damped(
  take columns: List<Column>,
  take target: Column,
  penalties: [F64],
) -> List<F64> {
  require penalties.size == columns.size

  rows = target.size
  for j, penalty in penalties {
    columns[j].grow_by(penalties.size, 0.0)
    columns[j][rows + j] = penalty
  }

  target.grow_by(penalties.size, 0.0)
  triangularize(edit columns, edit target)
  back_substitute(columns, target)
}

// The columns of a matrix, reordered so that the independent ones come first.
pub data Pivoted {
  order: List<Int>,  // Where each column was in the original.
  rank: Int,
  columns: List<Column>,  // The first `rank` are triangular.
  target: Column,
}

// Repeatedly picks the column that's farthest from the span of those already picked, until none
// is farther than `threshold`.
pub fn pivot(take columns: List<Column>, take target: Column, threshold: F64) -> Pivoted {
  var order = List.filled_by(columns.size, j => j), rank = 0
  for k in 0..min(columns.size, target.size) {
    var farthest = k, distance = 0.0
    for j in k..columns.size {
      remainder = norm(columns[j][k..])
      if remainder > distance { (farthest, distance) = (j, remainder) }
    }

    if distance <= threshold { break }
    columns.swap(k, farthest)
    order.swap(k, farthest)
    eliminate(edit columns, edit target, k)
    rank = k + 1
  }

  Pivoted { order, rank, columns, target }
}
