// Linear least squares by Householder reflections. They work on the matrix itself, whereas the
// normal equations would square its condition number and lose half the digits.

import math

// A matrix is a list of columns, which all have the same size.
pub type Column = List<F64>

// The Euclidean length, which is right even where the squares would overflow or underflow.
pub fn norm(values: [F64]) -> F64 {
  squares = math.dot(values, values)
  if squares.is_nan() or 1e-280 < squares < 1e280 { return squares.sqrt() }

  var largest = 0.0
  for x in values { largest = max(largest, x.abs()) }
  if largest == 0.0 or not largest.is_finite() { return largest }
  largest * math.sum_of(values, x => (x / largest) * (x / largest)).sqrt()
}

pub fn distance(a: [F64], b: [F64]) -> F64 {
  require a.size == b.size

  norm(List.filled_by(a.size, i => a[i] - b[i]))
}

pub simd fn add_multiple(edit total: [F64], factor: F64, values: [F64]) {
  require total.size == values.size

  for i in 0..total.size { total[i] += factor * values[i] }
}

simd fn reflect(edit values: [F64], normal: [F64]) {
  add_multiple(edit values, -2.0 * math.dot(normal, values), normal)
}

// Zeroes column k below the diagonal, and reflects the later columns and the target to match. The
// column must already be zero from row `end` on.
fn eliminate(edit columns: [Column], edit target: [F64], k: Int, end: Int) {
  length = norm(columns[k][k..end])
  if length == 0.0 { return }

  // This sign avoids cancellation.
  diagonal = -length.copysign(columns[k][k])
  var normal = copy columns[k][k..end]
  normal[0] -= diagonal
  normal_length = norm(normal)
  for edit x in normal { x /= normal_length }

  for j in k + 1..columns.size { reflect(edit columns[j][k..end], normal) }
  reflect(edit target[k..end], normal)
  columns[k][k..end].fill(0.0)
  columns[k][k] = diagonal
}

// Makes the matrix upper triangular, and drops the rows that are left as zeros. The distance from
// `columns * x` to the target changes only by a constant in its square.
pub fn triangularize(edit columns: [Column], edit target: Column) {
  rows = min(columns.size, target.size)
  for k in 0..rows { eliminate(edit columns, edit target, k, target.size) }
  for edit column in columns { column = copy column[..rows] }
  target = copy target[..rows]
}

// Solves `triangle * x == target`, using as many rows and columns as the target has items.
pub fn back_substitute(triangle: [Column], target: [F64]) -> List<F64> {
  var x = copy target
  for k in reverse 0..x.size {
    x[k] /= triangle[k][k]
    factor = -x[k]
    add_multiple(edit x[..k], factor, triangle[k][..k])
  }

  x
}

// The same, for the triangle's transpose.
pub fn forward_substitute(triangle: [Column], target: [F64]) -> List<F64> {
  var x = List<F64>()
  for k, wanted in target {
    x.push((wanted - math.dot(triangle[k][..k], x)) / triangle[k][k])
  }

  x
}

// Adds rows, so that sum((penalties[j] * x[j])^2) is added to |columns * x - target|^2.
pub fn damp(edit columns: [Column], edit target: Column, penalties: [F64]) {
  require penalties.size <= columns.size

  rows = target.size
  target.grow_by(penalties.size, 0.0)
  for edit column in columns { column.grow_by(penalties.size, 0.0) }
  for j, penalty in penalties { columns[j][rows + j] = penalty }
}

// The columns of a matrix, reordered so that the ones that have been picked come first.
pub data Pivoted {
  order: List<Int>,       // Where each column was in the original.
  rank: Int,              // How many have been picked.
  columns: List<Column>,  // The first `rank` are triangular.
  target: Column,
}

pub fn Pivoted.new(take columns: List<Column>, take target: Column) -> Pivoted {
  Pivoted { order: List.filled_by(columns.size, j => j), rank: 0, columns, target }
}

// How far the column at position k is from the span of those that have been picked.
pub fn Pivoted.distance(self, k: Int) -> F64 { norm(@columns[k][@rank..]) }

pub fn Pivoted.pick(edit self, k: Int) {
  @swap(@rank, k)
  eliminate(edit @columns, edit @target, @rank, @target.size)
  @rank += 1
}

// Undoes the pick of the column at position k, in quadratic time.
pub fn Pivoted.put_back(edit self, k: Int) {
  @rank -= 1
  for i in k..@rank {
    @swap(i, i + 1)
    eliminate(edit @columns, edit @target, i, i + 2)
  }
}

fn Pivoted.swap(edit self, a: Int, b: Int) {
  @columns.swap(a, b)
  @order.swap(a, b)
}

// Repeatedly picks the farthest column, until none is farther than `threshold`. `is_allowed` is
// given where a column was in the original.
pub fn Pivoted.pick_independent(edit self, threshold: F64, is_allowed: fn(Int) -> Bool) {
  for _ in @rank..@columns.size {
    var farthest: Int? = none, most = threshold
    for k in @rank..@columns.size {
      if not is_allowed(@order[k]) { continue }
      distance = @distance(k)
      if distance > most { (farthest, most) = (some(k), distance) }
    }

    @pick(farthest else return)
  }
}

// Picks the independent columns, which are farther than `threshold` from those before them.
pub fn pivot(take columns: List<Column>, take target: Column, threshold: F64) -> Pivoted {
  var pivoted = Pivoted.new(columns, target)
  pivoted.pick_independent(threshold, _ => true)
  pivoted
}
