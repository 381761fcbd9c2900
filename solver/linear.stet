// The linear approximation of the residuals around a point, and the steps that it suggests.

import math
import ./bounded
import ./bounds { Bound }
import ./indexes { indexes_where }
import ./qr { Column, Pivoted }

// Even an exact derivative is blurred by rounding, in the model and in the factorization.
const least_relative_error = 1e-12

// A column only counts as information if it stands out from its own error by this factor.
pub const error_margin = 10.0

pub fn is_informative(relative_error: F64) -> Bool { relative_error * error_margin < 1.0 }

// The step that a finite difference used, and how accurate it was when the search chose it.
pub data Spacing { step: F64, relative_error: F64 }

// The derivatives of all the residuals by one parameter.
pub type Derivative {
  pub readonly column: Column,
  pub readonly norm: F64,
  pub readonly relative_error: F64,  // At most 1, which says that nothing is known.
  pub spacing: Spacing,              // Its step is 0 if it wasn't a finite difference.
}

// Takes the likely norm of the column's error. Returns none if anything isn't finite.
pub fn Derivative.of(take column: Column, error: F64 = 0.0, step: F64 = 0.0) -> Derivative? {
  norm = qr.norm(column)
  if not norm.is_finite() or not error.is_finite() { return none }
  relative_error = if error < norm { max(error / norm, least_relative_error) } else { 1.0 }
  Derivative { column, norm, relative_error, spacing: Spacing { step, relative_error } }
}

// After a step, the residuals are about `columns * (norms * step) - target`, up to a rotation.
// Each column has length 1 or 0, so that nothing here depends on the parameters' units.
pub type Linear {
  columns: List<Column>,
  target: Column,
  pub readonly norms: List<F64>,
  pub readonly relative_errors: List<F64>,
  pub readonly spacings: List<Spacing>,
}

pub fn Linear.new(take derivatives: List<Derivative>, residuals: [F64]) -> Linear {
  norms = derivatives.map(derivative => derivative.norm)
  relative_errors = derivatives.map(derivative => derivative.relative_error)
  spacings = derivatives.map(derivative => derivative.spacing)
  var columns = List<Column>()
  for j, derivative in take derivatives {
    var column = take derivative.column
    if norms[j] > 0.0 {
      for edit x in column { x /= norms[j] }
    }

    columns.push(column)
  }

  var target = residuals.map(r => -r)
  qr.triangularize(edit columns, edit target)
  Linear { columns, target, norms, relative_errors, spacings }
}

// Says whether parameter j's derivative stands out from its error.
pub fn Linear.has_slope(self, j: Int) -> Bool { is_informative(@relative_errors[j]) }

// The parameters that are free to move, and have a slope.
pub fn Linear.detected(self, bounds: [Bound]) -> List<Int> {
  indexes_where(bounds.size, j => not bounds[j].is_fixed() and @has_slope(j))
}

// Sorts the given parameters into those that the derivatives can tell apart, and the rest. The
// result's order holds parameter indexes, and each of its columns is in units of its own error.
pub fn Linear.separate(self, parameters: [Int]) -> Pivoted {
  claim every j in result.order { parameters.has(j) }

  var pivoted = qr.pivot(@in_error_units(parameters), @target, error_margin)
  pivoted.order = pivoted.order.map(k => parameters[k])
  pivoted
}

fn Linear.in_error_units(self, parameters: [Int]) -> List<Column> {
  parameters.map(j => @columns[j].map(x => x / @relative_errors[j]))
}

// The rate at which the residuals' length falls as parameter j rises, times that length, in the
// units of the column. Its square is the most that moving j alone could take off the loss.
pub fn Linear.pull(self, j: Int) -> F64 { math.dot(@columns[j], @target) }

// How far the residuals at a difference's probes were from a parabola.
pub fn Linear.roughness(self, j: Int) -> F64 { @relative_errors[j] * @norms[j] * @spacings[j].step }

// How far rounding may move the residuals: as far as changing the parameters' last few bits would.
pub fn rounding(parameters: [F64], norms: [F64]) -> F64 {
  math.sum_of_pairs(parameters, norms, (value, norm) => 16.0 * F64.epsilon() * value.abs() * norm)
}

// How much the loss should fall after a step.
pub fn Linear.promise(self, step: [F64]) -> F64 {
  var change = List.filled(@target.size, 0.0)
  for j, column in @columns { qr.add_multiple(edit change, step[j] * @norms[j], column) }
  2.0 * math.dot(change, @target) - math.dot(change, change)
}

pub data Move {
  parameters: List<F64>,
  reach: F64,            // The square root of the gain.
  redundant: List<Int>,  // These were left alone, because others could stand in for them.
}

// The Levenberg-Marquardt step from `here`. It's the change in the `moving` parameters, within the
// bounds, that minimizes the approximate loss plus `damping * sum((scales[j] * step[j])^2)`.
pub fn Linear.best_move(
  self,
  here: [F64],
  bounds: [Bound],
  moving: [Int],
  damping: F64 = 0.0,
  scales: [F64] = [],
) -> Move {
  var columns = @in_error_units(moving), target = copy @target
  if damping > 0.0 {
    penalties = moving.map(j => damping.sqrt() * (scales[j] / @norms[j]) / @relative_errors[j])
    qr.damp(edit columns, edit target, penalties)
  }

  limits = moving.map(j => Bound {
    low: (bounds[j].low - here[j]) * @norms[j] * @relative_errors[j],
    high: (bounds[j].high - here[j]) * @norms[j] * @relative_errors[j],
  })

  solution = bounded.solve(columns, target, limits, error_margin)
  var parameters = copy here, redundant = List<Int>()
  for k, j in moving {
    x = solution.x[k]
    if solution.is_redundant[k] { redundant.push(j) }
    if x != 0.0 and limits[k].touches(x) {
      parameters[j] = if x > 0.0 { bounds[j].high } else { bounds[j].low }  // A sum could miss it.
    } else {
      parameters[j] += x / @relative_errors[j] / @norms[j]
    }
  }

  Move { parameters, reach: solution.reach, redundant }
}

// It allows the steps whose dot product with it isn't negative.
pub type Wall = List<F64>

// Crossing a wall counts this many times as much as a residual, which leaves a breach that's lost
// in rounding.
const wall_weight = 1e7

// A move counts this much, so that one with no effect on this side is no longer than a wall needs.
const move_weight = 1e-6

// The change in the `moving` parameters that minimizes the approximate loss, within the walls and
// the bounds. Their scales must be above 0, but their derivatives needn't be.
pub fn Linear.best_step_within(
  self,
  walls: [Wall],
  here: [F64],
  bounds: [Bound],
  moving: [Int],
  scales: [F64],
) -> List<F64> {
  normals = walls.map(wall => moving.map(j => wall[j] / scales[j])).filter(n => qr.norm(n) > 0.0)
  var columns = moving.map(j => @columns[j].map(x => x * (@norms[j] / scales[j])))
  for k, edit column in columns {
    column = normals.map(normal => wall_weight * (normal[k] / qr.norm(normal))) + column
  }

  var target = normals.map(_ => 0.0) + @target
  var limits = moving.map(j => Bound {
    low: (bounds[j].low - here[j]) * scales[j],
    high: (bounds[j].high - here[j]) * scales[j],
  })

  // Each wall's row has an unknown of its own, which takes up any distance on the allowed side.
  for k in 0..normals.size {
    columns.push(List.filled_by(target.size, i => if i == k { -wall_weight } else { 0.0 }))
    limits.push(Bound { low: 0.0 })
  }

  qr.damp(edit columns, edit target, moving.map(_ => move_weight))
  solution = bounded.solve(columns, target, limits, 0.0)
  var step = here.map(_ => 0.0)
  for k, j in moving { step[j] = solution.x[k] / scales[j] }
  step
}

// Records that these parameters have no one slope, as on a corner.
pub fn Linear.forget_slopes(edit self, parameters: [Int]) {
  for j in parameters { @relative_errors[j] = 1.0 }
}

// Leaves out each derivative that's lost in its error. Beside a corner, one that should be 0 may
// have been measured across it instead.
pub fn Linear.known_part(self) -> Linear {
  var known = copy self
  for j, error in @relative_errors {
    if not is_informative(error) { known.norms[j] = 0.0 }
  }

  known
}
