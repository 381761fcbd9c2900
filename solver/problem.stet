// What the caller asked for, and the only calls of the caller's model.

import math
import ./qr { Column }

pub data Options {
  // The most steps to take. With 0, the result describes the starting guess.
  max_iterations: Size = 1000,

  // The fit has converged once another step promises to remove less than this share of the loss.
  tolerance: F64 = 1e-14,
}

// Why a fit couldn't begin. A number is the index of a parameter or an observation.
pub type FitError =
  | no_observations
  | invalid_tolerance
  | start_not_finite(Int)
  | residual_not_finite(Int)
  | loss_not_finite
  | derivative_not_finite(Int)

FitError is Shown {
  fn text(self) -> Text {
    match self {
      :no_observations => "there are no observations to fit"
      :invalid_tolerance => "the tolerance must be at least 0 and less than 1"
      :start_not_finite(j) => "the starting guess for parameter {j} isn't finite"
      :residual_not_finite(i) => "the residual of observation {i} isn't finite at the start"
      :loss_not_finite => "the loss overflows at the start"
      :derivative_not_finite(j) => "the derivative by parameter {j} isn't finite at the start"
    }
  }
}

pub type Derivatives = supplied | estimated

pub type Problem { rows: Int, pub readonly derivatives: Derivatives }

// Parameters at which the model has been evaluated.
pub type Point {
  pub readonly parameters: List<F64>,
  pub readonly residuals: Column,
  pub readonly loss: F64,
}

pub fn Problem.new(
  observation_count: Int,
  start: [F64],
  options: Options,
  derivatives: Derivatives,
) -> Problem {
  if observation_count == 0 { fail FitError.no_observations }
  if not (0.0 <= options.tolerance < 1.0) { fail FitError.invalid_tolerance }
  for j, value in start {
    if not value.is_finite() { fail FitError.start_not_finite(j) }
  }

  Problem { rows: observation_count, derivatives }
}

pub fn Problem.residuals(self, parameters: [F64], residual: fn([F64], Int) -> F64) -> Column {
  List.filled_by(@rows, i => residual(parameters, i))
}

// The derivatives of the residuals, with a column for each parameter.
pub fn Problem.jacobian(
  self,
  parameters: [F64],
  gradient: fn([F64], Int, edit [F64]),
) -> List<Column> {
  var columns = parameters.map(_ => List.filled(@rows, 0.0))
  var slopes = List.filled(parameters.size, 0.0)
  for i in 0..@rows {
    slopes.fill(0.0)
    gradient(parameters, i, edit slopes)
    for j, slope in slopes { columns[j][i] = slope }
  }

  columns
}

pub fn Problem.evaluate(self, parameters: [F64], residual: fn([F64], Int) -> F64) -> Point {
  residuals = @residuals(parameters, residual)
  if residuals.find_where(r => not r.is_finite()) is some(i) {
    fail FitError.residual_not_finite(i)
  }

  loss = math.dot(residuals, residuals)
  if not loss.is_finite() { fail FitError.loss_not_finite }
  Point { parameters, residuals, loss }
}
