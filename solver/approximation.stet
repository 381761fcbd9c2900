// Takes the model's linear approximation, by the caller's derivatives or else by differences.

import ./bounds { are_within }
import ./differences
import ./linear { Derivative, Linear, Spacing }
import ./problem { FitError, Point, Problem }

// Evaluates the model at these parameters, and takes its derivatives afresh.
pub fn at(
  problem: Problem,
  parameters: [F64],
  residual: fn([F64], Int) -> F64,
  gradient: fn([F64], Int, edit [F64]),
) -> (Point, Linear) {
  proved require are_within(parameters, problem.bounds)
  claim if succeeds { identical(result.0.parameters, parameters) }

  point = problem.evaluate(parameters, residual)
  slopes = around(problem, point, [], residual, gradient)
  (point, slopes)
}

// Differences begin with `spacings`, which are the previous point's, or empty if there's none.
pub fn around(
  problem: Problem,
  point: Point,
  spacings: [Spacing],
  residual: fn([F64], Int) -> F64,
  gradient: fn([F64], Int, edit [F64]),
) -> Linear {
  proved require are_within(point.parameters, problem.bounds)

  var derivatives = List<Derivative>()
  match problem.derivatives {
    :supplied => for j, column in take problem.jacobian(point, gradient) {
      derivatives.push(Derivative.of(column) else fail FitError.derivative_not_finite(j))
    }
    :estimated => derivatives = differences.estimate_all(problem, point, spacings, residual)
  }

  Linear.new(derivatives, point.discounted_residuals())
}
