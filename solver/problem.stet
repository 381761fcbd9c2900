// What the caller asked for, and the only calls of the caller's model.

import ./bounds { Bound, are_within }
import ./losses { Loss }
import ./qr { Column }

// Where the standard errors get the size of the noise.
pub type Noise =
  | from_residuals  // The weights are only relative, and the fit's own scatter sets the size.
  | from_weights    // Each weight is exactly 1 / variance.

pub data Options {
  // One for each observation, or an empty list if all are 1. A weight multiplies the squared
  // residual, so it's usually 1 / variance. An observation with weight 0 is never looked at.
  weights: List<F64> = [],

  // One for each parameter, or an empty list if none is bounded.
  bounds: List<Bound> = [],

  loss: Loss = :squared,
  noise: Noise = :from_residuals,

  // The most steps to take. With 0, the result describes the starting guess.
  max_iterations: Size = 1000,

  // The fit has converged once another step promises to remove less than this share of the loss.
  // With a robust loss, an outlier counts here only as much as it pulls on the fit.
  tolerance: F64 = 1e-14,
}

// Why a fit couldn't begin. A number is the index of a parameter or an observation.
pub type FitError =
  | no_observations
  | wrong_weight_count
  | invalid_weight(Int)
  | invalid_loss_scale
  | invalid_tolerance
  | wrong_bound_count
  | invalid_bound(Int)
  | start_not_finite(Int)
  | start_out_of_bounds(Int)
  | residual_not_finite(Int)
  | loss_not_finite
  | derivative_not_finite(Int)

pub spec fn FitError.blames_model(self) -> Bool {
  self is :residual_not_finite(_) | :loss_not_finite | :derivative_not_finite(_)
}

FitError is Shown {
  fn text(self) -> Text {
    match self {
      :no_observations => "there are no observations with a weight above 0"
      :wrong_weight_count => "there must be one weight for each observation, or none at all"
      :invalid_weight(i) => "the weight of observation {i} is negative or isn't finite"
      :invalid_loss_scale => "the loss's scale must be finite and above 0"
      :invalid_tolerance => "the tolerance must be at least 0 and less than 1"
      :wrong_bound_count => "there must be one bound for each parameter, or none at all"
      :invalid_bound(j) => "the bound on parameter {j} has a NaN, or its low is above its high"
      :start_out_of_bounds(j) => "the starting guess for parameter {j} is outside its bound"
      :start_not_finite(j) => "the starting guess for parameter {j} isn't finite"
      :residual_not_finite(i) => "the residual of observation {i} isn't finite at the start"
      :loss_not_finite => "the loss overflows at the start"
      :derivative_not_finite(j) => "the derivative by parameter {j} isn't finite at the start"
    }
  }
}

pub type Derivatives = supplied | estimated

// An observation that counts, and the square root of its weight.
data Row { observation: Int, factor: F64 }

pub type Problem {
  rows: List<Row>,
  pub readonly bounds: List<Bound>,
  pub readonly loss: Loss,
  pub readonly noise: Noise,
  pub readonly derivatives: Derivatives,
}
  claim every bound in @bounds { bound.low <= bound.high }

// Parameters at which the model has been evaluated.
pub type Point {
  pub readonly parameters: List<F64>,
  pub readonly residuals: Column,  // Weighted, with one for each row.
  pub readonly discounts: Column,  // What the loss multiplies each row by, around this point.
  pub readonly loss: F64,
}
  claim @loss.is_finite() and every residual in @residuals { residual.is_finite() }

// The indexes, among the first `count`, of the observations that aren't left out.
pub spec fn Options.counted(self, count: Int) -> [Int] {
  claim every observation in result { 0 <= observation < count }

  range_list(0, count).filter(observation => (@weights.get(observation) else 1.0) > 0.0)
}

// What an observation's residual is multiplied by.
pub spec fn Options.factor_of(self, observation: Int) -> F64 {
  if @weights.get(observation) is some(weight) { weight.sqrt() } else { 1.0 }
}

spec fn Options.has_valid_weights(self, observation_count: Int) -> Bool {
  (@weights.is_empty() or @weights.size == observation_count)
    and every weight in @weights { weight >= 0.0 and weight.is_finite() }
}

spec fn are_rows_of(rows: [Row], count: Int, options: Options) -> Bool {
  counted = options.counted(count)
  rows.size == counted.size and every k, row in rows {
    row.observation == counted[k] and identical(row.factor, options.factor_of(counted[k]))
  }
}

fn weighted_rows(observation_count: Size, options: Options) -> List<Row> {
  claim succeeds == options.has_valid_weights(observation_count)
  claim if fails error { not error.blames_model() }
  claim if succeeds { are_rows_of(result, observation_count, options) }

  weights = options.weights
  if weights.is_empty() {
    return List.filled_by(observation_count, observation => Row { observation, factor: 1.0 })
  }

  if weights.size != observation_count { fail FitError.wrong_weight_count }
  var rows = List<Row>()
  for observation, weight in weights {
    if weight < 0.0 or not weight.is_finite() { fail FitError.invalid_weight(observation) }
    if weight > 0.0 { rows.push(Row { observation, factor: weight.sqrt() }) }
  }

  rows
}

pub spec fn Problem.is_posed_by(self, observation_count: Int, options: Options) -> Bool {
  are_rows_of(@rows, observation_count, options) and identical(@loss, options.loss)
}

// All that README.md asks of the options and the start.
pub spec fn Options.are_valid(self, observation_count: Int, start: [F64]) -> Bool {
  has_valid_scale = match @loss {
    :squared => true
    :huber(scale) | :soft_l1(scale) | :cauchy(scale) => 0.0 < scale < F64.infinity()
  }

  has_valid_start = if @bounds.is_empty() {
    every value in start { value.is_finite() }
  } else {
    are_within(start, @bounds)
  }

  @has_valid_weights(observation_count)
    and @counted(observation_count).size > 0
    and has_valid_scale
    and 0.0 <= @tolerance < 1.0
    and has_valid_start
}

pub fn Problem.new(
  observation_count: Size,
  start: [F64],
  options: Options,
  derivatives: Derivatives,
) -> Problem {
  claim succeeds == options.are_valid(observation_count, start)
  claim if fails error { not error.blames_model() }
  claim if succeeds {
    are_within(start, result.bounds)
      and (options.bounds.is_empty() or identical(result.bounds, options.bounds))
  }

  claim if succeeds and options.bounds.is_empty() {
    every bound in result.bounds { bound == Bound {} }
  }

  claim if succeeds { result.is_posed_by(observation_count, options) }

  rows = weighted_rows(observation_count, options)
  if rows.is_empty() { fail FitError.no_observations }
  if not losses.is_valid(options.loss) { fail FitError.invalid_loss_scale }
  if not (0.0 <= options.tolerance < 1.0) { fail FitError.invalid_tolerance }

  bounds = if options.bounds.is_empty() { start.map(_ => Bound {}) } else { options.bounds }
  if bounds.size != start.size { fail FitError.wrong_bound_count }
  for j, value in start {
    if not (bounds[j].low <= bounds[j].high) { fail FitError.invalid_bound(j) }
    if not value.is_finite() { fail FitError.start_not_finite(j) }
    if not (bounds[j].low <= value <= bounds[j].high) { fail FitError.start_out_of_bounds(j) }
  }

  Problem { rows, bounds, loss: options.loss, noise: options.noise, derivatives }
}

// The same problem, with the `held` parameters fixed where they are.
pub fn Problem.holding(self, held: [Int], parameters: [F64]) -> Problem {
  proved require are_within(parameters, @bounds)
  claim are_within(parameters, result.bounds)
  claim every j, bound in result.bounds {
    @bounds[j].low <= bound.low and bound.high <= @bounds[j].high
  }

  bounds = List.filled_by(@bounds.size, j => {
    if held.has(j) { Bound.fixed(parameters[j]) } else { @bounds[j] }
  })

  Problem { ..self, bounds }
}

// The nearest parameters within the bounds, or none if they wouldn't be finite.
pub fn Problem.confine(self, wanted: [F64]) -> List<F64>? {
  require wanted.size == @bounds.size

  claim if result is some(parameters) { are_within(parameters, @bounds) }

  var confined = List<F64>()
  for j, bound in @bounds {
    value = wanted[j].clamp(bound.low, bound.high)
    if not value.is_finite() { return none }
    confined.push(value)
  }

  confined
}

// A claim that uses this only covers a model with no effects, whose answers can't change.
pub spec fn Problem.loss_at(self, parameters: [F64], residual: fn([F64], Int) -> F64) -> F64 {
  losses.total(@loss, @rows.map(row => row.factor * residual(parameters, row.observation)))
}

// The same, in terms of what the caller gave.
pub spec fn Options.loss_at(
  self,
  count: Size,
  parameters: [F64],
  residual: fn([F64], Int) -> F64,
) -> F64 {
  losses.total(@loss, @counted(count).map(i => @factor_of(i) * residual(parameters, i)))
}

// The rows stand for the caller's weights, so both give one loss.
pub proof fn Problem.keeps_loss(
  self,
  count: Size,
  options: Options,
  parameters: [F64],
  residual: fn([F64], Int) -> F64,
) {
  require @is_posed_by(count, options)
  claim identical(@loss_at(parameters, residual), options.loss_at(count, parameters, residual))
}

pub fn Problem.residuals(self, parameters: [F64], residual: fn([F64], Int) -> F64) -> Column {
  proved require are_within(parameters, @bounds)

  @rows.map(row => row.factor * residual(parameters, row.observation))
}

// The derivatives of the discounted residuals, with a column for each parameter. A fixed
// parameter's is zero.
pub fn Problem.jacobian(self, point: Point, gradient: fn([F64], Int, edit [F64])) -> List<Column> {
  proved require are_within(point.parameters, @bounds)

  parameters = point.parameters
  var columns = parameters.map(_ => List.filled(@rows.size, 0.0))
  var slopes = List.filled(parameters.size, 0.0)
  for i, row in @rows {
    slopes.fill(0.0)
    gradient(parameters, row.observation, edit slopes)
    for j, slope in slopes {
      if not @bounds[j].is_fixed() { columns[j][i] = point.discounts[i] * row.factor * slope }
    }
  }

  columns
}

pub fn Problem.evaluate(self, parameters: [F64], residual: fn([F64], Int) -> F64) -> Point {
  proved require are_within(parameters, @bounds)
  claim if succeeds { identical(result.parameters, parameters) }
  claim if succeeds { identical(result.loss, @loss_at(parameters, residual)) }

  residuals = @residuals(parameters, residual)
  if residuals.find_where(r => not r.is_finite()) is some(i) {
    fail FitError.residual_not_finite(@rows[i].observation)
  }

  loss = losses.total(@loss, residuals)
  if not loss.is_finite() { fail FitError.loss_not_finite }
  Point { parameters, residuals, discounts: residuals.map(r => losses.discount(@loss, r)), loss }
}

// A nearby point that keeps the center's discounts, so that their derivatives can be compared.
pub fn Problem.evaluate_beside(
  self,
  center: Point,
  parameters: [F64],
  residual: fn([F64], Int) -> F64,
) -> Point {
  proved require are_within(parameters, @bounds)

  Point { ..@evaluate(parameters, residual), discounts: center.discounts }
}

// The residuals of the plain least squares problem that stands in for the loss around this point.
pub fn Point.discounted_residuals(self) -> Column {
  List.filled_by(@residuals.size, i => @discounts[i] * @residuals[i])
}

// The norm of how hard the residuals pull on the fit. For a squared loss that's their own norm.
// For a robust one, no outlier can dominate it.
pub fn Point.scatter(self) -> F64 {
  qr.norm(List.filled_by(@residuals.size, i => @discounts[i] * (@discounts[i] * @residuals[i])))
}

// Says whether the residuals aren't 0, but are too small for their squares to keep a float's
// digits.
pub fn Point.has_underflowed(self) -> Bool { 0.0 < @scatter() < F64.smallest_normal().sqrt() }
