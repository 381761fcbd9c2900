// The rules in NOTES.md, tried on models, bounds and data that are as awkward as possible.

import leastsq { Bound, Fit, FitError, Options, RequestError }
import random
import ./calls { Derivatives, supplied_if }
import ./checks { check_allowed, check_covariance }
import ./models { Row, all_losses }
import ./textbook { textbook_cost }

const odd_numbers = [0.0, 1.0, -1.0, 0.5, 3.0, 5e-324, 1e-300, -1e-17, 1e9, -1e150, 1e308, -1e308]

fn odd_number(edit rng: random.Rng) -> F64 {
  if rng.chance(0.7) { rng.normal() } else { odd_numbers[rng.below(odd_numbers.size)] }
}

type Shape = straight | exponential | root | logarithm | pole | kink | stairs | hole | noise | flat

fn Shape.at(self, x: F64) -> F64 {
  match self {
    :straight => x
    :exponential => x.exp()
    :root => x.sqrt()
    :logarithm => x.abs().ln()
    :pole => 1.0 / x
    :kink => x.abs()
    :stairs => x.floor()
    :hole => if x.floor_mod(1.0) > 0.8 { F64.nan() } else { x }
    :noise => F64(x.bits() % 1009) / 1009.0
    :flat => 1.0
  }
}

fn residual_of(shapes: [Shape], p: [F64], observation: Row) -> F64 {
  var total = -observation.y
  for j, shape in shapes { total += observation.factors[j] * shape.at(p[j]) }
  total
}

fn plain_loss(shapes: [Shape], p: [F64], observations: [Row], options: Options) -> F64 {
  var total = 0.0
  for i, weight in options.weights {
    if weight == 0.0 { continue }
    total += textbook_cost(options.loss, weight.sqrt() * residual_of(shapes, p, observations[i]))
  }

  total
}

data Model { shapes: List<Shape>, bounds: List<Bound>, derivatives: Derivatives }

fn Model.residual(self, p: [F64], observation: Row) -> F64 {
  check_allowed(p, @bounds)
  residual_of(@shapes, p, observation)
}

// These derivatives are wrong for most shapes, which mustn't break any rule either.
fn Model.gradient(self, p: [F64], observation: Row, edit slopes: [F64]) {
  check_allowed(p, @bounds)
  for j, shape in @shapes { slopes[j] = observation.factors[j] * shape.at(p[j]) }
}

// Returns false if the fit was refused.
fn check_random_fit(edit rng: random.Rng, check_more: fn(Fit, Model, [Row], Options)) -> Bool {
  shapes = List.filled_by(rng.below(5), _ => Shape.all[rng.below(Shape.all.size)])
  start = shapes.map(_ => odd_number(edit rng))
  bounds = start.map(value => Bound {
    low: if rng.chance(0.5) { value - odd_number(edit rng).abs() } else { -F64.infinity() },
    high: if rng.chance(0.5) { value + odd_number(edit rng).abs() } else { F64.infinity() },
  })

  observations = List.filled_by(rng.between(1, 6), _ => Row {
    factors: shapes.map(_ => odd_number(edit rng)),
    y: odd_number(edit rng),
  })

  scale = max(odd_number(edit rng).abs(), 5e-324)
  options = Options {
    bounds,
    weights: observations.map(_ => odd_number(edit rng).abs()),
    loss: all_losses(scale)[rng.below(4)],
    noise: if rng.chance(0.5) { :from_residuals } else { :from_weights },
    max_iterations: rng.below(20),
  }

  model = Model { shapes, bounds, derivatives: supplied_if(not rng.chance(0.5)) }
  fit = model.derivatives.fit(
    observations,
    start,
    (p, observation) => model.residual(p, observation),
    (p, observation, edit slopes) => model.gradient(p, observation, edit slopes),
    options,
  ) catch e {
    expect e is :no_observations
      | :residual_not_finite(_)
      | :loss_not_finite
      | :derivative_not_finite(_)
    return false
  }

  check_allowed(fit.parameters, bounds)
  expect fit.loss <= fit.start_loss and fit.iterations <= options.max_iterations
  for (loss, parameters) in [(fit.start_loss, start), (fit.loss, fit.parameters)] {
    expect plain_loss(shapes, parameters, observations, options)
      .is_near(loss, 1e-13 * loss + 1e-320)
  }

  for j in 0..shapes.size {
    if fit.standard_error(j) is some(error) { expect error.is_finite() and error >= 0.0 }
  }

  check_more(fit, model, observations, options)
  true
}

test "no model makes a fit worse, leave its bounds or give a nonfinite result" (seed: u32) {
  var rng = random.new(seed), fitted = 0
  for _ in 0..40 {
    if check_random_fit(edit rng, (_, _, _, _) => {}) { fitted += 1 }
  }

  expect fitted > 0
}

// A request takes differences afresh, and they can overflow where the fit's longer ones didn't.
fn check_overflow(refusal: FitError, model: Model) {
  expect refusal is :derivative_not_finite(_) and model.derivatives is :estimated
}

fn check_intervals(fit: Fit, model: Model, observations: [Row], options: Options) {
  for j, bound in model.bounds {
    interval = model.derivatives.interval(
      fit,
      j,
      observations,
      (p, observation) => model.residual(p, observation),
      (p, observation, edit slopes) => model.gradient(p, observation, edit slopes),
      options,
    ) catch e {
      expected = if fit.stop.is_converged { RequestError.limit_not_finite } else { :not_converged }
      match e {
        RequestError(refusal) => expect refusal == expected
        FitError(refusal) => check_overflow(refusal, model)
      }

      continue
    }

    match interval {
      :between(low, high) => {
        check_allowed([low.value, high.value], [bound, bound])
        expect low.value <= fit.parameters[j] <= high.value and fit.standard_error(j) is not none
        expect low.kind != :at_bound or low.value == bound.low
        expect high.kind != :at_bound or high.value == bound.high
      }
      :better_fit(better) => {
        check_allowed(better, model.bounds)
        expect plain_loss(model.shapes, better, observations, options) < fit.loss
      }
      :unavailable(reason) =>
        expect reason == fit.uncertainties[j] and fit.standard_error(j) is none
    }
  }
}

test "no model makes an interval miss its fit, leave its bounds or be nonfinite" (seed: u32) {
  var rng = random.new(seed)
  for _ in 0..4 { _ = check_random_fit(edit rng, check_intervals) }
}

// The function is the residual of an observation, which may be one that has no weight.
fn check_derived(fit: Fit, model: Model, observations: [Row], options: Options) {
  found = model.derivatives.derive(
    fit,
    p => model.residual(p, observations[0]),
    observations,
    (p, observation) => model.residual(p, observation),
    (p, observation, edit slopes) => model.gradient(p, observation, edit slopes),
    options,
  ) catch e {
    match e {
      RequestError(refusal) => expect refusal is :not_converged
        | :value_not_finite
        | :slope_not_finite(_)
        | :no_usable_slope(_)
      FitError(refusal) => check_overflow(refusal, model)
    }

    return
  }

  expect found.value.is_finite()
  expect (found.interval is not none) == (found.uncertainty is :standard_error(_))
  if found.interval is some((low, high)) {
    expect low.is_finite() and high.is_finite() and low <= found.value <= high
  }
}

test "no model or function makes a derived value leave its bounds or be nonfinite" (seed: u32) {
  var rng = random.new(seed)
  for _ in 0..4 { _ = check_random_fit(edit rng, check_derived) }
}

fn check_matrix(fit: Fit, model: Model, observations: [Row], options: Options) {
  matrix = model.derivatives.covariance(
    fit,
    observations,
    (p, observation) => model.residual(p, observation),
    (p, observation, edit slopes) => model.gradient(p, observation, edit slopes),
    options,
  ) catch e {
    match e {
      RequestError(refusal) => check_refusal(refusal, fit, model)
      FitError(refusal) => check_overflow(refusal, model)
    }

    return
  }

  check_covariance(matrix)
  expect matrix.size == fit.parameters.size and fit.stop.is_converged
  for j, row in matrix {
    if fit.standard_error(j) is some(error) {
      expect if model.derivatives is :supplied {
        row[j] == error * error
      } else {
        row[j] >= error * error
      }
    } else {
      expect fit.uncertainties[j] == :fixed and row.all(entry => entry == 0.0)
    }
  }
}

fn check_refusal(refusal: RequestError, fit: Fit, model: Model) {
  expect match refusal {
    :not_converged => not fit.stop.is_converged
    :no_standard_error(j, reason) =>
      reason == fit.uncertainties[j] or model.derivatives is :estimated
    :variance_out_of_range(j) =>
      fit.standard_error(j) is some(error) and not (2e-154 < error < 1e153)
    else => false
  }
}

test "no model makes a covariance matrix unsound, or its request leave the bounds" (seed: u32) {
  var rng = random.new(seed)
  for _ in 0..20 { _ = check_random_fit(edit rng, check_matrix) }
}

test "requests cope with a model that's pure noise, whose differences don't repeat" {
  // The first is detected by luck, and the second overflows.
  seed = each(1609672192, 1928493529)
  var rng = random.new(seed), again = random.new(seed)
  for _ in 0..4 {
    _ = check_random_fit(edit rng, check_intervals)
    _ = check_random_fit(edit again, check_derived)
  }
}
