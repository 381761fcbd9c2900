// Drawn growth curves that may stop short of their plateau. The far end of the midpoint's interval
// is judged by a profile that's worked out in logs, so that nothing in it can overflow.

import leastsq { Bound, End, Options }
import random
import ./calls { Derivatives, supplied_if }
import ./models { Sample, all_losses, samples }
import ./textbook { least_between, normal_rise, textbook_cost }

// How the first parameter gives the capacity.
type Form =
  | plain       // It overflows.
  | reciprocal  // It underflows.
  | logarithm   // It stays small, and the model becomes infinite.

// The other parameters are the midpoint times `sign`, and the rate.
data Experiment {
  form: Form,
  sign: F64,
  unit: F64,
  most: F64,  // The largest capacity that the bounds allow, which may be infinite.
  points: List<Sample>,
  options: Options,
}

fn Form.parameter(self, capacity: F64) -> F64 {
  match self {
    :plain => capacity
    :reciprocal => 1.0 / capacity
    :logarithm => capacity.ln()
  }
}

fn Experiment.share(self, p: [F64], x: F64) -> F64 {
  1.0 / (1.0 + ((@sign * p[1] - x) * p[2]).exp())
}

fn Experiment.predict(self, p: [F64], x: F64) -> F64 {
  match @form {
    :plain => p[0] * @share(p, x)
    :reciprocal => @share(p, x) / p[0]
    :logarithm => p[0].exp() * @share(p, x)
  }
}

fn Experiment.gradient(self, p: [F64], x: F64, edit slopes: [F64]) {
  y = @predict(p, x)
  by_first = match @form {
    :plain => @share(p, x)
    :reciprocal => -y / p[0]
    :logarithm => y
  }

  by_exponent = -y * (1.0 - @share(p, x))
  slopes.copy_from([by_first, by_exponent * @sign * p[2], by_exponent * (@sign * p[1] - x)])
}

// The last observation's x.
const last_x = 8.0

fn draw_experiment(edit rng: random.Rng) -> Experiment {
  form = Form.all[rng.below(Form.all.size)]
  var unit = if rng.chance(0.3) { 1.0 } else { 10.0.pow(200.0 * rng.float() - 100.0) }

  // In smaller units its share would overflow first, which is the limit that README.md gives.
  if form is :logarithm { unit = 10.0.pow(3.0 + 97.0 * rng.float()) }
  midpoint = last_x + 1.0 + rng.normal()
  points = samples(9, x => {
    unit * (100.0 / (1.0 + (0.6 * (midpoint - x)).exp()) + 2.0 * rng.normal())
  })

  // A bound comes before anything in the model or its gradient overflows.
  powers = 3.0 + (297.0 - 2.0 * max(unit.log10(), 0.0)) * rng.float()
  most = if rng.chance(0.3) { unit * 10.0.pow(powers) } else { F64.infinity() }
  bound = match form {
    :plain | :logarithm => Bound { high: form.parameter(most) }
    :reciprocal => Bound { low: form.parameter(most) }
  }

  options = Options {
    weights: points.map(_ => (0.5 + rng.float()) / (2.0 * unit).powi(2)),
    bounds: [bound, Bound {}, Bound {}],
    loss: all_losses(2.0 + rng.float())[rng.below(4)],
    noise: :from_weights,
  }

  Experiment { form, sign: if rng.chance(0.5) { 1.0 } else { -1.0 }, unit, most, points, options }
}

// The least of a function between 0 and `to`, by a grid and then a ternary search.
fn least(to: F64, function: fn(F64) -> F64) -> F64 {
  spacing = to / 40.0
  best = List.filled_by(41, i => function(F64(i) * spacing)).find_min_by(y => y) else 0
  (low, high) = (max(F64(best - 1) * spacing, 0.0), min(F64(best + 1) * spacing, to))
  least_between(low, high, 30, function)
}

// This is ln(1 + exp(t)).
fn softplus(t: F64) -> F64 { max(t, 0.0) + (-t.abs()).exp().log1p() }

// In place of the capacity, this searches for the curve's height at the last observation.
fn Experiment.profile(self, midpoint: F64) -> F64 {
  least(10.0, log_rate => {
    rate = 0.01 * log_rate.exp()
    log_shortfall = softplus((midpoint - last_x) * rate)
    shares = @points.map(s => (log_shortfall - softplus((midpoint - s.x) * rate)).exp())
    least(min(150.0 * @unit, (@most.ln() - log_shortfall).exp()), height => {
      var total = 0.0
      for i, s in @points {
        weighted = @options.weights[i].sqrt() * (height * shares[i] - s.y)
        total += textbook_cost(@options.loss, weighted)
      }

      total
    })
  })
}

// Returns how many times the interval called the model.
fn Experiment.check(self, derivatives: Derivatives) -> Int {
  start = [@form.parameter(100.0 * @unit), @sign * last_x, 0.6]
  fit = leastsq.fit(@points, start, (p, s) => @predict(p, s.x) - s.y, @options)

  // A fit may already be far up the valley, where its midpoint means nothing.
  if not fit.stop.is_converged or @sign * fit.parameters[1] > 3.0 * last_x { return 0 }
  var calls = 0
  interval = derivatives.interval(
    fit,
    1,
    @points,
    (p, s) => {
      calls += 1
      @predict(p, s.x) - s.y
    },
    (p, s, edit slopes) => @gradient(p, s.x, edit slopes),
    @options,
  )

  match interval {
    :between(low, high) => @check_end(if @sign > 0.0 { high } else { low }, fit.loss)
    :better_fit(p) => expect @profile(@sign * p[1]) < fit.loss
    :unavailable(reason) => expect reason == fit.uncertainties[1]
  }

  calls
}

fn Experiment.check_end(self, end: End, loss: F64) {
  midpoint = @sign * end.value
  height = @profile(midpoint) - loss
  if end.kind == :found {
    // Where the best curve is a step, the profile jumps as the step passes an observation.
    is_jump = @points.any(s => midpoint.is_near(s.x, 1e-6)) and height > normal_rise
    expect is_jump or height.is_near(normal_rise, 1e-3 * normal_rise)
  } else {
    expect end.kind == :unknown and height < normal_rise
    expect @most == F64.infinity() and midpoint > 100.0
  }
}

test "a far end is found just where the profile really reaches the limit" (seed: u32) {
  var rng = random.new(seed)
  _ = draw_experiment(edit rng).check(supplied_if(rng.chance(0.3)))
}

// One whose refits creep along the edge of the range calls the model about ten million times.
test "a search that runs out of range soon ends, however it does so" {
  form = each(Form.all)
  var rng = random.new(1), calls = List<Int>()
  while calls.size < 20 {
    experiment = draw_experiment(edit rng)
    if experiment.form == form { calls.push(experiment.check(:estimated)) }
  }

  expect calls.sum() / calls.size < 1_500_000
}
