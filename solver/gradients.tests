import random
import ./bounds { Bound }
import ./problem { Options }

// The slopes of a function of one parameter, which the data place at `center` with this error.
fn slopes_at(center: F64, error: F64, bound: Bound, function: fn(F64) -> F64) -> List<Slope> {
  fitted = Survey.new(
    1,
    [center],
    [:standard_error(error)],
    :within_tolerance,
    Options { bounds: [bound], noise: :from_weights },
    :supplied,
    0.95,
    (p, _) => (p[0] - center) / error,
    (_, _, edit slopes) => { slopes[0] = 1.0 / error },
  )

  measure(fitted, function(center), p => {
    expect bound.low <= p[0] <= bound.high
    function(p[0])
  })[0]
}

type Shape = growth | logarithm | peak | edge | wave | pole | hinge | bump_on_trend

// The value at t, which is above 0, and the slope there.
fn Shape.at(self, t: F64) -> (F64, F64) {
  match self {
    :growth => (t.exp(), t.exp())
    :logarithm => (t.ln(), 1.0 / t)
    :peak => ((-t * t).exp(), -2.0 * t * (-t * t).exp())
    :edge => (t.tanh(), 1.0 / t.cosh().powi(2))
    :wave => (t.cos(), -(t.sin()))
    :pole => (1.0 / t, -1.0 / (t * t))
    :hinge => (max(-t, 0.0), 0.0)
    :bump_on_trend => (t + (-t * t).exp(), 1.0 - 2.0 * t * (-t * t).exp())
  }
}

test "slopes match the exact ones at any origin, unit and level" (seed: u32) {
  var rng = random.new(seed)
  shape = Shape.all[rng.below(Shape.all.size)]
  unit = 10.0.pow(200.0 * rng.float() - 100.0)
  t = 0.1 + 2.0 * rng.float()
  origin = unit * [0.0, -t, 2000.0, 1e9][rng.below(4)]
  center = origin + t * unit
  (value, exact) = shape.at((center - origin) / unit)

  // Taking a level off again hides how much the function rounds.
  level = [0.0, -value, 1e6][rng.below(3)]
  hidden = if rng.chance(0.3) { level } else { 0.0 }
  bound = [Bound {}, Bound { low: center }, Bound { high: center + 1e-9 * unit }][rng.below(3)]
  error = unit * 10.0.pow(4.0 * rng.float() - 3.0)
  slopes = slopes_at(center, error, bound, p => level + shape.at((p - origin) / unit).0 - hidden)
  expect slopes.min_by(slope => slope.error) is some(best)
    and (best.value * unit).is_near(exact, 1e-5 * max(exact.abs(), 1.0))
}

test "a function in single precision still has a slope" (seed: u32) {
  var rng = random.new(seed)
  center = 1.0 + rng.float()
  for slope in slopes_at(center, 0.1, Bound {}, p => F64(F32(p).ln())) {
    expect slope.value.is_near(1.0 / center, 2e-3)
  }
}

test "a kink has a slope on each side" {
  expect slopes_at(1.0, 0.1, Bound {}, p => max(p, 1.0)).map(slope => slope.value) == [1.0, 0.0]
}

test "a slope that only fades to 0 is finite" {
  power = each(1.5, 2.0, 3.0)
  expect slopes_at(0.0, 0.1, Bound { low: 0.0 }, p => p.pow(power))[0].value.is_near(0.0, 1e-7)
}

test "a cusp, a jump or a lone finite value has no slope" {
  center = each(0.0, 3.0)
  kind = each(0..5)
  expect slopes_at(center, 0.1, Bound {}, p => {
    t = p - center
    [t.sqrt(), 100.0 + t + t.abs().sqrt(), t.cbrt(), t.floor(), (-t * t).sqrt()][kind]
  }) fails RequestError.slope_not_finite(0)
}

test "a fixed parameter is never moved" {
  expect slopes_at(0.0, 0.1, Bound.fixed(0.0), p => p.sqrt()) == [Slope {}]
}

test "a kink that's a hair away isn't a jump" {
  expect slopes_at(1.0, 0.1, Bound {}, p => max(p - 1.0 + 1e-15, 0.0))[0].value.is_near(1.0, 1e-9)
}
