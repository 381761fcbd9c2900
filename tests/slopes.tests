// Finite differences against exact derivatives, on drawn models of one parameter. Under unit noise,
// its standard error is one over the length of its derivatives.

import leastsq { Bound, Options }
import random
import ./checks { agree, standard_errors }
import ./models { Sample, samples }

type Feature = peak | wave | edge | elbow | growth | hinge | smooth_hinge

// The value at t, and the slope there.
fn Feature.at(self, t: F64) -> (F64, F64) {
  match self {
    :peak => ((-t * t).exp(), -2.0 * t * (-t * t).exp())
    :wave => (t.sin(), t.cos())
    :edge => (t.tanh(), 1.0 / t.cosh().powi(2))
    :elbow => (t.hypot(1.0), t / t.hypot(1.0))
    :growth => (t.exp(), t.exp())
    :hinge => (max(t, 0.0), if t > 0.0 { 1.0 } else { 0.0 })
    :smooth_hinge => (max(t, 0.0).powi(2), 2.0 * max(t, 0.0))
  }
}

// A feature of width 1 on a trend. The parameter says where both are, in its own unit.
data Curve { feature: Feature, slope: F64, bend: F64, unit: F64, rounds_position: Bool }

fn Curve.at(self, position: F64, x: F64) -> (F64, F64) {
  t = if @rounds_position { x - position / @unit } else { (x * @unit - position) / @unit }
  (value, slope) = @feature.at(t)
  (value + @slope * t + @bend * t * t, -(slope + @slope + 2.0 * @bend * t) / @unit)
}

fn power_of_ten(edit rng: random.Rng, low: F64, high: F64) -> F64 {
  10.0.pow(low + (high - low) * rng.float())
}

fn check_slopes(
  points: [Sample],
  value: F64,
  bound: Bound,
  tolerance: F64,
  model: readonly fn(F64, F64) -> (F64, F64),
) {
  options = Options { bounds: [bound], noise: :from_weights, max_iterations: 0 }
  estimated = leastsq.fit(points, [value], (p, s) => model(p[0], s.x).0 - s.y, options)
  exact = leastsq.fit_with_derivatives(
    points,
    [value],
    (p, s) => model(p[0], s.x).0 - s.y,
    (p, s, edit slopes) => slopes[0] = model(p[0], s.x).1,
    options,
  )

  if exact.uncertainties == [:undetectable] {
    expect estimated.uncertainties == [:undetectable]
  } else {
    expect agree(standard_errors(estimated), standard_errors(exact), tolerance)
  }
}

fn check_feature(edit rng: random.Rng) {
  curve = Curve {
    feature: Feature.all[rng.below(Feature.all.size)],
    slope: if rng.chance(0.3) { 0.0 } else { power_of_ten(edit rng, -2.0, 1.0) },
    bend: if rng.chance(0.7) { 0.0 } else { power_of_ten(edit rng, -3.0, 0.0) },
    unit: power_of_ten(edit rng, if rng.chance(0.7) { -15.0 } else { -250.0 }, 15.0),
    rounds_position: rng.chance(0.5),
  }

  origin = if rng.chance(0.2) { 0.0 } else { power_of_ten(edit rng, 0.0, 10.0) }
  position = origin * curve.unit

  // A hinge may lie beyond all the samples, and none is on its kink.
  last = if curve.feature is :hinge | :smooth_hinge and rng.chance(0.5) { -1.25 } else { 1.25 }
  noise = [0.0, 1e-3, 0.1][rng.below(3)]
  points = List.filled_by(rng.between(3, 12), i => {
    x = origin + last - 0.5 * F64(i)
    Sample { x, y: curve.at(position, x).0 + noise * rng.normal() }
  })

  bounds = [Bound {}, Bound { low: position }, Bound { high: position + curve.unit }]

  // Probes a few floats apart can round alike, so then only the tenth in NOTES.md is promised.
  tolerance = if curve.rounds_position and origin > 1e6 { 0.1 } else { 1e-3 }
  check_slopes(points, position, bounds[rng.below(3)], tolerance, (value, x) => curve.at(value, x))
}

test "differences find the local slope of any feature, on any trend, at any origin" (seed: u32) {
  var rng = random.new(seed)
  for _ in 0..10 { check_feature(edit rng) }
}

test "differences at a bound find its side's slope, wherever a corner is within them" (seed: u32) {
  var rng = random.new(seed)
  corner = F64(rng.between(2, 8))
  width = power_of_ten(edit rng, -5.0, -1.0)
  below = width * F64(rng.between(1, 11)) / 12.0
  bound = Bound { low: corner - below, high: corner - below + width }
  level = power_of_ten(edit rng, 0.0, 4.0)
  points = samples(12, x => level + max(0.0, x - corner) + 0.1 * rng.normal())
  check_slopes(points, each(bound.low, bound.high), bound, 1e-3, (value, x) => {
    (level + max(0.0, x - value), if x > value { -1.0 } else { 0.0 })
  })
}

test "a dead zone is recognized through the rounding of a far origin" {
  unit = 1.0367038598187909e-38
  origin = 5678137540.003604
  curve = Curve { feature: :smooth_hinge, slope: 0.0, bend: 0.0, unit, rounds_position: true }
  position = origin * unit
  points = List.filled_by(6, i => {
    x = origin + 1.25 - 0.5 * F64(i)
    Sample { x, y: curve.at(position, x).0 }
  })

  bound = each(Bound {}, Bound { low: position }, Bound { high: position + unit })
  check_slopes(points, position, bound, 1e-3, (value, x) => curve.at(value, x))
}

// Each observation rounds at its own level, and some don't depend on the parameter at all.
data Levels { levels: List<F64>, slopes: List<F64>, is_single: Bool }

fn Levels.at(self, value: F64, x: F64) -> (F64, F64) {
  sum = @levels[Int(x)] + @slopes[Int(x)] * value
  (if @is_single { F64(F32(sum)) } else { sum }, @slopes[Int(x)])
}

fn check_levels(edit rng: random.Rng) {
  size = power_of_ten(edit rng, -6.0, 15.0)
  count = rng.between(3, 12)
  model = Levels {
    levels: List.filled_by(count, _ => if rng.chance(0.3) { 0.0 } else { size * rng.float() }),
    slopes: List.filled_by(count, _ => if rng.chance(0.2) { 0.0 } else { 0.1 + rng.float() }),
    is_single: rng.chance(0.5),
  }

  value = if rng.chance(0.2) { 0.0 } else { size * power_of_ten(edit rng, -20.0, 0.0) }
  noise = size * power_of_ten(edit rng, if model.is_single { -2.0 } else { -12.0 }, 0.0)
  points = List.filled_by(count, i => Sample { x: F64(i), y: model.at(value, F64(i)).0 + noise })
  bound = if rng.chance(0.5) { Bound {} } else { Bound { low: 0.0 } }

  // If only one residual is rounded, its probes may round alike and hide an error of 2%.
  check_slopes(points, value, bound, 0.03, (p, x) => model.at(p, x))
}

test "differences see every observation, however unlike their sizes are" (seed: u32) {
  var rng = random.new(seed)
  for _ in 0..10 { check_levels(edit rng) }
}

test "single precision's rounding near a bound isn't mistaken for a corner" {
  var rng = random.new(each(1, 8))
  for _ in 0..10 { check_levels(edit rng) }
}

test "slopes that overflow aren't mistaken for a corner" {
  unit = 1.8306461544352618e-239
  origin = 4.798753534347183
  curve = Curve { feature: :smooth_hinge, slope: 0.46, bend: 0.0, unit, rounds_position: false }
  position = origin * unit
  noise = 1e-3 * 1.02.powi(each(0..100))
  points = List.filled_by(12, i => {
    x = origin - 1.25 - 0.5 * F64(i)
    Sample { x, y: curve.at(position, x).0 + noise }
  })

  check_slopes(points, position, Bound {}, 1e-3, (value, x) => curve.at(value, x))
}
