// Rule 6 in NOTES.md. A drawn model has more parameters than its data can determine, and is judged
// by the same model with just the combinations that they do.

import leastsq { Bound, Noise, Options }
import random
import ./checks { agree }
import ./models { all_losses, decay, decay_gradient, samples }

type Pairing = sum | product | ratio | length

fn Pairing.of(self, a: F64, b: F64) -> F64 {
  match self {
    :sum => a + 3.0 * b
    :product => a * b
    :ratio => a / b
    :length => a.hypot(b)
  }
}

// Two parameters make a decay's amplitude, two make its rate, and the last does nothing.
data Disguise { pairings: List<Pairing>, units: List<F64> }

fn Disguise.plain(self, p: [F64]) -> [F64; 2] {
  [
    @pairings[0].of(p[0] / @units[0], p[1] / @units[1]),
    0.1 * @pairings[1].of(p[2] / @units[2], p[3] / @units[3]),
  ]
}

test "a value gets the plain model's error, or a flag if it uses anything more" (seed: u32) {
  var rng = random.new(seed)
  disguise = Disguise {
    pairings: List.filled_by(2, _ => Pairing.all[rng.below(4)]),
    units: List.filled_by(5, _ => 10.0.pow(20.0 * rng.float() - 10.0)),
  }

  start = disguise.units.map(unit => unit * (0.7 + rng.float()))
  truth = disguise.plain(start)
  noise = [1e-6, 0.02][rng.below(2)]
  points = samples(10, x => truth[0] * (-truth[1] * x).exp() + noise * rng.normal())
  free = Options { loss: all_losses(3.0 * noise)[rng.below(4)], noise: Noise.all[rng.below(2)] }
  options = Options {
    ..free,
    bounds: start.map(_ => if rng.chance(0.5) { Bound { low: 0.0 } } else { Bound {} }),
  }

  fit = leastsq.fit(points, start, (p, s) => decay(disguise.plain(p), s), options)

  // With its origin at x, the plain model has the prediction there as a parameter.
  x = 4.0 * rng.float()
  var shifted = copy points
  for edit s in shifted { s.x -= x }
  guess = [truth[0] * (-truth[1] * x).exp(), truth[1]]
  plain = leastsq.fit_with_derivatives(shifted, guess, decay, decay_gradient, free)
  expected = plain.standard_error(0) else panic("a decay is determined")

  j = rng.below(5)
  for (share, power) in [(0.0, 1), (1e-5, 1), (1.0, 2)] {
    found = fit.derive(
      p => {
        [amplitude, rate] = disguise.plain(p)
        extra = ((p[j] - fit.parameters[j]) / disguise.units[j]).powi(power)
        amplitude * (-rate * x).exp() + share * extra
      },
      points,
      (p, s) => decay(disguise.plain(p), s),
      options,
    )

    if share == 0.0 {
      expect found.uncertainty is :standard_error(error) and agree([error], [expected], 1e-4)
    } else {
      expect found.uncertainty == fit.uncertainties[j] and found.interval is none
    }
  }
}
