// The intervals in README.md: an EC50's by its profile, and an EC90's as a derived value.

import leastsq { Bound, Options }

data Well { dose: F64, response: F64 }

// The parameters are the top, the EC50 and the steepness.
fn hill(p: [F64], well: Well) -> F64 { p[0] / (1.0 + (p[1] / well.dose).pow(p[2])) - well.response }

fn main() {
  responses = [4.0, 1.0, 12.0, 13.0, 31.0, 38.0, 62.0, 70.0]
  wells = List.filled_by(responses.size, i => Well { dose: 2.0.powi(i), response: responses[i] })
  options = Options { bounds: [Bound {}, Bound { low: 0.0 }, Bound {}] }
  fit = leastsq.fit(wells, [100.0, 30.0, 1.0], hill, options)

  match fit.interval(1, wells, hill, options) {
    :between(low, high) => for end in [low, high] {
      Console.print("EC50 end: {end.value.to_fixed(0)}, {end.kind}")
    }
    :better_fit(parameters) => Console.print("Fit again from {parameters}")
    :unavailable(reason) => Console.print("No interval: {reason}")
  }

  ec90 = fit.derive(p => p[1] * 9.0.pow(1.0 / p[2]), wells, hill, options)
  if ec90.interval is some((low, high)) {
    Console.print("EC90: {ec90.value.to_fixed(0)}, from {low.to_fixed(0)} to {high.to_fixed(0)}")
  } else {
    Console.print("No error for the EC90: {ec90.uncertainty}")
  }
}
