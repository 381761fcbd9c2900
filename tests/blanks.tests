// Data with no signal in them. The amplitude goes to 0, and then every shape fits.

import leastsq { Bound, End, Fit, Options, RequestError }
import ./models {
  Sample, agree, decay, decay_gradient, doses, hill, hill_gradient, measured, standard_errors,
}

const positive_ec50 = Options { bounds: [Bound {}, Bound { low: 0.0 }, Bound {}] }

fn fit_hill(points: [Sample], start: [F64]) -> Fit {
  if each(false, true) { return leastsq.fit(points, start, hill, positive_ec50) }
  leastsq.fit_with_derivatives(points, start, hill, hill_gradient, positive_ec50)
}

test "blank data determine no EC50 or steepness, from any start" {
  points = doses().map(s => Sample { ..s, y: 0.0 })
  fit = fit_hill(points, [100.0, F64(each(1..=100)), 1.0])
  expect fit.undetermined() == [1, 2]
  for j in [1, 2] {
    expect fit.interval(j, points, hill, positive_ec50) == :unavailable(fit.uncertainties[j])
  }

  ec90 = fit.derive(p => p[1] * 9.0.pow(1.0 / p[2]), points, hill, positive_ec50)
  expect ec90.uncertainty is :undetectable | :inseparable and ec90.interval is none
  expect fit.covariance(points, hill, positive_ec50) fails RequestError.no_standard_error(1, _)
}

test "blank data determine no rate" {
  (points, start) = (measured([0.0; 6]), [10.0, 0.5])
  expect leastsq.fit(points, start, decay).undetermined() == [1]
  expect leastsq.fit_with_derivatives(points, start, decay, decay_gradient).undetermined() == [1]
}

test "real data in tiny units keep their errors and ends" {
  points = doses().map(s => Sample { ..s, y: 1e-100 * s.y })
  fit = fit_hill(points, [1e-98, 30.0, 1.0])
  expect fit.undetermined() == []
  expect agree([fit.parameters[1], standard_errors(fit)[1]], [35.35, 15.73], 5e-4)
  expect fit.interval(1, points, hill, positive_ec50)
      is :between(End { kind: :found, value: low }, End { kind: :found, value: high })
    and agree([low, high], [17.2, 1297.0], 2e-3)
}
