// Curves that stop short of their plateau. The midpoint's profile stays level while the plateau
// grows without limit, so the search runs out of floating-point range.

import leastsq { Bound, End, EndKind, Options }
import ./checks { Tolerance, agree, check_end, ends }
import ./models { Sample, measured }

// Its parameters are the bottom, the top, the log EC50 and the steepness.
fn dose_response(p: [F64], s: Sample) -> F64 {
  p[0] + (p[1] - p[0]) / (1.0 + 10.0.pow((p[2] - s.x) * p[3])) - s.y
}

fn plate(ys: [F64]) -> List<Sample> { measured(ys).map(s => Sample { ..s, x: 0.5 * s.x - 9.0 }) }

const partial_ys = [2.0, 2.0, -1.0, -1.0, 3.0, 6.0, 13.0, 31.0, 61.0]
const rising = [0.0, 100.0, -7.0, 1.0]

// Its parameters are the capacity, the midpoint and the rate.
fn growth(p: [F64], s: Sample) -> F64 { p[0] / (1.0 + ((p[1] - s.x) * p[2]).exp()) - s.y }

const early_ys = [0.0, -1.0, 3.0, 4.0, 7.0, 14.0, 19.0, 30.0, 45.0]

// A fit, the ends for its midpoint, and how many passes over the observations those took.
data Answer { parameters: List<F64>, loss: F64, low: End, high: End, passes: Int }

// In every model here, the midpoint is the last parameter but one.
fn ask(
  points: [Sample],
  start: [F64],
  model: fn([F64], Sample) -> F64,
  options: Options = Options {},
) -> Answer {
  fit = leastsq.fit(points, start, model, options)
  var calls = 0
  interval = fit.interval(start.size - 2, points, (p, s) => {
    calls += 1
    model(p, s)
  }, options)

  (low, high) = ends(interval)
  Answer { parameters: fit.parameters, loss: fit.loss, low, high, passes: calls / points.size }
}

const three_places = Tolerance.absolute(1e-3)

fn Answer.check_no_ceiling(self, lowest: F64) {
  check_end(@low, lowest, three_places)
  expect @high.kind == :unknown
  expect @high.value.is_finite() and @high.value > @parameters[@parameters.size - 2]
}

test "a partial curve's midpoint has an unknown high end" {
  answer = ask(plate(partial_ys), rising, dose_response)
  expect agree(answer.parameters + [answer.loss], [0.5323, 133.5, -4.912, 0.8965, 12.746], 5e-4)
  answer.check_no_ceiling(-5.422)
}

test "so has a falling curve's" {
  answer = ask(plate(partial_ys.map(y => 100.0 - y)), [100.0, 0.0, -7.0, 1.0], dose_response)
  expect agree(answer.parameters, [99.47, -33.47, -4.912, 0.8965], 5e-4)
  answer.check_no_ceiling(-5.422)
}

test "so has a robust fit's" {
  points = plate([-1.0, 1.0, 0.0, -3.0, 2.0, 5.0, 12.0, 29.0, 58.0])
  answer = ask(points, rising, dose_response, Options { loss: :huber(4.0) })
  expect agree(answer.parameters + [answer.loss], [-0.7825, 145.3, -4.795, 0.8391, 12.985], 5e-4)
  answer.check_no_ceiling(-5.413)
}

test "so has an early growth curve's" {
  answer = ask(measured(early_ys), [100.0, 8.0, 1.0], growth)
  expect agree(answer.parameters + [answer.loss], [114.9, 8.798, 0.5644, 11.337], 5e-4)
  answer.check_no_ceiling(6.875)
}

test "a bound on the top gives the midpoint a ceiling" {
  bounds = [Bound {}, Bound { low: 0.0, high: 200.0 }, Bound {}, Bound {}]
  answer = ask(plate(partial_ys), rising, dose_response, Options { bounds })
  check_end(answer.low, -5.422, three_places)
  check_end(answer.high, -4.443, three_places)
}

test "it does so however far out it is, unless it's only the largest float" {
  (high, kind) = each<(F64, EndKind)>((1e100, :found), (1e305, :found), (F64.max_value(), :unknown))
  bounds = [Bound {}, Bound { high }, Bound {}, Bound {}]
  expect ask(plate(partial_ys), rising, dose_response, Options { bounds }).high.kind == kind
}

test "the data may set an end long after the profile has leveled off" {
  // An extra observation starts to count once the midpoint passes 400.
  points = plate(partial_ys) + [Sample { x: 400.0, y: 0.0 }]
  is_jump = each(false, true)
  answer = ask(points, rising, (p, s) => {
    if s.x < 0.0 { return dose_response(p, s) }
    if is_jump and p[2] > s.x { 100.0 } else { max(p[2] - s.x, 0.0) }
  })

  check_end(answer.high, if is_jump { 400.0 } else { 402.416 }, three_places)
}

test "a bound on the midpoint is its end" {
  high = each(0.0, 400.0, 470.0)
  bounds = [Bound {}, Bound {}, Bound { low: -12.0, high }, Bound {}]
  answer = ask(plate(partial_ys), rising, dose_response, Options { bounds })
  check_end(answer.low, -5.422, three_places)
  expect answer.high == End { kind: :at_bound, value: high }
}

test "a full curve's midpoint has both ends found" {
  answer = ask(plate([1.0, 2.0, 10.0, 23.0, 52.0, 75.0, 92.0, 96.0, 99.0]), rising, dose_response)
  expect answer.parameters[2].is_near(-7.017, 1e-3)
  check_end(answer.low, -7.077, three_places)
  check_end(answer.high, -6.957, three_places)
}

test "running out of range doesn't take long" {
  expect ask(plate(partial_ys), rising, dose_response).passes < 100_000
  expect ask(measured(early_ys), [100.0, 8.0, 1.0], growth).passes < 100_000
}

test "nor does it when the model becomes infinite, and its parameters stay small" {
  answer = ask(measured(early_ys), [4.6, 8.0, 1.0], (p, s) => growth([p[0].exp(), p[1], p[2]], s))
  answer.check_no_ceiling(6.875)
  expect answer.passes < 100_000
}
