import random
import ./approximation
import ./descent { Descent }
import ./problem { Options, Problem }

fn decay(p: [F64], i: Int) -> F64 { p[0] * (-p[1] * F64(i)).exp() }

fn descend(count: Size, start: [F64], residual: fn([F64], Int) -> F64) -> List<F64> {
  task = Problem.new(count, start, Options {}, :estimated)
  var search = Descent.new(task, start, residual, (_, _, edit _slopes) => {})
  _ = search.run(task, Options {}, residual, (_, _, edit _slopes) => {})
  search.point.parameters
}

// A fit that took such gains would wander in the noise, until its derivatives promised it more.
test "at a smooth minimum, nudges hardly ever gain by the model's noise" {
  var rng = random.new(each(1, 2, 3)), lucky = 0
  for _ in 0..100 {
    truth = [1.0 + 9.0 * rng.float(), 0.1 + 0.3 * rng.float()]
    scatter = 10.0.pow(-3.0 * rng.float() - 1.0)
    grain = scatter * 10.0.pow(-3.0 * rng.float() - 3.0)
    ys = List.filled_by(rng.between(5, 30), i => decay(truth, i) + scatter * rng.normal())
    best = descend(ys.size, truth, (p, i) => decay(p, i) - ys[i])
    if gains_by_a_nudge(ys.size, best, (p, i) => grain * (decay(p, i) / grain).round() - ys[i]) {
      lucky += 1
    }
  }

  expect lucky <= 2
}

fn gains_by_a_nudge(count: Size, parameters: [F64], residual: fn([F64], Int) -> F64) -> Bool {
  task = Problem.new(count, parameters, Options {}, :estimated)
  (point, slopes) = approximation.at(task, parameters, residual, (_, _, edit _slopes) => {})
  for nudge in list(point, slopes, Outlook.new(task, point, slopes, 0.0)) {
    for direction in [1.0, -1.0] {
      var moved = copy parameters
      moved[nudge.parameter] += direction * nudge.length
      if task.evaluate(moved, residual).loss < point.loss { return true }
    }
  }

  false
}
