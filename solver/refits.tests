import random

fn threshold(p: [F64], i: Int, ys: [F64]) -> F64 { p[0] + p[1] * max(0.0, F64(i) - p[2]) - ys[i] }

// The slope is held, and there are twelve observations.
fn refit_level_and_breakpoint(start: List<F64>, residual: fn([F64], Int) -> F64) -> Refit {
  fitted = Survey.new(
    12,
    start,
    start.map(_ => :standard_error(0.1)),
    :within_tolerance,
    Options {},
    :estimated,
    0.95,
    residual,
    (_, _, edit _slopes) => {},
  )

  refit(fitted, [1], [start], Options {}, residual, (_, _, edit _slopes) => {})
    else panic("the model is finite")
}

test "a refit that begins beside a corner ends at its best breakpoint nearby" (seed: u32) {
  var rng = random.new(seed)
  ys = List.filled_by(12, i => 1.0 + 2.0 * max(0.0, F64(i) - 6.0) + 0.5 * rng.normal())
  start: List<F64> = [1.0, 2.0 + 0.2 * rng.normal(), 6.0 + 1e-14 * rng.normal()]
  found = refit_level_and_breakpoint(start, (p, i) => threshold(p, i, ys))
  expect found.is_converged

  var moved = copy found.point.parameters
  moved[2] += each(1e-6, -1e-6)
  loss = List.filled_by(ys.size, i => threshold(moved, i, ys).powi(2)).sum()
  expect loss >= (1.0 - 1e-9) * found.point.loss
}

test "a refit leaves a corner even when its steps lead where the model isn't finite" {
  ys = List.filled_by(12, i => 1.0 + 2.0 * max(0.0, F64(i) - 5.5))
  start: List<F64> = [0.5, 2.0, each(6.0, 6.0 + 1e-14, 11.0)]
  found = refit_level_and_breakpoint(start, (p, i) => {
    if p[0] > 0.5 { F64.nan() } else { threshold(p, i, ys) }
  })

  expect found.point.parameters[2] < start[2] - 1e-6 and not found.is_converged
}
