import random

fn threshold(p: [F64], i: Int, ys: [F64]) -> F64 { p[0] + p[1] * max(0.0, F64(i) - p[2]) - ys[i] }

test "a refit that begins beside a corner ends at its best breakpoint nearby" (seed: u32) {
  var rng = random.new(seed)
  ys = List.filled_by(12, i => 1.0 + 2.0 * max(0.0, F64(i) - 6.0) + 0.5 * rng.normal())
  start: List<F64> = [1.0, 2.0 + 0.2 * rng.normal(), 6.0 + 1e-14 * rng.normal()]
  fitted = Survey.new(
    ys.size,
    start,
    start.map(_ => :standard_error(0.1)),
    :within_tolerance,
    Options {},
    :estimated,
    0.95,
    (p, i) => threshold(p, i, ys),
    (_, _, edit _slopes) => {},
  )

  found = refit(
    fitted,
    [1],
    [start],
    Options {},
    (p, i) => threshold(p, i, ys),
    (_, _, edit _slopes) => {},
  ) else panic("the model is finite")
  expect found.is_converged

  var moved = copy found.point.parameters
  moved[2] += each(1e-6, -1e-6)
  loss = List.filled_by(ys.size, i => threshold(moved, i, ys).powi(2)).sum()
  expect loss >= (1.0 - 1e-9) * found.point.loss
}
