import random

fn random_column(edit rng: random.Rng, rows: Int) -> Column {
  List.filled_by(rows, _ => rng.normal())
}

fn solve_damped(take columns: List<Column>, take target: Column, penalties: [F64]) -> List<F64> {
  qr.damp(edit columns, edit target, penalties)
  solve(columns, target, penalties.map(_ => Bound {}), 0.0).x
}

test "a damped solution satisfies the normal equations, for any shape" (seed: u32) {
  var rng = random.new(seed)
  rows = rng.between(1, 8)
  columns = List.filled_by(rng.between(0, 8), _ => random_column(edit rng, rows))
  target = random_column(edit rng, rows)
  penalties = columns.map(_ => 0.1 + rng.float())

  x = solve_damped(columns, target, penalties)
  misses = List.filled_by(rows, i => {
    var miss = -target[i]
    for j, column in columns { miss += column[i] * x[j] }
    miss
  })

  for j, column in columns {
    expect (math.dot(column, misses) + penalties[j] * penalties[j] * x[j]).is_near(0.0, 1e-11)
  }
}

test "a matrix whose normal equations would be singular is solved" {
  x = solve_damped([[1.0, 1e-9, 0.0], [1.0, 0.0, 1e-9]], [3.0, 1e-9, 2e-9], [0.0, 0.0])
  expect x[0].is_near(1.0, 1e-6) and x[1].is_near(2.0, 1e-6)
}

test "no column of a solution can go downhill within its limits, for any shape" (seed: u32) {
  var rng = random.new(seed)
  rows = rng.between(1, 20)
  columns = List.filled_by(rng.between(0, 20), _ => random_column(edit rng, rows))
  target = random_column(edit rng, rows)
  ends = [0.0, 1e-20, 0.1, F64.infinity()]
  limits = columns.map(_ => Bound { low: -ends[rng.below(4)], high: ends[rng.below(4)] })

  solution = solve(columns, target, limits, 1e-9)
  var left = copy target
  for j, x in solution.x { qr.add_multiple(edit left, -x, columns[j]) }
  expect solution.reach.powi(2).is_near(math.dot(target, target) - math.dot(left, left), 1e-8)
  for j, x in solution.x {
    pull = math.dot(columns[j], left)
    expect limits[j].low <= x <= limits[j].high
    expect pull <= 1e-8 or x == limits[j].high
    expect pull >= -1e-8 or x == limits[j].low
  }
}

test "a redundant column takes over where its stand-in meets a limit" {
  columns: List<Column> = [[2.0], [1.0]]
  expect solve(columns, [6.0], [Bound {}, Bound {}], 0.0).is_redundant == [false, true]

  held = solve(columns, [6.0], [Bound { high: 0.0 }, Bound {}], 0.0)
  expect held.x == [0.0, 6.0] and held.is_redundant == [true, false]

  stopped = solve(columns, [6.0], [Bound { high: 1.0 }, Bound {}], 0.0)
  expect stopped.x == [1.0, 4.0] and stopped.is_redundant == [false, false]
}
