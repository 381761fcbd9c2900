import random

fn random_column(edit rng: random.Rng, rows: Int) -> Column {
  List.filled_by(rows, _ => rng.normal())
}

test "a norm survives huge and tiny values" {
  unit = each(1.0, 1e200, 1e-200)
  expect (norm([3.0 * unit, -4.0 * unit]) / unit).is_near(5.0, 1e-14)
}

expect norm([]) == 0.0 and norm([0.0, 0.0]) == 0.0
expect norm([1.0, F64.nan()]).is_nan()
expect norm([1.0, -F64.infinity()]) == F64.infinity()

test "a damped solution satisfies the normal equations, for any shape" (seed: u32) {
  var rng = random.new(seed)
  rows = rng.between(1, 8)
  columns = List.filled_by(rng.between(0, 8), _ => random_column(edit rng, rows))
  target = random_column(edit rng, rows)
  penalties = columns.map(_ => 0.1 + rng.float())

  x = solve_damped(columns, target, penalties)
  misses = List.filled_by(rows, i => {
    var miss = -target[i]
    for j, column in columns { miss += column[i] * x[j] }
    miss
  })

  for j, column in columns {
    expect (math.dot(column, misses) + penalties[j] * penalties[j] * x[j]).is_near(0.0, 1e-11)
  }
}

test "a matrix whose normal equations would be singular is solved" {
  x = solve_damped([[1.0, 1e-9, 0.0], [1.0, 0.0, 1e-9]], [3.0, 1e-9, 2e-9], [0.0, 0.0])
  expect x[0].is_near(1.0, 1e-6) and x[1].is_near(2.0, 1e-6)
}

test "pivoting leaves zero and dependent columns until last" {
  columns: List<Column> = [[0.0, 0.0, 0.0], [1.0, 1.0, 0.0], [0.0, 0.0, 1.0], [2.0, 2.0, 0.0]]
  pivoted = pivot(columns, [1.0, 2.0, 3.0], 1e-9)
  expect pivoted.rank == 2
  expect pivoted.order[..2] == [3, 2]
}
