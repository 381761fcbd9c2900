test "a norm survives huge and tiny values" {
  unit = each(1.0, 1e200, 1e-200)
  expect (norm([3.0 * unit, -4.0 * unit]) / unit).is_near(5.0, 1e-14)
}

expect norm([]) == 0.0 and norm([0.0, 0.0]) == 0.0
expect norm([1.0, F64.nan()]).is_nan()
expect norm([1.0, -F64.infinity()]) == F64.infinity()

test "pivoting leaves zero and dependent columns until last" {
  columns: List<Column> = [[0.0, 0.0, 0.0], [1.0, 1.0, 0.0], [0.0, 0.0, 1.0], [2.0, 2.0, 0.0]]
  pivoted = pivot(columns, [1.0, 2.0, 3.0], 1e-9)
  expect pivoted.rank == 2
  expect pivoted.order[..2] == [3, 2]
}
