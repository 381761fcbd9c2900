test "the roomier way leads from the nearer end, and a tie is the caller's to break" {
  if_tied = each(1.0, -1.0)
  expect Bound { low: 0.0 }.roomier_way(9.0, if_tied) == 1.0
  expect Bound { low: 0.0, high: 4.0 }.roomier_way(3.0, if_tied) == -1.0
  expect Bound { low: 0.0, high: 4.0 }.roomier_way(2.0, if_tied) == if_tied
  expect Bound {}.roomier_way(9.0, if_tied) == if_tied
}
