fn all_losses(scale: F64) -> List<Loss> {
  [:squared, :huber(scale), :soft_l1(scale), :cauchy(scale)]
}

test "each loss follows its formula" {
  expect cost(:squared, -3.0) == 9.0
  expect cost(:huber(2.0), -1.5) == 2.25 and cost(:huber(2.0), -3.0) == 8.0
  expect cost(:soft_l1(4.0), -3.0).is_near(8.0, 1e-14)
  expect cost(:cauchy(2.0), -6.0).is_near(4.0 * 10.0.ln(), 1e-14)
}

test "every loss is squared far below its scale" {
  for loss in all_losses(each(1e10, 1e200)) { expect cost(loss, 3.0).is_near(9.0, 1e-14) }
}

test "a robust loss is finite where the square overflows" {
  expect (cost(:huber(1.0), 1e200) / 2e200).is_near(1.0, 1e-14)
  expect (cost(:soft_l1(1.0), 1e200) / 2e200).is_near(1.0, 1e-14)
  expect cost(:cauchy(1.0), 1e200).is_near(400.0 * 10.0.ln(), 1e-11)
}

test "the discount and the curvature match the cost's derivatives" {
  r = each(-30.0, -0.5, 0.1, 1.9, 2.1, 7.0)
  for loss in all_losses(2.0) {
    slope = (cost(loss, r + 1e-5) - cost(loss, r - 1e-5)) / 2e-5
    expect slope.is_near(2.0 * r * discount(loss, r).powi(2), 1e-7)
    bend = (cost(loss, r + 1e-3) - 2.0 * cost(loss, r) + cost(loss, r - 1e-3)) / 1e-6
    expect bend.is_near(2.0 * curvature(loss, r), 1e-5)
  }
}
