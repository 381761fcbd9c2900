import leastsq { Loss, Options }
import random
import ./checks { agree }
import ./models { all_losses, decay, decay_gradient, noisy_decay }
import ./textbook { textbook_cost }

fn offset(p: [F64], y: F64) -> F64 { p[0] - y }

test "under huber, an outlier pulls with the scale's force however far it is" {
  // The three near values balance a pull of 3 when the fit is 1 above their mean.
  options = Options { loss: :huber(3.0) }
  fit = leastsq.fit([-1.0, 0.0, 1.0, each(10.0, 1e4)], [0.0], offset, options)
  expect agree(fit.parameters, [1.0], 1e-5) and fit.stop.is_converged
}

test "an outlier so far that it swamps the loss isn't mistaken for convergence" {
  values = [-1.0, 0.0, 1.0, 9.9e37]
  swamped =
    leastsq.fit(values, [50.0], offset, Options { loss: each(Loss.huber(3.0), :soft_l1(3.0)) })
  expect swamped.stop == :stalled

  fit = leastsq.fit(values, [50.0], offset, Options { loss: :cauchy(3.0) })
  expect fit.parameters[0].is_near(0.0, 1e-5) and fit.stop.is_converged
}

test "the loss applies to the weighted residuals, and is the one that's reported" {
  options = Options { loss: :huber(1.0), weights: [4.0, 0.25], max_iterations: 0 }
  expect leastsq.fit([3.0, 1.0], [0.0], offset, options).loss == 11.25
}

// The loss that a fit reports for one residual. A fit refuses a loss that overflows.
fn reported_cost(loss: Loss, r: F64) -> F64 {
  fit = leastsq.fit([r], [], (_, y) => y, Options { loss }) catch :loss_not_finite {
    return F64.infinity()
  }

  fit.loss
}

fn check_costs(scale: F64, r: F64) {
  for loss in all_losses(scale) {
    reported = reported_cost(loss, r)
    expected = textbook_cost(loss, r)
    if expected.is_finite() {
      expect reported.is_near(expected, 1e-13 * expected + 1e-320)
    } else {
      expect reported == expected
    }
  }
}

test "each loss is the textbook's, at any scale" (seed: u32) {
  var rng = random.new(seed)
  for _ in 0..20 {
    scale = 10.0.pow(580.0 * rng.float() - 290.0)
    check_costs(scale, scale * 10.0.pow(24.0 * rng.float() - 12.0))
    check_costs(scale, -(10.0.pow(600.0 * rng.float() - 300.0)))
  }
}

test "each loss is the textbook's at the ends of the floats" {
  sizes = [5e-324, 1e-300, 1e-150, 1e-30, 0.5, 3.0, 1e150, 1e305, 1e308, F64.max_value()]
  for scale in sizes {
    for r in sizes { check_costs(scale, r) }
    check_costs(scale, 0.0)
  }
}

test "a soft L1 loss with a huge scale fits as a squared one does" {
  fit = leastsq.fit([1.0, 2.0, 3.0], [1.0], offset, Options { loss: :soft_l1(1e308) })
  expect fit.start_loss == 5.0 and agree(fit.parameters, [2.0], 1e-7) and fit.stop.is_converged
}

test "a robust loss recovers a curve that outliers pull a squared loss away from" {
  var points = noisy_decay()
  points[3].y += 20.0
  points[11].y -= 8.0
  expect not agree(leastsq.fit(points, [1.0, 1.0], decay).parameters, [5.0, 0.3], 0.2)

  options = Options { loss: each(Loss.huber(0.05), :soft_l1(0.05), :cauchy(0.05)) }
  fit = leastsq.fit(points, [1.0, 1.0], decay, options)
  exact = leastsq.fit_with_derivatives(points, [1.0, 1.0], decay, decay_gradient, options)
  expect agree(fit.parameters, [5.0, 0.3], 0.03) and fit.stop.is_converged
  expect agree(exact.parameters, fit.parameters, 1e-6) and exact.stop.is_converged
}

test "a loss's scale must be finite and above 0" {
  scale = each(0.0, -1.0, F64.nan(), F64.infinity())
  options = Options { loss: each(Loss.huber(scale), :soft_l1(scale), :cauchy(scale)) }
  expect leastsq.fit([1.0], [0.0], offset, options) fails :invalid_loss_scale
}
