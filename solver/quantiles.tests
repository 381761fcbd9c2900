import math { pi }

// The share of Student's t within q of 0, by the finite series in Abramowitz and Stegun, 26.7.3-4.
fn share_within(q: F64, degrees: Int) -> F64 {
  angle = (q / F64(degrees).sqrt()).atan()
  is_odd = degrees % 2 == 1
  var term = if is_odd { angle.cos() } else { 1.0 }, total = 0.0
  for power in degrees % 2..degrees - 1 by 2 {
    total += term
    term *= angle.cos().powi(2) * F64(power + 1) / F64(power + 2)
  }

  if is_odd { 2.0 / pi * (angle + angle.sin() * total) } else { angle.sin() * total }
}

test "quantiles match the printed tables" {
  expect normal(0.95).is_near(1.959963985, 1e-9)
  expect normal(0.2).is_near(0.253347103, 1e-9)
  expect student(0.95, 1).is_near(12.70620474, 1e-8)
  expect student(0.95, 4).is_near(2.776445105, 1e-9)
  expect student(0.99, 30).is_near(2.749995654, 1e-9)
}

test "a quantile holds its level's share of the distribution" (step: u16, extra_degrees: u8) {
  level = (F64(step) + 0.5) / 65536.0
  degrees = Int(extra_degrees) + 1
  expect share_within(student(level, degrees), degrees).is_near(level, 1e-12)
}

test "levels next to 0 and 1 keep their digits" {
  level = each(1e-300, 1e-17, 1.0 - 1e-12, 1.0.nextafter(0.0))
  cauchy = if level < 0.5 { 0.5 * pi * level } else { 2.0 / (pi * (1.0 - level)) }
  expect student(level, 1).is_near(cauchy, 1e-12 * cauchy)

  with_two = level * (2.0 / ((1.0 - level) * (1.0 + level))).sqrt()
  expect student(level, 2).is_near(with_two, 1e-12 * with_two)
}

test "with many degrees of freedom, Student's t is all but normal" {
  level = each(0.01, 0.5, 0.95, 0.96, 0.999999)
  degrees = each(1_000_000, 100_000_000)
  z = normal(level)
  expect student(level, degrees).is_near(z + (z * z * z + z) / (4.0 * F64(degrees)), 1e-5 * z)
}
