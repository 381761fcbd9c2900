test "a parameter runs out before it overflows or underflows, or its growth does" {
  (fitted, within, beyond) = each(
    (1.0, 1e292, 1e293),
    (1.0, 1e-292, 1e-293),
    (1e-100, 1e192, 1e193),
    (1e100, 1e-192, 1e-193),
    (1e100, 1e297, 1e298),
    (1e-100, 1e-297, 1e-298),
    (1e305, 1e308, 1.5e308),
    (1e-300, 1e92, 1e93),
  )

  sign = each(1.0, -1.0)
  expect not has_run_out(fitted, sign * fitted, Bound {})
  expect not has_run_out(fitted, sign * within, Bound {})
  expect has_run_out(fitted, sign * beyond, Bound {})
}

test "a bound that comes within the range keeps a parameter from running out" {
  expect not has_run_out(1.0, 1e300, Bound { high: 1e308 })
  expect not has_run_out(1.0, -1e300, Bound { low: -1e308 })
  expect not has_run_out(1.0, 1e-300, Bound { low: 1e-305 })
  expect has_run_out(1.0, -1e300, Bound { high: 1e308 })
  expect has_run_out(1.0, 1e-300, Bound { low: 0.0 })
  expect has_run_out(1.0, F64.max_value(), Bound { high: F64.max_value() })
  expect has_run_out(1e-100, 1e200, Bound { high: 1e300 })
}

test "a parameter may rest at 0, or on a bound that only keeps it from 0" {
  expect not has_run_out(1.0, 0.0, Bound {})
  expect not has_run_out(1.0, 5e-324, Bound { low: 5e-324 })
  expect not has_run_out(1.0, -5e-324, Bound { high: -5e-324 })
}
