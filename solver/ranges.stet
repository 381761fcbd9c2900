// Whether a parameter has run out of floating-point range.
//
// Along some valleys a parameter grows or shrinks without limit, until it overflows or underflows.
// The loss then rises, and a refit can seem to converge there. The model may overflow first, and
// show no sign of it, as exp(t) does in a / (1 + exp(t)). That's known only by how much `a` has
// grown to make up for it, so a parameter's range is also counted from its fitted size.

import ./bounds { Bound }

// The largest float's power of ten.
const all_powers = F64.max_value().log10()

// The last powers of ten are a margin, since a model overflows for one observation at a time.
const usable_share = 0.95

// A fit may leave a parameter at a bound such as 1e-300. Rising from there isn't running away.
const least_fitted_power = -200.0

// Takes the parameter's size in the fit, and its value now.
pub fn has_run_out(fitted_size: F64, value: F64, bound: Bound) -> Bool {
  (least, most) = if value > 0.0 { (bound.low, bound.high) } else { (-bound.high, -bound.low) }
  if value == 0.0 or value.abs() == least { return false }  // It has come to rest.

  // It underflows when its reciprocal overflows.
  (fitted, now) = (fitted_size.log10(), value.abs().log10())
  is_overflowing(fitted, now, most.log10())
    or is_overflowing(-fitted, -now, -max(least, 0.0).log10())
}

// These are all powers of ten. A bound that comes within the range will stop the parameter itself.
fn is_overflowing(fitted: F64, now: F64, bound: F64) -> Bool {
  start = max(fitted, least_fitted_power)
  end = all_powers + min(start, 0.0)
  bound >= end and now - start > usable_share * (end - start)
}
