// Says whether a derived value's error is next to nothing only because its function is flat at the
// fit. That shows when each parameter is moved by its reach.

import ./curves
import ./gradients { OneSided }
import ./linear { error_margin }
import ./probes { changes_over_reach }
import ./survey { Survey }

// A function that changes this many times as much as its slopes say is all but flat, or else steep.
const flat_factor = 1e3

pub type Finding =
  | sloped         // Its slopes describe it, so its error stands.
  | constant(F64)  // It only changes in its last digits, as 3b / b may, and by this much.
  | flat(Int)      // It changes with this parameter in a way that its slopes don't show.

// `error` is the standard error that the slopes give.
pub fn judge(
  fitted: Survey,
  value: F64,
  error: F64,
  one_sided: [OneSided],
  function: fn([F64]) -> F64,
) -> Finding {
  allowed = change_by_all_sides(fitted, one_sided)
  if error == 0.0 or allowed == 0.0 { return judge_without_slopes(fitted, value, function) }

  for j, slopes in one_sided {
    // A function that keeps near its slopes on one side is at most partly flat.
    changes = changes_over_reach(fitted, value, j, function)
    least = changes.filter(change => change.is_finite()).min() else continue
    if least > max(flat_factor * allowed, last_digits(value)) {
      pace = change_by_mean_slopes(fitted, one_sided) / fitted.reach(j)
      if not curves.is_curve(fitted, value, j, slopes, pace, function) { return :flat(j) }
    }
  }

  :sloped
}

fn judge_without_slopes(fitted: Survey, value: F64, function: fn([F64]) -> F64) -> Finding {
  var most = 0.0
  for j in 0..fitted.point.parameters.size {
    changes = changes_over_reach(fitted, value, j, function)
    if not changes.all(change => change <= last_digits(value)) { return :flat(j) }
    most = max(most, changes.max() else 0.0)
  }

  :constant(most)
}

fn last_digits(value: F64) -> F64 { error_margin * F64.epsilon() * value.abs() }

// What the clear slopes say of the change, if every parameter moves by its reach. Both of a
// parameter's sides are added, so it's a generous allowance.
fn change_by_all_sides(fitted: Survey, one_sided: [OneSided]) -> F64 {
  var total = 0.0
  for j, slopes in one_sided {
    for slope in slopes.filter(slope => slope.is_clear()) {
      total += slope.value.abs() * fitted.reach(j)
    }
  }

  total
}

// The same with each parameter counted once, so that a curve is judged alike whether or not a bound
// shuts out a side.
fn change_by_mean_slopes(fitted: Survey, one_sided: [OneSided]) -> F64 {
  var total = 0.0
  for j, slopes in one_sided {
    sum = slopes.filter(slope => slope.is_clear()).sum(slope => slope.value.abs())
    total += sum / F64(slopes.size) * fitted.reach(j)
  }

  total
}
