// A caller's function that rounds its answer, or stops iterating early, is a staircase. Its slopes
// from close up are 0 or erratic, though the data leave it as uncertain as the unrounded function.

import ./differences { shortest_step }
import ./gradients { OneSided, Slope }
import ./probes { probe }
import ./survey { Survey }

// These are shares of a parameter's reach. A function is flat if the first move doesn't change it,
// and the end of its flat stretch is found to within the second.
const flat_share = 1e-6
const edge_share = 1e-9

// Enough doublings to go from the flat share to 10,000 reaches, where no stair matters.
const rung_count = 34

// A straight staircase stays within this many stairs of a secant that's half as long.
const straight_stairs = 3.1

// A jump in the function's value, and the parameter whose move led to it.
pub data Stair { parameter: Int = 0, height: F64 = 0.0 }

// The tallest stair that ends a flat stretch around the fit, within a parameter's reach. Its height
// is 0 if there's none.
pub fn tallest(fitted: Survey, value: F64, function: fn([F64]) -> F64) -> Stair {
  var best = Stair {}
  for parameter in 0..fitted.verdicts.size {
    for sign in [1.0, -1.0] {
      height = first_stair(fitted, value, parameter, sign, function) else continue
      if height > best.height { best = Stair { parameter, height } }
    }
  }

  best
}

fn first_stair(fitted: Survey, value: F64, j: Int, sign: F64, function: fn([F64]) -> F64) -> F64? {
  var far = fitted.reach(j), near = flat_share * far
  if probe(fitted, value, j, sign * near, function).change != 0.0 { return none }
  if probe(fitted, value, j, sign * far, function).change == 0.0 { return none }

  precision = max(edge_share * far, shortest_step(fitted.point.parameters[j]))
  for _ in 0..rung_count {
    if far - near <= precision { break }
    middle = 0.5 * near + 0.5 * far
    is_flat = probe(fitted, value, j, sign * middle, function).change == 0.0
    if is_flat { near = middle } else { far = middle }
  }

  // A flat stretch may also end in a ramp, which goes on rising.
  rise = probe(fitted, value, j, sign * far, function).change.abs()
  beyond = probe(fitted, value, j, sign * (far + 10.0 * precision), function).change.abs()
  if rise.is_finite() and rise > 0.5 * beyond { rise } else { none }
}

// A staircase's slope by each parameter. One that has no reach gets a slope of 0.
pub fn measure(
  fitted: Survey,
  value: F64,
  stair: Stair,
  function: fn([F64]) -> F64,
) -> List<OneSided> {
  var one_sided = List<OneSided>()
  for j in 0..fitted.verdicts.size {
    one_sided.push([slope_across(fitted, value, stair.height, j, function) else Slope {}])
  }

  one_sided
}

// Takes the longest steps over which the staircase is straight.
fn slope_across(
  fitted: Survey,
  value: F64,
  height: F64,
  j: Int,
  function: fn([F64]) -> F64,
) -> Slope? {
  var best: Slope? = none
  for rung in 0..rung_count {
    step = flat_share * fitted.reach(j) * 2.0.powi(rung)
    (ahead, behind) =
      (probe(fitted, value, j, step, function), probe(fitted, value, j, -step, function))
    if best is some(shorter) {
      is_straight = [ahead, behind].all(end => {
        end.change.is_near(shorter.value * end.offset, straight_stairs * height)
      })

      if not is_straight { break }
    }

    // Curvature doesn't cancel where a bound cuts one probe short.
    span = ahead.offset - behind.offset
    lopsidedness = (ahead.offset + behind.offset).abs() / span
    trial = Slope {
      value: (ahead.change - behind.change) / span,
      error: (1.0 + 2.0 * lopsidedness) * straight_stairs * height / span,
    }

    if trial.value.is_finite() and trial.error.is_finite() { best = trial }
  }

  best
}

// The most that the errors in those slopes could add to the value's error, or take from it.
pub fn blur(fitted: Survey, stair: Stair, one_sided: [OneSided]) -> F64 {
  // A jump with no slope to go with it isn't one of many, and the slopes say nothing of it.
  var total = if one_sided[stair.parameter][0].is_clear() { 0.0 } else { stair.height }
  for j, slopes in one_sided { total += slopes[0].error * fitted.reach(j) }
  total
}
