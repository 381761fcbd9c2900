// The slopes of a caller's function of the parameters.
//
// The model's differences won't do. They judge a step by its relative error over many residuals,
// whereas here there's one value, whose slope is often exactly 0. But one value is cheap, so this
// tries a whole ladder of steps on each side.

import ./corners { Side }
import ./differences { longest_step, shortest_step }
import ./linear { error_margin }
import ./probes
import ./survey { RequestError, Survey }

// The ratio of one step to the next. It isn't whole, so that steps don't round alike.
const ladder_ratio = 2.3129
const max_rungs = 2000  // Enough to cross all the floats.

// An estimate takes three secants, and three more show how far off it is.
const window_size = 6

// Closer agreement than this may be luck.
const least_relative_error = 1e-10

pub data Slope { value: F64 = 0.0, error: F64 = 0.0 }

pub fn Slope.is_clear(self) -> Bool { @value.abs() > error_margin * @error }

fn Slope.differs_from(self, other: Slope) -> Bool {
  (@value - other.value).abs() > error_margin * (@error + other.error)
}

// The slopes by one parameter: the one above the fit and then the one below it, or just one of them
// if the other side has none. A fixed parameter or a staircase has one that stands for both.
pub type OneSided = List<Slope>

// Returns each parameter's slopes. `value` is the function's, at the fit.
pub fn measure(fitted: Survey, value: F64, function: fn([F64]) -> F64) -> List<OneSided> {
  here = fitted.point.parameters
  var nearby_change = 0.0, one_sided = List<OneSided>()
  for j in 0..here.size {
    for share in [100.0, -100.0] {
      found = secant(fitted, here, value, j, share * resolution(fitted, j), function) else continue
      nearby_change = max(nearby_change, found.change())
    }
  }

  for j in 0..here.size {
    one_sided.push(measure_parameter(fitted, j, value, nearby_change, function))
  }

  one_sided
}

fn measure_parameter(
  fitted: Survey,
  j: Int,
  value: F64,
  nearby_change: F64,
  function: fn([F64]) -> F64,
) -> OneSided {
  (bound, center) = (fitted.problem.bounds[j], fitted.point.parameters[j])
  if bound.is_fixed() { return [Slope {}] }

  fine = resolution(fitted, j)
  var slopes = List<Slope>(), beyond = List<Slope>()
  for sign in [1.0, -1.0] {
    // A side that a bound all but shuts out doesn't count.
    if bound.room(center, sign) < min(fine, bound.room(center, -sign)) { continue }

    secants = ladder(fitted, j, sign, value, function)
    if diverges(secants, nearby_change) { fail RequestError.slope_not_finite(j) }

    slopes.push(best_estimate(secants, fine) else continue)

    // A fit that counts as on a corner may be a hair to one side, so short steps wouldn't cross it.
    if fitted.sides.any(side => side.shift[j] != 0.0) {
      long_count = max(secants.count(found => found.offset.abs() >= fine), window_size)
      beyond.push(best_estimate(secants.first_items(long_count), fine) else continue)
    }
  }

  if slopes.is_empty() { fail RequestError.slope_not_finite(j) }

  // But if the data barely see the parameter, long steps can pass over all that the function does.
  if beyond.any(slope => slope.is_clear()) { beyond } else { slopes }
}

// The function's gradients on a side of the model. There are two, in case the function has a corner
// of its own.
//
// Where several parameters move a corner, a mixture of their slopes belongs to neither side. So
// each is chosen by what it is at one point beside the corner.
pub fn on_side(
  fitted: Survey,
  side: Side,
  one_sided: [OneSided],
  function: fn([F64]) -> F64,
) -> List<List<Slope>> {
  here = fitted.point.parameters
  var found = List<List<Slope>>()
  for sign in [1.0, -1.0] {
    var shift = copy side.shift, gradient = List<Slope>()
    for j, slopes in one_sided {
      if shift[j] == 0.0 and is_kink(slopes) {
        shift[j] = sign * corners.uneven(j) * resolution(fitted, j)
      }
    }

    wanted = List.filled_by(here.size, j => here[j] + shift[j])
    for j, slopes in one_sided {
      guide = if is_kink(slopes) { slope_beside(fitted, wanted, j, function) } else { none }
      chosen = slopes.min_by(slope => if guide is some(near) {
        (slope.value - near).abs()
      } else {
        slope.error
      })

      gradient.push(chosen else panic("a function with no slope is refused"))
    }

    found.push(gradient)
  }

  found
}

pub fn is_kink(slopes: [Slope]) -> Bool { slopes is [ahead, behind] and ahead.differs_from(behind) }

// A rough slope at a point near the fit, by a step that's too short to lead back there.
fn slope_beside(fitted: Survey, wanted: [F64], j: Int, function: fn([F64]) -> F64) -> F64? {
  beside = try fitted.problem.confine(wanted)
  offset = 0.03 * (fitted.point.parameters[j] - beside[j])
  secant(fitted, beside, function(beside), j, offset, function)?.slope
}

// A change in the parameter that's far too small for the data to show. What a function does within
// it may be only its own rounding.
fn resolution(fitted: Survey, j: Int) -> F64 {
  unseen = max(1e-3 * fitted.scatter(), 1e3 * fitted.rounding)
  fitted.step_for(j, unseen) else (1e-6 * fitted.magnitude(j))
}

// The function's average slope between a point and a probe, and how far rounding could move that.
data Secant { offset: F64, slope: F64, rounding: F64 }

fn Secant.change(self) -> F64 { (@slope * @offset).abs() }

fn secant(
  fitted: Survey,
  from: [F64],
  value: F64,
  j: Int,
  wanted_offset: F64,
  function: fn([F64]) -> F64,
) -> Secant? {
  there = try probes.read_at(fitted, from, j, from[j] + wanted_offset, function)
  slope = (there.value - value) / there.offset
  rounding = 4.0 * F64.epsilon() * max(there.value.abs(), value.abs()) / there.offset.abs()
  if slope.is_finite() { Secant { offset: there.offset, slope, rounding } } else { none }
}

// Secants at ever shorter steps. None of them reaches over a probe that wasn't finite.
fn ladder(
  fitted: Survey,
  j: Int,
  sign: F64,
  value: F64,
  function: fn([F64]) -> F64,
) -> List<Secant> {
  here = fitted.point.parameters
  fine = resolution(fitted, j)
  longest = min(fitted.problem.bounds[j].room(here[j], sign), F64.max_value())
  var step = min(max(0.1 * fitted.magnitude(j), 1e3 * fine), longest)

  // A faint effect takes a longer step to stand clear of rounding.
  for _ in 0..max_rungs {
    if step >= min(longest, longest_step(here[j])) { break }
    found = secant(fitted, here, value, j, sign * step, function) else break
    if found.rounding < 0.01 * least_relative_error * found.slope.abs() { break }
    step = min(100.0 * step, min(longest, longest_step(here[j])))
  }

  shortest = shortest_step(if here[j] == 0.0 { fine } else { here[j] })
  var secants = List<Secant>()
  for _ in 0..max_rungs {
    if secant(fitted, here, value, j, sign * step, function) is some(found) {
      has_gone_flat = found.slope == 0.0 and secants.size >= window_size
      if has_gone_flat and step < fine / ladder_ratio.powi(window_size) { break }
      secants.push(found)
    } else {
      secants.clear()
    }

    step /= ladder_ratio
    if step < shortest { break }
  }

  secants
}

// At a cusp or a jump, secants grow by a steady factor for as long as rounding lets them be seen.
fn diverges(secants: [Secant], nearby_change: F64) -> Bool {
  clear = secants.filter(found => found.rounding < 1e-3 * found.slope.abs())
  if clear.size < window_size { return false }
  last = clear.last_items(window_size)
  growths = List.filled_by(window_size - 1, k => last[k + 1].slope / last[k].slope)
  is_steady = growths.all(growth => growth > 1.05 and growth.is_near(growths[0], 0.05 * growths[0]))

  // A function that rounds coarsely is all jumps, but each is a small part of what it does nearby.
  is_rounding = growths[0] > 0.9 * ladder_ratio and last[0].change() < 0.1 * nearby_change
  is_steady and not is_rounding
}

fn best_estimate(secants: [Secant], fine: F64) -> Slope? {
  first = try secants.first()
  if secants.size < window_size { return Slope { value: first.slope, error: first.rounding } }

  var best: Slope? = none
  for k in 0..=secants.size - window_size {
    trial = estimate(secants[k..k + window_size]) else continue
    if best is some(longer) and trial.differs_from(longer) {
      // The longer steps passed over a feature. If it's too fine to matter, their slope stands.
      if secants[k].offset.abs() >= fine or not longer.is_clear() { best = trial }
    } else if trial.error < (best?.error else F64.infinity()) {
      best = trial
    }
  }

  best
}

fn estimate(window: [Secant]) -> Slope? {
  value = extrapolate(window[0], window[1], window[2])
  var error = max(window[2].rounding, least_relative_error * value.abs())
  for k in 1..window.size - 2 {
    error = max(error, (extrapolate(window[k], window[k + 1], window[k + 2]) - value).abs())
  }

  if value.is_finite() and error.is_finite() { Slope { value, error } } else { none }
}

// The slope at an offset of zero, which is exact for a cubic.
fn extrapolate(far: Secant, middle: Secant, near: Secant) -> F64 {
  outer = toward_zero(far.slope, middle.slope, far.offset / middle.offset)
  inner = toward_zero(middle.slope, near.slope, middle.offset / near.offset)
  toward_zero(outer, inner, far.offset / near.offset)
}

fn toward_zero(far: F64, near: F64, ratio: F64) -> F64 { near + (near - far) / (ratio - 1.0) }
