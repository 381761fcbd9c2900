// Derivatives by finite differences.
//
// No fixed rule for the step suits every model: an offset may be 1e-17 and a peak of width 1 may be
// at 1e9. So each derivative is estimated twice, and the step is adjusted until the two agree. What
// disagreement remains is the derivative's error, which decides what the data can determine.
//
// The two also agree at a step so long that it sees only a trend, and misses a peak that sits on
// it. What gives that away is its roughness: how far the residuals at its probes are from a
// parabola. And they agree at a step so short that only the most exact residuals register it.

import ./linear { Derivative, Spacing }
import ./problem { FitError, Point, Problem }
import ./qr { Column }

// Near the cube root of epsilon, which balances rounding against curvature in a well-scaled model.
const relative_step = 6e-6

// The best that a difference usually achieves. Closer agreement than this may be luck.
const target_error = 1e-10

// With more error than this, a step is searched for at every point.
const max_reused_error = 1e-6

// How many longer steps are tried. They span up to 24 powers of ten. Shorter steps can't take the
// model anywhere new, so there are enough of those to cross all the floats.
const max_longer_rungs = 12
const max_shorter_rungs = 1000

// Roughness below this share of the residuals' scatter is put down to noise in the model.
const grain_share = 1e-4

// Around a perfect fit at 0, this keeps the probes clear of underflow.
const least_grain = 1e-150

// A step that's this much smoother than a longer one has got inside a feature. Noise would be as
// rough at either.
const smoother_share = 1e-3

// A dead zone puts far probes off by amounts that are this alike, though they're rounded too.
const dead_zone_share = 0.02

// A closer look divides the step by this, which isn't whole so that steps don't round alike.
const closer_factor = 4.6692

// Where to probe, in units of the step: on both sides if possible, or else on one. The spacing is
// uneven, since evenly spaced probes can round alike and agree on a wrong slope.
const stencils = [[1.0, -0.618, 0.382], [1.0, 0.618, 0.382], [-1.0, -0.618, -0.382]]

// A one-sided stencil agrees on a wrong slope if a corner is just halfway along it. Bounds are
// often centered on a corner, so a step stops a little short of the far one.
const room_share = 0.9973

// Estimates the derivatives of the discounted residuals by each parameter, given the spacings that
// were used at the previous point, if there was one.
pub fn estimate_all(
  problem: Problem,
  point: Point,
  previous: [Spacing],
  residual: fn([F64], Int) -> F64,
) -> List<Derivative> {
  var derivatives = List<Derivative>()
  for j in 0..point.parameters.size {
    derivative = estimate(problem, point, j, previous.get(j), residual)
    derivatives.push(derivative else fail FitError.derivative_not_finite(j))
  }

  floor = Floor.at(point, derivatives.map(derivative => derivative.norm))
  for j in 0..derivatives.size {
    if not linear.is_informative(derivatives[j].relative_error) { continue }
    if is_faint(derivatives[j], floor) {
      look_further(problem, point, j, edit derivatives[j], floor, residual)
    }

    if roughness(derivatives[j]) > floor.grain {
      look_closer(problem, point, j, edit derivatives[j], floor, residual)
    }
  }

  derivatives
}

// The changes in the residuals that may be only rounding, and that may be only noise of any kind.
pub data Floor { rounding: F64, grain: F64 }

pub fn Floor.at(point: Point, norms: [F64]) -> Floor {
  rounding = linear.rounding(point.parameters, norms)
  Floor { rounding, grain: max(max(grain_share * point.scatter(), rounding), least_grain) }
}

fn roughness(derivative: Derivative) -> F64 {
  derivative.relative_error * derivative.norm * derivative.spacing.step
}

// Says whether the step's effect is small enough for noise to hide, and shows signs of that.
fn is_faint(derivative: Derivative, floor: Floor) -> Bool {
  derivative.norm * derivative.spacing.step < floor.grain
    and (derivative.column.has(0.0) or derivative.relative_error > max_reused_error)
}

fn estimate(
  problem: Problem,
  point: Point,
  j: Int,
  previous: Spacing?,
  residual: fn([F64], Int) -> F64,
) -> Derivative? {
  if previous is some(spacing) and linear.is_informative(spacing.relative_error) {
    // Don't search again for an accuracy that the last search didn't find. Its spacing is handed
    // on unchanged, so that the error can't creep up from one point to the next.
    var reused = with_step(problem, point, j, spacing.step, residual)
    if edit reused is some(derivative) {
      if derivative.relative_error <= min(4.0 * spacing.relative_error, max_reused_error) {
        derivative.spacing = spacing
        return reused
      }
    }

    return search(problem, point, j, spacing.step, residual)
  }

  search(problem, point, j, default_step(point.parameters[j]), residual)
}

// Tries shorter steps and then longer ones, for as long as that seems to help. If no step is
// informative, the first finite estimate is returned, since it's the most local.
fn search(
  problem: Problem,
  point: Point,
  j: Int,
  first_step: F64,
  residual: fn([F64], Int) -> F64,
) -> Derivative? {
  first = measure(problem, point, j, first_step, residual)
  var best = first?.derivative, is_flat = first?.is_flat() else false
  for is_growing in [false, true] {
    var step = best?.spacing.step else first_step, has_missed = false
    rungs = if is_growing { max_longer_rungs } else { max_shorter_rungs }
    for _ in 0..rungs {
      best_error = best?.relative_error else 1.0
      if best_error <= 2.0 * target_error { return best }
      if is_flat and not is_growing { break }

      is_close = linear.is_informative(best_error)
      factor = if is_close { 10.0 } else { 100.0 }
      step = if is_growing { step * factor } else { step / factor }
      measured = measure(problem, point, j, step, residual) else {
        if is_growing or step < shortest_step(point.parameters[j]) { break }
        continue
      }

      trial = measured.derivative
      error = trial.relative_error
      is_flat = measured.is_flat()
      is_last = trial.spacing.step != step  // It met a bound, or it's the shortest possible.
      if best is none or (linear.is_informative(error) and error < best_error) {
        best = trial
        has_missed = false
      } else if is_close {
        // The errors are only estimates, so one narrow miss may be chance. A step that moves the
        // residuals by only a few floats may even be lucky by a wide margin.
        may_be_lucky = is_growing and best_error > max_reused_error
        if has_missed or (error > 3.0 * best_error and not may_be_lucky) { break }
        has_missed = true
      }

      if is_last { break }
    }
  }

  best
}

// Tries a step that noise can't hide, in case a faint one only moved the most exact residuals.
fn look_further(
  problem: Problem,
  point: Point,
  j: Int,
  edit best: Derivative,
  floor: Floor,
  residual: fn([F64], Int) -> F64,
) {
  var step = min(100.0 * floor.grain / best.norm, longest_step(point.parameters[j]))
  for _ in 0..max_shorter_rungs {
    if step <= best.spacing.step { return }
    if with_step(problem, point, j, step, residual) is some(trial) {
      if linear.is_informative(trial.relative_error) {
        if qr.distance(best.column, trial.column) > trial.relative_error * trial.norm {
          best = search(problem, point, j, step, residual) else trial
        }

        return
      }
    }

    step /= 100.0
  }
}

// Tries ever shorter steps, in case a rough estimate has stepped over a feature of the model.
fn look_closer(
  problem: Problem,
  point: Point,
  j: Int,
  edit best: Derivative,
  floor: Floor,
  residual: fn([F64], Int) -> F64,
) {
  var step = best.spacing.step, far_step = step
  var last_roughness = F64.infinity(), is_improving = false
  for _ in 0..max_shorter_rungs {
    step /= closer_factor
    measured = measure(problem, point, j, step, residual) else return
    trial = measured.derivative
    is_known = linear.is_informative(trial.relative_error)
    has_gone_flat = loses_slopes(trial, best)

    // All the probes at the far step are well beyond where any residual goes flat.
    if is_known and not has_gone_flat { far_step = min(far_step, 10.0 * step) }
    if measured.is_flat() {
      if is_dead_zone(problem, point, j, far_step, residual) { best = trial }
      return
    }

    is_shortest = trial.spacing.step > step

    // One step may round luckily, so this goes by the rougher of the last two.
    rough_here = max(qr.norm(measured.misfit), measured.blur)
    rough = max(last_roughness, rough_here)
    last_roughness = rough_here
    is_smoother = is_known and rough <= smoother_share * roughness(best)
    is_inside = is_smoother and beats(trial, rough, best, floor)
    if is_inside and has_gone_flat and not is_dead_zone(problem, point, j, far_step, residual) {
      return
    }

    is_improving = is_inside or (is_improving and trial.relative_error < best.relative_error)
    if is_improving {
      best = trial
    } else if roughness(best) <= floor.grain or (is_smoother and rough <= floor.grain) {
      return
    }

    if is_shortest { return }
  }
}

// Says whether the trial is surely more accurate, or differs by more than errors could explain.
fn beats(trial: Derivative, rough: F64, best: Derivative, floor: Floor) -> Bool {
  worst_error = max(linear.error_margin * rough, floor.rounding) / trial.spacing.step
  best_error = best.relative_error * best.norm
  is_sharper = best.relative_error > 2.0 * target_error and worst_error < best_error
  is_sharper
    or qr.distance(trial.column, best.column) > worst_error + linear.error_margin * best_error
}

// Says whether the trial left residuals unmoved in which the best one found more than its own
// error.
pub fn loses_slopes(trial: Derivative, best: Derivative) -> Bool {
  lost =
    List.filled_by(best.column.size, i => if trial.column[i] == 0.0 { best.column[i] } else { 0.0 })
  qr.norm(lost) > best.relative_error * best.norm
}

// Rounding and a dead zone both look flat from close up. But rounding differs at every probe,
// whereas a dead zone puts all the far ones off by the same amount.
fn is_dead_zone(
  problem: Problem,
  point: Point,
  j: Int,
  far_step: F64,
  residual: fn([F64], Int) -> F64,
) -> Bool {
  far = measure(problem, point, j, far_step, residual) else return false
  for share in [0.77, 0.47] {
    nearer = measure(problem, point, j, share * far_step, residual) else return false
    if qr.distance(nearer.misfit, far.misfit) >= dead_zone_share * qr.norm(far.misfit) {
      return false
    }
  }

  true
}

fn default_step(value: F64) -> F64 {
  // From the lower limit, the search can still climb to a step that suits a value near 1.
  relative_step * if value == 0.0 { 1.0 } else { max(value.abs(), 1e-20) }
}

// Any shorter step would round the probes together.
pub fn shortest_step(value: F64) -> F64 {
  max(16.0 * F64.epsilon() * value.abs(), F64.smallest_normal())
}

pub fn longest_step(value: F64) -> F64 { 1e19 * max(value.abs(), 1.0) }

pub fn with_step(
  problem: Problem,
  point: Point,
  j: Int,
  wanted_step: F64,
  residual: fn([F64], Int) -> F64,
) -> Derivative? {
  measured = try measure(problem, point, j, wanted_step, residual)
  measured.derivative
}

data Measured {
  derivative: Derivative,
  misfit: Column,  // Each residual's part of the roughness.
  blur: F64,       // How much more roughness the probes' rounding could hide.
}

// A derivative of 0 isn't enough, since large changes can cancel.
fn Measured.is_flat(self) -> Bool { @derivative.norm == 0.0 and @blur == 0.0 }

// Uses the first stencil that fits the bounds and gives finite values. A parameter that has no room
// to move has no effect, so its derivative is zero.
fn measure(
  problem: Problem,
  point: Point,
  j: Int,
  wanted_step: F64,
  residual: fn([F64], Int) -> F64,
) -> Measured? {
  value = point.parameters[j]
  bound = problem.bounds[j]
  shortest = shortest_step(value)
  longest = room_share * max(bound.room(value, 1.0), bound.room(value, -1.0))
  if longest <= shortest {
    zeros = point.residuals.map(_ => 0.0)
    return Measured { derivative: try Derivative.of(zeros), misfit: zeros, blur: 0.0 }
  }

  step = wanted_step.clamp(shortest, longest)
  for stencil in stencils {
    if stencil.any(offset => step * offset.abs() > bound.room(value, offset)) { continue }

    // The proof that the model stays in bounds follows each call site, so there's only one.
    var secants = List<Secant>()
    for offset in stencil {
      secants.push(secant(problem, point, j, step * offset, residual) else break)
    }

    if secants is not [far, middle, near] { continue }
    column = extrapolate(far, middle)
    var disagreement = extrapolate(near, middle)
    qr.add_multiple(edit disagreement, -1.0, column)
    rounding = 4.0 * F64.epsilon() * max(qr.norm(far.slopes), qr.norm(middle.slopes))
    error = max(max(qr.norm(disagreement), rounding), target_error * qr.norm(column))
    derivative = Derivative.of(column, error, step) else continue
    for edit x in disagreement { x *= step }
    return Measured { derivative, misfit: disagreement, blur: rounding * step }
  }

  none
}

// The discounted residuals' average slopes between the point and a probe.
pub data Secant { offset: F64, slopes: Column }

pub fn secant(
  problem: Problem,
  point: Point,
  j: Int,
  wanted_offset: F64,
  residual: fn([F64], Int) -> F64,
) -> Secant? {
  var wanted = copy point.parameters
  wanted[j] += wanted_offset
  probe = try problem.confine(wanted)
  offset = probe[j] - point.parameters[j]  // The sum was rounded.
  var slopes = problem.residuals(probe, residual)
  for i, base in point.residuals { slopes[i] = point.discounts[i] * (slopes[i] - base) / offset }
  if slopes.all(x => x.is_finite()) { Secant { offset, slopes } } else { none }
}

// The slopes at an offset of zero, which are exact for a parabola.
fn extrapolate(a: Secant, b: Secant) -> Column {
  share = a.offset / (b.offset - a.offset)
  List.filled_by(a.slopes.size, i => a.slopes[i] + (a.slopes[i] - b.slopes[i]) * share)
}
