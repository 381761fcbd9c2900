// Finds whether a fit has come to a corner of its model, such as a breakpoint that lies on an
// observation, and which ways lead off it.
//
// A difference across a corner blends two slopes, and takes the jump between them for its own
// error. So it can't say whether a fit should stop, or what the data determine. A corner is known
// by a jump that's the same at any step. Curvature's would grow with the step, and that of noise
// would shrink.

import ./differences { Floor, Secant, longest_step, shortest_step }
import ./indexes { indexes_where }
import ./linear { Linear }
import ./problem { Point, Problem }
import ./qr { Column }
import ./sides { corner_ratio, max_rungs }
import ./uncertainty

// A derivative that's this accurate hasn't crossed a corner that matters. One at a bound shows
// less of a corner, since all its probes may be beyond it.
const smooth_error = 1e-7
const smooth_error_at_bound = 1e-9

// From one step to the next, a corner's jump drifts by less than this share of itself.
const max_drift = 0.05

// Of the steps that drift less than this, the longest is best, since it rounds least.
const target_drift = 1e-3

// Beside a corner, a difference's step is this share of the way out, so that it can't cross back.
const step_share = 0.03

// A corner within a millionth of a standard error counts. This is measured by one side's error,
// which may be several times less than the other's.
const hair_share = 1e-5

// Within a hair, a smooth model's slopes seldom change by this share, and a corner that changes
// them less hardly changes the errors.
const least_bend = 1e-3

pub data Side {
  slopes: Linear,
  shift: List<F64>,  // It leads off the corner onto this side. With no corner, it's all 0.
}

// The sides that decide a fit's errors. A corner that's only a hair away counts too.
pub fn sides_near(
  problem: Problem,
  point: Point,
  slopes: Linear,
  residual: fn([F64], Int) -> F64,
) -> List<Side> {
  claim result.size > 0

  sides_at(problem, point, slopes, residual, hairs_of(problem, point, slopes))
}

// How far off a corner may be, in each parameter. One with no error goes by its effect alone.
fn hairs_of(problem: Problem, point: Point, slopes: Linear) -> List<F64> {
  if problem.derivatives is :supplied { return [] }

  noise = if problem.noise is :from_weights { 1.0 } else { point.scatter() }
  verdicts = uncertainty.assess_sides(problem, point, [slopes])
  List.filled_by(verdicts.size, j => match verdicts[j] {
    :standard_error(error) => hair_share * error
    :inseparable | :unknown_noise => hair_share * noise / slopes.norms[j]
    :undetectable | :fixed => 0.0
  })
}

// Returns the linear approximation on each side of the corner, or just `slopes` if there's none.
// Without `hairs`, a corner only counts if it's near enough to spoil a difference.
pub fn sides_at(
  problem: Problem,
  point: Point,
  slopes: Linear,
  residual: fn([F64], Int) -> F64,
  hairs: [F64] = [],
) -> List<Side> {
  claim result.size > 0
  claim if problem.derivatives is :supplied {
    result.size == 1 and identical(result[0].slopes, slopes)
  }

  smooth = Side { slopes, shift: point.parameters.map(_ => 0.0) }
  if problem.derivatives is :supplied { return [smooth] }
  site = Site { problem, point, slopes, floor: Floor.at(point, slopes.norms), hairs }
  count = point.parameters.size
  var across = List.filled(count, 0.0), steps = List.filled_by(count, j => site.step_beside(j))
  for j in 0..count {
    if site.is_smooth(j) and not site.bends_within_hair(j, residual) { continue }
    step = site.step_across(j, residual) else continue
    across[j] = uneven(j) * step
    steps[j] = max(steps[j], step_share * step)
  }

  var shifts = List<List<F64>>()
  if across.any(x => x != 0.0) {
    shifts = [across, across.map(x => -x)]
  } else if site.shift_from_bounds(residual) is some(inward) {
    shifts = [inward]
  }

  var found = List<Side>()
  for shift in shifts {
    beside = sides.linearize(problem, point, shift, steps, site.floor, residual) else continue
    found.push(Side { slopes: beside, shift })
  }

  if found.is_empty() { [smooth] } else { found }
}

// Says whether any difference is as rough as one across a corner. It makes no calls of the model.
pub fn is_suspected(problem: Problem, point: Point, slopes: Linear) -> Bool {
  site = Site { problem, point, slopes, floor: Floor.at(point, slopes.norms) }
  for j, norm in slopes.norms {
    if norm > 0.0 and not site.is_smooth(j) { return true }
  }

  false
}

// Scales each parameter's shift differently. Equal ones could cancel, and run along a corner.
pub fn uneven(j: Int) -> F64 { 0.6 + 0.4 * F64(2 * j + 1).sin() }

// Where the fit ended, and what its differences found there.
type Site {
  problem: read Problem,
  point: read Point,
  slopes: read Linear,
  floor: Floor,
  hairs: List<F64> = [],
}

// A change in the residuals that's still local: a tenth of their scatter, unless rounding needs
// more.
fn Site.ample_change(self) -> F64 { max(1e3 * @floor.grain, 1e11 * @floor.rounding) }

fn Site.step_for(self, j: Int, change: F64) -> F64 {
  min(change / @slopes.norms[j], longest_step(@point.parameters[j]))
}

fn Site.hair(self, j: Int) -> F64 { @hairs.get(j) else 0.0 }

fn Site.room(self, j: Int) -> F64 { @problem.bounds[j].least_room(@point.parameters[j]) }

fn Site.inward(self, j: Int) -> F64 {
  @problem.bounds[j].roomier_way(@point.parameters[j], if_tied: -1.0)
}

fn Site.is_one_sided(self, j: Int) -> Bool { @slopes.spacings[j].step > @room(j) }

// The shortest step whose effect stands well clear of rounding.
fn Site.least_step(self, j: Int) -> F64 { @step_for(j, 1e3 * @floor.rounding) }

// Says whether the parameter's difference rules a corner out, which spares a smooth model any more
// calls. A small error isn't enough. The step may have shrunk until its probes rounded alike, or
// grown until the corner was lost in a trend, or until a bound kept them all on one side.
fn Site.is_smooth(self, j: Int) -> Bool {
  if @slopes.spacings[j].step < @least_step(j) or @slopes.roughness(j) > @floor.grain {
    return false
  }

  error = @slopes.relative_errors[j]
  if @room(j) <= @least_step(j) { return error <= smooth_error_at_bound }
  error <= smooth_error and not @is_one_sided(j)
}

// An accurate difference only rules out the corners that its step reached.
fn Site.bends_within_hair(self, j: Int, residual: fn([F64], Int) -> F64) -> Bool {
  if @slopes.spacings[j].step >= @hair(j) { return false }
  found = @straddle(j, @hair(j), residual) else return false
  found.is_clear and qr.norm(found.jump) > least_bend * @slopes.norms[j]
}

// Tries ever longer steps either way, and returns the one that shows a corner best, if any does.
fn Site.step_across(self, j: Int, residual: fn([F64], Int) -> F64) -> F64? {
  value = @point.parameters[j]
  longest = min(@problem.bounds[j].room(value, @inward(j)), longest_step(value))

  // A corner has to show between these changes. Any that's farther off didn't spoil the difference.
  least = max(0.01 * @floor.grain, 100.0 * @floor.rounding)
  most = max(1e3 * max(@floor.grain, @slopes.roughness(j)), 1e5 * @floor.rounding)

  // Until the steps are this long, a corner that's a hair away has a jump that's still growing.
  beyond_hair = 100.0 * @hair(j)

  // Close bounds must still leave room for a few steps to compare.
  latest_start = longest / corner_ratio.powi(3)
  start = min(min(@slopes.spacings[j].step, @step_for(j, least)), latest_start)
  var step = max(start, shortest_step(value))
  var last_jump: Column? = none, best: F64? = none, best_jump = 0.0, drift_to_beat = max_drift
  for _ in 0..max_rungs {
    if step > longest { break }
    found = @straddle(j, step, residual) else break
    if found.is_clear and last_jump is some(before) {
      drift = drift_of(before, found.jump)
      if drift < drift_to_beat {
        best = step / corner_ratio
        best_jump = qr.norm(found.jump)
        drift_to_beat = max(drift, target_drift)
      } else if best is not none and drift >= max_drift {
        break
      } else if step > max(@slopes.spacings[j].step, beyond_hair)
          and is_curvature(before, found.jump) {
        break
      }
    }

    enough = if best is none { most } else { @ample_change() }
    if found.change > max(enough, corner_ratio * beyond_hair * @slopes.norms[j]) { break }
    last_jump = found.jump

    // Hurry past steps that have next to no effect.
    step = max(step * corner_ratio, min(step * min(least / found.change, 1e5), latest_start))
  }

  chosen = try best
  was_cramped = corner_ratio * chosen > @room(j)
  if was_cramped and not @trusts_cramped_probe(j, chosen, best_jump, residual) { return none }
  chosen
}

// What a step each way shows.
data Straddle {
  jump: Column,    // From the slopes behind to those ahead.
  change: F64,     // How far the residuals moved.
  is_clear: Bool,  // The jump isn't just rounding or overflow.
}

fn Site.straddle(self, j: Int, step: F64, residual: fn([F64], Int) -> F64) -> Straddle? {
  var secants = List<Secant>()
  for sign in [1.0, -1.0] {
    // A probe stops at the bound. With no room at all, it looks for a corner just inside.
    has_room = @problem.bounds[j].room(@point.parameters[j], sign) > 0.0
    offset = if has_room { sign * step } else { -sign * @cramped_step(j) }
    secants.push(try differences.secant(@problem, @point, j, offset, residual))
  }

  jump = List.filled_by(@point.residuals.size, i => secants[0].slopes[i] - secants[1].slopes[i])
  size = qr.norm(jump)
  steepest = max(qr.norm(secants[0].slopes), qr.norm(secants[1].slopes))
  is_clear =
    size.is_finite() and secants.all(secant => size * secant.offset.abs() > @floor.rounding)
  Straddle { jump, change: step * steepest, is_clear }
}

// The length of a probe that the nearer bound cuts short.
fn Site.cramped_step(self, j: Int) -> F64 {
  if @room(j) > 0.0 { @room(j) } else { 10.0 * @least_step(j) }
}

// In a noisy model such a probe is always off by the same amount, which passes for a steady jump.
// So this says whether one of its length can find the slope well clear of the corner.
fn Site.trusts_cramped_probe(
  self,
  j: Int,
  step: F64,
  jump: F64,
  residual: fn([F64], Int) -> F64,
) -> Bool {
  sign = @inward(j)
  shift = List.filled_by(@point.parameters.size, k => if k == j { sign * step } else { 0.0 })
  clear = sides.beside(@problem, @point, shift, 1.0, residual) else return false

  // Noise mustn't be able to hide the probe that it's compared with.
  long = max(step, min(@slopes.spacings[j].step, @step_for(j, 100.0 * @floor.grain)))
  var found = List<Secant>()
  for length in [@cramped_step(j), long] {
    found.push(differences.secant(@problem, clear, j, sign * length, residual) else return false)
  }

  miss = qr.distance(found[0].slopes, found[1].slopes)
  miss <= 0.1 * jump and miss <= 0.02 * qr.norm(found[1].slopes)
}

fn drift_of(before: [F64], jump: [F64]) -> F64 { qr.distance(before, jump) / qr.norm(jump) }

fn is_curvature(before: [F64], jump: [F64]) -> Bool {
  drift_of(before.map(x => corner_ratio * x), jump) < max_drift
}

// A step for differences beside a corner. The parameter's own may have grown or shrunk to suit it.
fn Site.step_beside(self, j: Int) -> F64 {
  step = @slopes.spacings[j].step
  if @slopes.norms[j] == 0.0 { return step }
  short = @step_for(j, 0.1 * step_share * @ample_change())
  if @is_smooth(j) { min(step, short) } else { short }
}

// Parameters at their bounds can't be tried either way, and yet their differences may have ended up
// on different sides of a corner. If they have, this returns a shift away from the bounds.
fn Site.shift_from_bounds(self, residual: fn([F64], Int) -> F64) -> List<F64>? {
  here = @point.parameters
  held = indexes_where(here.size, j => { @is_one_sided(j) and @slopes.has_slope(j) })

  if held.size < 2 { return none }
  change = 0.01 * @ample_change()
  var inward = here.map(_ => 0.0)
  for j in held { inward[j] = @inward(j) * uneven(j) * @step_for(j, change) }

  // Across a corner, what the parameters do together isn't the sum of what each does alone.
  var jumps = List<Column>()
  for share in [1.0 / corner_ratio, 1.0] {
    together = try sides.beside(@problem, @point, inward, share, residual)
    var excess = together.discounted_residuals()
    qr.add_multiple(edit excess, -1.0, @point.discounted_residuals())
    for j in held {
      offset = together.parameters[j] - here[j]
      alone = try differences.secant(@problem, @point, j, offset, residual)
      qr.add_multiple(edit excess, -alone.offset, alone.slopes)
    }

    if qr.norm(excess) <= 1e-3 * share * change { return none }
    jumps.push(excess.map(x => x / share))
  }

  if drift_of(jumps[0], jumps[1]) < max_drift { inward } else { none }
}
