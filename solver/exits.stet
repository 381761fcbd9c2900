// Looks for a way down from a corner, by the derivatives on each of its sides.
//
// The way may lead off onto one side. It may also run along the corner, as at the bottom of a
// gully, where each side's own best step crosses over and climbs the other.

import ./corners { Side }
import ./differences { Floor }
import ./indexes { indexes_where }
import ./linear { Linear, Wall }
import ./nudges
import ./problem { Point, Problem }
import ./qr
import ./sides
import ./stopping { noise_in_loss }

// A corner has two sides, and more where others cross it. Each costs a few iterations to measure.
const max_sides = 8

// A step that delivers less than this share of its promise may have met a side that isn't known.
const expected_share = 0.01

// A step may run right along a corner, so a probe down it leans this much toward its own side.
const lean_share = 0.01

// Each quarters the step. Long before this many, it promises too little to count.
const max_shortenings = 40

pub type Exit =
  | lower(List<F64>)   // These parameters gain what was needed.
  | bottom(List<Int>)  // The corner is a minimum, and these are the parameters that move it.
  | not_found

pub fn find(
  problem: Problem,
  point: Point,
  slopes: Linear,
  needed_gain: F64,
  residual: fn([F64], Int) -> F64,
) -> Exit {
  found = corners.sides_at(problem, point, slopes, residual)
  across = indexes_where(point.parameters.size, j => found[0].shift[j] != 0.0)
  if across.is_empty() {
    return leave_bounds(problem, point, slopes, needed_gain, residual)
  }

  var corner = Corner { problem, point, across, needed_gain, lowest: point }
  for side in found {
    corner.sides.push(Side { ..side, slopes: side.slopes.known_part() })
  }

  corner.try_steps(corner.other_steps(), residual)
  var promise = F64.infinity()
  for _ in 0..max_sides {
    agreed = corner.agreed_step()
    promise = corner.promise(agreed)
    corner.try_steps([agreed], residual)
    if corner.gain() > max(needed_gain, expected_share * promise) { break }

    // A step that fails may have led onto a side that isn't known yet.
    if corner.add_side([agreed], residual) { continue }

    // So may one that the sides don't agree on, since a parameter at its bound can hide a corner.
    others = corner.other_steps()
    corner.try_steps(others, residual)
    if corner.gain() > needed_gain or not corner.add_side(others, residual) { break }
  }

  if corner.gain() > needed_gain { return :lower(corner.lowest.parameters) }
  is_bottom = corner.sides.size > 1 and promise <= noise_in_loss(point, slopes)
  if is_bottom { :bottom(across) } else { :not_found }
}

// With a and b both at a lower bound of 0, neither alone moves min(a, b), so no difference shows
// its corner. It's known by a gain in proportion to a move of both, where a * b's goes as the
// square.
fn leave_bounds(
  problem: Problem,
  point: Point,
  slopes: Linear,
  needed_gain: F64,
  residual: fn([F64], Int) -> F64,
) -> Exit {
  var inward = point.parameters.map(_ => 0.0)
  for j, value in point.parameters {
    (bound, length) = (problem.bounds[j], nudges.idle_length(value))
    if slopes.norms[j] == 0.0 and not bound.is_fixed() and bound.least_room(value) < length {
      inward[j] = bound.roomier_way(value, if_tied: -1.0) * length
    }
  }

  if inward.count(x => x != 0.0) < 2 { return :not_found }
  var trials = List<Point>()
  for share in [1.0, 0.1] {
    trial = sides.beside(problem, point, inward, share, residual) else return :not_found
    if point.loss - trial.loss <= needed_gain { return :not_found }
    trials.push(trial)
  }

  is_corner = point.loss - trials[1].loss > 0.05 * (point.loss - trials[0].loss)
  if is_corner { :lower(trials[0].parameters) } else { :not_found }
}

type Corner {
  problem: read Problem,
  point: read Point,
  across: List<Int>,  // The parameters that move it.
  needed_gain: F64,
  sides: List<Side> = [],  // Those that are known so far.
  lowest: Point,           // The best trial so far.
}

// A change in the parameters, and the index of the side whose derivatives suggested it.
data Step { side: Int, change: List<F64> }

fn Corner.gain(self) -> F64 { @point.loss - @lowest.loss }

fn Corner.promise(self, step: Step) -> F64 { @sides[step.side].slopes.promise(step.change) }

// The step whose least promise, of all the known sides', is the most.
fn Corner.agreed_step(self) -> Step {
  steps = List.filled_by(@sides.size, k => @best_step(k, @walls(k)))
  steps.max_by(step => @promise(step)) else panic("a corner has a side")
}

// Where a corner is a ridge, the loss falls by whichever side promises more, so they needn't agree.
// And however many corners meet, the parameters that don't move them are free to gain.
fn Corner.other_steps(self) -> List<Step> {
  var steps = List<Step>()
  for k in 0..@sides.size {
    steps.push(@best_step(k, [], held: @across))
    steps.push(@best_step(k, []))
    if @sides.size > 2 { steps.append(@walls(k).map(wall => @best_step(k, [wall]))) }
  }

  steps
}

fn Corner.best_step(self, side: Int, walls: [Wall], held: [Int] = []) -> Step {
  here = @point.parameters
  moving = indexes_where(here.size, j => {
    not held.has(j) and @sides.any(known => known.slopes.has_slope(j))
  })

  change = @sides[side].slopes.best_step_within(walls, here, @problem.bounds, moving, @scales())
  Step { side, change }
}

// Each parameter's largest effect on any side.
fn Corner.scales(self) -> List<F64> {
  var scales = @point.parameters.map(_ => 0.0)
  for side in @sides {
    for j, norm in side.slopes.norms { scales[j] = max(scales[j], norm) }
  }

  scales
}

// These keep a step to where no other side promises less than this one.
fn Corner.walls(self, side: Int) -> List<Wall> {
  @sides.filter_map(other => @wall_between(@sides[side], other))
}

// Returns none if the loss has the same slopes on both, to within their errors.
fn Corner.wall_between(self, own: Side, other: Side) -> Wall? {
  (a, b) = (own.slopes, other.slopes)
  size = qr.norm(@point.discounted_residuals())
  wall = List.filled_by(a.norms.size, j => {
    jump = b.pull(j) * b.norms[j] - a.pull(j) * a.norms[j]
    error = a.relative_errors[j] * a.norms[j] + b.relative_errors[j] * b.norms[j]
    if jump.abs() > error * size { jump } else { 0.0 }
  })

  if wall.any(x => x != 0.0) { wall } else { none }
}

// Measures the sides that these steps lead onto, until one is new. Returns false if none is.
fn Corner.add_side(edit self, steps: [Step], residual: fn([F64], Int) -> F64) -> Bool {
  if @sides.size >= max_sides { return false }

  scales = @scales()
  floor = Floor.at(@point, scales)
  for step in steps {
    if not (@promise(step) > @needed_gain) { continue }

    own = @sides[step.side]
    share = effect(own.shift, scales) / effect(step.change, scales)
    shift = List.filled_by(scales.size, j => share * step.change[j] + lean_share * own.shift[j])
    spacings = own.slopes.spacings.map(spacing => spacing.step)
    slopes = sides.linearize(@problem, @point, shift, spacings, floor, residual) else continue
    side = Side { slopes: slopes.known_part(), shift }
    if @sides.all(known => @wall_between(known, side) is not none) {
      @sides.push(side)
      return true
    }
  }

  false
}

fn effect(change: [F64], scales: [F64]) -> F64 {
  qr.norm(List.filled_by(change.size, j => change[j] * scales[j]))
}

// Shortens each step until it gains what's needed, or no longer promises to.
fn Corner.try_steps(edit self, take steps: List<Step>, residual: fn([F64], Int) -> F64) {
  for edit step in steps {
    for _ in 0..max_shortenings {
      if not (@promise(step) > @needed_gain) { break }
      if sides.beside(@problem, @point, step.change, 1.0, residual) is some(trial) {
        if trial.loss < @lowest.loss { @lowest = trial }
        if @point.loss - trial.loss > @needed_gain { break }
      }

      for edit x in step.change { x /= 4.0 }
    }
  }
}
