// The Levenberg-Marquardt iteration.

import ./approximation
import ./bounds { are_within }
import ./corners
import ./exits
import ./linear { Linear }
import ./nudges
import ./problem { Options, Point, Problem }
import ./stopping { Outlook, is_level, rounding_in_loss }

// Damping is relative to the square of each parameter's scale.
const first_damping = 1e-3
const least_damping = 1e-30

// Each rejection at least doubles the damping. Long before this many, a step is too short to count.
const max_trials = 200

// A long step can lower the loss and yet strand a parameter where it has no effect, as when a rate
// grows until its exponential vanishes. So a step that leaves a derivative with less than this
// share of its size is refused. The minimum may really be there, so refusals are limited.
const collapse_share = 1e-3
const max_refusals = 20

// A nudge gains a tiny part of what lies beyond a kink, so a loose tolerance is no measure of it.
// It's taken if it gains this share of the loss.
const kink_share = 1e-14

// Beside a corner, a huge slope can make the estimate of rounding larger than the loss. So a way
// down that gains this share of the squared scatter is taken, whatever that estimate is.
const clear_share = 1e-8

// Steps can creep along a corner and never fail, so a fit looks for one after this many.
const creep_iterations = 50

// A parameter whose whole effect is under this share of the scatter has only a sliver of one.
const sliver_share = 1e-6

pub table Stop     | is_converged: Bool | reason: Str {
  within_tolerance | true               | "another step would gain less than the tolerance"
  precision_limit  | true               | "what's left to gain is lost in rounding"
  stalled          | false              | "no step lowers the loss, though the derivatives say that one should"
  iteration_limit  | false              | "it reached max_iterations"
}

claim every stop: Stop {
  stop.is_converged == (stop is :within_tolerance | :precision_limit)
}

// What came of trying to move.
type Outcome =
  | accepted
  | no_gain
  | not_finite
  | cornered(List<Int>)  // It's on a corner that's a minimum, and these parameters move it.

// The best point so far, and what's known about its surroundings.
pub type Descent {
  pub readonly point: Point,
  pub readonly linear: Linear,
  pub readonly iterations: Int = 0,

  // How far rounding may move the residuals, for a caller who knows the fixed parameters' part.
  pub known_rounding: F64 = 0.0,

  // Where steps aren't finite, nudges can creep along the edge for every iteration that's left, and
  // still not converge. That's worth little to a caller who makes many descents.
  pub stops_at_edge: Bool = false,

  // The largest norm that each derivative has had (Moré, 1978). A parameter whose derivative fades
  // would otherwise take ever longer steps.
  scales: List<F64>,
  damping: F64 = first_damping,
  refusals_left: Size = max_refusals,
}

pub fn Descent.new(
  problem: Problem,
  start: [F64],
  residual: fn([F64], Int) -> F64,
  gradient: fn([F64], Int, edit [F64]),
) -> Descent {
  proved require are_within(start, problem.bounds)
  claim if fails error { error.blames_model() }
  claim if succeeds {
    identical(result.point.parameters, start) and result.iterations == 0
  }

  claim if succeeds {
    identical(result.point.loss, problem.loss_at(start, residual))
  }

  (point, linear) = approximation.at(problem, start, residual, gradient)
  Descent { point, scales: linear.norms, linear }
}

spec fn is_true_reason(
  stop: Stop,
  problem: Problem,
  point: Point,
  slopes: Linear,
  tolerance: F64,
) -> Bool {
  outlook = Outlook.new(problem, point, slopes, tolerance)
  match stop {
    :within_tolerance => outlook.is_settled
    :precision_limit => not outlook.is_settled and is_level(problem, point, slopes)
    :stalled => not outlook.is_settled

    // With estimated derivatives, a settled point may be a kink that a nudge could leave.
    :iteration_limit => not outlook.is_settled or problem.derivatives is :estimated
  }
}

// Takes steps until there's a reason to stop.
pub fn Descent.run(
  edit self,
  problem: Problem,
  options: Options,
  residual: fn([F64], Int) -> F64,
  gradient: fn([F64], Int, edit [F64]),
) -> Stop {
  proved require are_within(@point.parameters, problem.bounds)
  claim are_within(@point.parameters, problem.bounds)
  claim @point.loss <= old @point.loss
  claim identical(@point, old @point)
    or identical(@point.loss, problem.loss_at(@point.parameters, residual))
  claim @iterations <= max(options.max_iterations, old @iterations)

  // The reason for stopping is true of the point that it stops at.
  claim is_true_reason(result, problem, @point, @linear, options.tolerance)
  claim if result is :iteration_limit { @iterations >= options.max_iterations }

  loop {
    // This is written out because the prover's search for it is long, and an edit can lose it.
    invariant are_within(@point.parameters, problem.bounds)
      and @point.loss <= old @point.loss
      and @iterations <= max(options.max_iterations, old @iterations)

    // The loss is the model's own at every point that it moves to.
    invariant identical(@point, old @point)
      or identical(@point.loss, problem.loss_at(@point.parameters, residual))
    decreases options.max_iterations - @iterations

    outlook = Outlook.new(problem, @point, @linear, options.tolerance)
    is_spent = @iterations >= options.max_iterations
    if is_spent and not outlook.is_settled { return :iteration_limit }

    // A kink looks settled too. So even with no step left, this tries one, and then takes it back.
    kept = if is_spent { some(copy self) } else { none }
    outcome = @advance(problem, outlook, residual, gradient)
    if outcome is not :accepted {
      if outlook.is_settled { return :within_tolerance }

      // A difference may have found one side's slope, whose promise ends at the corner.
      if outcome is :cornered(across) {
        @linear.forget_slopes(across)
        if Outlook.new(problem, @point, @linear, options.tolerance).is_settled {
          return :within_tolerance
        }
      }

      // A narrow valley is level for each parameter alone, so it also takes a finite trial to show
      // that there's nothing to gain.
      if outcome is :not_finite { return :stalled }
      return if is_level(problem, @point, @linear) { :precision_limit } else { :stalled }
    }

    if kept is some(before) {
      self = before
      return :iteration_limit
    }

    @iterations += 1
  }
}

// An attempt to move ends at a better point within the bounds, or else where it began.
spec fn Descent.follows(self, before: Descent, has_moved: Bool, problem: Problem) -> Bool {
  @iterations == before.iterations
    and if has_moved {
      are_within(@point.parameters, problem.bounds) and @point.loss < before.point.loss
    } else {
      identical(@point, before.point) and identical(@linear, before.linear)
    }
}

type Tactic = step | nudge | leave_corner

// Moves by the first tactic that helps.
fn Descent.advance(
  edit self,
  problem: Problem,
  outlook: Outlook,
  residual: fn([F64], Int) -> F64,
  gradient: fn([F64], Int, edit [F64]),
) -> Outcome {
  claim @follows(old self, result is :accepted, problem)
  claim if result is :accepted {
    identical(@point.loss, problem.loss_at(@point.parameters, residual))
  }

  claim if outlook.is_settled and problem.derivatives is :supplied { result is not :accepted }

  var outcome = Outcome.no_gain
  for tactic in @tactics(problem, outlook) {
    // It hasn't moved yet.
    invariant @follows(old self, false, problem) and outcome is not :accepted

    if tactic is :step and outcome is :cornered(_) { continue }  // It could only creep.
    if tactic is :nudge and outcome is :not_finite and @stops_at_edge {
      has_no_corner =
        outlook.resting.is_empty() and not corners.is_suspected(problem, @point, @linear)
      if has_no_corner { continue }
    }

    tried = match tactic {
      :step => @step(problem, outlook.moving, residual, gradient)
      :nudge => if @nudge(problem, outlook, residual, gradient) { :accepted } else { :no_gain }
      :leave_corner => @leave_corner(problem, residual, gradient)
    }

    if tried is :accepted { return :accepted }
    if outcome is :no_gain { outcome = tried }
  }

  outcome
}

fn Descent.tactics(self, problem: Problem, outlook: Outlook) -> List<Tactic> {
  // Supplied derivatives are believed, and residuals that are only rounding would seem to have
  // corners everywhere.
  if problem.derivatives is :supplied or @point.scatter() <= @known_rounding {
    return if outlook.is_settled { [] } else { [:step] }
  }

  if outlook.is_settled { return [:nudge, :leave_corner] }
  if @may_be_snagged(problem) { return [:leave_corner, :step, :nudge] }
  [:step, :nudge, :leave_corner]
}

// Says whether to look for a corner before the next step. Just beside one, a parameter may have
// only a sliver of an effect, and a step would make it huge rather than leave the corner.
fn Descent.may_be_snagged(self, problem: Problem) -> Bool {
  sliver = sliver_share * @point.scatter()
  var is_due = (@iterations + 1) % creep_iterations == 0
  for j, value in @point.parameters {
    if 0.0 < value.abs() * @linear.norms[j] < sliver { is_due = true }
  }

  is_due and corners.is_suspected(problem, @point, @linear)
}

// Takes a step in the `moving` parameters, unless no damping gives one that helps.
fn Descent.step(
  edit self,
  problem: Problem,
  moving: [Int],
  residual: fn([F64], Int) -> F64,
  gradient: fn([F64], Int, edit [F64]),
) -> Outcome {
  claim @follows(old self, result is :accepted, problem)
  claim if result is :accepted {
    identical(@point.loss, problem.loss_at(@point.parameters, residual))
  }

  // The proof that the model stays in bounds follows each call site, so there's only one.
  var outcome = Outcome.no_gain
  for attempt in 0..3 {
    // It hasn't moved yet.
    invariant @follows(old self, false, problem) and outcome is not :accepted

    if attempt == 1 {
      // The damping or the scales may have been too large for any step to register.
      @refusals_left = 0
      @damping = least_damping
      @scales = @linear.norms
    } else if attempt == 2 {
      // Or a parameter with almost no effect may ruin every trial by leaping far away. Damping each
      // one's relative change holds it back, and lets the others move.
      @damping = least_damping
      for j, value in @point.parameters {
        if value != 0.0 {
          @scales[j] = max(@scales[j], @point.loss.sqrt() / value.abs())
        }
      }
    }

    tried = @damp_until_accepted(problem, moving, residual, gradient)
    if tried is :accepted { return :accepted }
    if attempt == 1 { outcome = tried }
  }

  @scales = @linear.norms
  @damping = first_damping
  outcome
}

// If none is accepted, the outcome is that of the shortest trial that promised more than rounding.
fn Descent.damp_until_accepted(
  edit self,
  problem: Problem,
  moving: [Int],
  residual: fn([F64], Int) -> F64,
  gradient: fn([F64], Int, edit [F64]),
) -> Outcome {
  claim @follows(old self, result is :accepted, problem)
  claim if result is :accepted {
    identical(@point.loss, problem.loss_at(@point.parameters, residual))
  }

  var growth = 2.0, rejection = Outcome.no_gain
  for _ in 0..max_trials {
    invariant @follows(old self, false, problem)  // It hasn't moved yet.

    loss = @point.loss
    if @propose(problem, moving) is some(trial) {
      if trial.promise <= F64.epsilon() * loss { break }  // More damping would promise even less.

      outcome = @try_move(problem, trial.parameters, 0.0, residual, gradient)
      if outcome is :accepted {
        @damping = next_damping(@damping, (loss - @point.loss) / trial.promise)
        return :accepted
      }

      if outcome != rejection and trial.promise > rounding_in_loss(@point, @linear) {
        rejection = outcome
      }
    }

    @damping *= growth
    growth = min(2.0 * growth, 16.0)
  }

  rejection
}

data Trial { parameters: List<F64>, promise: F64 }

// The damped step within the bounds, or none if it isn't finite.
fn Descent.propose(self, problem: Problem, moving: [Int]) -> Trial? {
  claim if result is some(trial) { are_within(trial.parameters, problem.bounds) }

  here = @point.parameters
  move = @linear.best_move(here, problem.bounds, moving, @damping, @scales)
  parameters = try problem.confine(move.parameters)
  promise = @linear.promise(List.filled_by(here.size, j => parameters[j] - here[j]))
  if promise.is_finite() { Trial { parameters, promise } } else { none }
}

// Nielsen's schedule (1999), given the share of its promise that an accepted step delivered.
fn next_damping(damping: F64, delivered: F64) -> F64 {
  miss = 2.0 * delivered.clamp(0.0, 1.0) - 1.0
  max(damping * max(1.0 - miss * miss * miss, 0.1), least_damping)
}

// At a kink, such as |x| or sqrt(x) at 0, differences give no usable slope although the loss may
// fall to one side. So this tries each doubtful parameter by itself, either way.
fn Descent.nudge(
  edit self,
  problem: Problem,
  outlook: Outlook,
  residual: fn([F64], Int) -> F64,
  gradient: fn([F64], Int, edit [F64]),
) -> Bool {
  claim @follows(old self, result, problem)
  claim if result {
    identical(@point.loss, problem.loss_at(@point.parameters, residual))
  }

  // A gain that's only rounding would keep a redundant parameter wandering.
  rounding = rounding_in_loss(@point, @linear)
  for nudge in nudges.list(@point, @linear, outlook) {
    invariant @follows(old self, false, problem)  // It hasn't moved yet.

    least_gain = if @linear.has_slope(nudge.parameter) {
      outlook.least_gain
    } else {
      min(outlook.least_gain, kink_share * @point.loss)
    }

    needed_gain = max(least_gain, rounding)
    for direction in [1.0, -1.0] {
      invariant @follows(old self, false, problem)  // It hasn't moved yet.

      var wanted = copy @point.parameters
      wanted[nudge.parameter] += direction * nudge.length
      trial = problem.confine(wanted) else continue
      if @try_move(problem, trial, needed_gain, residual, gradient) is :accepted { return true }
    }
  }

  false
}

// Moves by the derivatives on each side of a corner, if it's on one.
fn Descent.leave_corner(
  edit self,
  problem: Problem,
  residual: fn([F64], Int) -> F64,
  gradient: fn([F64], Int, edit [F64]),
) -> Outcome {
  claim @follows(old self, result is :accepted, problem)
  claim if result is :accepted {
    identical(@point.loss, problem.loss_at(@point.parameters, residual))
  }

  rounding = min(rounding_in_loss(@point, @linear), clear_share * @point.scatter().powi(2))
  needed_gain = max(kink_share * @point.loss, rounding)
  match exits.find(problem, @point, @linear, needed_gain, residual) {
    :lower(parameters) => {
      trial = problem.confine(parameters) else return :not_finite
      @refusals_left = 0  // A derivative may well vanish on the lower side.
      @try_move(problem, trial, needed_gain, residual, gradient)
    }
    :bottom(across) => :cornered(across)
    :not_found => :no_gain
  }
}

// Moves to the trial only if it lowers the loss by more than `needed_gain`, and everything about
// it is finite.
fn Descent.try_move(
  edit self,
  problem: Problem,
  trial: [F64],
  needed_gain: F64,
  residual: fn([F64], Int) -> F64,
  gradient: fn([F64], Int, edit [F64]),
) -> Outcome {
  proved require are_within(trial, problem.bounds)
  claim if result is :accepted {
    identical(@point.parameters, trial) and @point.loss < old @point.loss
  } else {
    identical(@point, old @point) and identical(@linear, old @linear)
  }

  claim if result is :accepted { identical(@point.loss, problem.loss_at(trial, residual)) }

  point = problem.evaluate(trial, residual) catch _ { return :not_finite }
  if point.loss >= @point.loss or @point.loss - point.loss <= needed_gain { return :no_gain }
  next = approximation.around(problem, point, @linear.spacings, residual, gradient) catch _ {
    return :not_finite
  }

  if @refusals_left > 0 and has_collapsed(@linear, next) {
    @refusals_left -= 1
    return :no_gain
  }

  @linear = next
  @point = point

  // Once the damping can fall no further, only old scales can be holding the steps back.
  if @damping <= least_damping { @scales = @linear.norms }
  for j, norm in @linear.norms { @scales[j] = max(@scales[j], norm) }
  :accepted
}

fn has_collapsed(before: Linear, after: Linear) -> Bool {
  for j, norm in before.norms {
    if before.has_slope(j) and after.norms[j] < collapse_share * norm { return true }
  }

  false
}
