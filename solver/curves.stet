// Tells a steep curve from a function that's flat at the fit. Both far outrun their slopes within a
// standard error. But a curve follows them at first, and then leaves them gradually.

import ./gradients { OneSided }
import ./probes { probe }
import ./survey { Survey }

// A curve follows its slopes for at least this share of a move. A parabola does so for twice the
// distance from its vertex, and an exponential that doesn't would overflow.
const least_straight_share = 5e-4

// A kink that could account for the change would double the drift within this share of the way to
// it. An exponential that did would underflow at the fit.
const kink_share = 6e-4

// A jump that could account for the change would take the drift past this.
const jump_drift = 500.0

// Enough to bisect a move down to its last digit.
const halving_count = 60

// Says whether the function curves smoothly away from its slopes as parameter j moves by its reach,
// each way that its bound allows and its value stays finite. `pace` is as in Tangent.
pub fn is_curve(
  fitted: Survey,
  value: F64,
  j: Int,
  slopes: OneSided,
  pace: F64,
  function: fn([F64]) -> F64,
) -> Bool {
  for (sign, slope) in [(1.0, slopes[0]), (-1.0, slopes[slopes.size - 1])] {
    end = probe(fitted, value, j, sign * fitted.reach(j), function)
    if end.offset == 0.0 or not end.change.is_finite() { continue }

    tangent = Tangent { fitted, value, parameter: j, move: end.offset, slope: slope.value, pace }
    if not tangent.is_left_smoothly(function) { return false }
  }

  true
}

// The straight line that the function would follow over one parameter's move.
type Tangent {
  fitted: read Survey,
  value: F64,
  parameter: Int,
  move: F64,
  slope: F64,
  pace: F64,  // What all the slopes say of the change, for each unit of the move.
}

fn Tangent.is_left_smoothly(self, function: fn([F64]) -> F64) -> Bool {
  // First where it leaves the line, which may be a kink, and then where it has left it far behind.
  for (level, gap) in [(1.0, kink_share), (jump_drift, 0.0)] {
    (near, far) = @crossing(level, function)
    if near < least_straight_share { return false }

    // A pole isn't a jump, though 9^(-1 / b) comes to one at 0 with no warning.
    if not @drift(far, function).is_finite() { break }
    if not (@drift((1.0 - gap) * near, function) > 0.5 * level) { return false }
  }

  true
}

// How far off the line the function is at this share of the move, in units of what all its slopes
// say of the change.
fn Tangent.drift(self, share: F64, function: fn([F64]) -> F64) -> F64 {
  there = probe(@fitted, @value, @parameter, share * @move, function)
  (there.change / there.offset - @slope).abs() / @pace
}

// The shares of the move that are just short of where the drift passes `level`, and just beyond.
fn Tangent.crossing(self, level: F64, function: fn([F64]) -> F64) -> (F64, F64) {
  var near = 0.0, far = 1.0
  for _ in 0..halving_count {
    middle = 0.5 * (near + far)
    if @drift(middle, function) <= level { near = middle } else { far = middle }
  }

  (near, far)
}
