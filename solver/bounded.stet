// Linear least squares within limits, by Lawson and Hanson's active set method (1974).
//
// A column's own slope doesn't show whether it should leave its limit, since in a narrow valley it
// only gains when others move with it. So it's judged by what's left once they've done their best.

import math
import ./bounds { Bound }
import ./qr { Column, Pivoted }

// Each round is quadratic, so this keeps the whole cubic. Most columns need one round or none.
const max_rounds_per_column = 10

// A column that's this close to a right angle with the target pulls only by rounding.
const least_cosine = 1e-13

pub data Solution {
  x: List<F64>,  // One that has met its limit equals it exactly.

  // The square root of what it takes off the squared distance. If the rounds ran out, this is
  // infinite, since nothing is known of what more could be gained.
  reach: F64,

  is_redundant: List<Bool>,  // Says which were left at 0 because others could stand in for them.
}

// Minimizes |columns * x - target| with each x within its limits, which must allow 0. A column is
// only used while it's farther than `threshold` from the span of the others that are free to move.
pub fn solve(
  take columns: List<Column>,
  take target: Column,
  limits: [Bound],
  threshold: F64,
) -> Solution {
  require limits.size == columns.size

  // The picked columns are the free ones, and the target is what's left of it.
  var pivoted = Pivoted.new(columns, target), x = limits.map(_ => 0.0), reach = 0.0
  for _ in 0..=max_rounds_per_column * limits.size {
    pivoted.pick_independent(threshold, j => not limits[j].touches(x[j]))
    if advance(edit pivoted, edit x, edit reach, limits) is some(stopped) {
      pivoted.put_back(stopped)
    } else if best_to_release(pivoted, x, limits, threshold) is some(released) {
      pivoted.pick(released)
    } else {
      var is_redundant = x.map(_ => false)
      for k in pivoted.rank..x.size {
        j = pivoted.order[k]
        is_redundant[j] = x[j] == 0.0 and pivoted.distance(k) <= threshold
      }

      return Solution { x, reach, is_redundant }
    }
  }

  Solution { is_redundant: x.map(_ => false), x, reach: F64.infinity() }
}

// Moves the free columns toward their best values. If one meets its limit first, they all stop
// there, and its position is returned.
fn advance(edit pivoted: Pivoted, edit x: [F64], edit reach: F64, limits: [Bound]) -> Int? {
  change = qr.back_substitute(pivoted.columns, pivoted.target[..pivoted.rank])
  var share = 1.0, stopped: Int? = none
  for k, amount in change {
    j = pivoted.order[k]
    room = limits[j].room(x[j], amount)
    if room < share * amount.abs() { (share, stopped) = (room / amount.abs(), some(k)) }
  }

  for k, amount in change {
    j = pivoted.order[k]
    wanted = if stopped == k { F64.infinity().copysign(amount) } else { x[j] + share * amount }
    x[j] = wanted.clamp(limits[j].low, limits[j].high)
  }

  reach = reach.hypot((share * (2.0 - share)).sqrt() * qr.norm(pivoted.target[..pivoted.rank]))
  for k in 0..pivoted.rank { pivoted.target[k] *= 1.0 - share }
  stopped
}

// The position of the column that would gain most by leaving its limit, with the free ones' help.
fn best_to_release(pivoted: Pivoted, x: [F64], limits: [Bound], threshold: F64) -> Int? {
  left = pivoted.target[pivoted.rank..]
  var best: Int? = none, most = least_cosine * qr.norm(left)
  for k in pivoted.rank..x.size {
    j = pivoted.order[k]
    pull = math.dot(pivoted.columns[k][pivoted.rank..], left)
    if limits[j].room(x[j], pull) == 0.0 { continue }

    distance = pivoted.distance(k)
    if distance > threshold and pull.abs() / distance > most {
      (best, most) = (some(k), pull.abs() / distance)
    }
  }

  best
}
