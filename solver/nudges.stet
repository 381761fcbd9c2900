// The moves of one parameter that a fit tries before it stops, where its differences may have
// missed a way down. A smooth fit with accurate differences needs none.

import ./linear { Linear }
import ./problem { Point }
import ./stopping { Outlook }

// How far a nudge moves the residuals, as shares of their scatter. The first gets well clear of a
// corner, and the others are for a gentler slope, whose gain it would overshoot.
const shares = [3e-3, 1e-4, 3e-6]

// A difference's step shrinks to keep clear of a corner. Then it has more error than this, unless
// it rounded luckily, and it moves the residuals by less than this many times their rounding.
const clear_error = 3e-10
const clear_change = 3e7

// A difference with more error than this may have the wrong slope even on the fit's own side.
const rough_error = 1e-6

// It's tried in both directions.
pub data Nudge { parameter: Int, length: F64 }

pub fn list(point: Point, slopes: Linear, outlook: Outlook) -> List<Nudge> {
  var nudges = outlook.resting.map(j => Nudge { parameter: j, length: slopes.spacings[j].step })

  // Inseparable parameters leave a fit anywhere on a level floor, which may end just beside it.
  is_flat = outlook.resting.any(j => slopes.has_slope(j))
  rounding = linear.rounding(point.parameters, slopes.norms)
  scatter = point.scatter()

  // The model's noise shows in every difference. At a minimum, a nudge that changes the residuals
  // this much costs more than that noise could give back.
  noise = outlook.moving.map(j => slopes.roughness(j)).min() else 0.0
  least_change = (2.0 * noise * scatter).sqrt()
  for j in outlook.resting + outlook.moving {
    (norm, error) = (slopes.norms[j], slopes.relative_errors[j])
    is_clear = error <= clear_error and norm * slopes.spacings[j].step >= clear_change * rounding
    if norm == 0.0 {
      nudges.push(Nudge { parameter: j, length: idle_length(point.parameters[j]) })
    } else if is_flat or not is_clear {
      for share in shares.first_items(if error > rough_error { shares.size } else { 1 }) {
        nudges.push(Nudge { parameter: j, length: max(share * scatter, least_change) / norm })
        if share * scatter <= least_change { break }
      }
    }
  }

  nudges
}

// How far to nudge a parameter that has no effect to go by.
pub fn idle_length(value: F64) -> F64 { 1e-4 * max(value.abs(), 1.0) }
