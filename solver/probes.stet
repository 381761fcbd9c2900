// Calls a derived value's function with one parameter moved, and always within the bounds.

import ./survey { Survey }

// How far the parameter really moved, and the function's value there.
pub data Reading { offset: F64, value: F64 }

// Moves parameter j from `from` toward `target`. Returns none if it can't move, or wouldn't be
// finite.
pub fn read_at(
  fitted: Survey,
  from: [F64],
  j: Int,
  target: F64,
  function: fn([F64]) -> F64,
) -> Reading? {
  var wanted = copy from
  wanted[j] = target
  moved = try fitted.problem.confine(wanted)
  if moved[j] == from[j] { return none }
  Reading { offset: moved[j] - from[j], value: function(moved) }
}

// How far a parameter moved from the fit, and how that changed the value. Both are 0 if it
// couldn't.
pub data Probe { offset: F64 = 0.0, change: F64 = 0.0 }

// `value` is the function's, at the fit. The largest float stops a move, as a bound would.
pub fn probe(fitted: Survey, value: F64, j: Int, offset: F64, function: fn([F64]) -> F64) -> Probe {
  here = fitted.point.parameters
  target = (here[j] + offset).clamp(-F64.max_value(), F64.max_value())
  there = read_at(fitted, here, j, target, function) else return Probe {}
  Probe { offset: there.offset, change: there.value - value }
}

// How much the value changes when a parameter moves by its reach, each way that its bound allows.
pub fn changes_over_reach(
  fitted: Survey,
  value: F64,
  j: Int,
  function: fn([F64]) -> F64,
) -> List<F64> {
  var changes = List<F64>()
  for sign in [1.0, -1.0] {
    end = probe(fitted, value, j, sign * fitted.reach(j), function)
    if end.offset != 0.0 { changes.push(end.change.abs()) }
  }

  changes
}
