// The range that a parameter is kept in.

// Both ends are allowed. If they're equal, the parameter is held fixed.
pub data Bound { low: F64 = -F64.infinity(), high: F64 = F64.infinity() }

pub fn Bound.fixed(value: F64) -> Bound { Bound { low: value, high: value } }

pub fn Bound.is_fixed(self) -> Bool { @low == @high }

pub fn Bound.touches(self, value: F64) -> Bool { value == @low or value == @high }

pub spec fn are_within(parameters: [F64], bounds: [Bound]) -> Bool {
  parameters.size == bounds.size and every j in 0..bounds.size {
    parameters[j].is_finite() and bounds[j].low <= parameters[j] <= bounds[j].high
  }
}

// How far a value can move in the direction of `sign`.
pub fn Bound.room(self, value: F64, sign: F64) -> F64 {
  if sign > 0.0 { @high - value } else { value - @low }
}

// How far a value can move either way.
pub fn Bound.least_room(self, value: F64) -> F64 { min(@high - value, value - @low) }

// The sign of the direction in which a value has more room. With no bounds, it's always a tie.
pub fn Bound.roomier_way(self, value: F64, if_tied: F64) -> F64 {
  (above, below) = (@room(value, 1.0), @room(value, -1.0))
  if above > below { 1.0 } else if above < below { -1.0 } else { if_tied }
}
