// A drawn fit of a model with corners. Each test file brings its own shapes, and draws its own.

import leastsq { Fit, Options }
import ./checks { check_allowed }
import ./models { Sample }

pub trait Curve { at(self, p: [F64], x: F64) -> F64 }

// The fitted parameters are the shape's, each in a unit of its own.
pub data Experiment<S: Curve> {
  shape: S,
  units: List<F64>,
  points: List<Sample>,
  start: List<F64>,
  options: Options,
}

pub fn Experiment.plain(self, p: [F64]) -> List<F64> {
  List.filled_by(p.size, j => p[j] / @units[j])
}

pub fn Experiment.residual(self, p: [F64], s: Sample) -> F64 { @shape.at(@plain(p), s.x) - s.y }

pub fn Experiment.fit(self) -> Fit {
  leastsq.fit(@points, @start, (p, s) => {
    if not @options.bounds.is_empty() { check_allowed(p, @options.bounds) }
    @residual(p, s)
  }, @options)
}
