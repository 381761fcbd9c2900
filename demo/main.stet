// Two uses of the package: a dose-response curve with a bad well, and a sensor calibration that
// asks more than its data can answer.

import leastsq { Bound, Fit, Options }

data Well { nanomolar: F64, response: F64 }

fn hill_residual(parameters: [F64], well: Well) -> F64 {
  [bottom, top, ec50, slope] = parameters else panic("the Hill curve has four parameters")
  bottom + (top - bottom) / (1.0 + (ec50 / well.nanomolar).pow(slope)) - well.response
}

fn fit_dose_response() {
  // The well at 1000 nM was contaminated.
  doses = [0.1, 0.3, 1.0, 3.0, 10.0, 30.0, 100.0, 300.0, 1000.0, 3000.0, 10000.0, 30000.0]
  responses = [5.9, 4.1, 6.6, 7.2, 18.1, 37.0, 72.3, 90.4, 41.0, 98.3, 101.2, 99.5]
  wells = List.filled_by(doses.size, i => Well { nanomolar: doses[i], response: responses[i] })

  names = ["bottom", "top", "EC50", "slope"]
  start = [0.0, 80.0, 100.0, 1.0]
  plain = Options {
    bounds: [Bound { low: 0.0 }, Bound {}, Bound { low: 1e-3 }, Bound { low: 0.1, high: 5.0 }],
  }

  report("Dose response, by least squares", names, leastsq.fit(wells, start, hill_residual, plain))

  // The readings are good to about 1, so a residual well over 2 is suspect.
  robust = Options { ..plain, loss: :cauchy(2.0) }
  report(
    "Dose response, with a Cauchy loss",
    names,
    leastsq.fit(wells, start, hill_residual, robust),
  )
}

data Reading { meters: F64, celsius: F64, volts: F64 }

// Every reading was taken at 20 degrees, so the offset and the drift can stand in for each other.
fn calibrate_range_sensor() {
  volts = [0.71, 1.19, 1.72, 2.18, 2.71, 3.20]
  readings =
    List.filled_by(volts.size, i => Reading { meters: F64(i + 1), celsius: 20.0, volts: volts[i] })

  fit = leastsq.fit_with_derivatives(
    readings,
    [1.0, 0.0, 0.0],
    (p, reading) => p[0] * reading.meters + p[1] + p[2] * reading.celsius - reading.volts,
    (_, reading, edit slopes) => slopes.copy_from([reading.meters, 1.0, reading.celsius]),
  )

  report("Range sensor", ["gain", "offset", "drift"], fit)
}

fn report(title: Str, names: [Str], fit: Fit) {
  Console.print(title)
  Console.print("  Stopped after {fit.iterations} steps, because {fit.stop.reason}.")
  for j, name in names {
    detail = if fit.standard_error(j) is some(error) {
      "± {error.to_fixed(3)}"
    } else {
      "({fit.uncertainties[j]})"
    }

    caution = if fit.is_at_bound[j] { ", at its bound" } else { "" }
    Console.print(
      "  {name.pad_end(7)}{fit.parameters[j].to_fixed(3).pad_start(8)} {detail}{caution}"
    )
  }
}

fn main() {
  fit_dose_response()
  calibrate_range_sensor()
}
