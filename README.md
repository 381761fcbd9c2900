# leastsq
Fits any parametric model to observations by Levenberg-Marquardt, with weights, bounds, robust
losses, standard errors, and warnings about parameters that the data can't determine.

Add it to a Stet program with `stet add DIR lab/leastsq`, where DIR is this folder.

```stet
import lab/leastsq { Bound, Options }

data Sample { hours: F64, level: F64 }

// A residual is the model's prediction minus what was measured.
fn decay(p: [F64], sample: Sample) -> F64 { p[0] * (-p[1] * sample.hours).exp() - sample.level }

fn main() {
  levels = [10.1, 6.0, 3.7, 2.2, 1.4, 0.8]
  samples = List.filled_by(levels.size, i => Sample { hours: F64(i), level: levels[i] })

  options = Options { bounds: [Bound {}, Bound { low: 0.0 }] }
  fit = leastsq.fit(samples, [1.0, 1.0], decay, options)
  if not fit.stop.is_converged { Console.print("Not converged: {fit.stop.reason}") }

  for j, value in fit.parameters {
    match fit.uncertainties[j] {
      :standard_error(error) => Console.print("{value.to_fixed(3)} ± {error.to_fixed(3)}")
      else => Console.print("{value.to_fixed(3)}, but {fit.uncertainties[j]}")
    }
  }
}
```

That prints `10.070 ± 0.052` and `0.505 ± 0.005`. demo/main.stet has a dose-response curve with an
outlier, and a sensor calibration that gets a warning. Build it with
`stet build demo/main.stet -o tmp/demo`.

## Calls
- `fit(observations, start, residual, options)` estimates derivatives by finite differences. It
  finds its own step for each parameter, so they can be in any units. Only a start that's over
  about 1e19 times too small can look undetectable, and a start of 0 counts as 1 for that.
- `fit_with_derivatives(observations, start, residual, gradient, options)` takes yours.
  `gradient(p, observation, edit slopes)` sets `slopes[j]` to the residual's derivative by `p[j]`.

Observations can be of any type. Both calls fail with a `FitError` if an option is invalid, if the
start is outside its bounds, or if the residuals, loss or derivatives aren't finite at the start.

| Option | Default | Meaning |
|-|-|-|
| `weights` | all 1 | One for each observation. It multiplies the squared residual, so it's usually 1 / variance. 0 leaves the observation out. |
| `bounds` | none | One `Bound { low, high }` for each parameter. Either end can be left out, and `Bound.fixed(x)` holds a parameter still. |
| `loss` | `:squared` | Or `:huber(s)`, `:soft_l1(s)` or `:cauchy(s)`, which resist outliers. Set s to one or two times the noise in the weighted residuals. |
| `noise` | `:from_residuals` | Standard errors are scaled by the fit's own scatter. Use `:from_weights` if each weight is exactly 1 / variance. |
| `max_iterations` | 1000 | The most steps to take. |
| `tolerance` | 1e-14 | Stop once the best step within the bounds promises less than this share of the loss. |

### Center and scale your data
A fit can't cope with data that use nearly all of a float's digits, so center and scale them first.
With timestamps near 1.8e9, fit `p[0] + p[1] * (t - 1.8e9)`, and not `p[0] + p[1] * t`.

**A fit with inseparable parameters can say that it converged while it's well above the least
loss.** On six readings a second apart, the uncentered line's parameters are inseparable, and it
ends at a loss of 69.24. The centered one reaches 0.0377. So check `fit.undetermined()` as well as
`fit.stop`.

## The result
A `Fit` has `parameters`, `uncertainties`, `is_at_bound`, `loss`, `start_loss`, `iterations` and
`stop`. It may be only a local minimum, so try other starts if it looks wrong.

| `stop` | Converged | Meaning |
|-|-|-|
| `:within_tolerance` | yes | Another step would gain less than the tolerance. |
| `:precision_limit` | yes | What's left to gain is lost in rounding, or in the model's own noise. |
| `:stalled` | no | The derivatives promise a gain that no step delivers. Look for a wrong gradient, a kink, a noisy model or nonfinite values nearby. |
| `:iteration_limit` | no | It took `max_iterations` steps. You can start again from its parameters. |

| Uncertainty | Meaning |
|-|-|
| `:standard_error(e)` | A local, linear approximation. Trust it less near a bound, or if the fit hasn't converged. |
| `:undetectable` | The derivatives show no effect of this parameter. |
| `:inseparable` | Other parameters can cancel its effect. |
| `:fixed` | Its bound allows only one value. |
| `:unknown_noise` | No observations are spare, or too few are within a robust loss's scale. |

`fit.standard_error(j)` returns the number or none, and `fit.undetermined()` lists the undetectable
and inseparable parameters. A parameter that's only poorly determined gets a large standard error.

### Corners
A fit often ends on a corner of its model, as when the breakpoint in `max(0, x - breakpoint)` lands
on an observation. The derivatives differ on its two sides, and `fit` gives each parameter **the
worse of the two verdicts**. That's the larger standard error if both sides determine it, and a flag
if only one does. A side that a bound shuts out, or all but shuts out, doesn't count. This holds
even if the fit says `:stalled`, as it may on a corner. `fit_with_derivatives` believes your
gradient, so it describes whichever side that gives.

## Cost
With m observations and n parameters, an iteration takes O(mn² + n³) time and O(mn) memory. It takes
longer when many parameters reach or leave their bounds in one step. Finite differences add 3n
passes over the observations, and more while they search for a step or check one. At the end of a
fit, looking for a corner takes about a dozen passes for each derivative that's in doubt, and one
for each parameter at a bound. A corner that's found takes at least 18n more. On one core, a
million observations of a four-parameter curve took 1.4 s and 130 MB. 2,000 observations with 500
parameters took 6 s, or 2 s with derivatives.

## What's proved, and what's tested
The proofs are of both calls, with Int observations, and start from proved.stet. What they say of a
result leaves out a call that panics.

**Proved,** whatever the model and its gradient return:
- They're only called with finite parameters that are within the bounds, and the result's parameters
  are like that too.
- `loss` and `start_loss` are finite, and `loss` is never above `start_loss`. A trial is only
  accepted if its residuals are finite and its loss is lower.
- If the model gives the same answer whenever it's asked the same question, `loss` and `start_loss`
  are the chosen loss of the weighted residuals, at the result and at the start. Each loss's
  formula, and adding up its terms, are only tested.
- A fit ends if the model's calls do. `iterations` is at most `max_iterations`, and equals it if the
  stop is `:iteration_limit`.
- A fit only says that it converged if the point that it stops at passes one of two checks: that
  it's within the tolerance, or that no parameter with a known slope promises by itself more than a
  millionth of the loss, plus rounding. With supplied derivatives, one that's within the tolerance
  always says so, even on its last allowed step. The check of the tolerance, and working out the
  derivatives, the promises and the rounding, are only tested. So it isn't proved that a converged
  fit is near a minimum.
- `is_at_bound` is true of just the parameters that equal either end of their bound.
- A parameter is `:fixed` just when its bound allows one value. Otherwise it's `:undetectable` if
  its derivative, or at a corner either side's, is within ten times its own error. Measuring that
  error is only tested.
- Of the sides that were found at a corner, a parameter gets the verdict of one. It only gets a
  standard error if each of them gives it one, and then it's the largest. Finding the corner and its
  sides' derivatives is only tested. Supplied derivatives are used as they are.
- `undetermined()` lists just the `:undetectable` and `:inseparable` parameters, and
  `standard_error(j)` gives the number in a `:standard_error`, or else none.
- Invalid options or starts are refused. Valid ones are never refused, except with
  `:residual_not_finite`, `:loss_not_finite` or `:derivative_not_finite`. That those only come when
  something isn't finite is only tested.

**Checked on every call:** a standard error is finite and not negative, and a trial whose
derivatives aren't finite is rejected.

**Only tested:**
- That nothing panics. Random, badly behaved models try this.
- That each loss follows its textbook formula, at scales across the whole range of floats.
- That a fit finds a minimum. It's compared with five of NIST's certified fits and eight of Moré,
  Garbow and Hillstrom's problems.
- That a fit which says it converged is at a minimum. Drawn nonlinear models are judged by a
  separate search, with and without a region where they're NaN. Kinks and crests have examples.
- That a step is the best one within the bounds. Drawn linear fits are judged against the best of
  every face of their bounds.
- That finite differences find the local slope. They're compared with exact derivatives on drawn
  peaks, edges and hinges at any origin and unit, and on observations of very unlike sizes. About
  one such feature in 100,000 is misjudged, because its probes agree by chance.
- The standard errors, against NIST's, a plain version for every loss and kind of noise, and
  repeated simulated experiments.
- The flags and errors at a corner. Drawn fits of eight shapes are judged by the smooth models that
  meet there. About one in 6,000 is misjudged, mostly with a bound or a second corner close by, or
  with exact data. A noisy model's corner can be missed, and very rarely its noise passes for one.
  So can rounding, when parameters are far below 1e-20. Scale them, or supply derivatives.
- Which parameters are inseparable. The thresholds in NOTES.md are tried from both sides.
