# leastsq
Fits any parametric model to observations by Levenberg-Marquardt, with weights, bounds, robust
losses, standard errors, a covariance matrix, confidence intervals, and warnings about parameters
that the data can't determine.

Add it to a Stet program with `stet add DIR lab/leastsq`, where DIR is this folder.

```stet
import lab/leastsq { Bound, Options }

data Sample { hours: F64, level: F64 }

// A residual is the model's prediction minus what was measured.
fn decay(p: [F64], sample: Sample) -> F64 { p[0] * (-p[1] * sample.hours).exp() - sample.level }

fn main() {
  levels = [10.1, 6.0, 3.7, 2.2, 1.4, 0.8]
  samples = List.filled_by(levels.size, i => Sample { hours: F64(i), level: levels[i] })

  options = Options { bounds: [Bound {}, Bound { low: 0.0 }] }
  fit = leastsq.fit(samples, [1.0, 1.0], decay, options)
  if not fit.stop.is_converged { Console.print("Not converged: {fit.stop.reason}") }

  for j, value in fit.parameters {
    match fit.uncertainties[j] {
      :standard_error(error) => Console.print("{value.to_fixed(3)} ± {error.to_fixed(3)}")
      else => Console.print("{value.to_fixed(3)}, but {fit.uncertainties[j]}")
    }
  }
}
```

That prints `10.070 ± 0.052` and `0.505 ± 0.005`. demo/main.stet has a dose-response curve with an
outlier, and a sensor calibration that gets a warning. Build it with
`stet build demo/main.stet -o tmp/demo`.

## Calls
- `fit(observations, start, residual, options)` estimates derivatives by finite differences. It
  finds its own step for each parameter, so they can be in any units (but see Other limits). Only a
  start that's over about 1e19 times too small can look undetectable, and a start of 0 counts as 1
  for that.
- `fit_with_derivatives(observations, start, residual, gradient, options)` takes yours.
  `gradient(p, observation, edit slopes)` sets `slopes[j]` to the residual's derivative by `p[j]`.

Observations can be of any type. Both calls fail with a `FitError` if an option is invalid, if the
start is outside its bounds, or if the residuals, loss or derivatives aren't finite at the start.

| Option | Default | Meaning |
|-|-|-|
| `weights` | all 1 | One for each observation. It multiplies the squared residual, so it's usually 1 / variance. 0 leaves the observation out. |
| `bounds` | none | One `Bound { low, high }` for each parameter. Either end can be left out, and `Bound.fixed(x)` holds a parameter still. |
| `loss` | `:squared` | Or `:huber(s)`, `:soft_l1(s)` or `:cauchy(s)`, which resist outliers. Set s to one or two times the noise in the weighted residuals. |
| `noise` | `:from_residuals` | Standard errors are scaled by the fit's own scatter. Use `:from_weights` if each weight is exactly 1 / variance. |
| `max_iterations` | 1000 | The most steps to take. |
| `tolerance` | 1e-14 | Stop once the best step within the bounds promises less than this share of the loss. |

### Center and scale your data
A fit can't cope with data that use nearly all of a float's digits, so center and scale them first.
With timestamps near 1.8e9, fit `p[0] + p[1] * (t - 1.8e9)`, and not `p[0] + p[1] * t`.

**A fit with inseparable parameters can say that it converged while it's well above the least
loss.** On six readings a second apart, the uncentered line's parameters are inseparable, and it
ends at a loss of 69.24. The centered one reaches 0.0377. So check `fit.undetermined()` as well as
`fit.stop`.

### Other limits
- **Begin near your data's scale.** Though parameters can be in any units, Michaelis-Menten on
  picomolar doses from [1, 1] ends flagged, far from the least loss.
- **A model that saturates can be slow.** A clamped one can take minutes with a hundred parameters,
  and its intervals are slow too (see Cost).
- **A squared parameter can stall at 0.** To keep a value positive, a bound is better.
- **A huge weight doesn't pin a point.** At about 1e20 times the others, it hides them, and the
  parameters that need those observations are inseparable.
- **The loss is a float.** Residuals above about 1e154 overflow a squared loss, and those below
  about 1e-160 stop the fit at `:precision_limit`. Weights can bring them into range.
- **All-or-nothing data can give an error that's far too small.** Ask for the `interval` too.
- **A parameter that the data barely see may be flagged instead of getting a huge error,** and so
  may the values that depend on it. That takes an error over about 100,000 times its own size.

## The result
A `Fit` has `parameters`, `uncertainties`, `is_at_bound`, `loss`, `start_loss`, `iterations` and
`stop`. It may be only a local minimum, so try other starts if it looks wrong.

| `stop` | Converged | Meaning |
|-|-|-|
| `:within_tolerance` | yes | Another step would gain less than the tolerance. |
| `:precision_limit` | yes | What's left to gain is lost in rounding, or in the model's own noise. |
| `:stalled` | no | The derivatives promise a gain that no step delivers. Look for a wrong gradient, a kink, a noisy model or nonfinite values nearby. |
| `:iteration_limit` | no | It took `max_iterations` steps. You can start again from its parameters. |

| Uncertainty | Meaning |
|-|-|
| `:standard_error(e)` | A local, linear approximation. Trust it less near a bound, or if the fit hasn't converged. |
| `:undetectable` | The derivatives show no effect of this parameter. |
| `:inseparable` | Other parameters can cancel its effect. |
| `:fixed` | Its bound allows only one value. |
| `:unknown_noise` | No observations are spare, or too few are within a robust loss's scale. |

`fit.standard_error(j)` returns the number or none, and `fit.undetermined()` lists the undetectable
and inseparable parameters. A parameter that's only poorly determined gets a large standard error.

### Blank data
If every response is 0, or is one level that a baseline takes up, an amplitude goes to 0 and every
shape fits. **The shape's parameters, such as an EC50 or a rate, are then undetectable.** Real data
in tiny units keep their errors. Residuals below about 1e-160 can't be fitted, though, so an
interval's ends are `:unknown` there. Scale such data, or give them weights.

This only covers a fit that's perfect. If noise or other observations leave any residual, those
parameters get large errors instead. They may also keep an error if the shape makes itself level, as
a rate of 0 does, or with supplied derivatives, if it's linear in them and the level isn't 0.

### Corners
A fit often ends on a corner of its model, as when the breakpoint in `max(0, x - breakpoint)` lands
on an observation. **It only stays there if it finds no way down.** On a corner or beside one, `fit`
tries each side that the bounds allow, and moving along the corner. So a round guess, or an earlier
fit's result, is a fine start. A corner that's the minimum counts as converged, though a few stall.

The derivatives differ on a corner's two sides, and `fit` gives each parameter **the worse of the
two verdicts**. That's the larger standard error if both sides determine it, and a flag if only one
does. A side that a bound shuts out, or all but shuts out, doesn't count. This holds even if the fit
says `:stalled`. `fit_with_derivatives` believes your gradient, so it follows and describes
whichever side that gives.

**A fit within a millionth of a standard error of a corner counts as on it,** for its errors and for
every request. That needs `fit`, since a gradient is believed there too. The distance is measured by
the errors of the side that the fit is on, with room for the other side's to be five times as large.
On several corners at once, only two sides are compared, and a hair can change which two.

## Confidence intervals
A fit that has converged can give an interval for a parameter, or for any function of them.

```stet
data Well { dose: F64, response: F64 }

// The parameters are the top, the EC50 and the steepness.
fn hill(p: [F64], well: Well) -> F64 { p[0] / (1.0 + (p[1] / well.dose).pow(p[2])) - well.response }

fn main() {
  responses = [4.0, 1.0, 12.0, 13.0, 31.0, 38.0, 62.0, 70.0]
  wells = List.filled_by(responses.size, i => Well { dose: 2.0.powi(i), response: responses[i] })
  options = Options { bounds: [Bound {}, Bound { low: 0.0 }, Bound {}] }
  fit = leastsq.fit(wells, [100.0, 30.0, 1.0], hill, options)

  match fit.interval(1, wells, hill, options) {
    :between(low, high) => for end in [low, high] {
      Console.print("EC50 end: {end.value.to_fixed(0)}, {end.kind}")
    }
    :better_fit(parameters) => Console.print("Fit again from {parameters}")
    :unavailable(reason) => Console.print("No interval: {reason}")
  }

  ec90 = fit.derive(p => p[1] * 9.0.pow(1.0 / p[2]), wells, hill, options)
  if ec90.interval is some((low, high)) {
    Console.print("EC90: {ec90.value.to_fixed(0)}, from {low.to_fixed(0)} to {high.to_fixed(0)}")
  } else {
    Console.print("No error for the EC90: {ec90.uncertainty}")
  }
}
```

This is demo/intervals.stet. The EC50 is 35, and its ends are found at 17 and 1297. The EC90 is 294,
from -356 to 944.

Give both requests **the same observations, model and options as the fit,** or `Options {}` if it
had none. A last argument sets the level, which is 0.95 by default. `interval_with_derivatives` and
`derive_with_derivatives` take the model's gradient after its residual.

They fail with a `RequestError` if the level isn't strictly between 0 and 1, if the fit hasn't
converged, if the limit below overflows, or if the function's value or slopes at the fit aren't
finite or usable. They fail with a `FitError` if a new fit couldn't start from this one's
parameters.

### A parameter's interval
The *profile* is the least loss with the parameter held at a value, and the others refitted within
their bounds. `interval` follows it outward to a *limit*, which is the fit's loss plus a *rise* of
q²v. Here q is the level's quantile of Student's t, and v is the noise's variance (see NOTES.md).

| An end's `kind` | Its `value` |
|-|-|
| `:found` | Where the profile first reaches the limit, to within 0.1% of the rise, or as near as rounding allows. |
| `:at_bound` | The parameter's bound, which came first. |
| `:open` | Only how far the search went, with the profile still under the limit. |
| `:unknown` | Only how far the search got before it gave up. Another parameter or the model ran out of floating-point range or precision, the model wasn't finite, or refits ended above the limit without converging, as they may on a corner. |

**The search goes a million times q standard errors** before it calls an end open, even if there's
a bound beyond that. Unless the profile has risen and leveled off by then, it goes on until it has,
or to 1e19 times the parameter's size (1e19 if that's below 1). Give bounds if the model can't take
such values. The search is local, so it can miss a narrow hump or a separate valley.

**A parameter that has lost its effect is woken before an end is found,** as c is in a baseline of
`exp(c)` that has gone to 0. It's moved either way, as far as that same 1e19, and refitted from
where its effect begins. An end can still come too early if that takes two parameters at once, as
with the rate of a term whose amplitude is 0, or if the effect is only in a narrow range, as a lost
peak's is.

If a refit that's in range beats the fit's loss by over 1% of the rise, you get `:better_fit`
instead. A parameter with no standard error gets `:unavailable`, with the same reason.

### Running out of range
If your doses stop short of the plateau, the log EC50's profile stays level while the top grows
without limit. That end is `:unknown`. A model can overflow and still return a finite number, as
`top / (1 + exp(t))` does, which can't be told from a real rise. So there's one rule: **no end is
found once a refit has made another parameter about 1e293 times larger or smaller than it was in
the fit,** or has brought it near overflow or underflow itself. NOTES.md has the exact range. If a
bound will stop that parameter first, the end that it sets is found, however far out it is.

**The rule has a limit on each side.** An end that the data really set beyond that range is unknown.
And a model that overflows, underflows or rounds its curve away sooner, and stays finite, can still
get a false `:found` end there, or a false `:better_fit`. That can happen if it works in single
precision, computes `10^m` by itself, or has the log of the top as its parameter. With such a model,
bound the parameter that you ask about, well short of the overflow. Its end is then `:at_bound`.

### Running out of precision
If a parabola fits your peak, its width's profile stays level while its height and baseline grow,
until a refit can't tell them apart. That end is `:unknown` too, even if there's a bound beyond it.
**No end is found by a refit that has merged parameters which the fit could separate,** unless the
loss is level along the valley that they form. An end can still come early if that valley falls too
gently to show (see NOTES.md), or if the fit itself is already far along it.

### A derived value
`derive` gives a `value`, an `uncertainty` like a parameter's, and an `interval` of q standard
errors either side. **That interval is symmetric and ignores bounds,** which is how the EC90's goes
below 0. **Making the value a parameter gives a better one:** write the model in terms of the EC90,
and ask for its `interval`.

Fixed parameters count as exact. A value that changes along a direction that the data can't detect
or separate is flagged, and gets no error. One that only uses a combination that they determine gets
an error, even if its parameters are flagged. On a corner, the worse side decides.

**A smooth value with a real slope gets its usual error,** whether or not a parameter is on its
bound, and however steeply it curves farther off. The error only describes that slope, so a steep
value may move much more than it says. A slope is real if it holds for about 1/2,000 of a standard
error. So a parabola counts as flat if the fit is within about half that of its vertex.

**If moving a parameter by its standard error, within its bounds, changes your value, it never gets
an error of 0.** A function that rounds, or stops iterating early, gets about the unrounded one's
error. One that's too coarse for that, or is flat at the fit and changes nearby, fails with
`RequestError.no_usable_slope(j)`. Two limits remain. A value that no such move changes still counts
as exact, even if a longer move or several together would change it. And a flat part can go unseen
beside one that has a slope: `round(b) + b` gets b's error, and `a + min(b, 1)` gets a's if b is
above 1.

## The covariance matrix
A fit that has converged can say how its parameters vary together, as a tracking filter needs.

```stet
data Reading { x: F64, y: F64 }

fn line(p: [F64], reading: Reading) -> F64 { p[0] + p[1] * reading.x - reading.y }

fn main() {
  ys = [1.1, 2.9, 5.2, 6.8, 9.1, 10.9]
  readings = List.filled_by(ys.size, i => Reading { x: F64(i), y: ys[i] })
  fit = leastsq.fit(readings, [0.0, 0.0], line)

  matrix = fit.covariance(readings, line, Options {})
  for row in matrix { Console.print(row.map(entry => entry.to_fixed(5)).join(" ")) }

  variance = matrix[0][0] + 2.0 * 3.0 * matrix[0][1] + 3.0 * 3.0 * matrix[1][1]
  Console.print("Error of the line at 3: {variance.sqrt().to_fixed(4)}")
}
```

This is demo/covariance.stet. The rows are `0.01452 -0.00396` and `-0.00396 0.00158`, and the error
at 3 is 0.0708. As for an interval, give it **the same observations, model and options as the fit.**
`covariance_with_derivatives` takes the model's gradient after its residual.

There's a row and a column for each parameter, in your order and units. It's the same approximation
as the standard errors, and the diagonal holds their squares. A fixed parameter's row and column are
0, and one that only ended at a bound counts as free. The matrix is exactly symmetric, and gives no
weighted sum a negative variance, beyond rounding. If two parameters are all but inseparable, that
rounding can swamp the variance of their best-known sum, so center your data, or use `derive`.

| It fails with | When |
|-|-|
| `RequestError.not_converged` | The fit hasn't converged. |
| `RequestError.no_standard_error(j, reason)` | The noise is unknown, or parameter j is undetectable or inseparable. To get a matrix for the other parameters, hold that one with `Bound.fixed` and fit again. They then take it as exact. |
| `RequestError.variance_out_of_range(j)` | A float can't hold parameter j's variance, because its standard error is above about 1e154, or below about 1e-154 and not 0. Change its units. |
| A `FitError` | A new fit couldn't start from this one's parameters. |

**On a corner, the diagonal can be above the squared standard errors.** Each side has its own
matrix, and `covariance` gives every weighted sum at least the variance of its worse side. That
usually takes a wider diagonal. On drawn corners, the error that grew most typically grew by 2%, and
by over 17% in one of 100. `covariance_with_derivatives` describes the side that your gradient
gives.

## Cost
With m observations and n parameters, an iteration takes O(mn² + n³) time and O(mn) memory. It takes
longer when many parameters reach or leave their bounds in one step. Finite differences add 3n
passes over the observations, and more while they search for a step or check one. On one core, a
million observations of a four-parameter curve took 1.4 s and 130 MB. 2,000 observations with 500
parameters took 6 s, or 2 s with derivatives.

A fit looks for a corner before it stops, and again for its errors. That costs little if its
differences are accurate. Otherwise it takes about a dozen passes for each derivative that's in
doubt, one for each parameter at a bound, and 2n if any are inseparable. Its errors take two more
for each parameter that's poorly determined, in case a corner is a hair away. A corner that's found
takes at least 18n more. A threshold that ended on one with a million observations took 16 s and 180
MB. Many at once can be slow: a fit that ended on eight took about a million passes.

Each request first measures the model's derivatives again, which costs about one iteration.
- An `interval` takes about 12 refits if the model is nearly linear, and a few dozen if it isn't. An
  open end takes about 40, and an unknown one up to about 100. Most refits need only a few
  iterations. An end is given up after 5,000 trials, of up to three refits each, and two more for
  each parameter that's woken or if any have merged. For fits of the two sizes above, one interval
  took 10 s and 57 s, and at most 180 MB. An end that runs out of range costs far more: about 60,000
  passes over the observations, or 0.06 s for a plate of nine.
- Refits that end on a corner are slow, though a corner alone doesn't get a parameter woken. For a
  clamped sensor with 20 readings for each input, an interval took up to 0.3 s with 10 inputs and
  2.5 s with 15. With 30, it can take over a minute.
- `derive` calls your function about 100 times for each parameter, and a few hundred for one that it
  ignores, rounds or curves steeply with. If any parameter is flagged, it also makes up to eight
  refits, and a few dozen passes for each that's undetectable. For those two fits, it took 0.4 s and
  2.6 s.
- `covariance` makes no more calls of the model, and adds O(n³) time. At those two sizes, and on a
  corner with 400 parameters, it took about as long in all as `derive`.

## What's proved, and what's tested
The proofs cover fits and requests, with or without derivatives, whatever your model, gradient and
function return. proved.stet states most of them, for Int observations. They have three limits:
- They say nothing of the result of a call that panics.
- They don't show that a fit is near a minimum, or that an error or an interval has the right size.
  That's only tested, and the limits above are cases where it's wrong.
- A rule marked † is proved of the inner step that decides it. That the step is given the right
  numbers, and that its answer reaches you unchanged, is only tested.

**Proved of a fit:**
- Your model and gradient are only called with finite parameters that are within the bounds. The
  result's parameters are finite and within them too.
- `loss` and `start_loss` are finite, and `loss` is never above `start_loss`. A trial is only
  accepted if its residuals are finite and its loss is lower.
- If the model always gives the same answer to the same question, `loss` and `start_loss` are the
  chosen loss of the weighted residuals, at the result and at the start. Each loss's formula, and
  adding up its terms, are only tested.
- A fit ends if the model's calls do. `iterations` is at most `max_iterations`, and equals it if the
  stop is `:iteration_limit`.
- † A fit only says that it converged if it passes one of two checks where it stops. Either it's
  within the tolerance, or no single parameter's slope promises to gain more than a millionth of the
  loss, plus rounding. Both checks skip a parameter whose slope is unknown, or that moves a corner
  which was judged a minimum. That judgment, and the checks' arithmetic, are only tested.
- † With supplied derivatives, a fit that's within the tolerance says so, even on its last step.
- `is_at_bound` is true of just the parameters that equal either end of their bound.
- A parameter is `:fixed` just when its bound allows one value.
- † A parameter gets no standard error unless its derivative is over ten times that derivative's own
  error. Measuring that error is only tested.
- † On a corner, a parameter only gets a standard error if each side that was measured gives it one,
  and then it gets the largest. Otherwise it gets one side's reason. Finding and measuring the sides
  is only tested. **At most two are measured,** so on several corners at once, errors and the
  covariance matrix can look too precise. Supplied derivatives count as a single side.
- `undetermined()` lists just the `:undetectable` and `:inseparable` parameters, and
  `standard_error(j)` gives the number in a `:standard_error`, or else none.
- Invalid options or starts are refused. Valid ones are never refused, except with
  `:residual_not_finite`, `:loss_not_finite` or `:derivative_not_finite`. That those only come when
  something isn't finite is only tested.

**Proved of every request** (`interval`, `derive` and `covariance`):
- Your model, gradient and function are only called with finite parameters that are within the
  bounds. **Those are the bounds that you give the request.** Nothing checks that its options or
  observations are the fit's.
- It ends if those calls do.
- It's refused if the fit hasn't converged, or if it takes a level and that isn't between 0 and 1.
  That a good request is accepted is only tested.

**Proved of `interval`:**
- A parameter with no standard error gets no interval, and the same reason.
- An end that's `:at_bound` equals its bound.
- The parameters of a `:better_fit` are finite and within their bounds. That they're better is only
  tested.
- † Unless the rise is lost in rounding, an end is only `:found` after a refit has reached the
  limit, and was judged converged, in range and not out of precision. Those judgments are only
  tested. **That doesn't prove that the profile reaches the limit there,** since a refit can stop
  short of the least loss.
- † An end is only `:open` at least a million times q standard errors away, or at the largest float.
  That the profile stays under the limit on the way is only tested.

**Proved of `derive`:** the value and its interval are finite, and there's an interval just when
there's an error. **The error's size is only tested,** and so is the rule for an error of 0.

**Proved of `covariance`:**
- It's refused if a parameter that isn't fixed has no standard error.
- The matrix has a row and a column for each parameter, and is exactly symmetric. A fixed
  parameter's row and column are 0.
- No parameter's variance is below the square of its standard error. **That no weighted sum gets a
  negative variance is only tested,** as are the entries' values.

**Checked on every call:** a standard error is finite and not negative, a covariance matrix is
finite, and a trial whose derivatives aren't finite is rejected. Each value that an interval tries
is finite, and on its own side of the fit. Given that, it's proved that the interval is finite,
contains the fitted value and stays within the bounds.

**Only tested:**
- That nothing panics. Random, badly behaved models try this.
- That each loss follows its textbook formula, at scales across the whole range of floats.
- That a fit finds a minimum. It's compared with five of NIST's certified fits and eight of Moré,
  Garbow and Hillstrom's problems.
- That a fit which says it converged is at a minimum. Drawn nonlinear models are judged by a
  separate search, with and without a region where they're NaN. Kinks and crests have examples.
- That a fit leaves a corner when the loss falls beside it or along it. Drawn fits of nine shapes,
  started on or near a corner, are judged by a separate search. About one in 50,000 converges, and
  one in 80,000 stalls, with over a millionth of its loss still to gain nearby. Most have several
  corners, a slope near 1e14, or a local minimum just behind a low ridge. In single precision, about
  one in 7,000 leaves over 1e-4 of its loss. About one in 800 runs out of iterations.
- That a step is the best one within the bounds. Drawn linear fits are judged against the best of
  every face of their bounds.
- That finite differences find the local slope. They're compared with exact derivatives on drawn
  peaks, edges and hinges at any origin and unit, and on observations of very unlike sizes. About
  one such feature in 100,000 is misjudged, because its probes agree by chance.
- The standard errors, against NIST's, a plain version for every loss and kind of noise, and
  repeated simulated experiments.
- The flags and errors at a corner. Drawn fits of eight shapes are judged by the smooth models that
  meet there. About one in 6,000 is misjudged, mostly with a bound or a second corner close by, or
  with exact data. A noisy model's corner can be missed, and very rarely its noise passes for one.
  So can rounding, when parameters are far below 1e-20. Scale them, or supply derivatives.
- That a fit a hair from a corner looks no more precise than on it. Of 97,000 drawn fits, two did.
- That blank data flag a shape's parameters, and real data in units down to 1e-250 don't. Each was
  tried on 40,000 drawn curves. About one in 350 of the blank ones made its shape level instead.
- Which parameters are inseparable. The thresholds in NOTES.md are tried from both sides.
- The quantiles, against tables and a separate formula.
- That an end is where the profile first reaches the limit. Drawn curves are judged by a plain
  profile. On drawn thresholds, 3 of 1,940 ends came up to 3% of the rise early, since a lower
  valley was missed. Of 413 intervals for drawn fits on a corner, one had an unknown end.
- That a vanished baseline is woken. Of 100,000 ends for drawn decays, with seven ways to keep the
  baseline positive, none was found early, and 29 were unknown.
- That a corner doesn't make a sensor's gains seem dormant. The tests count its intervals' passes.
- That an end is unknown when the search runs out of range. Drawn partial curves, in units from
  1e-100 to 1e100, are judged by a profile that can't overflow. About one in 13,000 has an end found
  too early, because a refit made the curve a step and missed a lower valley.
- That an end is unknown when the search runs out of precision. Drawn peaks are judged by a profile
  that loses no digits. Of 44,000 ends for their widths, 6,100 were unknown and none was found
  early. Of 15,000 for their places, two were unknown, and one came 2% of the rise early.
- A derived value's slopes, error and flag. Drawn models with redundant parameters are judged by the
  same models without them. About one in 500 predictions from drawn fits on a corner is flagged
  needlessly. Those are at the corner itself, with inseparable parameters.
- That a steep value gets its usual error, on a bound or off it. All of 100,000 drawn curves did,
  and so did the effective doses of drawn steep plates. Of 100,000 flat or coarse values with a
  faint slope added, all were refused.
- That a value looks no surer than a parameter that it depends on, on plates whose steepness the
  data barely see.
- That a rounded or bisected value gets within 10% of the unrounded one's error, or none. All of
  200,000 drawn values did.
- A covariance matrix's entries, against a plain version for every loss and kind of noise, and the
  normal equations of drawn linear fits. Of 19,952 fits in single precision, two were refused
  needlessly, because the request took their noise for a corner, and so flagged a parameter.
- That the matrix gives no weighted sum a negative variance, beyond 1e-14 in units of the standard
  errors. It's tried on those drawn fits, on badly behaved models and on corners.
- That on a corner it covers the worse side. For 14,502 drawn fits, no sum's error was over 0.5%
  below its error as a derived value.
