# leastsq
This Stet package fits a model to measurements. You give it your observations, a function that says
how far the model is from each one, and a first guess at the parameters. It looks for the parameters
that fit best, and tells you how well the data determine each of them. A laboratory might fit
dose-response curves with it, and a robot might calibrate its sensors.

It uses the Levenberg-Marquardt method, and it takes weights, bounds and losses that resist
outliers. After a fit, you can ask for confidence intervals and a covariance matrix. Read
[Limits](#limits) before you rely on an answer.
[What's proved, and what's tested](#whats-proved-and-whats-tested) comes last.

## Your first fit
In your own Stet project, run `stet add DIR lab/leastsq`, where DIR is this folder. Then put this
program in src/main.stet, and start it with `stet run`. It fits a decay to six measurements.

```stet
import lab/leastsq { Bound, Options }

data Sample { hours: F64, level: F64 }

// A residual is the model's prediction minus what was measured.
fn decay(p: [F64], sample: Sample) -> F64 { p[0] * (-p[1] * sample.hours).exp() - sample.level }

fn main() {
  levels = [10.1, 6.0, 3.7, 2.2, 1.4, 0.8]
  samples = List.filled_by(levels.size, i => Sample { hours: F64(i), level: levels[i] })

  options = Options { bounds: [Bound {}, Bound { low: 0.0 }] }
  fit = leastsq.fit(samples, [1.0, 1.0], decay, options)
  if not fit.stop.is_converged { Console.print("Not converged: {fit.stop.reason}") }

  for j, value in fit.parameters {
    match fit.uncertainties[j] {
      :standard_error(error) => Console.print("{value.to_fixed(3)} ± {error.to_fixed(3)}")
      else => Console.print("{value.to_fixed(3)}, but {fit.uncertainties[j]}")
    }
  }
}
```

It prints `10.070 ± 0.052` and `0.505 ± 0.005`, which are the starting level and the rate, each with
its standard error. For a longer example, run `stet run demo/main.stet` in this folder. It fits a
dose-response curve with an outlier, and calibrates a sensor whose data can't settle everything.

## Calls and options
There are two ways to fit, and both take observations of any type.
- `fit(observations, start, residual, options)` estimates derivatives by finite differences. It
  finds its own step for each parameter, so they can be in any units.
- `fit_with_derivatives(observations, start, residual, gradient, options)` uses your derivatives.
  `gradient(p, observation, edit slopes)` sets `slopes[j]` to the residual's derivative by `p[j]`.

Both fail with a `FitError` if an option is invalid, if the start is outside its bounds, or if the
residuals, loss or derivatives aren't finite at the start.

| Option | Default | Meaning |
|-|-|-|
| `weights` | all 1 | One for each observation. It multiplies the squared residual, so it's usually 1 / variance. 0 leaves the observation out. |
| `bounds` | none | One `Bound { low, high }` for each parameter. Either end can be left out, and `Bound.fixed(x)` holds a parameter still. |
| `loss` | `:squared` | Or `:huber(s)`, `:soft_l1(s)` or `:cauchy(s)`, which resist outliers. Set s to one or two times the noise in the weighted residuals. |
| `noise` | `:from_residuals` | Standard errors are scaled by the fit's own scatter. Use `:from_weights` if each weight is exactly 1 / variance. |
| `max_iterations` | 1000 | The most steps to take. |
| `tolerance` | 1e-14 | Stop once the best step within the bounds promises less than this share of the loss. |

## The result
A `Fit` has `parameters`, `uncertainties`, `is_at_bound`, `loss`, `start_loss`, `iterations` and
`stop`. Check both `fit.stop` and `fit.undetermined()` before you use it.

| `stop` | Converged | Meaning |
|-|-|-|
| `:within_tolerance` | yes | Another step would gain less than the tolerance. |
| `:precision_limit` | yes | What's left to gain is lost in rounding, or in the model's own noise. |
| `:stalled` | no | The derivatives promise a gain that no step delivers. Look for a wrong gradient, a kink, a noisy model or nonfinite values nearby. |
| `:iteration_limit` | no | It took `max_iterations` steps. You can start again from its parameters. |

| Uncertainty | Meaning |
|-|-|
| `:standard_error(e)` | A local, linear approximation. Trust it less near a bound, or if the fit hasn't converged. |
| `:undetectable` | The derivatives show no effect of this parameter. |
| `:inseparable` | Other parameters can cancel its effect. |
| `:fixed` | Its bound allows only one value. |
| `:unknown_noise` | No observations are spare, or too few are within a robust loss's scale. |

`fit.standard_error(j)` returns the number or none. A parameter that's undetectable or inseparable
is said to be *flagged*, and `fit.undetermined()` lists those. One that's only poorly determined
gets a large standard error instead.

If every response is 0, or is one level that a baseline takes up, an amplitude goes to 0 and every
shape fits. The shape's parameters, such as an EC50 or a rate, are then undetectable. Real data in
tiny units keep their errors.

### Corners
A fit often ends on a *corner* of its model, as when the breakpoint in `max(0, x - breakpoint)`
lands on an observation. It only stays there if it finds no way down. On a corner or beside one,
`fit` tries each side that the bounds allow, and moving along the corner. So a round guess, or an
earlier fit's result, is a fine start. A corner that's the minimum counts as converged.

The derivatives differ on a corner's two sides, and `fit` gives each parameter the worse of the two
verdicts, even if it has stalled. That's the larger standard error if both sides determine it, and a
flag if only one does. A side that a bound shuts out, or all but shuts out, doesn't count. A fit
within a millionth of a standard error of a corner counts as on it, for its errors and for every
request.

## Confidence intervals
A fit that has converged can answer three kinds of *request*. It can give an interval for a
parameter, a derived value with its error, or the covariance matrix. This program makes the first
two.

```stet
import lab/leastsq { Bound, Options }

data Well { dose: F64, response: F64 }

// The parameters are the top, the EC50 and the steepness.
fn hill(p: [F64], well: Well) -> F64 { p[0] / (1.0 + (p[1] / well.dose).pow(p[2])) - well.response }

fn main() {
  responses = [4.0, 1.0, 12.0, 13.0, 31.0, 38.0, 62.0, 70.0]
  wells = List.filled_by(responses.size, i => Well { dose: 2.0.powi(i), response: responses[i] })
  options = Options { bounds: [Bound {}, Bound { low: 0.0 }, Bound {}] }
  fit = leastsq.fit(wells, [100.0, 30.0, 1.0], hill, options)

  match fit.interval(1, wells, hill, options) {
    :between(low, high) => for end in [low, high] {
      Console.print("EC50 end: {end.value.to_fixed(0)}, {end.kind}")
    }
    :better_fit(parameters) => Console.print("Fit again from {parameters}")
    :unavailable(reason) => Console.print("No interval: {reason}")
  }

  ec90 = fit.derive(p => p[1] * 9.0.pow(1.0 / p[2]), wells, hill, options)
  if ec90.interval is some((low, high)) {
    Console.print("EC90: {ec90.value.to_fixed(0)}, from {low.to_fixed(0)} to {high.to_fixed(0)}")
  } else {
    Console.print("No error for the EC90: {ec90.uncertainty}")
  }
}
```

It finds the EC50's ends at 17 and 1297, around a fitted value of 35. The EC90 is 294, from -356 to
944. The same program is in demo/intervals.stet.

Give every request **the same observations, model and options as the fit,** or `Options {}` if it
had none. Each has a `_with_derivatives` version, which takes the model's gradient after its
residual. A request fails with a `FitError` if a new fit couldn't start from this one's parameters.

The last argument of `interval` and `derive` sets the level, which is 0.95 by default. They fail
with a `RequestError` if the level isn't strictly between 0 and 1, if the fit hasn't converged, if
the limit below overflows, or if the function's value or slopes at the fit aren't finite or usable.

### A parameter's interval
The *profile* is the least loss with the parameter held at a value, and the others refitted within
their bounds. `interval` follows it outward to a *limit*, which is the fit's loss plus a *rise* of
q²v. Here q is the level's quantile of Student's t, and v is the noise's variance.

| An end's `kind` | Its `value` |
|-|-|
| `:found` | Where the profile first reaches the limit, to within 0.1% of the rise, or as near as rounding allows. |
| `:at_bound` | The parameter's bound, which came first. |
| `:open` | Only how far the search went, with the profile still under the limit. |
| `:unknown` | Only how far the search got before it gave up. Another parameter or the model ran out of floating-point range or precision, the model wasn't finite, or refits ended above the limit without converging, as they may on a corner. |

The search goes a million times q standard errors before it calls an end open, even if there's a
bound beyond that. Unless the profile has risen and leveled off by then, it goes on until it has, or
to 1e19 times the parameter's size (1e19 if that's below 1).

Three rules keep it from finding an end that the data don't set.
- A parameter that has lost its effect is *woken* first, as c is in a baseline of `exp(c)` that has
  gone to 0. It's moved either way, as far as that same 1e19, and refitted from where its effect
  begins.
- An end is unknown once a refit has run *out of range*, by making another parameter about 1e293
  times larger or smaller than it was in the fit, or bringing it near overflow or underflow. That
  happens to a log EC50 if the doses stop short of the plateau, since the top can then grow without
  limit. If a bound will stop that parameter first, the end that it sets is found, however far out.
- An end is unknown if a refit has run *out of precision*, by merging parameters that the fit could
  separate, unless the loss is level along the valley that they form. That happens to a peak's width
  if a parabola fits the data, even with a bound farther out.

If a refit that's in range beats the fit's loss by over 1% of the rise, you get `:better_fit`
instead. A parameter with no standard error gets `:unavailable`, with the same reason.

### A derived value
`derive` takes any function of the parameters. It gives a `value`, an `uncertainty` like a
parameter's, and an `interval` of q standard errors either side.

Fixed parameters count as exact. A value that changes along a direction that the data can't detect
or separate is flagged, and gets no error. One that only uses a combination that they determine gets
an error, even if its parameters are flagged. On a corner, the worse side decides.

A smooth value with a real slope gets its usual error, whether or not a parameter is on its bound,
and however steeply it curves farther off. A function that rounds, or stops iterating early, gets
about the unrounded one's error. One that's too coarse for that, or is flat at the fit and changes
nearby, fails with `RequestError.no_usable_slope(j)`. So a value never gets an error of 0 if moving
a parameter by its standard error, within its bounds, changes it.

## The covariance matrix
The covariance matrix says how the parameters vary together, as a tracking filter needs to know.

```stet
import lab/leastsq { Options }

data Reading { x: F64, y: F64 }

fn line(p: [F64], reading: Reading) -> F64 { p[0] + p[1] * reading.x - reading.y }

fn main() {
  ys = [1.1, 2.9, 5.2, 6.8, 9.1, 10.9]
  readings = List.filled_by(ys.size, i => Reading { x: F64(i), y: ys[i] })
  fit = leastsq.fit(readings, [0.0, 0.0], line)

  matrix = fit.covariance(readings, line, Options {})
  for row in matrix { Console.print(row.map(entry => entry.to_fixed(5)).join(" ")) }

  variance = matrix[0][0] + 2.0 * 3.0 * matrix[0][1] + 3.0 * 3.0 * matrix[1][1]
  Console.print("Error of the line at 3: {variance.sqrt().to_fixed(4)}")
}
```

It prints the rows `0.01452 -0.00396` and `-0.00396 0.00158`, and an error of 0.0708. The same
program is in demo/covariance.stet.

There's a row and a column for each parameter, in your order and units. It's the same approximation
as the standard errors, and the diagonal holds their squares. A fixed parameter's row and column are
0, and one that only ended at a bound counts as free. The matrix is exactly symmetric, and gives no
weighted sum a negative variance, beyond rounding.

On a corner, each side has its own matrix, and `covariance` gives every weighted sum at least the
variance of its worse side. That usually raises the diagonal a little above the squared standard
errors, and now and then by much more.

| It fails with | When |
|-|-|
| `RequestError.not_converged` | The fit hasn't converged. |
| `RequestError.no_standard_error(j, reason)` | The noise is unknown, or parameter j is undetectable or inseparable. To get a matrix for the other parameters, hold that one with `Bound.fixed` and fit again. They then take it as exact. |
| `RequestError.variance_out_of_range(j)` | A float can't hold parameter j's variance, because its standard error is above about 1e154, or below about 1e-154 and not 0. Change its units. |
| A `FitError` | A new fit couldn't start from this one's parameters. |

## Limits
These are the known ways to get a wrong answer, or none. NOTES.md has the exact thresholds, and the
finer rules that a fit follows.

### Fitting
- **The result may be only a local minimum.** Try other starts if it looks wrong.
- **Data that use nearly all of a float's digits need centering and scaling.** With timestamps near
  1.8e9, fit `p[0] + p[1] * (t - 1.8e9)`, and not `p[0] + p[1] * t`.
- **A fit with inseparable parameters can converge well above the least loss.** On six readings a
  second apart, that uncentered line ends at a loss of 69.24, and the centered one at 0.0377.
- **The start should be near your data's scale.** Michaelis-Menten on picomolar doses from [1, 1]
  ends flagged, far from the least loss. With `fit`, a start that's over about 1e19 times too small
  can look undetectable, and a start of 0 counts as 1 for that.
- **The loss is a float.** Residuals above about 1e154 overflow a squared loss. Those below about
  1e-160 stop the fit at `:precision_limit`, and leave an interval's ends unknown. Scale such data,
  or give them weights.
- **A squared parameter can stall at 0.** To keep a value positive, a bound is better.
- **A huge weight doesn't pin a point.** At about 1e20 times the others, it hides them, and the
  parameters that need those observations are inseparable.
- **Finite differences very rarely misjudge a narrow feature,** when their probes agree by chance.

### Standard errors and flags
- **All-or-nothing data can give an error that's far too small.** Ask for the `interval` too.
- **A parameter that the data barely see may be flagged instead of getting a huge error,** and so
  may the values that depend on it. That takes an error over about 100,000 times its own size.
- **Blank data only flag a shape if the fit is perfect.** If noise or other observations leave any
  residual, its parameters get large errors instead. They may also keep an error if the shape makes
  itself level, as a rate of 0 does, or with supplied derivatives, if it's linear in them and the
  level isn't 0.

### Models with corners
- **A supplied gradient is believed.** The fit and its requests follow and describe whichever side
  it gives, so the fit can converge on a corner that isn't a minimum. Prefer `fit` for such models.
- **A few fits stall on a corner that's the minimum, or run out of iterations.** Very rarely, one
  converges or stalls with more to gain nearby. That mostly takes several corners, a huge slope, or
  a local minimum just behind a low ridge, and it's likelier in single precision.
- **On several corners at once, errors and the covariance matrix can look too precise.** Only two
  sides are compared, and a tiny move can change which two.
- **The distance to a corner is measured by the errors of the fit's own side.** If the other side's
  are over five times as large, a fit that's very near can look more precise than one on it.
- **A corner's flags and errors are occasionally misjudged,** mostly with a bound or a second corner
  close by, or with exact data. A noisy model's corner can be missed, and very rarely its noise
  passes for one. So can rounding, when parameters are far below 1e-20. Scale those, or supply
  derivatives.

### Requests
- **Nothing checks that a request's options or observations are the fit's.** With others, it gives
  wrong answers, and can call your model outside the fit's bounds.
- **An interval's search goes very far.** Give bounds if your model can't take such values.
- **It's also local.** It can miss a narrow hump or a separate valley, and an end then comes
  early. Thresholds, and curves that a refit turns into a step, occasionally do that.
- **Waking moves one parameter at a time.** An end can come early if it takes two, as with the rate
  of a term whose amplitude is 0, or if the effect is only in a narrow range, as a lost peak's is.
- **An end that the data really set is unknown if it's out of range.**
- **A model can overflow within that range and stay finite,** as `top / (1 + exp(t))` does, or
  underflow or round its curve away. It can then get a false `:found` end or `:better_fit`. That can
  happen if it works in single precision, computes `10^m` by itself, or has the log of the top as
  its parameter. Bound the parameter that you ask about, well short of the overflow, and its end is
  then `:at_bound`.
- **An end can come early along a valley of merged parameters,** if that falls too gently to show,
  or if the fit itself is already far along it.
- **A derived interval is symmetric and ignores bounds,** which is how the EC90's goes below 0. For
  a better one, write the model in terms of that value, and ask for its `interval`.
- **A derived error only describes the slope at the fit,** so a steep value may move much more than
  it says. A slope counts as real if it holds for about 1/2,000 of a standard error. So a parabola
  counts as flat if the fit is within about half that of its vertex.
- **A parabola at its vertex isn't always refused if a bound is close.** Fit `a + b * x` from [0, 1]
  to y = 3.1, 2.8, 3.2, 2.7, 3.0, 2.8 at x = 0 to 5. With b at least -1, `(b + 0.0400001)²` is
  refused. With b at least -0.041, it gets an error near 1e-8, which is far too small.
- **A value counts as exact if no one parameter's standard error changes it,** even if a longer move
  or several together would.
- **A flat part can go unseen beside one that has a slope.** `round(b) + b` gets b's error, and
  `a + min(b, 1)` gets a's if b is above 1.
- **A prediction right at a corner is occasionally flagged needlessly,** if the fit has inseparable
  parameters.
- **Rounding can swamp a variance in the covariance matrix,** and even make it negative. That
  happens to the best-known sum of two parameters that are all but inseparable. Center your data, or
  use `derive`.
- **A noisy model's matrix is very rarely refused needlessly,** when only the request takes the
  noise for a corner. That has been seen in single precision.

### Time and memory
With m observations and n parameters, an iteration takes O(mn² + n³) time and O(mn) memory. It takes
longer when many parameters reach or leave their bounds in one step. Finite differences add 3n
passes over the observations, and more while they search for a step or look for a corner. Each
request first measures the derivatives again, which costs about one iteration. These times are for
one core. The first fit took 130 MB, and neither interval took over 180 MB.

| Call | What it costs | A million observations, 4 parameters | 2,000 observations, 500 parameters |
|-|-|-|-|
| `fit` | Its iterations. | 1.4 s | 6 s, or 2 s with derivatives |
| `interval` | About 12 short refits if the model is nearly linear, and a few dozen if it isn't. An open end takes about 40, and an unknown one up to about 100. | 10 s | 57 s |
| `derive` | About 100 calls of your function for each parameter, or a few hundred for one that it ignores, rounds or curves steeply with. Flagged parameters add up to eight refits. | 0.4 s | 2.6 s |
| `covariance` | No more calls of the model, and O(n³) time. | As for `derive` | As for `derive` |

- **Corners are slow.** A threshold that ended on one took 16 s with a million observations, and a
  fit that ended on eight took about a million passes. A model that saturates, such as a clamped
  one, can take minutes with a hundred parameters.
- **So are their intervals.** For a clamped sensor with 20 readings for each input, one took up to
  0.3 s with 10 inputs and 2.5 s with 15. With 30, it can take over a minute.
- **An end that runs out of range takes about 60,000 passes** over the observations.
- **An end is given up as unknown after 5,000 trials.** Each takes up to three refits, and two more
  for each parameter that's woken or if any have merged.

## What's proved, and what's tested
The proofs cover fits and requests, with or without derivatives, whatever your model, gradient and
function return. proved.stet states most of them, for Int observations. They have three limits:
- They say nothing of the result of a call that panics.
- They don't show that a fit is near a minimum, or that an error or an interval has the right size.
  That's only tested, and Limits gives the cases where it's known to be wrong.
- A rule marked † is proved of the inner step that decides it. That the step is given the right
  numbers, and that its answer reaches you unchanged, is only tested.

**Proved of a fit:**
- Your model and gradient are only called with finite parameters that are within the bounds. The
  result's parameters are finite and within them too.
- `loss` and `start_loss` are finite, and `loss` is never above `start_loss`. A trial is only
  accepted if its residuals are finite and its loss is lower.
- If the model always gives the same answer to the same question, `loss` and `start_loss` are the
  chosen loss of the weighted residuals, at the result and at the start. Each loss's formula, and
  adding up its terms, are only tested.
- A fit ends if the model's calls do. `iterations` is at most `max_iterations`, and equals it if the
  stop is `:iteration_limit`.
- † A fit only says that it converged if it passes one of two checks where it stops. Either it's
  within the tolerance, or no single parameter's slope promises to gain more than a millionth of the
  loss, plus rounding. Both checks skip a parameter whose slope is unknown, or that moves a corner
  which was judged a minimum. That judgment, and the checks' arithmetic, are only tested.
- † With supplied derivatives, a fit that's within the tolerance says so, even on its last step.
- `is_at_bound` is true of just the parameters that equal either end of their bound.
- A parameter is `:fixed` just when its bound allows one value.
- † A parameter gets no standard error unless its derivative is over ten times that derivative's own
  error. Measuring that error is only tested.
- † On a corner, a parameter only gets a standard error if each side that was measured gives it one,
  and then it gets the largest. Otherwise it gets one side's reason. Finding and measuring the sides
  is only tested. At most two are measured, and supplied derivatives count as a single side.
- `undetermined()` lists just the `:undetectable` and `:inseparable` parameters, and
  `standard_error(j)` gives the number in a `:standard_error`, or else none.
- Invalid options or starts are refused. Valid ones are never refused, except with
  `:residual_not_finite`, `:loss_not_finite` or `:derivative_not_finite`. That those only come when
  something isn't finite is only tested.

**Proved of every request** (`interval`, `derive` and `covariance`):
- Your model, gradient and function are only called with finite parameters that are within the
  bounds that you give the request.
- It ends if those calls do.
- It's refused if the fit hasn't converged, or if it takes a level and that isn't between 0 and 1.
  That a good request is accepted is only tested.

**Proved of `interval`:**
- A parameter with no standard error gets no interval, and the same reason.
- An end that's `:at_bound` equals its bound.
- The parameters of a `:better_fit` are finite and within their bounds. That they're better is only
  tested.
- † Unless the rise is lost in rounding, an end is only `:found` after a refit has reached the
  limit, and was judged converged, in range and not out of precision. Those judgments are only
  tested. That doesn't prove that the profile reaches the limit there, since a refit can stop short
  of the least loss.
- † An end is only `:open` at least a million times q standard errors away, or at the largest float.
  That the profile stays under the limit on the way is only tested.

**Proved of `derive`:** the value and its interval are finite, and there's an interval just when
there's an error. The error's size is only tested, and so is the rule for an error of 0.

**Proved of `covariance`:**
- It's refused if a parameter that isn't fixed has no standard error.
- The matrix has a row and a column for each parameter, and is exactly symmetric. A fixed
  parameter's row and column are 0.
- No parameter's variance is below the square of its standard error. That no weighted sum gets a
  negative variance is only tested, as are the entries' values.

**Checked on every call:** a standard error is finite and not negative, a covariance matrix is
finite, and a trial whose derivatives aren't finite is rejected. Each value that an interval tries
is finite, and on its own side of the fit. Given that, it's proved that the interval is finite,
contains the fitted value and stays within the bounds.

**Only tested,** by worked examples and by randomly drawn models that separate code judges:
- Nothing panics, however badly a model behaves.
- Each loss follows its textbook formula, and the quantiles match the tables.
- A fit finds a minimum, as in five of NIST's certified fits and eight of Moré, Garbow and
  Hillstrom's problems. One that says it converged is at a minimum, and it leaves a corner when the
  loss falls beside it or along it.
- A step is the best one within the bounds, and finite differences find the local slope.
- The standard errors have the right size, for every loss and kind of noise. The right parameters
  are flagged, including on blank data, in tiny units, and on or very near a corner.
- An end is where the profile first reaches the limit. A vanished baseline is woken, a corner alone
  costs no waking, and an end is unknown when the search runs out of range or precision.
- A derived value has the right error or flag, and looks no surer than a parameter that it depends
  on. A steep one gets its usual error, a flat one is refused, and a rounded one gets within 10% of
  the unrounded one's error or none.
- The covariance matrix has the right entries, and covers a corner's worse side. It gives no
  weighted sum a negative variance, beyond 1e-14 in units of the standard errors.

## Working on the package
AGENTS.md says how the code and the tests are laid out, and NOTES.md has the rules that they keep.
