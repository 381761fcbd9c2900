# Notes

## Rules that must always hold
1. My fit is never worse than my starting guess, by the loss that I chose.
2. No fit or request ever calls my model, my derivatives or my function outside my bounds, not even
   to estimate a slope. A request is one for an interval, a derived value or the covariance matrix.
3. A trial that gives NaN or infinity is rejected, and no fit or request returns such a number.
4. Every fit and every request ends.
5. A fit doesn't say that it converged when it only gave up. Without supplied derivatives, it never
   says so on or beside a corner when a small move off it, within my bounds, clearly lowers the
   loss.
6. A parameter or a derived value that my data can't detect, or can't tell from others, is flagged
   and gets no standard error or interval. The other parameters keep theirs.
7. A parameter that my data determine from both sides of a corner gets a standard error, and the
   corner doesn't make my fit look more precise than either side does. Stopping a hair from a
   corner never makes it look more precise than stopping on it.
8. A parameter's interval contains its fitted value and stays within its bounds. An end is never
   called found, at the bound or open when the search only gave up. It's only called found where my
   data set it, apart from the limits that README.md names.
9. A derived value that my noisy data leave uncertain is never called exact. A smooth one with a
   real slope, which my data determine, gets its error even if a parameter is on its bound.
10. The covariance matrix is exactly symmetric, and gives no weighted sum of my parameters a
    negative variance, beyond rounding.

## Other rules
These are the rules that neither SPEC.md nor README.md gives. Below, ψ is half the slope of a
residual's cost, m counts the observations with a weight above 0, and n counts the independent
directions in the parameters.

### The loss, and stopping
- The loss is the plain sum over observations, with no factor of 1/2. A robust loss is applied to
  sqrt(weight) * residual.
- When no step helps, the stop is `:precision_limit` if no parameter alone promises more than a
  millionth of the loss plus rounding, and the shortest trial that promised more than rounding was
  finite. Otherwise it's `:stalled`. Under a robust loss, an outlier counts only as much as it
  pulls.
- Rounding is what changing every parameter by 16 epsilons would do to all the residuals together.
  So one huge parameter, or a robust scale below the residuals' last digit, can stop a fit at
  `:precision_limit` while there's still something to gain. It leaves out fixed parameters and the
  model's constants, so exact data on a large fixed level can be `:stalled` at the right answer.
- A model that's noisier than rounding may be `:stalled` once its noise is over about a thousandth
  of the residuals, as single precision's often is.
- An outlier so large that the rest of a Huber or soft L1 loss is lost in its rounding stalls the
  fit. From about 1e9 times the scale, it can already stop at `:precision_limit` a part of a
  standard error short. The Cauchy loss copes with it.
- Convergence is judged by first derivatives, and supplied ones are believed. So a fit can converge
  on a crest or a plateau, and a wrong gradient can make it converge at a bound or in a narrow
  valley.
- A fit doesn't look for gains along a direction that it can't separate, so some inseparable
  parameters often stay where they started.

### Finite differences
- They look for the local slope of any bump or kink that's larger than rounding, and than 1e-4 of
  the length of the residuals. A smaller one may be smoothed over as noise.
- If a parameter seems to have no effect, they probe it with ever longer steps, up to about 1e19
  times its size, or 1e19 if it's below 1. They may do the same if it has a faint effect on only
  some observations. Give it bounds if the model can't take such values.
- They can't detect a parameter whose bounds are only a few floats apart.

### Corners
- Where differences show no slope, as at a kink, the fit tries short moves either way, and on a
  corner it tries steps off it and along it. It goes on if one gains more than rounding and 1e-14 of
  the loss, however loose the tolerance is. On a corner, a hundred-millionth of the loss is always
  enough, even if rounding is more. The refits behind an interval do the same.
- If no step from a corner helps, and its sides agree on none that promises more than a millionth of
  the loss plus rounding, it's a minimum. The parameters that move it then count as having no slope
  in the reason for stopping.
- A level stretch counts as beside a corner if it ends within a move that changes the residuals by
  0.3% of their length. For a parameter with no effect, that's 1e-4 of its size, or of 1 if it's
  smaller. Farther away, it's a plateau. A noisy model's moves are longer, so that its noise can't
  pass for a gain.
- For its errors, a fit counts as on a corner if it ends too near for its differences to resolve, or
  within about 1e-5 of its own side's standard error. That has no part in where it stops.
- On several corners at once, the search for a way down measures up to eight sides. The two that
  decide the errors are opposite. If only parameters at their bounds move a corner, one side does.
- A step or a cusp has no slope on one side, so it isn't a corner. Its parameter is usually flagged.
- A breakpoint a few floats short of the last observation may get a slope near 1e14, which fits that
  one alone. Other differences can then step over corners, and the fit can converge too soon.

### Flags and standard errors
- A parameter is flagged when its derivatives, or the part of them that other parameters can't
  imitate, are within 10 times their own error. That error is at least 1e-12 of their size if
  they're supplied. For finite differences it's measured, and is at least 1e-10.
- Once the loss has underflowed, a parameter is undetectable if further steps would shrink the
  residuals 1e8 times, and its derivatives 1e4 times. Those steps aren't part of the result. In a
  perfect fit with supplied derivatives, it's undetectable if its derivatives halve or double over a
  move that should change the residuals by ten times their rounding.
- A parameter whose standard error is too large for a float is undetectable, and so is a derived
  value whose interval is.
- The degrees of freedom are m - n. A parameter at a bound counts toward n, and a fixed one doesn't.
  Each side of a corner has its own, which set its errors for parameters and derived values alike.
  An interval's q and v use the fewer.
- Under a robust loss, standard errors follow Huber's variance, with outliers' derivatives
  discounted. A squared derivative is discounted by ψ(r)/r, and the noise's variance is
  mean(ψ(r)/r) * (m - n) * Σψ(r)² / (Σψ'(r) - n)². With `:from_weights`, only the discount is
  applied.
- The noise is never estimated as less than rounding, so a perfect fit's standard errors are tiny
  but seldom 0. It also inflates those of a fit to timestamps with microsecond noise.

### Intervals
- In the rise, q is two-sided, and v is Σψ(r)² / (Σψ'(r) - n), whose numerator is never less than
  rounding. With `:from_weights`, q is the normal quantile and v is 1.
- A profile that jumps over the limit has its end found at the jump. If the rise is lost in the
  loss's last digits, both ends are found at the fitted value.
- If the model isn't finite at a bound itself, an end that gets that far is unknown. A step may pass
  over a narrow gap where it isn't finite.
- A refit gets the fit's `max_iterations`, and a tighter tolerance if an end needs one. One that
  stalls with only rounding left to gain counts as converged. One whose steps aren't finite stalls
  without trying short moves, unless it may be on a corner.
- A refit isn't reported as a better fit if rounding could explain its gain. That only matters for
  data that are nearly exact, or a level near 0.
- A parameter that the fit detected is awake in each direction where a short move has between half
  and twice the effect that its slope says, even if a refit ends on a corner that it moves. One
  that's woken is moved until it changes the residuals by between 0.1% and 10% of the noise. If the
  refit from there beats the fit, that's reported as a better fit.
- A parameter's range runs from its fitted size to where it would overflow or underflow, and spans
  at most 308 powers of ten either way. A refit is out of range once a parameter that has an effect
  has used 95% of those powers, unless it has a bound within the range, or rests at 0 or on a bound
  just short of it. Growth is counted from at least 1e-200, and shrinking from at most 1e200.
- Out of range, the search goes on while its trials stay under the limit, so it may still reach the
  parameter's own bound. The first that doesn't makes the end unknown.
- A refit that would place an end, and has merged parameters, is repeated from 3% nearer the fit and
  3% farther from it. The end is unknown if either changes the loss by over 1e-4 of the rise, unless
  one is exactly level and the other goes up. So a decay on a free baseline that a line would fit
  has an unknown end for its rate just above a bound of 0.

### Derived values
- A value is also flagged if it has no slope along a direction that the data miss, but changes when
  the flagged parameters move that way by up to half their size, as c² does at 0. So is one that
  changes by over its error when an undetectable parameter is woken, as exp(c) does.
- On a corner, a function's slopes are taken by steps that are long enough to cross it. If those
  show no slope on either side, the shortest steps decide.
- A function with a corner of its own at the fit gets its worse side's error. One with a cusp or a
  jump there is refused, unless the jump is small enough to pass for its rounding.
- A function counts as rounded if it's flat at the fit, and then jumps within a parameter's standard
  error, by over 1e-5 of its own. Its slopes are taken across many jumps, and it's refused if they
  could be off by a tenth of its error. A lone jump of that size is refused too.
- A function is refused as flat if moving a parameter by its standard error, whichever way, changes
  it over 1,000 times as much as all its slopes say, unless it's a steep curve. With no slope, any
  change beyond its last digits is enough, and a smaller one becomes its error. An inseparable
  parameter is moved by the error that it would have if the others were fixed.
- A steep curve follows its slopes for at least 1/2,000 of that move, as far as the bounds allow it.
  It then leaves them with no kink, and has no jump before it's 500 times as far off as they say. A
  pole isn't a jump.

### The covariance matrix
- It takes its variances from the fit's standard errors, and its correlations from derivatives that
  are measured again. If those flag a parameter that the fit didn't, asking fails. If they're
  accurate and an error differs by over 2%, they've found another side of a corner. The matrix is
  then theirs, with no variance below the fit's.
- On a corner, of the matrices that give no weighted sum less variance than either side does, it's
  the one with the least total variance, with each parameter in units of its standard error.
- A standard error of exactly 0, which only a perfect fit has, gives a row and a column of 0.
