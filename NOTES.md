# Notes

## Open questions about the spec
- **Should a parameter that the data barely see keep its huge error?** If that's over about 100,000
  times its size, a hair of it spans the whole curve, and a smooth model can count as on a corner.
  With a Hill curve's steepness at most 20, the responses -3, -5, 1, -4, 51, 105, 100, 107 at doses
  1, 3, ..., 2187 leave it undetectable. The flag stays, since the ticket keeps other answers as
  they are.

## Rules that must always hold
1. My fit is never worse than my starting guess, by the loss that I chose.
2. My model and my derivatives are never called outside my bounds, not even to estimate a slope.
3. A trial that gives NaN or infinity is rejected, and no such number is in my result.
4. A parameter that my data can't detect, or can't tell from others, is flagged and gets no
   standard error. The other parameters keep theirs.
5. A fit always ends, and it doesn't say that it converged when it only gave up.
6. A parameter that my data determine from both sides of a corner gets a standard error, and the
   corner doesn't make my fit look more precise than either side does. Stopping a hair from a
   corner never makes it look more precise than stopping on it.
7. A parameter's interval contains its fitted value and stays within its bounds. An end is never
   called found, at the bound or open when the search only gave up. It's only called found where my
   data set it, apart from the limits that README.md names.
8. Asking for an interval or a derived value never calls my model, my derivatives or my function
   outside my bounds. Both requests always end, and return no NaN or infinity.
9. A value that my data can't determine never gets a standard error or an interval, and one that my
   noisy data leave uncertain is never called exact.
10. A fit without supplied derivatives never says that it converged on or beside a corner when a
    small move off it, within my bounds, clearly lowers the loss.
11. The covariance matrix is exactly symmetric, and gives no weighted sum of my parameters a
    negative variance, beyond rounding.
12. Asking for that matrix always ends, and never calls my model or my derivatives outside my
    bounds.
13. A smooth value with a real slope, which my data determine, gets its error even if a parameter is
    on its bound.

## Other rules
- The loss is the plain sum over observations, with no factor of 1/2. A robust loss is applied to
  sqrt(weight) * residual.
- When no step helps, the stop is `:precision_limit` if no parameter alone promises more than a
  millionth of the loss plus rounding, and the shortest trial that promised more than rounding was
  finite. Otherwise it's `:stalled`. Under a robust loss, an outlier counts only as much as it
  pulls.
- Rounding is what changing every parameter by 16 epsilons would do to all the residuals together.
  So one huge parameter, or a robust scale below the residuals' last digit, can stop a fit at
  `:precision_limit` while there's still something to gain.
- A breakpoint a few floats short of the last observation may get a slope near 1e14, which fits that
  one alone. Other differences can then step over corners, and the fit can converge too soon.
- Where differences show no slope, as at a kink, the fit tries short moves either way, and on a
  corner it tries steps off it and along it. It goes on if one gains more than rounding and 1e-14 of
  the loss, however loose the tolerance is. On a corner, a hundred-millionth of the loss is always
  enough, even if rounding is more. The refits behind an interval do the same.
- A level stretch counts as beside a corner if it ends within a move that changes the residuals by
  0.3% of their length. For a parameter with no effect, that's 1e-4 of its size, or of 1 if it's
  smaller. Farther away, it's a plateau. A noisy model's moves are longer, so that its noise can't
  pass for a gain.
- Convergence is judged by first derivatives, and supplied ones are believed. So a fit can converge
  on a crest or a plateau, and a wrong gradient can make it converge at a bound or in a narrow
  valley.
- A parameter is flagged when its derivatives, or the part of them that other parameters can't
  imitate, are within 10 times their own error. That error is at least 1e-12 of their size if
  they're supplied. For finite differences it's measured, and is at least 1e-10.
- Once the loss has underflowed, a parameter is undetectable if further steps would shrink the
  residuals 1e8 times, and its derivatives 1e4 times. Those steps aren't part of the result. In a
  perfect fit with supplied derivatives, it's undetectable if its derivatives halve or double over a
  move that should change the residuals by ten times their rounding.
- A standard error too large for a float makes its parameter undetectable.
- A fit doesn't look for gains along a direction that it can't separate, so some inseparable
  parameters often stay where they started. If they only nearly cancel, another combination of them
  may have a far lower loss, though the fit says that it converged.
- The degrees of freedom are the observations with a weight above 0, less the number of independent
  directions in the parameters. A parameter at a bound counts, and a fixed one doesn't.
- Under a robust loss, standard errors follow Huber's variance, with outliers' derivatives
  discounted. With ψ as half the cost's slope, a squared derivative is discounted by ψ(r)/r, and the
  noise's variance is mean(ψ(r)/r) * (m - n) * Σψ(r)² / (Σψ'(r) - n)², for m observations and n
  independent directions. With `:from_weights`, only the discount is applied.
- The noise is never estimated as less than rounding, so a perfect fit's standard errors are tiny
  but seldom 0. It also inflates those of a fit to timestamps with microsecond noise.
- A model that's noisier than rounding may be `:stalled`. That happens once its noise is over about
  a thousandth of the residuals, as single precision's often is.
- Rounding leaves out fixed parameters and the model's constants. So exact data on a large fixed
  level can be `:stalled` at the right answer.
- A weight that's over about 1e20 times the others hides them, and parameters that need those
  observations are inseparable.
- If no step from a corner helps, and its sides agree on none that promises more than a millionth of
  the loss plus rounding, it's a minimum. The parameters that move it then count as having no slope
  in the reason for stopping.
- Each side of a corner has its own degrees of freedom.
- A fit counts as on a corner if it ends too near for its differences to resolve, or within about
  1e-5 of a standard error. That decides its errors, and doesn't change where it stops. With
  supplied derivatives it never does, since the gradient is believed.
- On several corners at once, the errors compare two opposite sides, and not every combination. If
  only parameters at their bounds move a corner, they use one side. The search for a way down
  measures up to eight.
- A step or a cusp has no slope on one side, so it isn't a corner. Its parameter is usually flagged.
- If a parameter seems to have no effect, finite differences probe it with ever longer steps, up to
  about 1e19 times its size, or 1e19 if it's below 1. They may do the same if it has a faint effect
  on only some observations. Give it bounds if the model can't take such values.
- Finite differences look for the local slope of any bump or kink that's larger than rounding, and
  than 1e-4 of the length of the residuals. A smaller one may be smoothed over as noise.
- With finite differences, a parameter whose bounds are only a few floats apart is undetectable.
- An outlier so large that the rest of a Huber or soft L1 loss is lost in its rounding stalls the
  fit. From about 1e9 times the scale, it can already stop at `:precision_limit` a part of a
  standard error short. The Cauchy loss copes with it.
- The loss is a float. Residuals above about 1e154 overflow a squared loss, and those below about
  1e-160 stop the fit at `:precision_limit`. Weights can bring them into range.
- An interval's limit is the fit's loss plus the rise, q²v. Here q is the level's two-sided quantile
  of Student's t, and v is Σψ(r)² / (Σψ'(r) - n), whose numerator is never less than rounding. With
  `:from_weights`, q is the normal quantile and v is 1.
- On a corner, q and v use the fewer of the sides' degrees of freedom. A derived value's error on
  each side uses that side's own, as a parameter's does, so that the two agree.
- A refit gets the fit's `max_iterations`, and a tighter tolerance if an end needs one. One that
  stalls with only rounding left to gain counts as converged. One whose steps aren't finite stalls
  without trying short moves, unless it may be on a corner.
- A parameter isn't woken just because a refit ends on a corner that it moves. If the fit detected
  it, it's awake in each direction where a short move has between half and twice the effect that its
  slope says.
- A parameter that's woken for an end is moved until it changes the residuals by between 0.1% and
  10% of the noise. If the refit from there beats the fit, that's reported as a better fit.
- A refit isn't reported as a better fit if rounding could explain its gain. That only matters for
  data that are nearly exact, or a level near 0.
- A profile that jumps over the limit has its end found at the jump. If the rise is lost in the
  loss's last digits, both ends are found at the fitted value.
- A parameter's range runs from its fitted size to where it would overflow or underflow, and spans
  at most 308 powers of ten either way. A refit is out of range once a parameter that has an effect
  has used 95% of those powers, unless it has a bound within the range, or rests at 0 or on a bound
  just short of it. Growth is counted from at least 1e-200, and shrinking from at most 1e200.
- Out of range, the search goes on while its trials stay under the limit, so it may still reach the
  parameter's own bound. The first that doesn't makes the end unknown.
- A refit that would place an end, and has merged parameters, is repeated from 3% nearer the fit and
  3% farther from it. The end is unknown if either changes the loss by over 1e-4 of the rise, unless
  one is exactly level and the other goes up. So a decay on a free baseline that a line would fit
  has an unknown end for its rate just above a bound of 0.
- If the model isn't finite at a bound itself, an end that gets that far is unknown. A step may pass
  over a narrow gap where it isn't finite.
- A derived value is also flagged if it has no slope along a direction that the data miss, but
  changes when the flagged parameters move that way by up to half their size, as c² does at 0. So
  is one that changes by over its error when an undetectable parameter is woken, as exp(c) does.
- A derived interval too large for a float makes its value undetectable.
- On a corner, a function's slopes are taken by steps that are long enough to cross it. If those
  show no slope on either side, the shortest steps decide.
- A function with a corner of its own at the fit gets its worse side's error. One with a cusp or a
  jump there is refused, unless the jump is small enough to pass for its rounding.
- A function counts as rounded if it's flat at the fit, and then jumps within a parameter's standard
  error, by over 1e-5 of its own. Its slopes are taken across many jumps, and it's refused if they
  could be off by a tenth of its error. A lone jump of that size is refused too.
- A function is refused as flat if moving a parameter by its standard error, whichever way, changes
  it over 1,000 times as much as all its slopes say, unless it's a steep curve. With no slope, any
  change beyond its last digits is enough, and a smaller one becomes its error. An inseparable
  parameter is moved by the error that it would have if the others were fixed.
- A steep curve follows its slopes for at least 1/2,000 of that move, as far as the bounds allow it.
  It then leaves them with no kink, and has no jump before it's 500 times as far off as they say. A
  pole isn't a jump.
- A partly flat function, such as a + min(b, 1), isn't refused.
- The covariance matrix takes its variances from the fit's standard errors, and its correlations
  from derivatives that are measured again. If those flag a parameter that the fit didn't, as a
  noisy model's may, asking fails. If they're accurate and an error differs by over 2%, they've
  found another side of a corner. The matrix is then theirs, with no variance below the fit's.
- On a corner, of the matrices that give no weighted sum less variance than either side does, it's
  the one with the least total variance, with each parameter in units of its standard error.
- A standard error of exactly 0, which only a perfect fit has, gives a row and a column of 0.
