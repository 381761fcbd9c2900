# Reviews
These are records of the code as it was. Bugs 1 to 4 and gap 4 have been fixed since, and the owner
has settled the rest as limits.

## 2027-01-07, of aba4233
**Tried,** through callers that aren't committed:
- The ticket's cases 1 to 6. No parameters, all fixed, exact data, ties, extreme weights and
  outliers, and a million observations under three losses.
- 6,000 drawn fits of 20 smooth models, with and without derivatives, in mixed units and with
  weights, bounds and every loss. A separate program judged their matrices, derived values and
  intervals.
- 12,000 drawn fits of nine models with corners, judged by the matrix of each side that met there.
- Derived values whose functions round or iterate.

Nothing panicked or was slow. There are two bugs, both older than the covariance matrix.

Below, *the line* is a + b * x, fitted from [0, 0] to y = 1.1, 2.9, 5.2, 6.8, 9.1, 10.9 at
x = 0, 1, ..., 5. Options and levels are the defaults.

### Bug 1: a derived value that's worked out to three decimals gets a standard error of 0
**Input.** Fit the line, and `derive` the x at which it reaches 7, by bisection:

```stet
fn crossing(p: [F64]) -> F64 {
  var low = 0.0, high = 10.0
  while high - low > 0.001 {
    middle = 0.5 * (low + high)
    if p[0] + p[1] * middle < 7.0 { low = middle } else { high = middle }
  }

  0.5 * (low + high)
}
```

**Right answer.** 3.006 with a standard error of about 0.0359, which is what `(7 - a) / b` gets. The
bisection is 36 times finer than that error. A refusal would also be honest.

**What it did.** It gave 3.00568 with `:standard_error(0)`, and the 95% interval from 3.00568 to
3.00568, with no flag. So it calls a value from noisy data exact. `derive_with_derivatives` gives 0
too. So does a + 3 * b rounded to three decimals, whose error is 0.0708.

Of 200 targets from 2 to 10, all got 0. With a tolerance of 0.0003, 167 did. With 0.0001 none did,
but 101 errors were over 10% too large. With 0.00001, all were within 10%.

### Bug 2: a peak's width gets a found end where the data set none
**Input.** Fit a * exp(-0.5 * ((x - c) / w)²) + d, from [a, c, w, d] = [10, 4, 2, 2], to
y = 4.1, 7.2, 8.4, 10.5, 12.0, 11.5, 9.1, 6.7, 3.9 at x = 0, 1, ..., 8. It converges with w = 2.88,
a loss of 1.460, and an error for every parameter. Ask for the `interval` of w.

**Right answer.** The high end is `:open` or `:unknown`, since a parabola fits these data too. The
limit is 3.389. At [0.92 * w², 4, w, 11.2 - 0.92 * w²], the model itself gives a loss of 2.485 for
w = 1000, 70,434, 700,000 and a million. So it hasn't overflowed or rounded its curve away, and
README.md's exception doesn't apply. This breaks rule 7, and README.md's meaning of `:found`.

**What it did.** The high end is `:found` at 70,434, or at 700,166 with derivatives. With w at most
100,000 it's still found at 70,434, where it should be `:at_bound`.

Of 1,000 such peaks, with widths from 1.5 to 3 and noise of 0.5, 249 got a false end like this.

### For the owner to decide
README.md or NOTES.md names each of these gaps. I tried them, and each could hurt a user.

1. **On two corners at once, errors and the matrix can look too precise.** Fit
   a + b * max(0, x - c) + d * max(0, x - e), from [1, 1, 2, 1, 5], to y = 1.3, 1.2, 0.7, 1.9, 2.6,
   3.0, 5.4, 7.6 at x = 0, 1, ..., 7. It ends at c = 2 and e = 5. The error of b is 0.210, or 0.229
   by the matrix, but with c just above and e just below it's 0.420. Of 2,417 drawn fits of this
   model, 44 got a matrix on both corners. In all 44, a side had an error over 10% above the
   matrix's, and in six a side left a parameter undetermined. Should rule 6 cover those sides?
2. **With timestamps, the matrix can give a negative variance, and no warning.** Give the line
   x = 1.8e9 + 6 * i. The fit converges and flags nothing. At x = 1.8e9 + 18, `derive` gives a
   variance of 0.0050. The matrix gives -0.031 in floats, and -0.0002 in exact arithmetic. With
   readings 2, 3 or 4 apart, it gives 0. That's rounding, as rule 11 allows, but it's what the
   ticket's filter can't take. Should asking fail?
3. **A request doesn't notice options or observations that aren't the fit's.** README.md's example
   passes `Options {}`, so that's easy to copy. Fit the line with weights 4, 4, 1, 1, 0, 4 and b
   fixed at 2, and ask for the matrix with `Options {}`. The variance of a is 0.0164, and not
   0.0034. If the fit kept b at most 1.9, such a request calls the model above 1.9.
4. **A fit that ends a hair from a corner can disagree with its requests.** With gap 1's model and
   start, y = 0.8, 1.1, 0.9, 1.4, 3.2, 3.8, 5.2, 7.6 ends at e = 6 - 2e-8. The fit gives d an error
   of 0.49, but `covariance` fails because d is inseparable, as it is past 6. README.md only counts
   such refusals in single precision. This was one of the 12,000.
5. **With supplied derivatives, a fit can converge on a corner that isn't a minimum.** In 15 of
   4,000 drawn fits with corners, a move of about 0.001 still gained over 1e-4 of the loss. In the
   two that I fitted again without derivatives, the loss came out 3% and 4% lower.

## 2027-01-07, of e1de8ad
This looked where the review above didn't. The code is the same, so its findings still stand.

**Tried,** from a program that added the package as README.md says, and isn't committed:
- Blank, saturated and all-or-nothing data. Tiny robust scales, outliers up to 1e16, weights up to
  1e30, levels near 0 and 1, and small noise on a huge constant.
- Models that hold a lookup table, a bisection or an adaptive ODE solver.
- 800 drawn poses with a free quaternion, judged by the same fits with one component fixed.
- 12,000 drawn decays with a baseline of exp(c) or c², judged by the same fits with a bound.
- The time taken with up to 300 bounded or redundant parameters, and with corners that every
  parameter moves.

Nothing panicked. There are three more bugs. Options and levels are the defaults, unless given.

### Bug 3: blank data give an EC50 an interval of no width, near the starting guess
**Input.** Take README.md's `hill` example, with its doses, bounds and start of [100, 30, 1], and make
all eight responses 0. Ask for the `interval` of the EC50.

**Right answer.** The EC50 and the steepness are flagged, and the interval is `:unavailable`. With a
top of 0, every EC50 fits exactly, so rules 4 and 9 apply. That's what a start of [100, 3, 1] gets.

**What it did.** It converged, with a top of -1.6e-173, and `undetermined()` is empty. The EC50 is
31.496 with an error of 173, and **both ends of its interval are `:found` at 31.496.** The steepness
gets such an interval too, and the EC90 gets an error. NOTES.md allows both ends at the fitted value
when the rise is lost, but rule 9 allows no interval here at all.

Of the starting EC50s 1, 2, ..., 100, 66 got such an interval, or 56 with derivatives. Blank data do
the same to a decay's rate, a Michaelis-Menten constant, and a peak's place and width.

### Bug 4: an interval is too narrow when another parameter is fitted as a logarithm
**Input.** Fit a * exp(-b * x) + exp(c), from [10, 0.5, 0], to y = 9.9, 6.6, 4.6, 3.3, 2.0, 1.4, 1.2,
0.5 at x = 0, 1, ..., 7. It converges with b = 0.3832, a loss of 0.1420, and c undetectable at -32.
Ask for the `interval` of b.

**Right answer.** The high end is about 0.436, or else `:unknown`. The limit is 0.2836, and a separate
search puts the profile at 0.279 for b = 0.435. With a plain baseline that's bounded at 0, the package
itself finds 0.445, by a limit with one degree of freedom fewer.

**What it did.** The high end is `:found` at 0.4068, with or without derivatives. That's under half
of the way. At [9.8, 0.4068, -1.8] the loss is only 0.177. It isn't a separate valley, since the loss
never rises on the way from c = -32 to -1.8. Unlike bug 2, this rules out values that the data allow.

In 1,000 drawn decays with no true baseline and noise of 0.2, 90 found a high end over 20% short of
the bounded model's, or 446 with derivatives. Each of those fits had flagged a parameter.

### Bug 5: a sensor that saturates takes minutes, where under a second would do
**Input.** Fit `math.dot(p, row.xs).clamp(-1.0, 1.0) - row.y` from all zeros, without derivatives:

```stet
var rng = random.new(seed)
zeros = List.filled(n, 0.0)
truth = zeros.map(_ => rng.normal() / F64(n).sqrt())
rows = List.filled_by(20 * n, _ => {
  xs = zeros.map(_ => rng.normal())
  Row { y: math.dot(xs, truth).clamp(-1.0, 1.0) + 0.1 * rng.normal(), xs }
})
```

**Right answer.** Seconds at most. With n = 100 and seed 1, ten iterations take 0.4 s, and leave every
parameter within 0.013 standard errors of where it ends. With `tanh` for the clamp, it takes 0.7 s.

**What it did.** That fit took 211 s and 3.2 million passes over the observations, and ended on three
corners. Seed 2 took 341 s, and stopped at the iteration limit on two. README.md only warns of "many
at once", with a million passes for eight.

Intervals are slow too, even if the fit is on no corner. With n = 30 and seed 0, the fit takes 8 ms,
and the `interval` of parameter 0 takes 12 s and 1.1 million passes. With seed 4, it takes 73 s.

### For the owner to decide
These go on from the list above.

6. **All-or-nothing data can give an EC50 a tiny standard error.** Give the `hill` example responses
   of 0, 0, 0, 0, 100, 100, 100, 100, and start at [100, 3, 1]. It converges with an EC50 of
   11.32 ± 0.058, though its own interval runs from 8 to 16. Only the steepness is flagged. Ten of
   the starting EC50s 1, 2, ..., 100 got an error under 0.2. Errors are only local, but should this
   one be given?
7. **A smooth model can stall at its minimum, and then every request is refused.** Give bug 4's data
   a baseline of c², from [10, 0.5, 1]. It reaches the least loss, with c near 0, and says `:stalled`.
   None of the causes that README.md lists applies. Of bug 4's 1,000 decays, 514 didn't converge
   with that baseline.
8. **A huge weight that's meant to pin a point gives a wrong fit that says it converged.** Give the
   line's third reading a weight of 1e20. It ends at [5.2, 0] with a loss of 72.36, where 1e18 gives
   [1.305, 1.947] and 0.307. Both parameters are flagged, but only NOTES.md names this limit.
