# Reviews

## 2027-01-07, of aba4233
**Tried,** through callers that aren't committed:
- The ticket's cases 1 to 6. No parameters, all fixed, exact data, ties, extreme weights and
  outliers, and a million observations under three losses.
- 6,000 drawn fits of 20 smooth models, with and without derivatives, in mixed units and with
  weights, bounds and every loss. A separate program judged their matrices, derived values and
  intervals.
- 12,000 drawn fits of nine models with corners, judged by the matrix of each side that met there.
- Derived values whose functions round or iterate.

Nothing panicked or was slow. There are two bugs, both older than the covariance matrix.

Below, *the line* is a + b * x, fitted from [0, 0] to y = 1.1, 2.9, 5.2, 6.8, 9.1, 10.9 at
x = 0, 1, ..., 5. Options and levels are the defaults.

### Bug 1: a derived value that's worked out to three decimals gets a standard error of 0
**Input.** Fit the line, and `derive` the x at which it reaches 7, by bisection:

```stet
fn crossing(p: [F64]) -> F64 {
  var low = 0.0, high = 10.0
  while high - low > 0.001 {
    middle = 0.5 * (low + high)
    if p[0] + p[1] * middle < 7.0 { low = middle } else { high = middle }
  }

  0.5 * (low + high)
}
```

**Right answer.** 3.006 with a standard error of about 0.0359, which is what `(7 - a) / b` gets. The
bisection is 36 times finer than that error. A refusal would also be honest.

**What it did.** It gave 3.00568 with `:standard_error(0)`, and the 95% interval from 3.00568 to
3.00568, with no flag. So it calls a value from noisy data exact. `derive_with_derivatives` gives 0
too. So does a + 3 * b rounded to three decimals, whose error is 0.0708.

Of 200 targets from 2 to 10, all got 0. With a tolerance of 0.0003, 167 did. With 0.0001 none did,
but 101 errors were over 10% too large. With 0.00001, all were within 10%.

### Bug 2: a peak's width gets a found end where the data set none
**Input.** Fit a * exp(-0.5 * ((x - c) / w)²) + d, from [a, c, w, d] = [10, 4, 2, 2], to
y = 4.1, 7.2, 8.4, 10.5, 12.0, 11.5, 9.1, 6.7, 3.9 at x = 0, 1, ..., 8. It converges with w = 2.88,
a loss of 1.460, and an error for every parameter. Ask for the `interval` of w.

**Right answer.** The high end is `:open` or `:unknown`, since a parabola fits these data too. The
limit is 3.389. At [0.92 * w², 4, w, 11.2 - 0.92 * w²], the model itself gives a loss of 2.485 for
w = 1000, 70,434, 700,000 and a million. So it hasn't overflowed or rounded its curve away, and
README.md's exception doesn't apply. This breaks rule 7, and README.md's meaning of `:found`.

**What it did.** The high end is `:found` at 70,434, or at 700,166 with derivatives. With w at most
100,000 it's still found at 70,434, where it should be `:at_bound`.

Of 1,000 such peaks, with widths from 1.5 to 3 and noise of 0.5, 249 got a false end like this.

### For the owner to decide
README.md or NOTES.md names each of these gaps. I tried them, and each could hurt a user.

1. **On two corners at once, errors and the matrix can look too precise.** Fit
   a + b * max(0, x - c) + d * max(0, x - e), from [1, 1, 2, 1, 5], to y = 1.3, 1.2, 0.7, 1.9, 2.6,
   3.0, 5.4, 7.6 at x = 0, 1, ..., 7. It ends at c = 2 and e = 5. The error of b is 0.210, or 0.229
   by the matrix, but with c just above and e just below it's 0.420. Of 2,417 drawn fits of this
   model, 44 got a matrix on both corners. In all 44, a side had an error over 10% above the
   matrix's, and in six a side left a parameter undetermined. Should rule 6 cover those sides?
2. **With timestamps, the matrix can give a negative variance, and no warning.** Give the line
   x = 1.8e9 + 6 * i. The fit converges and flags nothing. At x = 1.8e9 + 18, `derive` gives a
   variance of 0.0050. The matrix gives -0.031 in floats, and -0.0002 in exact arithmetic. With
   readings 2, 3 or 4 apart, it gives 0. That's rounding, as rule 11 allows, but it's what the
   ticket's filter can't take. Should asking fail?
3. **A request doesn't notice options or observations that aren't the fit's.** README.md's example
   passes `Options {}`, so that's easy to copy. Fit the line with weights 4, 4, 1, 1, 0, 4 and b
   fixed at 2, and ask for the matrix with `Options {}`. The variance of a is 0.0164, and not
   0.0034. If the fit kept b at most 1.9, such a request calls the model above 1.9.
4. **A fit that ends a hair from a corner can disagree with its requests.** With gap 1's model and
   start, y = 0.8, 1.1, 0.9, 1.4, 3.2, 3.8, 5.2, 7.6 ends at e = 6 - 2e-8. The fit gives d an error
   of 0.49, but `covariance` fails because d is inseparable, as it is past 6. README.md only counts
   such refusals in single precision. This was one of the 12,000.
5. **With supplied derivatives, a fit can converge on a corner that isn't a minimum.** In 15 of
   4,000 drawn fits with corners, a move of about 0.001 still gained over 1e-4 of the loss. In the
   two that I fitted again without derivatives, the loss came out 3% and 4% lower.
