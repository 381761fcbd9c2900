# Notes

## Open questions about the spec
- Are weights relative, or exactly 1/variance? The spec doesn't say, and the standard errors
  differ. They're relative unless the caller says otherwise.
- What of a starting guess outside its bounds? It's refused. Moving it inside would leave "never
  worse than the start" with no start to compare with.

## Rules that must always hold
1. My fit is never worse than my starting guess, by the loss that I chose.
2. My model and my derivatives are never called outside my bounds, not even to estimate a slope.
3. A trial that gives NaN or infinity is rejected, and no such number is in my result.
4. A parameter that my data can't detect, or can't tell from others, is flagged and gets no
   standard error. The other parameters keep theirs.
5. A fit always ends, and it doesn't say that it converged when it only gave up.
