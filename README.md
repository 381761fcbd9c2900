# leastsq

Fits a parametric model to observations by Levenberg-Marquardt. SPEC.md describes it.
