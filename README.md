# quantile

Fits linear models to chosen percentiles of an outcome, in exact arithmetic.
