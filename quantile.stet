// Fits linear models to chosen percentiles of an outcome, in exact arithmetic.

pub module

import ./fraction

pub type Fraction = fraction.Fraction
