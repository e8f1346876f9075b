// Fits linear models to chosen percentiles of an outcome, in exact arithmetic.

pub module

import ./fraction
import ./whole

pub type Positive = whole.Positive

pub type Fraction = fraction.Fraction
