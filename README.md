# quantile

A Stet package that fits linear models to chosen percentiles of an outcome, such as the slow end of trip times. Its arithmetic is exact. It returns each fit's coefficients, the observations that pin it, and the rows where two fits cross.

Add it to a program with `stet add DIR stats/quantile`, where DIR is this folder.

```stet
import stats/quantile { Fraction, Observation }

fn trip(kilometers: Int, minutes: Int) -> Observation {
  Observation { predictors: [Fraction.from_int(kilometers)], outcome: Fraction.from_int(minutes) }
}

fn main() {
  trips = [trip(1, 9), trip(2, 16), trip(3, 14), trip(4, 18), trip(5, 30), trip(6, 25)]
  report = quantile.fit(trips, [Fraction.percent(50), Fraction.percent(90)])

  slow = report.fits[1]
  Console.print("{slow.intercept} + {slow.slopes[0]} a km")  // 20/3 + 14/3 a km
  Console.print("pinned by trips {slow.support}")  // pinned by trips [1, 4]
  Console.print("{report.crossings.size} crossings")  // 0 crossings

  minutes = slow.predict([Fraction.from_int(7)])
  Console.print("promise {minutes.to_fixed(0, :ceiling)} minutes")  // promise 40 minutes
}
```

demo/main.stet is a longer program, which `stet run demo/main.stet` builds and runs.

## Calls
`fit(observations, percentiles, has_intercept = true)` returns a `Report`. A percentile is a share strictly between 0 and 1, so the 90th is `Fraction.percent(90)`. Positions count from 0.

| Name | What it is |
|-|-|
| `report.fits` | A `Fit` for each percentile, in the order that you gave them |
| `report.crossings` | A `Crossing { row, lower, higher }` wherever, at the observation `row`, `fits[lower]` has a lower percentile than `fits[higher]` and predicts strictly more |
| `fit.percentile`, `fit.intercept`, `fit.slopes` | The percentile and its coefficients, with a slope for each predictor |
| `fit.support` | The positions of the observations that pin the plane, one for each coefficient |
| `fit.loss` | The lopsided error that's minimized: distances above the plane times the percentile, plus distances below it times the rest |
| `fit.predict(predictors)` | The plane's height. It panics unless there's one predictor for each slope |

If several planes are equally good, you get the one with the lowest intercept, then the lowest first slope, and so on. So the coefficients don't depend on the order of the rows, or on the other percentiles.

`fit` fails with a `Problem` if a percentile is out of range, the rows differ in length, there are no observations or fewer than coefficients, or a predictor is a linear combination of earlier ones and the intercept.

A `Fraction` is an exact number of any size. Make one with `from_int`, `from_integer`, `from_decimal`, `from_ratio`, `percent` or `read`, which takes text such as `12`, `-0.75` or `2/3`. It has `add`, `sub`, `mul`, `div`, `compare` and `==`, and prints as a ratio. Only `to_fixed` and `to_float` round.

## Speed
On one core, a percentile of noisy data with two decimal places takes about 8 seconds for a million rows with one predictor, 5 for 100,000 with five, and 2 for 5,000 with twenty. Heavy ties can take four times as long. Time is about in proportion to the number of percentiles, plus the crossings that are reported.

Ratios whose denominators differ from row to row, such as speeds, take about 2 seconds for 100,000 rows, and a minute for a million, since exact sums such as `loss` are then very long fractions. A single very long number slows every row while it's in the support.

## What's proved, checked and tested
The proofs take the claims of `big` and the standard library as given.

**Checked on every call.** `fit` panics sooner than return a fit that breaks one of these rules. It's proved that no fit gets past those checks without keeping them:
- No other plane has a smaller lopsided error.
- With an intercept, the share of observations strictly below a fit is at most its percentile, and the share strictly above is at most the rest.
- A fit has a different supporting observation for each coefficient, and their residuals are exactly zero.

It's also proved that every call of `fit` ends, however many ties the data has. That too rests on a check: the pivoting panics sooner than return to the same supporting observations, and there are only so many choices of those. Each division that should leave no remainder is checked as well, and the proofs below rely on that.

**Proved, for calls that don't panic.**
- There's a fit for each percentile, in order.
- Input is refused just when something is wrong with it. The `Problem` carries a percentile that's out of range, a row whose length differs from row 0's, the right count, or the first dependent predictor.
- The support pins the plane: no other plane passes through all of its observations.
- `loss` is exactly the fit's lopsided error on your observations.
- Every crossing is reported once, in order of `row`, `lower` and `higher`, and everything that's reported is a crossing.
- Two fits are `==` just when their percentiles, coefficients, supports and losses are.
- `predict` is exactly the intercept plus each predictor times its slope.
- A `Fraction`'s `add`, `sub`, `mul`, `div` and `compare` are exact, and so are `from_int`, `from_integer`, `from_ratio` and `percent`. `div` and `from_ratio` return none just for a divisor of 0.
- Every `Fraction` is in lowest terms, and so `==` is true just for equal values. This supposes that `big`'s gcd is right, which is only tested.

The shares, the zero residuals, `loss` and the crossings are stated of your own numbers, and of what `predict` returns. The least error, the pinning and dependent predictors are stated of your observations scaled to whole numbers. It's proved that the scaling loses nothing, and that the coefficients you get are exactly those of the plane that was checked.

**Only tested.**
- That valid input gets a fit, and not a panic. Fits are compared with a model that tries every plane, which also covers the choice among equally good planes.
- In particular, that tied data never brings back the same supporting observations. Each pivot on ties is compared with the one on the same data with its ties really broken, and has to make progress there. test/large.stet fits up to 50,000 tied rows.
- Time and memory. A row's memory doesn't grow with the number of rows, wherever the denominators are, and test/growth.stet limits the time for 40,000 ratios and for 999 percentiles.
- The wording of each `Problem`, and which one you get when several things are wrong.
- A `Fraction`'s reading, printing and rounding, and `from_decimal`.
