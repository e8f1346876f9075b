# quantile

This Stet package works out what you can promise, such as a delivery time, from a record of what has happened before.

A line through the average trip makes a poor promise, since often nearly half of the trips take longer than it says. Adding a few minutes to every promise doesn't mend that, because long trips usually vary more than short ones. This package fits a line to the slow end itself. Ask for the 90th percentile, and you get a line that at most one in ten of your past trips was above. The method is called quantile regression.

You describe each trip by its *predictors*, such as its distance, and its *outcome*, such as the minutes that it took. With several predictors, the line is a plane. All of the arithmetic is exact, and each fit names the trips that pin it.

## Making promises
Add the package to your program with `stet add DIR stats/quantile`, where DIR is this folder. The main job is to fit past trips, set margins by recent ones, quote new ones and score the promises. This program does all four, and `stet run` runs it as it stands.

```stet
import stats/quantile { Fraction, Observation, Quoter }

fn trip(kilometers: Int, minutes: Int) -> Observation {
  Observation { predictors: [Fraction.from_int(kilometers)], outcome: Fraction.from_int(minutes) }
}

fn main() {
  // Fit a line for the typical trip, and one for the slow end.
  past = [trip(1, 9), trip(2, 16), trip(3, 14), trip(4, 18), trip(5, 30), trip(6, 25)]
  fitted = Quoter(past, [Fraction.percent(50), Fraction.percent(90)])

  // Set margins, which move each line so that enough recent trips would have been on time.
  recent = [
    trip(1, 10), trip(2, 13), trip(3, 20), trip(4, 19), trip(5, 24),
    trip(6, 25), trip(2, 18), trip(4, 27), trip(1, 11),
  ]
  adjusted = fitted.with_margins(recent)
  Console.print("add {adjusted.margins[1].amount} minutes")  // add 2 minutes

  // If you like, set steps. Here the 50th is in whole minutes, and the 90th in five-minute slots.
  quoter = adjusted.with_steps([Fraction.from_int(1), Fraction.from_int(5)])

  // Quote a trip of 7 km. That's longer than any past trip, so predictor 0 is out of range.
  quote = quoter.quote([Fraction.from_int(7)])
  Console.print("promise {quote.promises[1].time} minutes")  // promise 45 minutes
  Console.print("out of range: {quote.out_of_range}")  // out of range: [0]

  // Score the promises on later trips.
  slow = quoter.score([trip(2, 15), trip(3, 26), trip(5, 35)])[1]
  Console.print("{slow.on_time} on time, late: {slow.late}")  // 2 on time, late: [1]
}
```

**The recent trips should be ones that weren't fitted.** A fit lies closer to its own observations than to new trips, so margins that are set by those come out too hopeful.

## Fitting lines alone
If you only want the lines, call `fit`. They describe old trips, so on a new one they can be out of order, and they're too hopeful if trips have grown slower. A quoter corrects both.

```stet
import stats/quantile { Fraction, Observation }

fn trip(kilometers: Int, minutes: Int) -> Observation {
  Observation { predictors: [Fraction.from_int(kilometers)], outcome: Fraction.from_int(minutes) }
}

fn main() {
  trips = [trip(1, 9), trip(2, 16), trip(3, 14), trip(4, 18), trip(5, 30), trip(6, 25)]
  report = quantile.fit(trips, [Fraction.percent(50), Fraction.percent(90)])

  slow = report.fits[1]
  Console.print("{slow.intercept} + {slow.slopes[0]} a km")  // 20/3 + 14/3 a km
  Console.print("pinned by trips {slow.support}")  // pinned by trips [1, 4]
  Console.print("{report.crossings.size} crossings")  // 0 crossings

  minutes = slow.predict([Fraction.from_int(7)])
  Console.print("allow {minutes.to_fixed(0, :ceiling)} minutes")  // allow 40 minutes
}
```

demo/main.stet is a longer program, which `stet run demo/main.stet` builds and runs.

## What you can rely on
- **Each fit is the best one.** No other plane has a smaller *lopsided error*, which counts distances above the plane by the percentile, and distances below it by the rest. A fit passes exactly through the observations that it names.
- **Each side of a fit keeps to its share.** With an intercept, at most a tenth of your observations are strictly above the 90th, and at most nine tenths strictly below. The same goes for any percentile.
- **Few of the trips that set the margins are late.** For the 90th it's at most a tenth, whether steps are set before the margins or after. Nothing is proved of later trips, so score those.
- **Promises are in order, for any trip.** A higher percentile's promise is never below a lower one's, and equal percentiles get equal promises.
- **Steps only round up.** A promise is a whole multiple of any step that it has, and is never shorter than it is without steps.

The last two are proved. The first three are checked on every call: `fit` and `with_margins` check their own answers and panic if one is wrong, and it's proved that an answer that passes keeps these rules. That a call doesn't panic, and how long it takes, are only tested. [Proofs and tests](#proofs-and-tests) has the details.

## Calls
Positions count from 0. A percentile is a share strictly between 0 and 1, so the 90th is `Fraction.percent(90)`, and 0, 1 and 90 are all refused.

### Fractions
A `Fraction` is an exact number of any size. Make one with `from_int`, `from_integer`, `from_decimal`, `from_ratio`, `percent` or `read`, which takes text such as `12`, `-0.75` or `2/3`. It has `add`, `sub`, `mul`, `div`, `compare` and `==`, and prints as a ratio. Only `to_fixed` and `to_float` round.

### Fits
`fit(observations, percentiles, has_intercept = true)` returns a `Report`.

| Name | What it is |
|-|-|
| `report.fits` | A `Fit` for each percentile, in the order that you gave them |
| `report.crossings` | A `Crossing { row, lower, higher }` wherever, at the observation `row`, `fits[lower]` has a lower percentile than `fits[higher]` and predicts strictly more. They come in order of `row`, `lower` and `higher` |
| `fit.percentile`, `fit.intercept`, `fit.slopes` | The percentile and its coefficients, with a slope for each predictor |
| `fit.support` | The positions of the observations that pin the plane, one for each coefficient |
| `fit.loss` | The lopsided error that's minimized: distances above the plane times the percentile, plus distances below it times the rest |
| `fit.predict(predictors)` | The plane's height. It panics unless there's one predictor for each slope |

If several planes are equally good, you get the one with the lowest intercept, then the lowest first slope, and so on. So the coefficients don't depend on the order of the rows, or on the other percentiles.

Crossings are only looked for at the observed rows, so two fits can cross elsewhere with none reported.

`fit` fails with a `Problem` if a percentile is out of range, the rows differ in length, or there are no observations or fewer than coefficients. It also fails if a predictor is a linear combination of earlier ones and the intercept, as when it repeats one. It names the first such predictor, and never drops one.

### Quoters
`Quoter(observations, percentiles, has_intercept = true)` takes what `fit` takes, and fails with the same `Problem`. Margins, steps, promises and scores come one for each percentile, in the order that you gave them.

| Name | What it is |
|-|-|
| `quoter.report()` | The `Report` that `fit` gives |
| `quoter.margins` | Each `Margin { amount, trip }`, where `trip` is the position of the earliest recent trip with that difference. They start as 0 and none |
| `quoter.with_margins(trips)` | A new quoter with the same fits, ranges and steps, whose margins replace any earlier ones. With m trips, a margin is the k-th smallest of outcome minus prediction, where k is the percentile times (m + 1), rounded up |
| `quoter.steps` | Each step, as a `Fraction?`. They start as none |
| `quoter.with_steps(steps)` | A new quoter with the same fits, ranges and margins, whose steps replace any earlier ones. Each entry is a number above 0, or none for no rounding |
| `quoter.quote(predictors)` | A `Quote { promises, out_of_range }` |
| `quote.promises` | Each `Promise { time, is_raised }`. A percentile's own figure is its prediction plus its margin. `time` is the largest own figure among the percentiles no higher than it, and is raised if it's strictly above its own. It's then rounded up to a whole multiple of any step, which isn't raising. Up is toward greater numbers, so -7 in steps of 5 is -5 |
| `quote.out_of_range` | The positions, in rising order, of the predictors that are strictly below the least or above the greatest in the fitted observations. Such a trip is still quoted |
| `quoter.score(trips)` | Each `Score { on_time, late, loss }` of the promises that `quote` gives, steps included: how many trips were on time, the positions of the late ones in rising order, and the lopsided error. A trip that exactly meets its promise is on time |

**Promises stay in order, whatever the steps.** Where rounding alone would put a higher percentile below a lower one, the higher goes up to its next multiple that isn't below, and counts as raised. So 61/5 and 16, in steps of 10 and 3, become 20 and 21. With no step, it goes up to the lower one's promise. The promises are always the shortest that are in order, are multiples of their steps and are no shorter than without steps. Copies of a percentile get one promise, which is a multiple of each of their steps, so give them the same step: in steps of 1 and 1.01, 16 becomes 101.

`with_steps` fails with a `StepProblem`:
- `:wrong_step_count(needed)`, unless there's one entry for each percentile.
- Otherwise `:step_not_positive(position)`, for the first step that's 0 or less.

`quote`, `with_margins` and `score` fail with a `TripProblem`:
- `:wrong_predictor_count(needed)`, if the trip to be quoted has the wrong number of predictors.
- `:uneven_trip(position, needed)`, for the first such trip in a list.
- Otherwise `:too_few_trips(percentile, needed)`, if k exceeds m for any percentile. It gives the highest percentile and the fewest trips that would do, such as 9 for the 90th. That number has no limit, so it's a `big.Integer`.

## Speed
On one core, a percentile of noisy data with two decimal places takes about 8 seconds for a million rows with one predictor, 5 for 100,000 with five, and 2 for 5,000 with twenty. Heavy ties can take four times as long. Time is about in proportion to the number of percentiles, plus the crossings that are reported.

How your numbers are written matters little. Most of the search runs on a rounded copy of the data, which only proposes the supporting observations. Your own numbers then confirm or correct them, so nothing in an answer is rounded. The copy adds about 40% to a fit's memory. Making a quoter takes about as long as `fit`.

| Data | Seconds | Compared with | Seconds |
|-|-|-|-|
| 2,000 rows with 40 predictors, and outcomes with 0 to 6 places | 3 | Whole outcomes | 3 |
| 5,000 rows with twenty predictors that are speeds | 3 | Rounded to 6 places | 2 |
| 20,000 mostly tied rows in order, at 1/1,000,000,000 | 0.05 | Shuffled | 0.05 |
| 100,000 rows on a curve, at 999,999/1,000,000 | 0.3 | The 90th | 0.6 |
| 20,000 rows, the first with a 50,000-place outcome off the line | 0.1 | That row last | 0.1 |

These limits remain:
- **A very long number is slow if its row supports a fit.** With 50,000 digits, that's 2 seconds for 20,000 rows with one predictor, and 9 for just 100 rows with twenty. The same can happen if it misses the plane by too little to see in its first ten digits.
- **Dozens of ratio predictors make the exact coefficients long,** which takes time however few the rows. On 100 rows, sixty speeds take 8 seconds, against 1 when rounded. Forty with denominators in the millions take 4.
- **Very many different denominators make the exact `loss` long.** With one ratio a row, 100,000 rows take under a second, and a million up to a minute. 20,000 rows of twenty ratios with denominators in the millions take at least 8 seconds, even at a percentile where rounded ones take 1.
- **Rounding can remove a difficulty that the exact data has.** If most rows of ratios lie exactly on one plane, or a predictor matches a combination of others to 40 places, a fit can take up to about ten times as long as on rounded data. If it matches to more than about 75 places, the rounded copy is no help, and ratios, long numbers and extreme percentiles can take minutes.

A quote's time doesn't grow with the number of trips. Setting margins and scoring take time about in proportion to trips times percentiles. For one percentile and a million trips with one predictor, each takes about a second. If the outcomes are speeds, margins take 2 seconds and scoring 10. Ratios in the predictors make every number longer: with four of them, 100,000 trips take 3 and 7 seconds a percentile.

With one predictor, whole steps add about a quarter to a quote's time, and almost nothing to a score's. A trip whose roundings are out of order takes up to twice as long to quote.

## Proofs and tests
### What's proved
These proofs are about calls that return or refuse. They add to [What you can rely on](#what-you-can-rely-on).

**Fits.** There's a fit for each percentile, in your order. Its support has a different observation for each coefficient, which is checked on every call, and no other plane passes through them all. `loss` and `predict` are exact. Every crossing at your observations is reported once and in order, and nothing else is. Two fits are `==` just when their percentiles, coefficients, supports and losses are.

**Ties.** Every call of `fit` ends, though it isn't proved to end soon. That's because it makes a limited number of runs of pivots, and panics if a run comes back to the same supporting observations.

**Quoters.** A new quoter has the report that `fit` gives, margins of 0 and no steps, and setting its margins or its steps changes nothing else. Each promise, whether it's raised, the predictors out of range and each score are exactly as [Quoters](#quoters) describes them, with steps or without. So is each margin and the trip that it names, which are checked on every call.

**Refusals.** `fit`, `quote`, `with_margins`, `with_steps` and `score` refuse input just when something is wrong with it. A `Problem` names something that really is wrong, and a dependent predictor is the first one. A `TripProblem` or a `StepProblem` is the one that [Quoters](#quoters) describes, though the fewest trips that would do is proved exact only where it fits in an `Int`.

**Fractions.** `add`, `sub`, `mul`, `div`, `compare`, `from_int`, `from_integer`, `from_ratio` and `percent` are exact, and `div` and `from_ratio` return none just for a divisor of 0. Every `Fraction` is in lowest terms, so `==` is true just for equal values.

### What the proofs suppose
They take the claims of `big` and the standard library as given. Two of them also suppose that `big` finds greatest common divisors correctly, which is only tested. Those are the proofs that fractions are in lowest terms, and that promises in steps are the shortest possible.

### What's only tested
- **Valid input gets an answer, and not a panic.** Fits are compared with a model that tries every plane, and margins, quotes and scores with a plain model of their own. Each pivot on tied data has to make progress, and to match the one on the same data with its ties really broken. Scripts fit up to 50,000 tied rows.
- **You get the right one of several equally good planes,** whatever the order of the rows or the other percentiles. The rounded copy, and the samples that an extreme percentile is fitted to, have to lead to the same plane and support as plain pivoting. No check or proof above relies on either.
- **A quoter refuses what `fit` refuses, and its calls end,** whatever the trips and steps.
- **Time and memory stay in bounds.** A row's memory mustn't grow with the number of rows, wherever the denominators are. Scripts limit the time for 40,000 ratios, for 999 percentiles, and for scoring 100,000 trips or scoring with steps. They hold mixed decimal places, ratio predictors, extreme percentiles and a long number to five times a plainer job's time, or a few seconds.
- **Text and rounding are right.** That covers the wording of each refusal, which `Problem` you get when several things are wrong, a `Fraction`'s reading, printing and rounding, and `from_decimal`.

## Working on the package
Start reading at quantile.stet, whose first lines lead to the rest. AGENTS.md says where the tests are and how to run them, and NOTES.md has the rules that any change has to keep.
