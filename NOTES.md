# Notes

## Open questions about the spec
None.

## Rules that must always hold
1. No other plane has a smaller lopsided error than the fit that I get.
2. With an intercept, the share of my observations strictly below a fit is at most its percentile, and the share strictly above is at most the rest.
3. A fit passes exactly through each observation that's named as supporting it, and no other plane passes through them all.
4. My call ends, however many ties my data has.
5. I'm told of every row where a lower percentile's prediction exceeds a higher one's, once for each pair of fits, and of no other.
6. None of my numbers is ever rounded in an answer, except a promise whose percentile I gave a step.
7. Two of my numbers are `==` just when their values are equal.
8. My input is refused only if something is wrong with it, and I'm told what.
9. Two of my fits are `==` just when all that I can read of them is equal.
10. For any trip at all, a higher percentile's promise is never below a lower one's, and equal percentiles get equal promises.
11. Of the trips that set the margins, the share that is late for a percentile's promise is at most the rest: a tenth, for the 90th.
12. Where a percentile has a step, its promise for any trip is a whole multiple of that step.
13. Steps never make a promise shorter than it is without them.

## Other rules
- A percentile is a share, so the 90th is 9/10, and 90 is refused.
- The 0th and 100th percentiles are refused.
- Of several equally good fits, the one returned has the lowest intercept, then the lowest first slope, and so on.
- If the data can't settle the coefficients, as when one predictor repeats another, the call fails and names the predictor, and doesn't drop it.
- Crossings are reported only at the observed rows, so `predict` can cross elsewhere with none reported.
- Mixed decimal places, ratio predictors, a percentile near 0 or 1, or a long number outside the support should take at most five times as long as the same job without them, or five seconds. README.md's "Speed" gives the exceptions.
- A number's length isn't limited. `Fraction.read` takes 13 seconds for a million digits, so a program that reads a stranger's text needs its own limit.
- Where more observations lie on a plane than it has coefficients, the order of the rows decides which are named as its support. The same input always names the same ones.
- A percentile that's given twice gets the same fit twice, and each copy has its own crossings.
- If several things are wrong with the input, the problem is the first bad percentile, or else no observations, the first uneven row, too few observations or a dependent predictor, in that order.
- An uneven row is one whose length differs from row 0's, so if row 0 is the odd one out, row 1 is named.
- With no percentiles, the observations are still checked, and the report is empty.
- With no predictors, a fit is the nearest-rank percentile of the outcomes. With no intercept either, it predicts 0.
- `Fraction.read` refuses exponents, spaces and thousands separators.
- A margin may be negative, and applies without an intercept too. So a promise can be below 0.
- Scoring no trips gives none on time, none late and an error of 0.
- With no percentiles, a quoter still checks trips and reports ranges, and any number of trips will set its margins.
- Where rounding alone would break rule 10, the promises are the shortest that keep rules 10, 12 and 13, even for a percentile with no step. One that ends up above its own rounding counts as raised.
- Copies of a percentile may have different steps, and get one promise that's a multiple of each. If one copy has a step and another has none, both get the rounded promise.
- Any trips may set the margins, even the fitted ones.
