# Notes

## Rules that must always hold
1. No other plane has a smaller lopsided error than the fit that I get.
2. With an intercept, the share of my observations strictly below a fit is at most its percentile, and the share strictly above is at most the rest.
3. A fit passes exactly through each observation that's named as supporting it, and no other plane passes through them all.
4. My call ends, however many ties my data has.
5. I'm told of every row where a lower percentile's prediction exceeds a higher one's, once for each pair of fits, and of no other.
6. None of my numbers is ever rounded in an answer, except a promise whose percentile I gave a step. For any trip, that promise is a whole multiple of its step, and steps never make any promise shorter.
7. Two of my numbers are `==` just when their values are equal, and two of my fits just when all that I can read of them is equal.
8. My input is refused only if something is wrong with it, and I'm told what.
9. For any trip at all, a higher percentile's promise is never below a lower one's, and equal percentiles get equal promises.
10. Of the trips that set the margins, the share that is late for a percentile's promise is at most the rest: a tenth, for the 90th.

## Other rules
- Mixed decimal places, ratio predictors, a percentile near 0 or 1, or a long number outside the support should take at most five times as long as the same job without them, or five seconds. README.md's "Speed" gives the exceptions.
- `Fraction.read` refuses exponents, spaces and thousands separators, but doesn't limit a number's length. It takes 13 seconds for a million digits, so a program that reads a stranger's text needs its own limit.
- Where more observations lie on a plane than it has coefficients, the order of the rows decides which are named as its support. The same input always names the same ones.
- A percentile that's given twice gets the same fit twice, and each copy has its own crossings. If only one copy has a step, both get the rounded promise.
- If several things are wrong with the input, the problem is the first bad percentile, or else no observations, the first uneven row, too few observations or a dependent predictor, in that order. An uneven row is one whose length differs from row 0's, so if row 0 is the odd one out, row 1 is named.
- With no percentiles, observations and trips are still checked, and ranges are still reported. The report is empty, and any number of trips will set the margins.
- With no predictors, a fit is the nearest-rank percentile of the outcomes. With no intercept either, it predicts 0.
- Any trips may set the margins, even the fitted ones.
- A margin may be negative, and applies without an intercept too. So a promise can be below 0.
- Scoring no trips gives none on time, none late and an error of 0.
