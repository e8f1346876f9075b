# Notes

## Open questions about the spec
1. **Should a promise go past its own rounding to stay in order?** Rounding each promise by itself can break rule 10. On the README's trips, with steps of 10 and 1, the 50th at 2 km would be 20 and the 90th 16. For now rule 10 wins, on just such trips: the 90th is 20 too, and counts as raised. That can happen to a percentile with no step as well. The other choice is to refuse such steps.
2. **Should a repeated percentile be allowed two different steps?** Rules 10 and 12 then need a multiple of both, so for now 16 in steps of 4 and 5 is 20 for both copies. That can be far off: in steps of 1 and 1.01, it's 101.

## Rules that must always hold
1. No other plane has a smaller lopsided error than the fit that I get.
2. With an intercept, the share of my observations strictly below a fit is at most its percentile, and the share strictly above is at most the rest.
3. A fit passes exactly through each observation that's named as supporting it, and no other plane passes through them all.
4. My call ends, however many ties my data has.
5. I'm told of every row where a lower percentile's prediction exceeds a higher one's, once for each pair of fits, and of no other.
6. None of my numbers is ever rounded, except a promise whose percentile I gave a step.
7. Two of my numbers are `==` just when their values are equal.
8. My input is refused only if something is wrong with it, and I'm told what.
9. Two of my fits are `==` just when all that I can read of them is equal.
10. For any trip at all, a higher percentile's promise is never below a lower one's, and equal percentiles get equal promises.
11. Of the trips that set the margins, the share that is late for a percentile's promise is at most the rest: a tenth, for the 90th.
12. Where a percentile has a step, its promise for any trip is a whole multiple of that step.
13. Steps never make a promise shorter than it is without them.

## Other rules
- A percentile is a share, so the 90th is 9/10, and 90 is refused.
- The 0th and 100th percentiles are refused.
- Of several equally good fits, the one returned has the lowest intercept, then the lowest first slope, and so on.
- If the data can't settle the coefficients, as when one predictor repeats another, the call fails and names the predictor, and doesn't drop it.
- Crossings are reported only at the observed rows, so `predict` can cross elsewhere with none reported.
- A number's length isn't limited. `Fraction.read` takes 13 seconds for a million digits, so a program that reads a stranger's text needs its own limit.
- Where more observations lie on a plane than it has coefficients, the order of the rows decides which are named as its support.
- A percentile that's given twice gets the same fit twice, and each copy has its own crossings.
- If several things are wrong with the input, the problem is the first bad percentile, or else no observations, the first uneven row, too few observations or a dependent predictor, in that order.
- An uneven row is one whose length differs from row 0's, so if row 0 is the odd one out, row 1 is named.
- With no percentiles, the observations are still checked, and the report is empty.
- With no predictors, a fit is the nearest-rank percentile of the outcomes. With no intercept either, it predicts 0.
- `Fraction.read` refuses exponents, spaces and thousands separators.
- A margin may be negative, and applies without an intercept too. So a promise can be below 0.
- Scoring no trips gives none on time, none late and an error of 0.
- With no percentiles, a quoter still checks trips and reports ranges, and any number of trips will set its margins.
- Where rounding alone would break rule 10, the promises are the shortest that keep rules 10, 12 and 13. One that ends up above its own rounding counts as raised.
- If one copy of a repeated percentile has a step and another has none, both get the rounded promise.
