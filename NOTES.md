# Notes

## Open questions about the spec
- **Is the 90th percentile written 90 or 9/10?** The spec compares a percentile with a share, so it's 9/10. That way a caller who passes 90 is refused, where one who passed 0.9 on the other scale would get a wrong fit with no warning.
- **Are the 0th and 100th percentiles allowed?** They're refused. Every plane that clears the data has no loss there, so the data wouldn't choose the fit.
- **Which fit is returned when several are equally good?** The one with the lowest intercept, then the lowest first slope, and so on.
- **What if the data can't settle the coefficients,** as when one predictor repeats another? The call fails and names the predictor, and doesn't drop it.
- **Should a crossing away from the observations be reported?** Only the observed rows are checked, as the spec says "rows". So with no crossings reported, `predict` can still put the 10th percentile above the 90th for a trip that's longer than any observed. The alternative is to let the caller pass more rows to check.
- **Should a number's length be limited?** It isn't. `Fraction.read` takes 0.1 seconds for a decimal of 100,000 digits and 13 for a million, so a program that reads a stranger's text needs its own limit. The alternative is to refuse more than 5,000 digits, as `big` does.

## Rules that must always hold
1. No other plane has a smaller lopsided error than the fit that I get.
2. With an intercept, the share of my observations strictly below a fit is at most its percentile, and the share strictly above is at most the rest.
3. A fit passes exactly through each observation that's named as supporting it, and no other plane passes through them all.
4. My call ends, however many ties my data has.
5. I'm told of every row where a lower percentile's prediction exceeds a higher one's, once for each pair of fits, and of no other.
6. None of my numbers is ever rounded.
7. Two of my numbers are `==` just when their values are equal.
8. My input is refused only if something is wrong with it, and I'm told what.
9. Two of my fits are `==` just when all that I can read of them is equal.

## Other rules
- Where more observations lie on a plane than it has coefficients, the order of the rows decides which are named as its support.
- A percentile that's given twice gets the same fit twice, and each copy has its own crossings.
- If several things are wrong with the input, the problem is the first bad percentile, or else no observations, the first uneven row, too few observations or a dependent predictor, in that order.
- An uneven row is one whose length differs from row 0's, so if row 0 is the odd one out, row 1 is named.
- With no percentiles, the observations are still checked, and the report is empty.
- With no predictors, a fit is the nearest-rank percentile of the outcomes. With no intercept either, it predicts 0.
- `Fraction.read` refuses exponents, spaces and thousands separators.
