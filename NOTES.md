# Notes

There are no open questions.

## Rules that always hold
1. An outcome or a total that's impossible for the family is never fitted. I'm told the number of every such row, and of no other.
2. If one predictor perfectly separates yes from no, I'm told its name, and the fit is never called converged.
3. Deviance never rises from one accepted step to the next.
4. A fit that's called converged has the coefficients that fit best. Data that drives a coefficient to infinity, or that has a redundant predictor, never gets one. That goes by the decimals that I wrote, wherever their scale has its zero.
5. The unit that I measure exposure in changes the baseline, and no other ratio or prediction.
6. I'm warned when my counts, or my yeses between rows, vary more than the model allows, unless the data is too thin to tell. A true model is seldom warned about, and seldom called a poor fit. For the warning, up to 1 true fit in 9 counts as seldom, and the owner accepts more only for tiny tables with up to three predictors, which keep it.
7. Gathering like cases into one row changes no ratio, baseline or predicted value. For yeses and counts, it changes no interval and no test of predictors either. A table is separated exactly when its cases are, and I'm told the same single predictors.
8. No row is skipped unless I ask. A model lists every row that it skipped, and no other, and has the same ratios, intervals, tests, warning and predictions as one fitted on its complete rows alone.
9. Groups that each have both yeses and noes, each with its own coefficient, get a model, as single rows or as a table, within the limits on sizes.

## Other rules

### Failures
- Faults are reported in this order: impossible outcomes, bad predictors, bad exposures, bad sizes, outcomes that are all the same or that one predictor separates, too few rows, a redundant predictor, and a separating combination. With skipping, a list of the wrong length is reported right after impossible outcomes, since no row can be skipped until the lists line up.
- Where a row's size is bad, or the list of sizes has the wrong length, its yeses have no upper limit.
- Impossible yeses have one message with or without sizes, which gives the rule with sizes.
- A fault in a skipped row's predictors, exposure or size, such as an infinity or a 0, goes with the row and isn't reported. A failure doesn't list the skipped rows.
- A fit needs a row for each coefficient, and a gamma fit one more, whatever the rows' sizes. Skipped rows don't count.
- A predictor is redundant if it's within 1 part in 10^8 of a combination of the intercept and those before it, as a share of its spread about its median, or if the values' rounding can account for what it adds to them. That's judged over all the rows together, so among very many rounded rows, one that differs by a little more may not be enough. It's refused, and never dropped silently.

### The warning
- The warning is given when the dispersion is above 1 and Farrington's form of Pearson's test has a p-value below 0.05. It doesn't widen the intervals.
- For counts, a row that expects less than one event counts as that much of a row in both figures, so the warning's dispersion can differ from `dispersion()`.
- For yeses, rows of size 1 are left out of the test, as are the rows that expect almost none. Any other row that expects less than one yes, or less than one no, counts as the square of that.
- The test of yeses goes by a second fit, in which the rows of size 1 weigh a thousandth of a case in all, or by the model's own if the second doesn't converge. So there's no warning unless the larger rows have degrees of freedom to spare among themselves. Rows that expect almost none keep their weight in that fit.

### Answers
- There's no tolerance to set. A fit has converged when the next step's gain is below the deviance's rounding error, and that step would barely move any row's prediction.
- A sum that's exactly at the goodness-of-fit test's limit, to 1 part in 10^9, gets the test.
- A gamma model that fits exactly still has intervals about 1 part in 10^12 wide, so that rounding error never counts as an effect.
- A coefficient, a ratio or a prediction that's too large for a float is given as infinity.
- `summary` gives a ratio four decimal places, or more if its whole interval is within 1% of 1.
- A model with no predictors predicts once for each value of the first predictor that it's given, or else for each exposure, or else just once.
