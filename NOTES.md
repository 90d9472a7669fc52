# Notes

## Rules that always hold
1. An outcome or a total that's impossible for the family is never fitted. I'm told the number of every such row, and of no other.
2. If one predictor perfectly separates yes from no, I'm told its name, and the fit is never called converged.
3. Deviance never rises from one accepted step to the next.
4. A fit that's called converged has the coefficients that fit best. Data that drives a coefficient to infinity never gets one.
5. The unit that I measure exposure in changes the baseline, and no other ratio or prediction.
6. I'm warned when my counts, or my yeses between rows, vary more than the model allows, unless the data is too thin to tell, and seldom when they don't.
7. Gathering like cases into one row changes no ratio, baseline or predicted value. For yeses and counts, it changes no interval and no test of predictors either.
8. A table is separated exactly when its cases are. I'm told the same single predictors, and it's never called converged.
9. A model that skipped rows has the same ratios, intervals, tests, warning and predictions as one fitted on its complete rows alone.
10. No row is skipped unless I ask. The model lists every row that it skipped, and no other.
11. Groups that each have both yeses and noes, each with its own coefficient, get a model, as single rows or as a table, within the limits on sizes.
12. Data that's separated or redundant as I wrote it in decimals never gets a model, wherever its scale has its zero.
13. A true model is seldom warned about, and seldom called a poor fit.

## Other rules
- Impossible outcomes are reported before any other fault, and a predictor that separates by itself before too few rows or a redundant predictor.
- With no sizes, every row's size is 1. Sizes that are all 1 give the same answers.
- Where a row's size is bad, or the list of sizes has the wrong length, its yeses have no upper limit. Bad sizes are reported after bad predictors and exposures, and before separation.
- Impossible yeses are `:impossible_outcomes` with or without sizes, and have one message, which gives the rule with sizes.
- An exposure multiplies the odds of a yes, and is never a number of trials.
- Separated data gets names, and no numbers.
- Ties at the boundary still count as separation, since a coefficient still runs to infinity. For counts, that means that every count above 0 is at a predictor's lowest value, or every one at its highest.
- One predictor's separation is judged exactly. For a combination, an overlap of less than about 1 part in 10^10 of the spread may count as a tie, and so does one within the values' rounding. The names given are a set from which none can be left out, and there may be other such sets.
- Beside a far outlier, a combination that separates can be missed. The fit then fails with `NotConverged`, or names a predictor more than it needs. That happens to 2 to 6 such data sets in 1,000 with an outlier of 10^5 to 10^10 times the usual value. Beyond that it happens to many, and a combination may be named that doesn't quite separate.
- A predictor is redundant if it's within 1 part in 10^8 of a combination of the intercept and those before it, as a share of its spread about its median, or if the values' rounding can account for what it adds to them. That's judged over all the rows together, so among very many rounded rows, one that differs by a little more may not be enough. It's refused, and never dropped silently.
- A code for "unknown", such as 999999999, is just a number.
- A row with an exposure of 0 is refused, even if its count is 0.
- With skipping, a missing outcome isn't an impossible one, and an impossible one is refused even in an incomplete row. Any other fault in a skipped row's predictors, exposure or size, such as an infinity or a 0, goes with the row and isn't reported.
- A failure numbers rows as I gave them, counting the skipped ones too. It doesn't list the skipped rows.
- With skipping, a list of the wrong length is reported right after impossible outcomes, since no row can be skipped until the lists line up.
- A fit needs a row for each coefficient, and a gamma fit one more, whatever the rows' sizes. Skipped rows don't count.
- There's no tolerance to set. A fit has converged when the next step's gain is below the deviance's rounding error, and that step would barely move any row's prediction.
- Data that's very nearly separated, or that mixes counts of 10^12 or sizes of 10^15 with ones of a few, or that has a far outlier in a predictor, or whose outcomes per unit of exposure differ by a factor of 10^16, may fail with `NotConverged` though a best fit exists. So a very nearly separated table can fail where its cases fit.
- The warning about counts is given when the dispersion is above 1 and Farrington's form of Pearson's test has a p-value below 0.05. In both, a row that expects less than one event counts as that much of a row, so the warning's dispersion can differ from `dispersion()`. It doesn't widen the intervals.
- The warning about yeses is given by the same test. Rows of size 1, and rows that expect under 0.01 yeses or under 0.01 noes, are left out of it, so that they neither hide it nor bring it, however many yeses or noes they have. Any other row that expects less than one counts as the square of that.
- That test goes by a second fit, in which the rows of size 1 weigh a thousandth of a case in all, or by the model's own if the second doesn't converge. So there's no warning unless the larger rows have degrees of freedom to spare among themselves. Rows that expect almost none keep their weight in that fit. A row of size 1 whose predictor is far from the others can still bring the warning or hide it.
- Where every row expects at least five events, or five yeses and five noes, the warning quotes `dispersion()`.
- About 1 true sample in 20 gets the warning, and up to 1 in 9 is acceptable. Where the data is too thin to tell, far fewer do.
- Tiny tables with up to three predictors keep the warning. It's a known limit that up to 1 true fit in 5 then gets it, with four to six rows of size 2.
- A lone event in a row that expects almost none brings no warning about counts.
- A sum that's exactly at the goodness-of-fit test's limit, to 1 part in 10^9, gets the test.
- A gamma model that fits exactly still has intervals about 1 part in 10^12 wide, so that rounding error never counts as an effect.
- A coefficient, a ratio or a prediction that's too large for a float is given as infinity.
- `summary` gives a ratio four decimal places, or more if its whole interval is within 1% of 1.
- `predict` matches predictors by name, and ignores any that the model doesn't have.
