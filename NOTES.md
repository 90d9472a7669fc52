# Notes

## Open questions
- **What does an exposure mean for a yes-or-no outcome?** SPEC.md offers exposures without tying them to a family. Here they multiply the odds, as they multiply a Poisson or gamma mean. They are never a number of trials, and never a weight.
- **Should a separated fit still return numbers?** SPEC.md only says that it's never called converged. Here it fails, and returns no coefficients, since any finite ones would depend on when the search was stopped.
- **Is a false warning 1 time in 9 seldom enough, for very rare events?** With thousands of rows and only 20 or 30 events, one count of 2 can bring the warning, with a dispersion just above 1 and a p-value that's too small. Elsewhere it's about 1 in 20. A correction for whole counts would make it about 1 in 80, but would change every p-value, and miss more of the real cases.
- **Do codes for "unknown", such as 999999999, have to be fitted as numbers?** Today they usually are, and otherwise the fit fails, sometimes for a reason that misleads. That code in the same row of two yes-or-no predictors makes the second one "redundant". If most rows of a predictor hold 10^12 or more, and the rest are small, it can be called part of a separating combination when it isn't. The other choices are to refuse such a range by name, or to fit in higher precision, which is slower.

## Rules that always hold
1. An outcome that's impossible for the family is never fitted. I'm told the number of every such row, and of no other.
2. If one predictor perfectly separates yes from no, I'm told its name, and the fit is never called converged.
3. Deviance never rises from one accepted step to the next.
4. A fit that's called converged has the coefficients that fit best. Data that drives a coefficient to infinity never gets one.
5. The unit that I measure exposure in changes the baseline, and no other ratio or prediction.
6. I'm warned when my counts vary more than the model allows, and seldom when they don't.

## Other rules
- Impossible outcomes are reported before any other fault, and a predictor that separates by itself before too few rows or a redundant predictor.
- Ties at the boundary still count as separation, since a coefficient still runs to infinity. For counts, that means that every count above 0 is at a predictor's lowest value, or every one at its highest.
- One predictor's separation is judged exactly. For a combination, an overlap of less than about 1 part in 10^10 may count as a tie. The names given are a set from which none can be left out, and there may be other such sets.
- Beside a far outlier, a combination that separates can be missed. The fit then fails with `NotConverged`, or names a predictor more than it needs. That happens to 2 to 6 such data sets in 1,000 with an outlier of 10^5 to 10^10 times the usual value. Beyond that it happens to many, and a combination may be named that doesn't quite separate.
- A predictor is redundant if it's within 1 part in 10^8 of a combination of the intercept and those before it, as a share of its spread about its median. It's refused, and never dropped silently.
- A row with an exposure of 0 is refused, even if its count is 0. A missing value (NaN) is refused, and never skipped.
- A fit needs a row for each coefficient, and a gamma fit one more.
- There's no tolerance to set. A fit has converged when the next step's gain is below the deviance's rounding error, and that step would barely move any row's prediction.
- Data that's very nearly separated, or that mixes counts of 10^12 with counts of a few, or that has a far outlier in a predictor, or whose outcomes per unit of exposure differ by a factor of 10^16, may fail with `NotConverged` though a best fit exists.
- The warning about counts is given when the dispersion is above 1 and Farrington's form of Pearson's test has a p-value below 0.05. In both, a row that expects less than one event counts as that much of a row, so the warning's dispersion can differ from `dispersion()`. It doesn't widen the intervals.
- A gamma model that fits exactly still has intervals about 1 part in 10^12 wide, so that rounding error never counts as an effect.
- A coefficient, a ratio or a prediction that's too large for a float is given as infinity.
- `summary` gives a ratio four decimal places, or more if its whole interval is within 1% of 1.
- `predict` matches predictors by name, and ignores any that the model doesn't have.
