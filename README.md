# glm

Logistic, Poisson and gamma regressions for Stet programs, fitted by reweighted least squares. It gives odds or rate ratios with their intervals, predictions, deviance tests, and a warning when counts or yeses vary more than the model allows. A row can be one case, or stand for many, and rows with a missing value can be skipped. Data that would drive a coefficient to infinity is refused, and the cause is named unless a far outlier hides it.

Add it to your project with `stet add DIR stats/glm`, where DIR is this folder.

```stet
import stats/glm { Predictor }

fn main() {
  night = Predictor { name: "night", values: [0, 0, 0, 1, 1, 1] }
  calls: List<F64> = [4, 7, 5, 12, 9, 16]
  hours: List<F64> = [8, 12, 10, 8, 6, 12]

  model = glm.fit(:poisson, [night], calls, exposures: hours)
  Console.print(model.summary())

  shift = model.predict([Predictor { name: "night", values: [1] }], exposures: [8])[0]
  Console.print("Expect {shift.value.to_fixed(1)} calls in an 8-hour night")
}
```
```text
       rate ratio  95% low  95% high  p-value
night      2.6683   1.4844    4.7964   0.0010
Deviance 0.22 on 4 degrees of freedom, down from 12.05 (p-value 0.0006)
Expect 11.4 calls in an 8-hour night
```
demo/main.stet is a longer example, on real data.

## Fitting

`glm.fit(family, predictors, outcomes, exposures = none, max_steps = 100, sizes = none, skip_incomplete = false)` fits an intercept and a coefficient for each predictor.

| Family | Outcomes | A ratio compares | An exposure multiplies |
|-|-|-|-|
| `:logistic` | 0 for no, 1 for yes, or with sizes the number of yeses | odds | the odds |
| `:poisson` | whole numbers, 0 or more | rates | the expected count |
| `:gamma` (log link) | numbers above 0 | means | the mean |

You only get a `Model` if the fit converged. Otherwise the call fails with one of these, each of which prints as a sentence.

| Failure | Meaning |
|-|-|
| `InputError` | Bad data, such as `:impossible_outcomes(family, rows)`, a predictor that isn't finite, an exposure that isn't above 0, a size that isn't a whole number of 1 or more, or a predictor that repeats the others. **Rows are numbered from 1.** |
| `Separation` | No finite coefficients fit best. `:separated_by(names)` lists each predictor that separates the outcomes by itself, `:separated_by_combination(names)` lists some that do so together, and `:same_outcomes` means that all are yes, no or 0. |
| `NotConverged` | The steps ran out, or floats ran out of precision. It holds the deviances so far. |

**Rounding counts as no difference.** In judging whether a predictor is redundant, or whether a combination separates the outcomes, each value may be off by 1 part in 10^15 of its size. So a length is redundant beside its start and end, even as Unix times, and readings near 1013 are separated if they would be near 13. If your values differ only in their 14th digit or later, a real difference may be taken for rounding, so measure them from a nearer zero. One predictor's separation is judged exactly, and is reported before redundancy.

## Missing values

A value is missing if it's NaN. A fit refuses it, unless you pass `skip_incomplete: true`. Then it skips each row whose outcome, exposure, size or any predictor is missing, and fits the rest.

```stet
unknown = F64.nan()
night = Predictor { name: "night", values: [0, 0, unknown, 0, 1, 1, 1, 1] }
calls: List<F64> = [4, 7, 30, 5, 12, 9, 3, 16]
hours: List<F64> = [8, 12, 9, 10, 8, 6, unknown, 12]

model = glm.fit(:poisson, [night], calls, exposures: hours, skip_incomplete: true)
Console.print(model.summary())
Console.print("{model.skipped_rows()}")
```
```text
       rate ratio  95% low  95% high  p-value
night      2.6683   1.4844    4.7964   0.0010
Deviance 0.22 on 4 degrees of freedom, down from 12.05 (p-value 0.0006)
Skipped 2 of 8 rows for missing values
[3, 7]
```

- Infinity isn't missing, and nor is an exposure or a size of 0. Lists of the wrong length are still refused, and so is an impossible outcome, even in an incomplete row.
- A failure numbers the rows as you gave them. If no row is left, the fit fails with `:no_rows`.
- `test_without` uses the same rows as its model, even if it drops the only predictors that had holes.
- `predict` always refuses a missing value.

**Turn a code for "unknown", such as 999999999, into a missing value** before you fit.

```stet
ages = coded_ages.map(age => if age == 999999999.0 { F64.nan() } else { age })
```

Otherwise a code is just a number, and is fitted as one. The limit for a far outlier is about 10^5 times the predictor's usual values. Beyond that a fit may fail, or name the wrong cause: from about 10^8 a good predictor can be called redundant, and from about 10^10 the verdict on a separating combination is often wrong.

## Tables

A row's size is how many cases it stands for. They share the row's predictors, and each has the row's exposure. Here 2, 9, 13 and 19 died, out of 20 at each dose.

```stet
dose = Predictor { name: "dose", values: [1, 2, 3, 4] }
model = glm.fit(:logistic, [dose], [2, 9, 13, 19], sizes: [20, 20, 20, 20])
Console.print(model.summary())
```
```text
      odds ratio  95% low  95% high  p-value
dose      4.3980   2.3704    8.1597  <0.0001
Deviance 1.36 on 2 degrees of freedom, down from 36.09 (p-value <0.0001)
```

**The outcome is the cases' total, never their average.** That goes for a gamma outcome too: for 9,000 paid on 9 claims, give 9,000 and a size of 9. An average can't be told from a total, so it would be fitted without complaint.

- Ratios, the baseline and predictions are for one case, and are the same as if each case had its own row. For yeses and counts, so are the intervals and the tests of predictors.
- Deviance and dispersion are measured on the totals, and degrees of freedom count rows. A gamma row weighs as much as its size, and the dispersion is one case's.
- Time and memory go by rows, however large the sizes.

## Asking a model

| Call | Returns |
|-|-|
| `estimates(level = 0.95)` | Each predictor's ratio with its interval, coefficient, standard error and p-value |
| `baseline(level)` | The odds, rate or mean when every predictor is 0, with its interval |
| `coefficients()` | The intercept and the coefficients, on the log scale |
| `predict(predictors, exposures, level)` | The probability, expected count or mean for one case in each new row, with an interval for that average. Without exposures, each row's is 1 |
| `overdispersion()` | A warning if counts, or the yeses in a table's rows, vary too much, or none. **Look at it before you trust an interval** |
| `test_against_null()`, `test_without(names)` | A deviance test of all the predictors, or of some |
| `test_goodness_of_fit()` | A deviance test of the fit of a Poisson model, or of a logistic one whose sizes are all 2 or more. It's none if the rows expect too few events, as below |
| `deviance()`, `null_deviance()`, `deviances()` | The misfit at the end, with no predictors, and from there after each accepted step |
| `dispersion()`, `residual_degrees()` | Pearson's estimate of the dispersion, and its degrees of freedom |
| `skipped_rows()` | The numbers of the rows that were skipped, in order, counting from 1 |
| `summary(level)` | A table to print, with a count of any skipped rows, and the warning if there is one |

Intervals are Wald intervals. A gamma model estimates its dispersion, and so uses t and F where the others use the normal and chi-square. A level has to be between 0 and 1, and any other is a panic.

**There's no goodness-of-fit test if the rows expect too few events.** Add up 1 divided by each row's expected events, or for a logistic model, that for its expected yeses and for its expected noes. If the sum is more than twice the square root of `residual_degrees()`, there's no test. So 10 rows need about 2 events each, and 1,000 rows about 16.

**There's no warning if the data is too thin to tell,** so its absence says little when rows are small and predictors are many. A fit then bends toward each row's own outcome, which the warning's test takes for variation. To measure that, each row adds h × (1 − h) × the variance of its fitted log odds or log mean, where h is its leverage and the variance counts as 2 at most. A row that expects under one event counts for less, as it does in the test. The warning is withheld if the sum is more than both half the square root of the test's degrees of freedom, and a fifth of the excess variation that the test found. It's never withheld from a model with up to three predictors. The first of those limits is reached at about these numbers of predictors, and beyond them only strong variation gets a warning.

| Rows | Predictors |
|-|-|
| 200 counts with a mean of 0.25 | 18 |
| 200 counts with a mean of 1 | 40 |
| 200 counts with a mean of 5 | 100 |
| 60 rows of size 2, at even odds | 10 |

**Yeses in a row that expects almost none bring no warning, however many there are.** A row that expects under 0.01 yeses is left out of the warning's test, even if it has 20, and the same goes for noes. It's still fitted, so it can pull the fit far enough from the other rows that they bring one.

A fit of a million rows took about 2 seconds with 10 predictors, and 6 with 30. A model keeps a copy of its rows. If a logistic table has some rows of size 1, `overdispersion()` and `summary()` each take about as long as the fit.

## What's proved

Each of these holds for every call that doesn't panic. If you skip rows, the first two are about all the rows that you gave, and the rest are about the rows that are left.

- **Skipped rows.** If you ask for skipping, a model lists every incomplete row, in order and once, and no other. It holds all the other rows, each with its own values. If you don't ask, it lists none, and holds every row. That its answers are those of the complete rows alone is only tested.
- **Impossible outcomes.** `fit` fails with `:impossible_outcomes` exactly when an outcome is impossible for the family, or is more yeses than its row's valid size, and lists the number of every such row, in order, and no other. With skipping, that covers the incomplete rows too, but a missing outcome isn't impossible.
- **Other bad data.** Data never gets a model if it has a predictor that isn't finite, an exposure that isn't finite and above 0, a size that isn't a whole number of 1 or more, a wrong length, a repeated name or too few rows. Data with none of these faults and no impossible outcome never gets an `InputError`, unless a predictor is judged redundant. That judgment is only tested, and so are the fault and the rows that these failures name.
- **Separation by one predictor.** If one predictor separates yes from no, with or without ties at the boundary, the fit never returns a model. A row with some yeses and some noes counts as both. The same goes for a predictor that isn't constant and has every count above 0 at its lowest value, or every one at its highest. Unless the data is also bad, or all on one side, the failure names every such predictor, and no other. No other data fails with `:separated_by`.
- **Outcomes on one side.** Data that's all yes, all no or all 0 never gets a model. It fails with `:same_outcomes` unless it's also bad, and no other data does.
- **Deviance never rises,** in a model's `deviances()` or in a `NotConverged`. A model's deviances run from `null_deviance()`, which is finite, to `deviance()`, which is no higher. That the first is the best with no predictors is only tested.
- **A model's deviance is that of its own coefficients,** on the family, outcomes, sizes, exposures and predictors that you gave. The proof is about the coefficients that the model keeps, which are for scaled and centered predictors. The scaling, the way back to your units in `coefficients()`, and the formula for deviance are only tested.
- **A warning** only comes from a Poisson model, or a logistic one with a size of 2 or more, that has degrees of freedom left. It quotes a dispersion above 1 and a p-value below 0.05. Where every row expects at least five events, or five yeses and five noes out of ten or more, that dispersion is exactly `dispersion()`. Working out the expectations and those two numbers, and that a warning comes when it should, are only tested.
- **No prediction from bad rows.** `predict` only answers if it has finite values for each of the model's predictors, and any exposures are valid. It then gives one prediction for each row. Their values, and that good rows are never refused, are only tested.

Three things that you might expect aren't proved: that good data gets a model, that a converged fit is the best, and that data which several predictors separate together is refused. So `NotConverged` doesn't show that your data is at fault, and getting a model doesn't rule out a separating combination. NOTES.md says what data can fail to converge.

## What's only tested

- Coefficients, intervals, p-values, predictions and deviance tests, against 50-digit values from tests/reference.py. They're for three published data sets, and cover unequal exposures in each family, and levels of 80% and 95%. The p-value of the warning about counts is checked the same way.
- On random data: that a converged fit is the best one, and that its deviance, dispersion, standard errors and predictions are what the textbook's formulas give for its `coefficients()`, with and without sizes.
- That the unit of exposure changes only the baseline.
- That a table gets the same answers and the same separation as its cases do in separate rows, on random data, and that sizes of 1 are the same as none.
- That a fit which skips rows has exactly the ratios, intervals, tests, warning and predictions of its complete rows alone, or the same failure with the rows numbered as you gave them, on random data. The summary's line about skipping is tested by examples, and test/many_holes.stet tries a million rows.
- That groups with up to 10^12 cases fit beside groups of a few, and that groups with both yeses and noes get their best fit, as a table or as single rows, on random data. test/rare_yeses.stet times a million such rows.
- Separation by two or three predictors together, and the names that are given, against an exact search on small grids, with and without sizes. Beside a far outlier the cause is sometimes missed (NOTES.md), but in tests such data has never got a model.
- That data in decimals of up to 12 digits is redundant or separated just when it is in whole numbers, wherever its scales have their zeros, on random data.
- That about 5% of true Poisson samples get the warning and about 95% of their intervals hold the truth, by simulation, and that counts with a hidden cause get the warning, even among many rows that expect almost no events. With very rare events, about 11% of true samples get it (NOTES.md).
- That about 5% of true tables of yeses get the warning, by simulation, and that those with a hidden cause get it. Rows of size 1, and rows that expect almost no yeses or noes, neither hide it nor bring it, unless a predictor is far out in one of them (NOTES.md).
- That at most 1 true sample in 9 gets the warning where rows are small and predictors are many, by simulation, and that strong variation still gets it.
- Which models get the goodness-of-fit test, and by simulation, that a true model is seldom called a poor fit.
- That a gamma model which fits exactly shows no effect that's only rounding error.
- That the largest and smallest floats cause no panic and no NaN.
- That a million rows of each family converge on the truth (test/million_rows.stet), even with up to a billion cases in each (test/large_table.stet), and that a combination of 199 predictors is named without a long wait (test/many_groups.stet).

Indexes, lengths and levels are checked at run time.
