# glm

This package fits logistic, Poisson and gamma regressions in Stet programs. Use it to learn how some predictors affect an outcome that a straight line fits badly: a yes or a no, a count of events, or an amount above 0. It gives you odds or rate ratios with their intervals, predictions and tests, and it warns you when the outcomes vary more than the model allows. If the data has no best fit, it refuses the data and tells you why.

## Fitting a model

Add the package to your project with `stet add DIR stats/glm`, where DIR is this folder. This program asks whether a help desk gets more calls at night. Each row is one shift, and the shifts differ in length, so their hours are passed as *exposures*.

```stet
import stats/glm { Predictor }

fn main() {
  night = Predictor { name: "night", values: [0, 0, 0, 1, 1, 1] }
  calls: List<F64> = [4, 7, 5, 12, 9, 16]
  hours: List<F64> = [8, 12, 10, 8, 6, 12]

  model = glm.fit(:poisson, [night], calls, exposures: hours)
  Console.print(model.summary())

  shift = model.predict([Predictor { name: "night", values: [1] }], exposures: [8])[0]
  Console.print("Expect {shift.value.to_fixed(1)} calls in an 8-hour night")
}
```
```text
       rate ratio  95% low  95% high  p-value
night      2.6683   1.4844    4.7964   0.0010
Deviance 0.22 on 4 degrees of freedom, down from 12.05 (p-value 0.0006)
Expect 11.4 calls in an 8-hour night
```

Here is how to read that answer.

- The **ratio** is what one more unit of the predictor multiplies the rate by, so a ratio of 1 means no effect. Calls come about 2.7 times as fast at night.
- The **interval** holds the ratios that the data supports, which are from about 1.5 to 4.8.
- The **p-value** is the chance of seeing so large an effect if there were really none.
- The **deviance** measures misfit. It's 12.05 with no predictors and 0.22 with `night`, and the last p-value says that chance would seldom give such a drop.
- A **warning** would follow the deviance if the calls varied more than the model allows. It would mean that the intervals are too narrow and the p-values too small, so look for it before you trust them.

For a longer example on real data, run `stet run demo/main.stet` in this folder.

## Choosing a family

`glm.fit(family, predictors, outcomes, exposures = none, max_steps = 100, sizes = none, skip_incomplete = false)` fits an intercept and a coefficient for each predictor, by reweighted least squares. Choose the family by the kind of outcome that you have.

| Family | Outcomes | A ratio compares | An exposure multiplies |
|-|-|-|-|
| `:logistic` | 0 for no, 1 for yes, or with sizes the number of yeses | odds | the odds |
| `:poisson` | whole numbers, 0 or more | rates | the expected count |
| `:gamma` (log link) | numbers above 0 | means | the mean |

An exposure is never a number of trials. If a row stands for several trials, give it a size, as in [Fitting a table](#fitting-a-table).

## Asking a model

| Call | What it returns |
|-|-|
| `summary(level = 0.95)` | A table to print, with a count of any skipped rows, and the warning if there is one |
| `estimates(level)` | Each predictor's ratio with its interval, coefficient, standard error and p-value |
| `baseline(level)` | The odds, rate or mean when every predictor is 0, with its interval |
| `coefficients()` | The intercept and the coefficients, on the log scale |
| `predict(predictors, exposures, level)` | The probability, expected count or mean for one case in each new row, with an interval for that average |
| `overdispersion()` | The warning that counts, or the yeses in a table's rows, vary too much, or none |
| `test_against_null()`, `test_without(names)` | A deviance test of all the predictors, or of some |
| `test_goodness_of_fit()` | A deviance test of the fit of a Poisson model, or of a logistic one whose sizes are all 2 or more, or none |
| `deviance()`, `null_deviance()`, `deviances()` | The misfit at the end, with no predictors, and from there after each accepted step |
| `dispersion()`, `residual_degrees()` | Pearson's estimate of the dispersion, and its degrees of freedom |
| `skipped_rows()` | The numbers of the rows that were skipped, in order |

`predict` matches predictors by name, and ignores any that the model doesn't have. If you give it no exposures, each row's is 1.

A level is the confidence of an interval. It has to be between 0 and 1, and any other is a panic. The intervals are Wald intervals. A gamma model estimates its dispersion, and so uses t and F where the others use the normal and chi-square.

## When a fit fails

You only get a `Model` if the fit converged. Otherwise you get no estimates, and the call fails in one of three ways. Each failure prints as a sentence. **Rows are always numbered from 1.**

- An `InputError` means that the data is bad. For example, `:impossible_outcomes(family, rows)` lists the rows whose outcomes the family can't produce. Others report a predictor that isn't finite, an exposure that isn't above 0 (even if its count is 0), a size that isn't a whole number of 1 or more, or a predictor that's *redundant* because it repeats the others.
- A `Separation` means that no finite coefficients fit best, as when everyone over 60 said yes and everyone else said no. `:separated_by(names)` lists each predictor that separates the outcomes by itself. `:separated_by_combination(names)` lists some that do so together, of which none can be left out, though there may be other such sets. `:same_outcomes` means that all are yes, no or 0.
- A `NotConverged` means that the steps ran out, or that floats ran out of precision. It holds the deviances so far.

## Fitting a table

A row's *size* is how many cases it stands for, and is 1 if you give no sizes. The cases share the row's predictors, and each has the row's exposure. Here 2, 9, 13 and 19 died, out of 20 at each dose.

```stet
import stats/glm { Predictor }

fn main() {
  dose = Predictor { name: "dose", values: [1, 2, 3, 4] }
  model = glm.fit(:logistic, [dose], [2, 9, 13, 19], sizes: [20, 20, 20, 20])
  Console.print(model.summary())
}
```
```text
      odds ratio  95% low  95% high  p-value
dose      4.3980   2.3704    8.1597  <0.0001
Deviance 1.36 on 2 degrees of freedom, down from 36.09 (p-value <0.0001)
```

**The outcome is the cases' total, never their average.** That goes for a gamma outcome too: for 9,000 paid on 9 claims, give 9,000 and a size of 9. An average can't be told from a total, so it would be fitted without complaint.

Ratios, the baseline and predictions are for one case, and are the same as if each case had its own row. For yeses and counts, so are the intervals and the tests of predictors. Deviance and dispersion are measured on the totals, and degrees of freedom count rows. A gamma row weighs as much as its size, and the dispersion is one case's.

## Skipping missing values

A value is missing if it's NaN. A fit refuses it, unless you pass `skip_incomplete: true`. Then it skips each row whose outcome, exposure, size or any predictor is missing, and fits the rest.

```stet
import stats/glm { Predictor }

fn main() {
  unknown = F64.nan()
  night = Predictor { name: "night", values: [0, 0, unknown, 0, 1, 1, 1, 1] }
  calls: List<F64> = [4, 7, 30, 5, 12, 9, 3, 16]
  hours: List<F64> = [8, 12, 9, 10, 8, 6, unknown, 12]

  model = glm.fit(:poisson, [night], calls, exposures: hours, skip_incomplete: true)
  Console.print(model.summary())
  Console.print("{model.skipped_rows()}")
}
```
```text
       rate ratio  95% low  95% high  p-value
night      2.6683   1.4844    4.7964   0.0010
Deviance 0.22 on 4 degrees of freedom, down from 12.05 (p-value 0.0006)
Skipped 2 of 8 rows for missing values
[3, 7]
```

- Infinity isn't missing, and nor is an exposure or a size of 0. Lists of the wrong length are still refused, and so is an impossible outcome, even in an incomplete row.
- A failure numbers the rows as you gave them. If no row is left, the fit fails with `:no_rows`.
- `test_without` uses the same rows as its model, even if it drops the only predictors that had holes.
- `predict` always refuses a missing value.

**Turn a code for "unknown", such as 999999999, into a missing value** before you fit. Otherwise it's fitted as a number like any other, and can hide a real effect. With the code left in, this ratio would be 1.0000.

```stet
import stats/glm { Predictor }

fn main() {
  coded_ages: List<F64> = [20, 30, 40, 50, 60, 999999999]
  ages = coded_ages.map(age => if age == 999999999.0 { F64.nan() } else { age })
  predictors = [Predictor { name: "age", values: ages }]

  model = glm.fit(:poisson, predictors, [2, 4, 8, 16, 32, 10], skip_incomplete: true)
  ratio = model.estimates()[0].ratio.value
  Console.print("Skipped {model.skipped_rows()}, and the rate ratio is {ratio.to_fixed(4)}")
}
```
```text
Skipped [6], and the rate ratio is 1.0718
```

## Limits

### Outliers and extreme data

**Keep a predictor's values within about 10^5 times its usual ones.** Beyond that a fit may fail, or name the wrong cause.

- With an outlier of 10^5 to 10^10 times the usual value, a separating combination is missed in 2 to 6 of 1,000 data sets that have one. The fit then fails with `NotConverged`, or names a predictor more than it needs.
- From about 10^8, a good predictor can be called redundant.
- From about 10^10, a combination is often missed, and one may be named that doesn't quite separate.

**Other data can fail with `NotConverged` though a best fit exists.** That can happen if it's very nearly separated, if it mixes counts of 10^12 or sizes of 10^15 with ones of a few, or if its outcomes per unit of exposure differ by a factor of 10^16. So a very nearly separated table can fail where its cases fit as single rows.

### Rounding

**Rounding counts as no difference.** In judging whether a predictor is redundant, or whether a combination separates the outcomes, each value may be off by 1 part in 10^15 of its magnitude. So a length is redundant beside its start and end, even as Unix times, and readings near 1013 are separated if they would be near 13. If your values differ only in their 14th digit or later, a real difference may be taken for rounding, so measure them from a nearer zero.

For a combination, an overlap of less than about 1 part in 10^10 of the spread may also count as a tie. One predictor's separation is judged exactly.

A summary's heading rounds its level, so a level of 0.999999999 is headed "100%".

### False warnings

About 1 sample in 20 from a true model gets the warning, but some data gets it more often.

- With very rare events, such as 20 or 30 in thousands of rows, up to about 1 true sample in 9 gets it, since one count of 2 can be enough.
- A tiny table with up to three predictors, such as four to six rows of size 2, gets it in up to 1 true fit in 5. A hidden cause gives the very same tables, so the warning is kept for them.

A row of size 1 whose predictor is far from the others can bring the warning to a logistic table, or hide it.

### Missing warnings

**Yeses in a row that expects almost none bring no warning, however many there are.** A row that expects under 0.01 yeses is left out of the warning's test, even if it has 20, and the same goes for noes. It's still fitted, so it can pull the fit far enough from the other rows that they bring one. Among counts, a lone event in a row that expects almost none brings no warning either.

**There's no warning if the data is too thin to tell,** so its absence says little when rows are small and predictors are many. It's never withheld from a model with up to three predictors. From about these numbers of predictors, only strong variation gets a warning.

| Rows | Predictors |
|-|-|
| 200 counts with a mean of 0.25 | 18 |
| 200 counts with a mean of 1 | 40 |
| 200 counts with a mean of 5 | 100 |
| 60 rows of size 2, at even odds | 10 |

A fit to such data bends toward each row's own outcome, which the warning's test takes for variation. To measure that, each row adds h × (1 − h) × the variance of its fitted log odds or log mean, where h is its leverage and the variance counts as 2 at most. A row that expects under one event counts for less, as it does in the test. The warning is withheld if the sum is more than both half the square root of the test's degrees of freedom, and a fifth of the excess variation that the test found. The table shows where the first of those limits is reached.

### The goodness-of-fit test

**There's no goodness-of-fit test if the rows expect too few events.** Ten rows need about 2 events each, and 1,000 rows about 16. To be exact, add up 1 divided by each row's expected events, or for a logistic model, that for its expected yeses and for its expected noes. If the sum is more than twice the square root of `residual_degrees()`, there's no test.

### Time and memory

Time and memory go by rows, however large their sizes, and a model keeps a copy of its rows. A fit of a million rows took about 2 seconds with 10 predictors, and 6 with 30. Naming a separating combination among up to 400 predictors has taken as long as 18 seconds. If a logistic table has some rows of size 1, `overdispersion()` and `summary()` each take about as long as the fit.

## What's proved

Stet's prover has shown that each of these holds for every call that doesn't panic. Indexes, lengths and levels are checked at run time. If you skip rows, the first two are about all the rows that you gave, and the rest are about the rows that are left.

- **Skipped rows are accounted for.** If you ask for skipping, a model lists every incomplete row, in order and once, and no other. It holds all the other rows, each with its own values. If you don't ask, it lists none, and holds every row. That its answers are those of the complete rows alone is only tested.
- **Impossible outcomes are refused.** `fit` fails with `:impossible_outcomes` exactly when an outcome is impossible for the family, or is more yeses than its row's valid size, and lists the number of every such row, in order, and no other. With skipping, that covers the incomplete rows too, but a missing outcome isn't impossible.
- **Other bad data is refused.** Data never gets a model if it has a predictor that isn't finite, an exposure that isn't finite and above 0, a size that isn't a whole number of 1 or more, a wrong length, a repeated name or too few rows. Data with none of these faults and no impossible outcome never gets an `InputError`, unless a predictor is judged redundant. That judgment is only tested, and so are the fault and the rows that these failures name.
- **A predictor that separates by itself is named.** If one predictor separates yes from no, with or without ties at the boundary, the fit never returns a model. A row with some yeses and some noes counts as both. The same goes for a predictor that isn't constant and has every count above 0 at its lowest value, or every one at its highest. Unless the data is also bad, or all on one side, the failure names every such predictor, and no other. No other data fails with `:separated_by`.
- **Outcomes that are all on one side are refused.** Data that's all yes, all no or all 0 never gets a model. It fails with `:same_outcomes` unless it's also bad, and no other data does.
- **Deviance never rises,** in a model's `deviances()` or in a `NotConverged`. A model's deviances run from `null_deviance()`, which is finite, to `deviance()`, which is no higher. That the first is the best with no predictors is only tested.
- **A model's deviance is that of its own coefficients,** on the family, outcomes, sizes, exposures and predictors that you gave. The proof is about the coefficients that the model keeps, which are for scaled and centered predictors. The scaling, the way back to your units in `coefficients()`, and the formula for deviance are only tested.
- **A warning** only comes from a Poisson model, or a logistic one with a size of 2 or more, that has degrees of freedom left. It quotes a dispersion above 1 and a p-value below 0.05. Where every row expects at least five events, or five yeses and five noes out of ten or more, that dispersion is exactly `dispersion()`. Working out the expectations and those two numbers, and that a warning comes when it should, are only tested.
- **Bad rows get no prediction.** `predict` only answers if it has finite values for each of the model's predictors, and any exposures are valid. It then gives one prediction for each row. Their values, and that good rows are never refused, are only tested.

Three things that you might expect aren't proved: that good data gets a model, that a converged fit is the best, and that data which several predictors separate together is refused. So `NotConverged` doesn't show that your data is at fault, and getting a model doesn't rule out a separating combination.

## What's only tested

**The numbers that a model reports**
- Coefficients, intervals, p-values, predictions and deviance tests match 50-digit values from tests/reference.py. Those are for three published data sets, and cover unequal exposures in each family, and levels of 80% and 95%.
- On random data, a converged fit is the best one. Its deviance, dispersion, standard errors and predictions are what the textbook's formulas give for its `coefficients()`, with and without sizes.
- The unit of exposure changes only the baseline.
- A gamma model that fits exactly shows no effect that's only rounding error.

**Tables and groups**
- On random data, a table gets the same answers and the same separation as its cases do in separate rows, and sizes of 1 are the same as none.
- On random data, groups with up to 10^12 cases fit beside groups of a few, and groups with both yeses and noes get their best fit, as a table or as single rows.

**Skipping**
- On random data, a fit that skips rows has exactly the ratios, intervals, tests, warning and predictions of its complete rows alone, or the same failure with the rows numbered as you gave them.
- The summary's line about skipping is tested by examples.

**Separation and redundancy**
- Separation by two or three predictors together, and the names that are given, match an exact search on small grids, with and without sizes. Beside a far outlier the cause is sometimes missed, but in tests such data has never got a model.
- Random data in decimals of up to 12 digits is redundant or separated just when it is in whole numbers, wherever its scales have their zeros.

**The warning and the goodness-of-fit test**
- The p-value of the warning about counts matches tests/reference.py.
- In simulations, about 5% of true Poisson samples get the warning, and about 95% of their intervals hold the truth. Counts with a hidden cause get the warning, even among many rows that expect almost no events.
- In simulations, about 5% of true tables of yeses get the warning, and those with a hidden cause get it. Rows of size 1, and rows that expect almost no yeses or noes, neither hide it nor bring it, within the limits above.
- In simulations, at most 1 true sample in 9 gets the warning where rows are small and predictors are many, and strong variation still gets it.
- Examples show which models get the goodness-of-fit test, and simulations show that a true model is seldom called a poor fit.

**Extreme and large data**
- The largest and smallest floats cause no panic and no NaN.
- A million rows of each family converge on the truth (test/million_rows.stet), even with up to a billion cases in each (test/large_table.stet).
- A million rows fit with missing values among them (test/many_holes.stet), and with rare yeses beside a small group (test/rare_yeses.stet).
- A combination of 199 predictors is named without a long wait (test/many_groups.stet).

To run the proofs and the tests yourself, run `stet prove` and `stet test --scripts` in this folder.
