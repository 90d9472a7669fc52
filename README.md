# glm

Logistic, Poisson and gamma regressions for Stet programs, fitted by reweighted least squares. It gives odds or rate ratios with their intervals, predictions, deviance tests, and a warning when counts vary more than the model allows. Data that would drive a coefficient to infinity is refused, and the cause is named.

Add it to your project with `stet add DIR stats/glm`, where DIR is this folder.

```stet
import stats/glm { Predictor }

fn main() {
  night = Predictor { name: "night", values: [0, 0, 0, 1, 1, 1] }
  calls: List<F64> = [4, 7, 5, 12, 9, 16]
  hours: List<F64> = [8, 12, 10, 8, 6, 12]

  model = glm.fit(:poisson, [night], calls, exposures: hours)
  Console.print(model.summary())

  shift = model.predict([Predictor { name: "night", values: [1] }], exposures: [8])[0]
  Console.print("Expect {shift.value.to_fixed(1)} calls in an 8-hour night")
}
```
```text
       rate ratio  95% low  95% high  p-value
night      2.6683   1.4844    4.7964   0.0010
Deviance 0.22 on 4 degrees of freedom, down from 12.05 (p-value 0.0006)
Expect 11.4 calls in an 8-hour night
```
demo/main.stet is a longer example, on real data.

## Fitting

`glm.fit(family, predictors, outcomes, exposures = none, max_steps = 100)` fits an intercept and a coefficient for each predictor.

| Family | Outcomes | A ratio compares | An exposure multiplies |
|-|-|-|-|
| `:logistic` | 0 for no, 1 for yes | odds | the odds |
| `:poisson` | whole numbers, 0 or more | rates | the expected count |
| `:gamma` (log link) | numbers above 0 | means | the mean |

You only get a `Model` if the fit converged. Otherwise the call fails with one of these, each of which prints as a sentence.

| Failure | Meaning |
|-|-|
| `InputError` | Bad data, such as `:impossible_outcomes(family, rows)`, a predictor that isn't finite, an exposure that isn't above 0, or a predictor that repeats the others. **Rows are numbered from 1.** |
| `Separation` | No finite coefficients fit best. `:separated_by(names)` lists each predictor that separates the outcomes by itself, `:separated_by_combination(names)` lists some that do so together, and `:same_outcomes` means that all are yes, no or 0. |
| `NotConverged` | The steps ran out, or floats ran out of precision. It holds the deviances so far. |

## Asking a model

| Call | Returns |
|-|-|
| `estimates(level = 0.95)` | Each predictor's ratio with its interval, coefficient, standard error and p-value |
| `baseline(level)` | The odds, rate or mean when every predictor is 0, with its interval |
| `coefficients()` | The intercept and the coefficients, on the log scale |
| `predict(predictors, exposures, level)` | Each new row's probability, expected count or mean, with an interval for that average. Without exposures, each row's is 1 |
| `overdispersion()` | A warning if Poisson counts vary too much, or none. **Look at it before you trust an interval** |
| `test_against_null()`, `test_without(names)` | A deviance test of all the predictors, or of some |
| `test_goodness_of_fit()` | A deviance test of a Poisson model's fit, for expected counts of about 5 or more |
| `deviance()`, `null_deviance()`, `deviances()` | The misfit at the end, with no predictors, and from there after each accepted step |
| `dispersion()`, `residual_degrees()` | Pearson's estimate of the dispersion, and its degrees of freedom |
| `summary(level)` | A table to print, with the warning if there is one |

Intervals are Wald intervals. A gamma model estimates its dispersion, and so uses t and F where the others use the normal and chi-square. A level has to be between 0 and 1, and any other is a panic.

A fit of a million rows took about 2 seconds with 10 predictors, and 6 with 30. A model keeps a copy of its rows.

## What's proved

- `fit` rejects its outcomes exactly when one is impossible for the family, and lists the number of every such row, in order, and no other.
- A logistic fit in which one predictor separates yes from no, with or without ties at the boundary, never returns a model. Unless the data is also malformed, the failure names every such predictor, and no other.
- A model's `deviances()` never rise, and run from `null_deviance()` to `deviance()`. The solver's last deviance is that of the coefficients it ends on. The formula for deviance is only tested.

## What's only tested

- Coefficients, intervals, p-values and deviance tests, against 50-digit values for three published data sets (tests/reference.py). Predictions, against textbook formulas.
- That a converged fit is the best one, on random data, and that the unit of exposure changes only the baseline.
- Separation of counts, and by several predictors together, against an exact search on small grids.
- That about 5% of true Poisson samples get the warning and about 95% of their intervals hold the truth, by simulation.

Indexes and sizes are checked at run time.
