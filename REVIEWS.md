# Reviews

## 2027-01-06, of 2f87e79

Two bugs were found, and none in skipping rows.

### Bugs

**1. A logistic fit with rare yeses and one small group fails as "nearly separated", though its table fits.**

- Input: 52,002 rows of 0 or 1, with no sizes and no exposures. The predictors `b` and `c` are 1 in their own group, and 0 elsewhere.

  | Group | Rows | Yeses |
  |-|-|-|
  | neither | 50,000 | 50 |
  | `b` | 2,000 | 450 |
  | `c` | 2 | 1 |
- Right answer: odds ratios of 290.0323 for `b` and 999 for `c`, which are (450/1,550) / (50/49,950) and (1/1) / (50/49,950). Every group has both answers, so nothing is near separation, and no limit in NOTES.md applies. The same data as three rows with sizes gets those ratios, and rule 7 says that gathering changes none.
- What it did: `NotConverged`, "the data is nearly separated, or too extreme", even with `max_steps: 10000`. With 400 yeses in place of 450 it fits. It also fails on 50 of 50,000, 450 of 500 and 1 of 4, and on 5 of 50,000, 400 of 500 and 9 of 10.
- Data of this shape that does fit can be very slow. 10 of 650,000, 800 of 350,000 and 4 of 5 took 42 s, and 0.8 s without the last five rows and their predictor. README.md gives about 2 s for a million rows.

**2. Outcomes that two predictors separate, with ties, get a converged model if the values are decimals far from 0.**

- Input: logistic, with two readings of air pressure.

  | before | 1013.4 | 1013.6 | 1013.8 | 1013.7 | 1013.7 | 1013.1 |
  |-|-|-|-|-|-|-|
  | after | 1013.7 | 1013.7 | 1014.1 | 1014.1 | 1014.0 | 1013.4 |
  | outcome | 0 | 0 | 0 | 1 | 1 | 0 |
- Right answer: `:separated_by_combination` of both. Every yes rose by 0.3 or more, and every no by 0.3 or less. NOTES.md says that ties at the boundary count, and rule 4 that such data never gets a converged fit. There's no outlier. The same readings in whole tenths (10134 and so on), or less 1,000 (13.4 and so on), are refused in that way. As floats the ties are off by about 1 part in 10^12 of the spread, well within the 1 in 10^10 that NOTES.md allows for a tie.
- What it did: returned a model with odds ratios of 1.818e-122 and 9.179e123, intervals from 0 to infinity, and no warning. It predicts 0.17 (0.007 to 0.86) for 1013.5 and 1013.8.
- Poisson fits do it too: before = 36.51, 36.52, 36.53, 36.51, 36.55 and after = 36.54, 36.55, 36.56, 36.54, 36.56, with counts of 4, 4, 0, 2, 0.
- It's rare at those values, and common at larger ones. Of about 11,000 such sets of 5 to 8 rows, near 10,000 in tenths or 1,000 in hundredths, 15% got a model and 16% got `NotConverged` with no names.

### Named gaps, for the owner to decide

- **The goodness-of-fit test answers even where it doesn't apply.** README.md says that it's for rows that expect about five. Below that it calls a true model a poor fit: p was under 0.05 for 197 of 200 true Poisson samples (1,000 rows with a mean of 1), and 198 of 200 true tables (200 rows of size 2, at even odds). Should it be none there, as it is for rows of size 1?
- **A code for "unknown" hides an effect.** Ages 20, 30, 40, 50, 60, 999999999 with counts of 2, 4, 8, 16, 32, 10 give a ratio of 1.0000 (p-value 0.53), and only the warning about counts. With NaN and skipping it's 1.0718. That code in one row of two 0/1 predictors got the second called redundant.
- **A gamma average that's given as a total is fitted.** 1,000, 1,500, 1,500, 2,250 with sizes of 9, 1, 4, 4 and x = 0, 0, 1, 1 give a baseline of 250, where the totals give 1,050.
- **Yeses in a row that expects almost none bring no warning,** as the owner has settled. Doses 0, 1, 2, 3, 4, -8 with 1,192, 2,689, 5,000, 7,311, 8,808 of 10,000 and 20 of 20 have a `dispersion()` of 93,643, and the summary has no warning.
- **An impossible outcome in an incomplete row refuses the fit,** which is the open question in NOTES.md. It names the row, so no wrong answer comes of it.

### What else was tried

All through a caller that isn't committed.

- 120,000 random fits of the three families, with exposures, sizes, years and timestamps. None panicked or gave a NaN. 3,600 were refitted to 60 digits, and agreed to within a hundredth of a standard error. The p-values and predictions of 467 agreed too. Two fits and one `test_without` didn't converge, and all three were very nearly separated.
- 20,000 fits with holes, against the same rows deleted by hand. Every number, failure and list of skipped rows agreed.
- 30,000 sparse two-way tables, 30,000 fits with codes of up to 99999, and predictors that agree to 3 parts in 10^8. None failed to converge.
- 80,000 sets of whole numbers that a difference separates, with ties. None got a model. Nor did any of 9,000 separated sets with an outlier of 10^7 to 10^12.
- False warnings on 1,500 random designs. The worst had 15% of 300 samples, for rows of sizes 1, 3, 1, 1, 4, and the next 11%.
- Naming a separating combination among 30 to 400 predictors, which took at most 18 s, and levels next to 0 and 1.
