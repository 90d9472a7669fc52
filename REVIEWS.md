# Reviews

## 2027-01-06, of 2f87e79

Two bugs were found, and none in skipping rows.

### Bugs

**1. A logistic fit with rare yeses and one small group fails as "nearly separated", though its table fits.**

- Input: 52,002 rows of 0 or 1, with no sizes and no exposures. The predictors `b` and `c` are 1 in their own group, and 0 elsewhere.

  | Group | Rows | Yeses |
  |-|-|-|
  | neither | 50,000 | 50 |
  | `b` | 2,000 | 450 |
  | `c` | 2 | 1 |
- Right answer: odds ratios of 290.0323 for `b` and 999 for `c`, which are (450/1,550) / (50/49,950) and (1/1) / (50/49,950). Every group has both answers, so nothing is near separation, and no limit in NOTES.md applies. The same data as three rows with sizes gets those ratios, and rule 7 says that gathering changes none.
- What it did: `NotConverged`, "the data is nearly separated, or too extreme", even with `max_steps: 10000`. With 400 yeses in place of 450 it fits. It also fails on 50 of 50,000, 450 of 500 and 1 of 4, and on 5 of 50,000, 400 of 500 and 9 of 10.
- Data of this shape that does fit can be very slow. 10 of 650,000, 800 of 350,000 and 4 of 5 took 42 s, and 0.8 s without the last five rows and their predictor. README.md gives about 2 s for a million rows.

**2. Outcomes that two predictors separate, with ties, get a converged model if the values are decimals far from 0.**

- Input: logistic, with two readings of air pressure.

  | before | 1013.4 | 1013.6 | 1013.8 | 1013.7 | 1013.7 | 1013.1 |
  |-|-|-|-|-|-|-|
  | after | 1013.7 | 1013.7 | 1014.1 | 1014.1 | 1014.0 | 1013.4 |
  | outcome | 0 | 0 | 0 | 1 | 1 | 0 |
- Right answer: `:separated_by_combination` of both. Every yes rose by 0.3 or more, and every no by 0.3 or less. NOTES.md says that ties at the boundary count, and rule 4 that such data never gets a converged fit. There's no outlier. The same readings in whole tenths (10134 and so on), or less 1,000 (13.4 and so on), are refused in that way. As floats the ties are off by about 1 part in 10^12 of the spread, well within the 1 in 10^10 that NOTES.md allows for a tie.
- What it did: returned a model with odds ratios of 1.818e-122 and 9.179e123, intervals from 0 to infinity, and no warning. It predicts 0.17 (0.007 to 0.86) for 1013.5 and 1013.8.
- Poisson fits do it too: before = 36.51, 36.52, 36.53, 36.51, 36.55 and after = 36.54, 36.55, 36.56, 36.54, 36.56, with counts of 4, 4, 0, 2, 0.
- It's rare at those values, and common at larger ones. Of about 11,000 such sets of 5 to 8 rows, near 10,000 in tenths or 1,000 in hundredths, 15% got a model and 16% got `NotConverged` with no names.

### Named gaps, for the owner to decide

- **The goodness-of-fit test answers even where it doesn't apply.** README.md says that it's for rows that expect about five. Below that it calls a true model a poor fit: p was under 0.05 for 197 of 200 true Poisson samples (1,000 rows with a mean of 1), and 198 of 200 true tables (200 rows of size 2, at even odds). Should it be none there, as it is for rows of size 1?
- **A code for "unknown" hides an effect.** Ages 20, 30, 40, 50, 60, 999999999 with counts of 2, 4, 8, 16, 32, 10 give a ratio of 1.0000 (p-value 0.53), and only the warning about counts. With NaN and skipping it's 1.0718. That code in one row of two 0/1 predictors got the second called redundant.
- **A gamma average that's given as a total is fitted.** 1,000, 1,500, 1,500, 2,250 with sizes of 9, 1, 4, 4 and x = 0, 0, 1, 1 give a baseline of 250, where the totals give 1,050.
- **Yeses in a row that expects almost none bring no warning,** as the owner has settled. Doses 0, 1, 2, 3, 4, -8 with 1,192, 2,689, 5,000, 7,311, 8,808 of 10,000 and 20 of 20 have a `dispersion()` of 93,643, and the summary has no warning.
- **An impossible outcome in an incomplete row refuses the fit,** which is the open question in NOTES.md. It names the row, so no wrong answer comes of it.

### What else was tried

All through a caller that isn't committed.

- 120,000 random fits of the three families, with exposures, sizes, years and timestamps. None panicked or gave a NaN. 3,600 were refitted to 60 digits, and agreed to within a hundredth of a standard error. The p-values and predictions of 467 agreed too. Two fits and one `test_without` didn't converge, and all three were very nearly separated.
- 20,000 fits with holes, against the same rows deleted by hand. Every number, failure and list of skipped rows agreed.
- 30,000 sparse two-way tables, 30,000 fits with codes of up to 99999, and predictors that agree to 3 parts in 10^8. None failed to converge.
- 80,000 sets of whole numbers that a difference separates, with ties. None got a model. Nor did any of 9,000 separated sets with an outlier of 10^7 to 10^12.
- False warnings on 1,500 random designs. The worst had 15% of 300 samples, for rows of sizes 1, 3, 1, 1, 4, and the next 11%.
- Naming a separating combination among 30 to 400 predictors, which took at most 18 s, and levels next to 0 and 1.

## 2027-01-06, second review, of 5975242

The code hasn't changed since the review above, so this one looked elsewhere. Two more bugs were found. Neither gives a wrong ratio.

### Bugs

**3. True models get the warning far more often than 1 in 20, when rows are small and predictors are many.**

- Input: 1,000 people with 20 predictors, each of which is 1 with chance 0.25 and else 0. Each outcome is a fair coin. People with the same predictors are gathered into one row with a size, and the fit is logistic.
- Right answer: a warning for about 1 sample in 20, since the model is true (rule 6). NOTES.md allows 1 in 9, and only for very rare events or a tiny table.
- What it did: warned for 357 of 2,000 samples. Other true models, whose predictors are fair coins with no effect, went like this.

  | Data | Predictors | Fits that got the warning |
  |-|-|-|
  | 400 people at even odds, gathered | 6 | 110 of 2,000, which is right |
  | the same | 12 | 269 of 2,000 |
  | 60 rows of size 2, at even odds | 40 | 298 of 886 |
  | 200 Poisson counts with a mean of 0.25 | 20 | 46 of 1,000, which is right |
  | the same | 50 | 218 of 1,000 |
  | 200 Poisson counts with a mean of 0.5 | 100 | 261 of 298 |
  | the same, with a mean of 5 | 100 | 20 of 300, which is right |
- The figure can be large too. One sample of 400 people and 12 predictors was told that its yeses vary "3.70 times as much as a logistic model allows, so its intervals are too narrow". Its `dispersion()` was 1.04.

**4. A table fails to converge where its cases fit.** This is the reverse of bug 1.

- Input: logistic. It's README.md's dose table, and two people from another clinic.

  | dose | 1 | 2 | 3 | 4 | 2 | 100 |
  |-|-|-|-|-|-|-|
  | clinic | 0 | 0 | 0 | 0 | 1 | 1 |
  | yeses | 2 | 9 | 13 | 19 | 0 | 1 |
  | size | 20 | 20 | 20 | 20 | 1 | 1 |
- Right answer: coefficients of -3.4582, 1.4811 and -72.0799, so an odds ratio of 4.3980 for dose. A fit to 60 digits gives those. So does the package, for the 82 cases as single rows, and rule 7 says that gathering changes no ratio.
- What it did: `NotConverged`, "nearly separated, or too extreme", even with `max_steps: 10000`. With 95 or 105 in place of 100, it fits. Of the 59 doses from 10 to 300 in fives, the table failed for 13, and the cases for none.
- The clinic's own coefficient is barely determined, so an owner might call this "very nearly separated", which NOTES.md lets fail. It's counted because the two forms disagree, at a dose far inside README.md's limit of 10^5 times the usual.

### Named gaps, for the owner to decide

- **Rows of size 1 can bring the warning or hide it,** though README.md and NOTES.md say that they do neither. NOTES.md also names their faint weight, and the fallback to the model's own fit. Doses 0, 1, 2 with 5, 9, 3 yeses of 20 are warned about, and one more yes at a dose of 4,268 hides that. README.md's dose table has no warning, and one more no at 9,999 brings one. So does bug 4's table with its last two outcomes swapped, which is told of 10.68 times the variance.
- **Redundancy is judged on the floats, so rounding can pass for a predictor.** Take starts of 0.1, 60.2, 120.7, 180.4, 240.9, 300.3, lengths of 1.2, 0.7, 2.1, 1.5, 0.4, 1.8, ends that are their sums, and counts of 4, 2, 9, 5, 3, 7. Start, end and length are refused as redundant. As Unix times, with 1,700,000,000 added to each start and end, they get a model with ratios of 0 and infinity. Likewise a predictor that's 0.3 in some rows and 0.1 + 0.2 in others is fitted, or named as separating. Whoever fixes bug 2 should try these.
- **One event in a row that expects almost none brings no warning about counts.** README.md gives such a limit only for yeses. x = 0, 1, 2, 3, 4, -20 with counts of 10,000, 27,183, 73,891, 200,855, 545,982 and 1 has a `dispersion()` of 12,118, and no warning. A last count of 2 brings one.

### What else was tried

All through a caller that isn't committed.

- A million random data sets of the three families, mostly small, with skewed predictors, badly fitting outcomes, and sizes and exposures that span up to 10^8. Each model was also tested without each predictor. None panicked, and five fits and one `test_without` didn't converge. Their numbers weren't checked against a reference.
- 16,000 separated sets of up to 5,000 rows: an empty first group or cell, a slope within a group, squares and cubes of years, and scores of up to eight predictors. All were refused, and none with `NotConverged`. Each combination that was named was refused by itself, and up to 1,000 rows, none had a name to spare.
- 12,000 wide sets, mostly of 0/1 predictors, with up to one for every two rows. None failed to converge.
- False warnings among 5,000 rows of rare events, which were at most 17 of 200.
- A million rows that are sorted, rise and fall, or are nearly all tied. Each fit took under a second.
- Models with no predictors or one row, and summaries with empty or wide names, or a line break in one. A level of 0.999999999 is headed "100%".
