// Worked examples of fits that skip the rows with a missing value.

import glm { Family, Length, Predictor }

import ./samples { Sample, column, doses, rounded, shown }

const hole = F64.nan()
const infinity = F64.infinity()

fn with_x(family: Family, values: [F64], outcomes: [F64]) -> Sample {
  Sample { family, predictors: [Predictor { name: "x", values }], outcomes }
}

fn shifts() -> Sample {
  Sample {
    family: :poisson,
    predictors: [Predictor { name: "night", values: [0, 0, hole, 0, 1, 1, 1, 1] }],
    outcomes: [4, 7, 30, 5, 12, 9, 3, 16],
    exposures: [8, 12, 9, 10, 8, 6, hole, 12],
  }
}

test "rows with no predictor or no exposure are skipped, and listed" {
  model = shifts().fit_skipping()
  expect model.skipped_rows() == [3, 7]
  expect shown(model.estimates()[0].ratio) == "2.6683 1.4844 4.7964"
  expect rounded([model.deviance(), model.null_deviance()]) == "0.2195 12.0491"
  expect model.residual_degrees() == 4
}

test "a missing value is refused unless skipping is asked for" {
  Sample { family, predictors, outcomes, exposures, .. } = shifts()
  expect glm.fit(family, predictors, outcomes, exposures) fails :predictor_not_finite("night", [3])
  expect glm.fit(:poisson, [], [3, hole]) fails :impossible_outcomes(:poisson, [2])
}

test "predicting refuses a missing value, even from a model that skipped some" {
  model = shifts().fit_skipping()
  unknown = Predictor { name: "night", values: [hole] }
  expect model.predict([unknown]) fails :predictor_not_finite("night", [1])
  expect model.predict([column("night", [1])], [hole]) fails :impossible_exposures([1])
}

test "a row with no size is skipped" {
  deaths = with_x(:logistic, [1, 2, 2.5, 3, 4, 5], [2, 9, hole, 13, 19, 7])
  (sample, skipped) = each<(Sample, List<Int>)>(
    (Sample { ..deaths, sizes: [20, 20, 20, 20, 20, hole] }, [3, 6]),
    (doses(), []),
  )

  model = sample.fit_skipping()
  expect model.skipped_rows() == skipped
  expect shown(model.estimates()[0].ratio) == "4.3980 2.3704 8.1597"
  expect model.test_goodness_of_fit() is some(found) and rounded([found.p_value]) == "0.5078"
}

test "a row with two holes is listed once" {
  paid = with_x(:gamma, [hole, 0, 0, 1, 1], [700, 9000, 1500, 6000, 9000])
  model = Sample { ..paid, sizes: [hole, 9, 1, 4, 4] }.fit_skipping()
  expect model.skipped_rows() == [1] and model.residual_degrees() == 2
  expect shown(model.estimates()[0].ratio) == "1.7857 0.6282 5.0762"
}

test "a test without the predictor that had the holes uses the model's rows" {
  night = column("night", [0, 0, 0, 0, 1, 1, 1, 1])
  staff = Predictor { name: "staff", values: [1, 2, hole, 3, 1, hole, 2, 3] }
  model = glm.fit(:poisson, [night, staff], [4, 7, 20, 9, 10, 2, 15, 22], skip_incomplete: true)
  expect model.skipped_rows() == [3, 6]
  expect rounded(model.estimates().map(each => each.ratio.value)) == "2.3500 1.4772"

  found = model.test_without(["staff"])
  expect rounded([found.drop, found.p_value]) == "6.5505 0.0105" and found.degrees == 1
}

test "a code for unknown is skipped, once it's turned into a missing value" {
  coded_ages: List<F64> = [20, 30, 40, 50, 60, 999999999]
  ages = coded_ages.map(age => if age == 999999999.0 { F64.nan() } else { age })
  model = with_x(:poisson, ages, [2, 4, 8, 16, 32, 10]).fit_skipping()
  expect model.skipped_rows() == [6]
  expect shown(model.estimates()[0].ratio) == "1.0718 1.0474 1.0968"
}

test "a skipped row doesn't hide separation" {
  dose = column("dose", [1, 2, 3, 4, 1])
  age = Predictor { name: "age", values: [30, 50, 40, 35, hole] }
  sample = Sample { family: :logistic, predictors: [dose, age], outcomes: [0, 0, 1, 1, 1] }
  expect sample.fit_skipping() fails :separated_by(["dose"])
}

test "skipped rows don't count toward the rows that a fit needs" {
  expect with_x(:poisson, [hole, 1], [3, hole]).fit_skipping() fails :no_rows
  expect with_x(:poisson, [], []).fit_skipping() fails :no_rows
  expect with_x(:poisson, [hole, 1], [3, 5]).fit_skipping() fails :too_few_rows(2)
}

test "infinity isn't missing" {
  sample = with_x(:poisson, [infinity, 1, 2, hole], [3, 5, 4, 8])
  expect sample.fit_skipping() fails :predictor_not_finite("x", [1])
}

test "a list of the wrong length is refused, even if its extra value is missing" {
  (sample, long) = (with_x(:poisson, [hole, 1, 2, 3], [3, 5, 4, 8]), [0.0, 1.0, 2.0, 3.0, hole])
  length = Length { expected: 4, found: 5 }
  expect with_x(:poisson, long, sample.outcomes).fit_skipping() fails :wrong_predictor_length(
    "x",
    found,
  ) and found == length
  expect Sample { ..sample, exposures: long[..] }.fit_skipping() fails :wrong_exposure_length(found)
    and found == length
  expect Sample { ..sample, sizes: long[..] }.fit_skipping() fails :wrong_size_length(found)
    and found == length
}

test "with skipping, a wrong length is reported before a bad value, but after a bad outcome" {
  sample = Sample { ..with_x(:poisson, [1, infinity, 3, 4], [3, 5, 4, 8]), exposures: [1, 1, 1] }
  expect sample.fit() fails :predictor_not_finite("x", [2])
  expect sample.fit_skipping() fails :wrong_exposure_length(Length { expected: 4, found: 3 })

  negative = Sample { ..sample, outcomes: [3, 5, -4, 8] }
  expect negative.fit_skipping() fails :impossible_outcomes(:poisson, [3])
}

test "a failure numbers the rows as they were given" {
  sample = with_x(:poisson, [hole, 1, 2, 3, 4], [3, hole, 4, 8, 6])
  zeros: List<F64> = [0, 0, 1, 0, 1]
  expect Sample { ..sample, exposures: zeros }.fit_skipping() fails :impossible_exposures([4])
  expect Sample { ..sample, sizes: zeros }.fit_skipping() fails :impossible_sizes([4])

  far = with_x(:poisson, [hole, infinity, infinity, 3, -infinity], sample.outcomes)
  expect far.fit_skipping() fails :predictor_not_finite("x", [3, 5])
  negative = Sample { ..sample, outcomes: [3, hole, 4, -8, 6] }
  expect negative.fit_skipping() fails :impossible_outcomes(:poisson, [4])
}

test "an impossible outcome is reported even in an incomplete row" {
  counts = with_x(:poisson, [0, hole, 2, 3], [hole, each(-1.0, 2.5, infinity), 4, 8])
  expect counts.fit_skipping() fails :impossible_outcomes(:poisson, [2])

  // A missing size sets no limit on the yeses.
  yeses = Sample { ..with_x(:logistic, [0, hole, 2], [11, 11, 11]), sizes: [hole, 10, 10] }
  expect yeses.fit_skipping() fails :impossible_outcomes(:logistic, [2, 3])
}

test "a count of -1 is refused in a row that has no predictor" {
  counts = with_x(:poisson, [hole, 1, 2, 3], [-1, 5, 4, 8])
  expect counts.fit_skipping() fails :impossible_outcomes(:poisson, [1])
}

test "a fit that skips rows can still run out of steps" {
  Sample { family, predictors, outcomes, .. } = with_x(:poisson, [hole, 1, 2, 3], [3, 5, 40, 800])
  expect glm.fit(
    family,
    predictors,
    outcomes,
    max_steps: 1,
    skip_incomplete: true,
  ) fails glm.NotConverged { reason: :step_limit, .. }
}

test "the summary counts the skipped rows, after the deviance" {
  expect shifts().fit_skipping().summary().lines() == [
    "       rate ratio  95% low  95% high  p-value",
    "night      2.6683   1.4844    4.7964   0.0010",
    "Deviance 0.22 on 4 degrees of freedom, down from 12.05 (p-value 0.0006)",
    "Skipped 2 of 8 rows for missing values",
  ]
}

test "the line about skipping comes before a warning" {
  lines = with_x(:poisson, [0, 0, hole, 1, 1], [1, 40, 7, 2, 90]).fit_skipping().summary().lines()
  expect lines.size == 5 and lines[3] == "Skipped 1 of 5 rows for missing values"
  expect lines[2].starts_with("Deviance") and lines[4].starts_with("Warning")
}

test "the summary says nothing of skipping if no row was skipped" {
  summary = doses().fit_skipping().summary()
  expect summary == doses().fit().summary() and not summary.contains("Skipped")
}
