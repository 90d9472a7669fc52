import glm { Predictor, Separation }

import ./samples { column, floats }

const answers = [0.0, 0.0, 0.0, 1.0, 1.0, 1.0]

fn noise() -> Predictor { column("noise", [3, 1, 4, 1, 5, 2]) }

test "a predictor that separates yes from no is named, whichever way it runs, and with ties" {
  dose = column(
    "dose",
    each([1, 2, 3, 4, 5, 6], [9, 7, 8, 1, 3, 2], [1, 2, 3, 3, 5, 6], [0, 0, 0, 0, 0, 1]),
  )
  expect glm.fit(:logistic, [noise(), dose], answers) fails :separated_by(["dose"])
}

test "every predictor that separates is named, even among redundant or too many columns" {
  a = column("a", [1, 2])
  predictors = [a, column("flat", [5, 5]), Predictor { ..a, name: "b" }]
  expect glm.fit(:logistic, predictors, [0.0, 1.0]) fails :separated_by(["a", "b"])
}

test "the smallest gap separates, and a small overlap doesn't" {
  gap = Predictor { name: "x", values: [0.0, 0.5, 1.0, (1.0).nextafter(2.0), 1.5, 2.0] }
  overlap = Predictor { name: "x", values: [0.0, 0.5, 1.000001, 1.0, 1.5, 2.0] }
  expect glm.fit(:logistic, [gap], answers) fails :separated_by(["x"])
  expect glm.fit(:logistic, [overlap], answers) succeeds
}

test "a group with no events is named in a Poisson fit" {
  counts = floats([0, 0, 0, 2, 0, 5])
  expect glm.fit(
    :poisson,
    [noise(), column("treated", [1, 1, 1, 0, 0, 0])],
    counts,
  ) fails :separated_by(["treated"])

  // Unlike a yes, a count has a best value, so events at two doses pin the slope down.
  expect glm.fit(:poisson, [column("dose", [1, 2, 3, 5, 4, 6])], counts) succeeds
}

test "outcomes that are all the same have no finite intercept, unless they're counts above 0" {
  expect glm.fit(:logistic, [noise()], [each(0.0, 1.0); 6]) fails :same_outcomes
  expect glm.fit(:poisson, [noise()], [0.0; 6]) fails :same_outcomes
  expect glm.fit(each(glm.Family.poisson, glm.Family.gamma), [noise()], [1.0; 6]) succeeds
}

expect "{Separation.separated_by(["a", "b"])}"
  == "no finite coefficients fit best, because the outcomes are separated by 'a' and also by 'b'"
