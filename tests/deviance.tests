// Deviance tests of a model's predictors.

import glm

import ./samples { clotting, column, doctors, exams, floats, matches }

test "tests against the null model match the reference" {
  expect matches(exams().fit().test_against_null(), 11.6661302937, 1, 0.000636482618522)
  expect matches(doctors().fit().test_against_null(), 865.885250486, 2, 9.44945750321e-189)
  expect matches(clotting().fit().test_against_null(), 5.67225154447, 2, 0.000136629806613)
}

test "tests of one predictor match the reference" {
  expect matches(doctors().fit().test_without(["smokes"]), 15.8294395283, 1, 6.93156025819e-5)
  expect matches(clotting().fit().test_without(["plasma"]), 4.59496743475, 1, 9.64254449947e-5)
}

test "the smaller model keeps the exposures" {
  (logistic, gamma) = (exams().uneven().fit(), clotting().uneven().fit())
  expect matches(logistic.test_against_null(), 11.2236547025, 1, 0.00080761295578)
  expect matches(logistic.test_without(["hours"]), 11.2236547025, 1, 0.00080761295578)
  expect matches(gamma.test_against_null(), 6.92782454384, 2, 0.0207449242542)
  expect matches(gamma.test_without(["plasma"]), 4.23782393458, 1, 0.0249197339353)
}

test "names count once, in any order, and have to be the model's" {
  model = doctors().fit()
  expect matches(model.test_without(["age", "smokes", "age"]), 865.885250486, 2, 9.44945750321e-189)
  expect matches(model.test_without([]), 0.0, 0, 1.0)
  expect model.test_without(["height"]) fails :unknown_predictor("height")
  expect model.test_without(["smokes"], max_steps: 1) fails glm.NotConverged { .. }
}

test "a predictor that adds nothing, or none at all, has a p-value of 1" {
  counts = floats([1, 6, 2, 5])
  useless = glm.fit(:poisson, [column("x", [0, 0, 1, 1])], counts).test_without(["x"])
  expect useless.drop >= 0.0 and useless.p_value.is_near(1.0, 1e-6)
  expect glm.fit(:poisson, [], counts).test_against_null().p_value == 1.0
}
