import random

import glm { Interval, Predictor }

import ./samples { Sample, clotting, doctors, exams }

test "a summary has the ratios, the deviance test and the warning" {
  expect doctors().fit().summary().lines() == [
    "        rate ratio  95% low  95% high  p-value",
    "smokes      1.5014   1.2169    1.8524   0.0002",
    "age         1.0872   1.0810    1.0934  <0.0001",
    "Deviance 69.18 on 7 degrees of freedom, down from 935.07 (p-value <0.0001)",
    "Warning: the counts vary 8.82 times as much as a Poisson model allows, so its intervals are too narrow and its p-values too small",
  ]
}

test "a summary's intervals are at the level in its heading" {
  expect clotting().uneven().fit().summary(level: 0.8).lines() == [
    "        mean ratio  80% low  80% high  p-value",
    "plasma      0.9858   0.9777    0.9941   0.0366",
    "lot         0.5012   0.2973    0.8448   0.0964",
    "Deviance 8.92 on 15 degrees of freedom, down from 15.85 (p-value 0.0207)",
  ]
}

test "a summary names the family's ratio and the level" {
  expect exams().fit().summary(level: 0.999).contains("odds ratio  99.9% low")
  expect clotting().fit().summary().contains("mean ratio")
  expect not clotting().fit().summary().contains("Warning")
}

test "a ratio far from 1 keeps its digits" {
  (unit, expected) = each((0.1, "3.424e6"), (-0.1, "2.920e-7"))
  values = exams().predictors[0].values.map(hours => hours * unit)
  expect Sample { ..exams(), predictors: [Predictor { name: "x", values }] }.fit()
    .summary()
    .contains(expected)
}

test "a ratio close to 1 keeps its digits" {
  values = exams().predictors[0].values.map(hours => hours * 36_000.0)
  summary = Sample { ..exams(), predictors: [Predictor { name: "x", values }] }.fit().summary()
  expect summary.lines()[1].words().list() == ["x", "1.0000418", "1.0000076", "1.0000760", "0.0167"]
}

test "a ratio that rounds up to a power of ten is written as one" {
  model = glm.fit(:poisson, [Predictor { name: "x", values: [0, 1] }], [1.0, 9_999_600.0])
  expect model.summary().lines()[1].words().get(1) == "1.000e7"
}

test "in any unit, the printed numbers give the effect and its interval" (seed: u32) {
  var rng = random.new(seed)
  unit = each(1.0, -1.0) * (10.0).pow(13.0 * rng.float() - 1.0)
  sample = each(exams(), doctors(), clotting())
  values = sample.predictors[0].values.map(value => value * unit)
  model = Sample { ..sample, predictors: [Predictor { name: "x", values }] }.fit()

  Interval { value, low, high } = model.estimates()[0].ratio
  reach = max(low.ln().abs(), high.ln().abs())
  words = model.summary().lines()[1].words().list()
  for at, ratio in [value, low, high] {
    expect words[at + 1].to_float() is some(shown) and shown.ln().is_near(ratio.ln(), 0.01 * reach)
  }
}

test "the example in README.md prints what it says" {
  night = Predictor { name: "night", values: [0, 0, 0, 1, 1, 1] }
  model = glm.fit(:poisson, [night], [4, 7, 5, 12, 9, 16], exposures: [8, 12, 10, 8, 6, 12])
  expect model.summary().lines() == [
    "       rate ratio  95% low  95% high  p-value",
    "night      2.6683   1.4844    4.7964   0.0010",
    "Deviance 0.22 on 4 degrees of freedom, down from 12.05 (p-value 0.0006)",
  ]

  shift = model.predict([Predictor { name: "night", values: [1] }], exposures: [8])[0]
  expect shift.value.to_fixed(1) == "11.4"
}

test "the dose table in README.md prints what it says" {
  dose = Predictor { name: "dose", values: [1, 2, 3, 4] }
  model = glm.fit(:logistic, [dose], [2, 9, 13, 19], sizes: [20, 20, 20, 20])
  expect model.summary().lines() == [
    "      odds ratio  95% low  95% high  p-value",
    "dose      4.3980   2.3704    8.1597  <0.0001",
    "Deviance 1.36 on 2 degrees of freedom, down from 36.09 (p-value <0.0001)",
  ]
}
