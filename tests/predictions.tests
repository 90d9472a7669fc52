import glm { Interval, Predictor }

import ./samples { Sample, agree, clotting, column, doctors, exams, shown, value_and_ends }

fn values(predictions: [Interval]) -> List<F64> { predictions.map(prediction => prediction.value) }

test "each predicted probability has its own interval, which matches the reference" {
  found = exams().uneven().fit().predict([column("hours", [1, 3, 6])], [1.0, 2.0, 0.5], level: 0.8)
  expect agree(
    found.flat_map(value_and_ends),
    [
      0.0308669149925, 0.00658916963111, 0.132651309356,
      0.588316449683, 0.371587729087, 0.775465037829,
      0.974333961557, 0.668568532896, 0.998602194617,
    ],
    1e-6,
  )
}

test "each predicted count has its own interval, which matches the reference" {
  rows = [column("smokes", [0, 1, 1]), column("age", [45, 62, 90])]
  found = doctors().fit().predict(rows, [1000.0, 250.0, 10.0], level: 0.8)
  expect agree(
    found.flat_map(value_and_ends),
    [
      1.04412257808, 0.903159852216, 1.20708638164,
      1.62282739472, 1.54110733814, 1.7088808079,
      0.674103536815, 0.604487794384, 0.751736565351,
    ],
    1e-6,
  )
}

test "each predicted mean has its own interval, which matches the reference" {
  rows = [column("plasma", [8, 50, 120]), column("lot", [0, 1, 1])]
  found = clotting().uneven().fit().predict(rows, [1.0, 3.0, 0.5], level: 0.8)
  expect agree(
    found.flat_map(value_and_ends),
    [
      35.5723865914, 22.5618338344, 56.0856310303,
      29.3946367919, 20.1321649587, 42.9186167459,
      1.80649826063, 0.843528673907, 3.86879079113,
    ],
    1e-6,
  )
}

test "a logistic model predicts probabilities, which stay between 0 and 1" {
  predictions = exams().fit().predict([column("hours", [2, 4, -1_000_000, 1_000_000])])
  expect agree(values(predictions), [0.255703182, 0.874447502, 0.0, 1.0])
  expect predictions.all(each => 0.0 <= each.low <= each.value <= each.high <= 1.0)
}

test "a group's predicted count has the textbook interval, scaled by the exposure" {
  model =
    glm.fit(:poisson, [column("night", [0, 0, 1, 1])], [3.0, 6.0, 10.0, 15.0], [1.0, 2.0, 2.0, 3.0])
  night = model.predict([column("night", [1])], exposures: [8.0], level: 0.9)[0]
  factor = (1.64485362695147 / (25.0).sqrt()).exp()
  expect agree([night.value, night.low, night.high], [40.0, 40.0 / factor, 40.0 * factor])
  expect agree(values(model.predict([column("night", [0, 1])])), [3.0, 5.0])
}

test "a gamma prediction at the origin is the baseline" {
  found = clotting().fit().predict([column("plasma", [0]), column("lot", [0])])[0]
  expect agree([found.low, found.high], [44.4500398035, 96.9771543128], 1e-6)
}

test "the unit of exposure changes no prediction" {
  sample = each(exams(), doctors(), clotting())
  hours = List.filled_by(sample.outcomes.size, at => F64(1 + at % 4))
  minutes = hours.map(each => each * 60.0)
  by_hour = Sample { ..sample, exposures: hours }.fit().predict(sample.predictors, hours)
  by_minute = Sample { ..sample, exposures: minutes }.fit().predict(sample.predictors, minutes)
  expect agree(by_minute.flat_map(value_and_ends), by_hour.flat_map(value_and_ends), 1e-6)
}

test "predictors are matched by name, and others are ignored" {
  model = doctors().fit()
  (smokes, age) = (column("smokes", [1]), column("age", [55]))
  other = Predictor { name: "height", values: [F64.nan(), 1.0] }
  expect model.predict([other, age, smokes]) == model.predict([smokes, age])
  expect model.predict([column("smokes", []), column("age", [])]) == []
}

test "a model with no predictors predicts for each exposure, or else once" {
  model = glm.fit(:poisson, [], [2.0, 4.0])
  expect agree(values(model.predict([], [1.0, 10.0])), [3.0, 30.0])
  expect agree(values(model.predict([])), [3.0])
}

test "a model with no predictors predicts for each row of a predictor that it ignores" {
  found = glm.fit(:poisson, [], [2.0, 4.0]).predict([column("x", [1, 2, 3])])
  expect found.size == 3 and found.all(each => shown(each) == "3.0000 1.3478 6.6776")
}

test "bad rows for a prediction are refused" {
  model = doctors().fit()
  (smokes, age) = (column("smokes", [1]), column("age", [55]))
  expect model.predict([smokes]) fails :missing_predictor("age")
  expect model.predict([smokes, age, age]) fails :repeated_name("age")
  expect model.predict([smokes, column("age", [1, 2])]) fails :wrong_predictor_length("age", _)
  expect model.predict([
    smokes,
    Predictor { ..age, values: [F64.nan()] },
  ]) fails :predictor_not_finite("age", [1])
  expect model.predict([smokes, age], [0.0]) fails :impossible_exposures([1])
}
