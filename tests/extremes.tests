// Gives the package the largest, the smallest and the oddest floats. A fit may fail, but nothing
// may panic, and a model may not report a number that's impossible.

import random

import glm { Family, Interval, Predictor }

import ./samples { Sample, agree, doctors, exams }

const sizes = [5e-324, 1e-300, 1e-150, 1e-17, 0.1, 1e8, 1e17, 1e150, 1e300, F64.max_value()]

// Most values are ordinary, so that many fits get as far as a model.
fn positive(edit rng: random.Rng) -> F64 {
  if rng.below(8) == 0 { sizes[rng.below(sizes.size)] } else { F64(1 + rng.below(5)) }
}

fn random_predictors(edit rng: random.Rng, count: Size, row_count: Size) -> List<Predictor> {
  List.filled_by(count, at => Predictor {
    name: "x{at}",
    values: List.filled_by(row_count, _ => F64(rng.below(3) - 1) * positive(edit rng)),
  })
}

fn random_outcome(edit rng: random.Rng, family: Family) -> F64 {
  match family {
    :logistic => F64(rng.below(2))
    :poisson => F64(min(rng.below(3), 1)) * positive(edit rng).floor()
    :gamma => positive(edit rng)
  }
}

fn is_ordered(interval: Interval) -> Bool { 0.0 <= interval.low <= interval.value <= interval.high }

test "extreme data never panics, or gets an impossible number" (seed: u32) {
  (family, is_table) = (each(Family.all), each(false, true))
  var rng = random.new(seed)
  for _ in 0..20 {
    (count, row_count) = (rng.below(4), 1 + rng.below(10))
    predictors = random_predictors(edit rng, count, row_count)
    var outcomes = List.filled_by(row_count, _ => random_outcome(edit rng, family))
    exposures = List.filled_by(row_count, _ => positive(edit rng))
    var cases = List.filled(row_count, 1.0)
    if is_table {
      for row, edit size in cases {
        size = positive(edit rng).ceil()
        if family == :logistic { outcomes[row] *= min(positive(edit rng).ceil(), size) }
      }
    }

    model = glm.fit(family, predictors, outcomes, exposures, sizes: cases) catch _ { continue }

    expect model.deviance() >= 0.0
    expect model.coefficients().all(coefficient => not coefficient.is_nan())
    expect is_ordered(model.baseline())
    for estimate in model.estimates() {
      expect is_ordered(estimate.ratio)
      expect 0.0 <= estimate.p_value <= 1.0
    }

    expect 0.0 <= model.test_against_null().p_value <= 1.0
    expect model.predict(predictors, exposures).all(prediction => is_ordered(prediction))
    expect model.predict(random_predictors(edit rng, count, 5)).all(each => is_ordered(each))
    expect not model.summary().contains("NaN")
  }
}

test "a row far beyond the fitted ones gets the limit of its prediction" {
  (unit, far) = each((1.0, 1e200), (1.0, F64.max_value()), (1e-300, 1e20))
  hours = Predictor { name: "hours", values: exams().predictors[0].values.map(each => each * unit) }
  model = Sample { ..exams(), predictors: [hours] }.fit()
  found = model.predict([Predictor { ..hours, values: [far, -far, 0.0] }])
  expect found[0] == Interval { value: 1.0, low: 1.0, high: 1.0 }
  expect found[1] == Interval { value: 0.0, low: 0.0, high: 0.0 }

  // The other rows don't disturb an ordinary one. These are the baseline's odds as probabilities.
  odds = [0.000537168429416, 0.534604531779]
  expect agree([found[2].low, found[2].high], odds.map(each => each / (1.0 + each)), 1e-6)
}

test "a ratio too large for a float is infinity, and its interval has no NaN" {
  tiny = Predictor { name: "x", values: [0.0, 5e-324] }
  ratio = glm.fit(:poisson, [tiny], [3.0, 5.0]).estimates()[0].ratio
  expect ratio == Interval { value: F64.infinity(), low: 0.0, high: F64.infinity() }
}
