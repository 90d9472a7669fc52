// Compares a table with its cases, spread out into a row for each.

import math
import random

import glm { Family, Interval, Model, Predictor }

import ./samples { Sample, agree, column }

// A table's cases. For each row, `outcomes` has those of its cases.
data Cases {
  family: Family,
  predictors: List<Predictor>,
  exposures: List<F64>,
  outcomes: List<List<F64>>,
}

// Small whole numbers, so that ties and separation are common.
fn random_cases(edit rng: random.Rng, family: Family) -> Cases {
  extra_rows = 1 + rng.below(5)
  predictors = List.filled_by(1 + rng.below(3), at => {
    // The first four rows keep the columns independent.
    corners = List.filled_by(4, row => if row == at { 3 } else { 1 })
    column("x{at}", corners + List.filled_by(extra_rows, _ => rng.below(5)))
  })

  outcomes = List.filled_by(4 + extra_rows, _ => {
    chance = F64(rng.below(3)) / 2.0
    List.filled_by(1 + rng.below(6), _ => match family {
      :logistic => if rng.float() < chance { 1.0 } else { 0.0 }
      :poisson => (4.0 * chance * rng.float()).floor()
      :gamma => rng.normal().exp()
    })
  })

  Cases { family, predictors, exposures: outcomes.map(_ => 0.5 + rng.float()), outcomes }
}

fn Cases.gathered(self) -> Sample {
  Sample {
    family: @family,
    predictors: @predictors,
    outcomes: @outcomes.map(row => math.sum(row)),
    exposures: @exposures,
    sizes: @outcomes.map(row => F64(row.size)),
  }
}

fn Cases.one_by_one(self) -> Sample { @gathered().spread(@outcomes.flat_map(row => row)) }

fn intervals(model: Model, cases: Cases) -> List<Interval> {
  [model.baseline()]
    + model.estimates().map(estimate => estimate.ratio)
    + model.predict(cases.predictors, cases.exposures)
}

test "gathering like cases changes no answer, and no separation" (seed: u32) {
  var rng = random.new(seed)
  cases = random_cases(edit rng, each(Family.all))
  singles = cases.one_by_one().fit() catch glm.Separation(cause) {
    expect cases.gathered().fit() fails glm.Separation(found) and match cause {
      // Several sets may do, and exact_separation.tests checks the one that's named.
      :separated_by_combination(_) => found is :separated_by_combination(_)
      else => found == cause
    }

    return
  }

  gathered = cases.gathered().fit()
  (found, expected) = (intervals(gathered, cases), intervals(singles, cases))
  expect agree(found.map(each => each.value), expected.map(each => each.value), 1e-5)
  expect gathered.deviances().reversed().is_sorted()
  expect gathered.test_against_null().drop.is_near(singles.test_against_null().drop, 1e-9)
  expect gathered.test_without(["x0"]).drop.is_near(singles.test_without(["x0"]).drop, 1e-9)
  if cases.family == :gamma { return }

  expect agree(found.map(each => each.low), expected.map(each => each.low), 1e-5)
  expect agree(found.map(each => each.high), expected.map(each => each.high), 1e-5)
  expect gathered.estimates()[0].p_value.is_near(singles.estimates()[0].p_value, 1e-5)
  expect gathered.test_against_null().p_value.is_near(singles.test_against_null().p_value, 1e-5)
}

fn report(sample: Sample) -> Text {
  model = sample.fit() catch e { return "{e}" }
  "{model.summary()} {model.estimates()} {model.deviances()} {model.dispersion() else 0.0}"
}

test "sizes that are all 1 are the same as none" (seed: u32) {
  var rng = random.new(seed)
  singles = random_cases(edit rng, each(Family.all)).one_by_one()
  expect report(Sample { ..singles, sizes: singles.outcomes.map(_ => 1.0) }) == report(singles)
}
