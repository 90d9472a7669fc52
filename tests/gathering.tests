// Compares a table with its cases, spread out into a row for each.

import math
import random

import glm { Family, Interval, Model, Predictor }

import ./samples { Sample, agree, column }

// `cases` has the outcomes of each row's cases.
data Groups {
  family: Family,
  predictors: List<Predictor>,
  exposures: List<F64>,
  cases: List<List<F64>>,
}

// Small whole numbers, so that ties and separation are common.
fn random_groups(edit rng: random.Rng, family: Family) -> Groups {
  extra_rows = 1 + rng.below(5)
  predictors = List.filled_by(1 + rng.below(3), at => {
    // The first four rows keep the columns independent.
    corners = List.filled_by(4, row => if row == at { 3 } else { 1 })
    column("x{at}", corners + List.filled_by(extra_rows, _ => rng.below(5)))
  })

  cases = List.filled_by(4 + extra_rows, _ => {
    chance = F64(rng.below(3)) / 2.0
    List.filled_by(1 + rng.below(6), _ => match family {
      :logistic => if rng.float() < chance { 1.0 } else { 0.0 }
      :poisson => (4.0 * chance * rng.float()).floor()
      :gamma => rng.normal().exp()
    })
  })

  Groups { family, predictors, exposures: cases.map(_ => 0.5 + rng.float()), cases }
}

fn Groups.gathered(self) -> Sample {
  Sample {
    family: @family,
    predictors: @predictors,
    outcomes: @cases.map(row => math.sum(row)),
    exposures: @exposures,
    sizes: @cases.map(row => F64(row.size)),
  }
}

fn Groups.one_by_one(self) -> Sample { @gathered().spread(@cases.flat_map(row => row)) }

fn intervals(model: Model, groups: Groups) -> List<Interval> {
  [model.baseline()]
    + model.estimates().map(estimate => estimate.ratio)
    + model.predict(groups.predictors, groups.exposures)
}

test "gathering like cases changes no answer, and no separation" (seed: u32) {
  var rng = random.new(seed)
  groups = random_groups(edit rng, each(Family.all))
  cases = groups.one_by_one().fit() catch glm.Separation(cause) {
    expect groups.gathered().fit() fails glm.Separation(found) and match cause {
      // Several sets may do, and exact_separation.tests checks the one that's named.
      :separated_by_combination(_) => found is :separated_by_combination(_)
      else => found == cause
    }

    return
  }

  gathered = groups.gathered().fit()
  (found, expected) = (intervals(gathered, groups), intervals(cases, groups))
  expect agree(found.map(each => each.value), expected.map(each => each.value), 1e-5)
  expect gathered.deviances().reversed().is_sorted()
  expect gathered.test_against_null().drop.is_near(cases.test_against_null().drop, 1e-9)
  expect gathered.test_without(["x0"]).drop.is_near(cases.test_without(["x0"]).drop, 1e-9)
  if groups.family == :gamma { return }

  expect agree(found.map(each => each.low), expected.map(each => each.low), 1e-5)
  expect agree(found.map(each => each.high), expected.map(each => each.high), 1e-5)
  expect gathered.estimates()[0].p_value.is_near(cases.estimates()[0].p_value, 1e-5)
  expect gathered.test_against_null().p_value.is_near(cases.test_against_null().p_value, 1e-5)
}

fn report(sample: Sample) -> Text {
  model = sample.fit() catch e { return "{e}" }
  "{model.summary()} {model.estimates()} {model.deviances()} {model.dispersion() else 0.0}"
}

test "sizes that are all 1 are the same as none" (seed: u32) {
  var rng = random.new(seed)
  cases = random_groups(edit rng, each(Family.all)).one_by_one()
  expect report(Sample { ..cases, sizes: cases.outcomes.map(_ => 1.0) }) == report(cases)
}
