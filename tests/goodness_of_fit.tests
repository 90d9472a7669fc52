// The goodness-of-fit test: its answers, and which models get it.

import random

import glm { Family, Predictor }

import ./samples { clotting, doctors, doses, exams, floats, matches, rounded, runs, table_of }
import ./simulation { draw_count, draw_yeses }

test "goodness of fit is tested for counts if degrees are left, and not for single answers or amounts" {
  expect doctors().fit().test_goodness_of_fit() is some(found)
    and matches(found, 69.1820803831, 7, 2.16135399203e-12)
  expect each(exams(), clotting()).fit().test_goodness_of_fit() is none
  expect glm.fit(:poisson, [], [3.0]).test_goodness_of_fit() is none
}

test "goodness of fit is tested for yeses if every size is 2 or more" {
  expect doses().fit().test_goodness_of_fit() is some(found)
    and found.degrees == 2
    and rounded([found.drop, found.p_value]) == "1.3552 0.5078"

  // There are enough large rows to make up for the few events that the first one expects.
  (family, size) = (each(Family.all), each(1, 2))
  (xs, totals) = (List.filled_by(13, row => row), [1] + List.filled_by(12, row => 45 + row))
  tested = table_of(family, xs, totals, [size] + List.filled(12, 100)).fit().test_goodness_of_fit()
  expect (tested is not none) == (family == :poisson or (family == :logistic and size == 2))
}

test "there's no test where rows expect too few events" {
  counts = runs([(368, 0.0), (368, 1.0), (184, 2.0), (61, 3.0), (15, 4.0), (4, 5.0)])
  expect glm.fit(:poisson, [], counts).test_goodness_of_fit() is none

  yeses = runs([(50, 0.0), (100, 1.0), (50, 2.0)])
  expect glm.fit(:logistic, [], yeses, sizes: List.filled(200, 2.0)).test_goodness_of_fit() is none
}

test "the limit is twice the square root of the degrees of freedom" {
  // The sums are 4.17 and 3.57, and the limit is 4.
  expect glm.fit(:poisson, [], floats([0, 1, 1, 2, 2])).test_goodness_of_fit() is none
  expect glm.fit(:poisson, [], floats([0, 1, 1, 2, 3])).test_goodness_of_fit() is some(found)
    and rounded([found.p_value]) == "0.3247"
}

// Of 200 samples from a true model, how many get the test, and how many of those are called a poor
// fit. An ordinary row expects `events`, or that many of its rarer answer.
fn verdicts(family: Family, row_count: Size, events: F64, log_odds: F64) -> (Int, Int) {
  var rng = random.new(1), tested = 0, rejected = 0
  size = if family == :poisson { 2.0 } else { (events * (1.0 + log_odds.abs().exp())).ceil() }
  for _ in 0..200 {
    xs = List.filled_by(row_count, _ => rng.normal())
    totals = xs.map(x => if family == :poisson {
      draw_count(edit rng, events * (0.3 * x).exp())
    } else {
      draw_yeses(edit rng, size, log_odds + 0.3 * x)
    })

    predictors = [Predictor { name: "x", values: xs }]
    model = glm.fit(family, predictors, totals, sizes: xs.map(_ => size)) catch glm.Separation(_) {
      continue
    }

    found = model.test_goodness_of_fit() else continue
    tested += 1
    if found.p_value < 0.05 { rejected += 1 }
  }

  (tested, rejected)
}

test "a true model is seldom called a poor fit, and is tested if its rows expect plenty" {
  (family, log_odds) =
    each((Family.poisson, 0.0), (:logistic, 0.0), (:logistic, -3.0), (:logistic, 3.0))
  (row_count, events) = (each(8, 50, 300), each(1.0, 2.5, 5.5, 12.0, 30.0))
  (tested, rejected) = verdicts(family, row_count, events, log_odds)

  // Near the limit about 8% are, and this is three standard deviations more.
  expect rejected <= 27
  if events == 30.0 { expect tested == 200 }
}

test "a sum that's exactly at the limit gets the test, whatever the unit of exposure" {
  hours = [each(1.0, 0.1, 7.0, 60.0, 1e-200, 1e200); 2]
  expect glm.fit(:poisson, [], [0, 2], hours).test_goodness_of_fit() is not none
  expect glm.fit(:logistic, [], [1, 3], hours, sizes: [4, 4]).test_goodness_of_fit() is not none
}
