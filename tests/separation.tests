import math
import random

import glm { Family, Predictor, Separation }

import ./samples { column, floats }

const answers = [0.0, 0.0, 0.0, 1.0, 1.0, 1.0]

fn noise() -> Predictor { column("noise", [3, 1, 4, 1, 5, 2]) }

test "a predictor that separates yes from no is named, whichever way it runs, and with ties" {
  dose = column(
    "dose",
    each([1, 2, 3, 4, 5, 6], [9, 7, 8, 1, 3, 2], [1, 2, 3, 3, 5, 6], [0, 0, 0, 0, 0, 1]),
  )
  expect glm.fit(:logistic, [noise(), dose], answers) fails :separated_by(["dose"])
}

test "every predictor that separates is named, even among redundant or too many columns" {
  a = column("a", [1, 2])
  predictors = [a, column("flat", [5, 5]), Predictor { ..a, name: "b" }]
  expect glm.fit(:logistic, predictors, [0.0, 1.0]) fails :separated_by(["a", "b"])
}

test "the smallest gap separates, and a small overlap doesn't" {
  gap = Predictor { name: "x", values: [0.0, 0.5, 1.0, (1.0).nextafter(2.0), 1.5, 2.0] }
  overlap = Predictor { name: "x", values: [0.0, 0.5, 1.000001, 1.0, 1.5, 2.0] }
  expect glm.fit(:logistic, [gap], answers) fails :separated_by(["x"])
  expect glm.fit(:logistic, [overlap], answers) succeeds
}

test "a group with no events is named in a Poisson fit" {
  counts = floats([0, 0, 0, 2, 0, 5])
  expect glm.fit(
    :poisson,
    [noise(), column("treated", [1, 1, 1, 0, 0, 0])],
    counts,
  ) fails :separated_by(["treated"])

  // Unlike a yes, a count has a best value, so events at two doses pin the slope down.
  expect glm.fit(:poisson, [column("dose", [1, 2, 3, 5, 4, 6])], counts) succeeds
}

test "outcomes that are all the same have no finite intercept, unless they're counts above 0" {
  expect glm.fit(:logistic, [noise()], [each(0.0, 1.0); 6]) fails :same_outcomes
  expect glm.fit(:poisson, [noise()], [0.0; 6]) fails :same_outcomes
  expect glm.fit(each(Family.poisson, Family.gamma), [noise()], [1.0; 6]) succeeds
}

test "predictors that only separate together are named, without those that play no part" {
  income = column("income", [1, 4, 7, 3, 6, 9])
  costs = column("costs", [2, 5, 9, 1, 5, 8])
  expect glm.fit(:logistic, [noise(), income, costs], answers) fails :separated_by_combination([
    "income", "costs",
  ])
}

test "a tie that rounding has broken still counts as a tie" {
  a = Predictor { name: "a", values: [0.1, 0.0, 0.3, 0.2, 0.4, 0.0, 0.15] }
  b = Predictor { name: "b", values: [0.2, 0.1, 0.0, 0.1, 0.1, 0.3, 0.15] }
  expect glm.fit(:logistic, [a, b], floats([0, 0, 0, 1, 1, 1, 0])) fails :separated_by_combination([
    "a", "b",
  ])
}

test "a combination that overlaps by 1 part in 10^8 isn't called separated" {
  // The sum of a and b is at most 3 for each no, but for the last, and at least 3 for each yes.
  a = column("a", [1, 0, 3, 0, 4, 1, 2])
  b = Predictor { name: "b", values: [0.0, 2.0, 0.0, 3.0, 1.0, 4.0, 1.0 + 3e-8] }
  expect glm.fit(:logistic, [a, b], floats([0, 0, 1, 1, 1, 1, 0])) succeeds
}

test "a baseline group with no events is found, though it has no column of its own" {
  groups = [column("east", [0, 0, 1, 1, 0, 0]), column("west", [0, 0, 0, 0, 1, 1])]
  expect glm.fit(:poisson, groups, floats([0, 0, 3, 1, 0, 2])) fails :separated_by_combination([
    "east", "west",
  ])
}

test "far outliers aren't mistaken for separation" {
  far = each(1_000_000, 1_000_000_000_000, 1_000_000_000_000_000)
  sign = each(1, -1)
  x = column("x", [1, 2, 3, 4, 5, 6, 7, far, 2 * far, 3 * far, 4 * far].map(each => sign * each))
  z = column("z", [1, 5, 2, 4, 3, 1, 5, 3, 3, 3, 3])
  expect glm.fit(:logistic, [x, z], floats([0, 0, 0, 0, 0, 0, 0, 1, 0, 1, 0])) succeeds
}

test "a far outlier doesn't hide a combination that separates" {
  // The counts of 0 are all on one side of the line through the other two rows.
  x = Predictor { name: "x", values: [6800.0, -1.9, 0.078, -4.3, 0.45] }
  z = column("z", [0, 2, 0, 2, each(-10_000_000, -999_999_999, -99_999_999_999)])
  expect glm.fit(:poisson, [x, z], floats([0, 0, 0, 3, 1])) fails :separated_by_combination([
    "x", "z",
  ])
}

fn cross(a: [Int; 3], b: [Int; 3]) -> [Int; 3] {
  [a[1] * b[2] - a[2] * b[1], a[2] * b[0] - a[0] * b[2], a[0] * b[1] - a[1] * b[0]]
}

// An exact model for two independent predictors. If any line separates the points, then one that
// passes through two of them does.
fn some_line_separates(family: Family, rows: [[Int; 3]], outcomes: [Int]) -> Bool {
  rows.any(a => rows.any(b => {
    line = cross(a, b)
    sides = rows.map(row => row[0] * line[0] + row[1] * line[1] + row[2] * line[2])
    var fits = sides.any(side => side != 0)
    for at, side in sides {
      if side < 0 and outcomes[at] > 0 { fits = false }
      if side > 0 and (outcomes[at] == 0 or family == :poisson) { fits = false }
    }

    fits
  }))
}

test "on small grids, a fit is refused as separated just when a line separates it" (seed: u32) {
  family = each(Family.logistic, Family.poisson)
  var rng = random.new(seed)
  for _ in 0..10 {
    // The first three rows keep the columns independent.
    corners: List<[Int; 3]> = [[1, 0, 0], [1, 3, 1], [1, 1, 2]]
    rows = corners + List.filled_by(rng.below(7), _ => [1, rng.below(4), rng.below(4)])
    outcomes =
      rows.map(_ => if family == :logistic { rng.below(2) } else { max(rng.below(7) - 3, 0) })
    predictors = [column("a", rows.map(row => row[1])), column("b", rows.map(row => row[2]))]
    if some_line_separates(family, rows, outcomes) {
      expect glm.fit(family, predictors, floats(outcomes)) fails Separation(_)
    } else {
      expect glm.fit(family, predictors, floats(outcomes)) succeeds
    }
  }
}

test "a hidden rule on three of many predictors is found" (seed: u32) {
  var rng = random.new(seed)
  predictors = List.filled_by(7, at => Predictor {
    name: "x{at}",
    values: List.filled_by(200, _ => rng.normal()),
  })

  outcomes = List.filled_by(200, row => {
    score = predictors[1].values[row] - predictors[2].values[row] + predictors[5].values[row]
    if score > 0.3 { 1.0 } else { 0.0 }
  })

  expect glm.fit(:logistic, predictors, outcomes) fails :separated_by_combination([
    "x1", "x2", "x5",
  ])
}

test "a rule that needs all of twelve predictors is found" {
  var rng = random.new(1)
  predictors = List.filled_by(12, at => Predictor {
    name: "x{at}",
    values: List.filled_by(400, _ => rng.normal()),
  })

  outcomes = List.filled_by(400, row => {
    if math.sum_of(predictors, predictor => predictor.values[row]) > 0.0 { 1.0 } else { 0.0 }
  })

  expect glm.fit(:logistic, predictors, outcomes) fails Separation.separated_by_combination(names)
    and names == predictors.map(predictor => predictor.name)
}
