// The warning, where rows are small and predictors are many.

import random

import glm { Family, Model, Predictor }

import ./indicators { indicators }
import ./samples { Sample, column, floats, rounded }
import ./simulation { count_warned, draw_count, draw_yeses, simulated }

// Rows of predictors that are 1 with this chance, and otherwise 0.
fn coins(edit rng: random.Rng, row_count: Size, count: Size, chance: F64) -> List<List<Int>> {
  List.filled_by(row_count, _ => List.filled_by(count, _ => if rng.chance(chance) { 1 } else { 0 }))
}

fn as_predictors(rows: [List<Int>]) -> List<Predictor> {
  List.filled_by(rows[0].size, at => column("x{at}", rows.map(row => row[at])))
}

// Counts whose mean is one of `means`, by a cause that no predictor shows.
fn counts(edit rng: random.Rng, row_count: Size, count: Size, means: [F64]) -> Sample {
  Sample {
    family: :poisson,
    predictors: as_predictors(coins(edit rng, row_count, count, 0.5)),
    outcomes: List.filled_by(row_count, _ => {
      mean = means[rng.below(means.size)]
      draw_count(edit rng, mean)
    }),
  }
}

// Yeses whose odds are the same in every row.
fn answers(edit rng: random.Rng, rows: [List<Int>], sizes: [F64], log_odds: F64) -> Sample {
  outcomes = sizes.map(size => draw_yeses(edit rng, size, log_odds))
  Sample { family: :logistic, predictors: as_predictors(rows), outcomes, sizes: copy sizes }
}

// People at even odds, with those who are alike gathered into one row.
fn people(edit rng: random.Rng, people_count: Size, count: Size, chance: F64) -> Sample {
  var alike = Map<List<Int>, Int>()
  for row in coins(edit rng, people_count, count, chance) { alike.increment(row) }
  answers(edit rng, alike.keys(), alike.values().map(size => F64(size)), 0.0)
}

// Thin data is often separated, so this draws samples until one gets a model.
fn first_model(edit rng: random.Rng, draw: fn(edit random.Rng) -> Sample) -> Model {
  loop {
    return draw(edit rng).fit() catch _ { continue }
  }
}

// The share of this many fits that get the warning.
fn share_warned(fits: Size, draw: fn(edit random.Rng) -> Sample) -> F64 {
  F64(count_warned(simulated(fits, (edit rng) => first_model(edit rng, draw)))) / F64(fits)
}

const acceptable = 1.0 / 9.0

test "people who are gathered by many predictors are seldom warned about" {
  set_time_limit(120s)
  (people_count, count, chance) = each((1000, 20, 0.25), (400, 12, 0.5))
  expect share_warned(200, (edit rng) => people(edit rng, people_count, count, chance))
    <= acceptable
}

test "60 pairs with 40 predictors are seldom warned about" {
  pairs = List.filled(60, 2.0)
  share =
    share_warned(100, (edit rng) => { answers(edit rng, coins(edit rng, 60, 40, 0.5), pairs, 0.0) })

  expect share <= acceptable
}

test "sparse counts with many predictors are seldom warned about" {
  set_time_limit(120s)
  (mean, count) = each((0.25, 50), (0.5, 100))
  expect share_warned(50, (edit rng) => counts(edit rng, 200, count, [mean])) <= acceptable
}

test "counts with 20 predictors and a hidden cause are warned about" {
  expect share_warned(100, (edit rng) => counts(edit rng, 200, 20, [0.2, 3.0])) >= 0.9
}

// Numbers of rows and of predictors.
const shapes = [(10, 5), (20, 4), (20, 10), (60, 6), (60, 15), (60, 30)]

test "true counts are seldom warned about, whatever their mean and their predictors" {
  set_time_limit(120s)
  ((row_count, count), mean) = (each(shapes), each(0.4, 1.0, 3.0, 20.0))
  expect share_warned(200, (edit rng) => counts(edit rng, row_count, count, [mean])) <= acceptable
}

test "true yeses are seldom warned about, whatever their sizes and their predictors" {
  set_time_limit(120s)
  ((row_count, count), (size, log_odds)) =
    (each(shapes), each((2.0, 0.0), (3.0, 0.0), (8.0, -2.0), (8.0, 2.0), (50.0, 0.0)))
  share = share_warned(200, (edit rng) => {
    answers(
      edit rng,
      coins(edit rng, row_count, count, 0.5),
      List.filled(row_count, size),
      log_odds,
    )
  })

  expect share <= acceptable
}

test "large counts with a hidden cause are warned about, however many predictors they have" {
  count = each(6, 30)
  expect share_warned(50, (edit rng) => counts(edit rng, 60, count, [10.0, 30.0])) == 1.0
}

// Two rows for each group, with a predictor for each group but the first.
fn paired_groups(family: Family, outcomes: [F64], sizes: [F64]? = none) -> Sample {
  predictors = indicators(List.filled_by(outcomes.size, row => row / 2))
  Sample { family, predictors, outcomes, sizes }
}

test "many thin groups don't hide a large one that varies far too much" {
  thin = List.filled_by(80, row => F64(row % 2))
  expect paired_groups(:poisson, [200.0, 500.0] + thin).fit().overdispersion() is not none
}

test "the warning is never withheld from a model with up to three predictors" {
  // In three groups, one pair both said yes and the other both said no.
  count = each(2, 3, 4)
  yeses = [0.0, 2.0, 0.0, 2.0, 0.0, 2.0] + List.filled(2 * (count - 2), 1.0)
  warning = paired_groups(:logistic, yeses, yeses.map(_ => 2.0)).fit().overdispersion()
  expect (warning is not none) == (count <= 3)
}

test "eight thin groups get no warning, until one more event makes the variation strong enough" {
  earlier = floats([0, 1, 0, 1, 0, 4, 0, 2, 3, 5, 0, 2, 1, 5, 0])
  expect paired_groups(:poisson, earlier + [3.0]).fit().overdispersion() is none
  expect paired_groups(:poisson, earlier + [4.0]).fit().overdispersion() is some(warning)
    and rounded([warning.dispersion, warning.p_value]) == "2.3095 0.0231"
}

test "a few rows that expect next to nothing don't make the data look thin" {
  predictors = [
    column("a", [3, 3, 1, 2, 3, 3, 1, 0]),
    column("b", [0, 2, 2, 0, 3, 3, 3, 2]),
    column("c", [2, 1, 1, 2, 2, 1, 2, 0]),
    column("d", [0, 3, 1, 3, 0, 3, 3, 1]),
  ]

  expect glm.fit(:poisson, predictors, [1, 5, 1, 0, 2, 0, 0, 0]).overdispersion() is some(warning)
    and rounded([warning.dispersion, warning.p_value]) == "4.1681 0.0239"
}
