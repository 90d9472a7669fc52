// Works out what a model should report from its own `coefficients()`, by the textbook's formulas on
// the raw rows. It shares nothing with the package, and covers shapes that the samples don't.

import math
import random

import glm { Family, Interval, Predictor }

import ./samples { Sample, agree, floats, value_and_ends }

// Predictors on very different scales, unequal exposures, and outcomes that depend on both.
fn random_sample(edit rng: random.Rng, family: Family, row_count: Size) -> Sample {
  predictors = List.filled_by(1 + rng.below(4), at => {
    unit = (3.0 * rng.normal()).exp()
    Predictor { name: "x{at}", values: List.filled_by(row_count, _ => unit * (2.0 + rng.normal())) }
  })

  exposures = List.filled_by(row_count, _ => (0.5 * rng.normal()).exp())
  middle = predictors[0].values.sorted()[row_count / 2]
  outcomes = List.filled_by(row_count, row => {
    trend = if predictors[0].values[row] > middle { 0.5 } else { -0.5 }
    size = exposures[row] * (trend + rng.normal()).exp()
    match family {
      :logistic => if size > 1.0 { 1.0 } else { 0.0 }
      :poisson => (3.0 * size).floor()
      :gamma => size
    }
  })

  Sample { family, predictors, outcomes, exposures }
}

// The same rows as a table. Each keeps its outcome as one case, and gains up to 19 more.
fn with_sizes(edit rng: random.Rng, sample: Sample) -> Sample {
  sizes = sample.outcomes.map(_ => 1 + rng.below(20))
  totals = List.filled_by(sizes.size, row => sample.outcomes[row] + F64(rng.below(sizes[row])))
  Sample { ..sample, outcomes: totals, sizes: floats(sizes) }
}

fn mean_of(family: Family, linear: F64) -> F64 {
  if family == :logistic { 1.0 / (1.0 + (-linear).exp()) } else { linear.exp() }
}

fn variance_of(family: Family, mean: F64) -> F64 {
  match family {
    :logistic => mean * (1.0 - mean)
    :poisson => mean
    :gamma => mean * mean
  }
}

fn log_ratio_term(share: F64, expected: F64) -> F64 {
  if share == 0.0 { 0.0 } else { share * (share / expected).ln() }
}

// `outcome` is the average of the row's cases, and this is the deviance for each of them.
fn deviance_of(family: Family, outcome: F64, mean: F64) -> F64 {
  2.0 * match family {
    :logistic => log_ratio_term(outcome, mean) + log_ratio_term(1.0 - outcome, 1.0 - mean)
    :poisson => if outcome == 0.0 { mean } else { outcome * (outcome / mean).ln() - outcome + mean }
    :gamma => outcome / mean - 1.0 - (outcome / mean).ln()
  }
}

// Gauss-Jordan elimination, which needs no pivoting on a matrix that's positive definite.
fn inverse(matrix: [List<F64>]) -> List<List<F64>> {
  size = matrix.size
  var rows = List.filled_by(size, i => {
    matrix[i] + List.filled_by(size, j => if i == j { 1.0 } else { 0.0 })
  })

  for pivot in 0..size {
    unit = rows[pivot].map(value => value / rows[pivot][pivot])
    rows = rows.map(row => List.filled_by(2 * size, j => row[j] - row[pivot] * unit[j]))
    rows[pivot] = unit
  }

  rows.map(row => copy row[size..])
}

data Textbook {
  rows: List<List<F64>>,
  linears: List<F64>,
  deviance: F64,
  dispersion: F64,
  covariance: List<List<F64>>,
}

fn textbook(sample: Sample, coefficients: [F64]) -> Textbook {
  Sample { family, predictors, outcomes, .. } = sample
  exposures = sample.exposures else panic("a random sample has exposures")
  (count, size) = (outcomes.size, coefficients.size)
  rows = List.filled_by(count, row => [1.0] + predictors.map(each => each.values[row]))
  linears = List.filled_by(count, row => math.dot(rows[row], coefficients) + exposures[row].ln())
  means = linears.map(linear => mean_of(family, linear))
  sizes = sample.sizes else List.filled(count, 1.0)

  var deviance = 0.0, pearson = 0.0
  for row, mean in means {
    (total, cases) = (outcomes[row], sizes[row])
    deviance += cases * deviance_of(family, total / cases, mean)
    pearson += (total - cases * mean).powi(2) / (cases * variance_of(family, mean))
  }

  dispersion = pearson / F64(count - size)
  weights = List.filled_by(count, row => {
    sizes[row] * if family == :gamma { 1.0 / dispersion } else { variance_of(family, means[row]) }
  })

  information = List.filled_by(size, i => List.filled_by(size, j => {
    math.sum_of_pairs(rows, weights, (row, weight) => row[i] * weight * row[j])
  }))

  Textbook { rows, linears, deviance, dispersion, covariance: inverse(information) }
}

fn Textbook.standard_error(self, row: [F64]) -> F64 {
  math.dot(row, @covariance.map(each => math.dot(each, row))).sqrt()
}

test "a model reports what the textbook works out from its coefficients" (seed: u32) {
  family = each(Family.all)
  var rng = random.new(seed)

  // The larger size takes two blocks of the factorization. Each size has the 90% point of Student's
  // t for every count of degrees that it can leave, from mpmath.
  (row_count, t_values) = each(
    (100, [1.29024990389, 1.29034020238, 1.29043239531, 1.29052654292]),
    (300, [1.28439889246, 1.2844085012, 1.28441817502, 1.28442791457]),
  )
  var sample = random_sample(edit rng, family, row_count)
  if each(false, true) { sample = with_sizes(edit rng, sample) }
  model = sample.fit()
  coefficients = model.coefficients()
  expected = textbook(sample, coefficients)
  expect agree([model.deviance()], [expected.deviance], 1e-10)
  expect agree([model.dispersion() else 0.0], [expected.dispersion], 1e-10)

  critical = if family == :gamma { t_values[sample.predictors.size - 1] } else { 1.28155156554 }
  for at, estimate in model.estimates(level: 0.8) {
    (coefficient, error) = (coefficients[at + 1], expected.covariance[at + 1][at + 1].sqrt())
    expect estimate.name == sample.predictors[at].name and estimate.coefficient == coefficient
    expect agree([estimate.standard_error], [error])

    // In a tiny unit, a ratio can overflow.
    ends = [0.0, -critical, critical].map(reach => (coefficient + reach * error).exp())
    if coefficient.abs() + critical * error < 100.0 {
      expect agree(value_and_ends(estimate.ratio), ends)
    }
  }

  for row, prediction in model.predict(sample.predictors, sample.exposures, level: 0.8) {
    margin = critical * expected.standard_error(expected.rows[row])
    ends = [0.0, -margin, margin].map(reach => mean_of(family, expected.linears[row] + reach))
    expect agree(value_and_ends(prediction), ends)
  }
}
