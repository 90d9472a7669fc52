// What each family makes of one row. `linear` is the row's linear predictor, with its offset: the
// log odds for a logistic model, and the log of the mean for the others.
//
// The formulas work from `linear` and not from the mean, which would round to 0 or 1 too soon.

import math

import ./family { Family }

pub fn mean(family: Family, linear: F64) -> F64 {
  match family {
    // Neither exp can overflow, which would make a score 0 while its weight was still above 0.
    :logistic => min(linear, 0.0).exp() / (1.0 + (-linear.abs()).exp())
    :poisson | :gamma => linear.exp()
  }
}

// The row's share of the deviance.
pub fn deviance(family: Family, outcome: F64, linear: F64) -> F64 {
  2.0 * match family {
    :logistic => log_one_plus_exp(if outcome == 1.0 { -linear } else { linear })
    :poisson if outcome == 0.0 => linear.exp()
    :poisson => outcome * exp_above_tangent(linear - outcome.ln())
    :gamma => exp_above_tangent(outcome.ln() - linear)
  }
}

// The slope of the log likelihood along `linear`.
pub fn score(family: Family, outcome: F64, linear: F64) -> F64 {
  match family {
    :logistic => if outcome == 1.0 { mean(family, -linear) } else { -mean(family, linear) }
    :poisson => outcome - linear.exp()
    :gamma => (outcome.ln() - linear).expm1()
  }
}

// How fast the score falls along `linear`, which is the row's weight in a step. For a gamma model
// the textbook weight is its expected value, 1, but that can need hundreds of steps on skewed data.
pub fn curvature(family: Family, outcome: F64, linear: F64) -> F64 {
  match family {
    :logistic | :poisson => information(family, linear)
    :gamma => (outcome.ln() - linear).exp()
  }
}

// The expected curvature, which is the row's weight in a standard error.
pub fn information(family: Family, linear: F64) -> F64 {
  match family {
    :logistic => {
      odds = (-linear.abs()).exp()
      odds / ((1.0 + odds) * (1.0 + odds))
    }
    :poisson => linear.exp()
    :gamma => 1.0
  }
}

// The square of the row's distance from its mean, over the variance that the family expects.
pub fn pearson(family: Family, outcome: F64, linear: F64) -> F64 {
  distance = score(family, outcome, linear)

  // The mean of a far outlier can round to exactly its outcome, and its variance to 0.
  if distance == 0.0 { 0.0 } else { distance * (distance / information(family, linear)) }
}

// The best intercept for a model with no predictors. For a logistic model whose exposures differ,
// it's only a place to start.
pub fn starting_intercept(family: Family, outcomes: [F64], offsets: [F64]) -> F64 {
  count = F64(outcomes.size)
  total = math.sum(outcomes)
  match family {
    :logistic => (total / (count - total)).ln() - math.sum(offsets) / count
    :poisson => total.ln() - log_sum_exp(offsets)
    :gamma =>
      log_sum_exp(List.filled_by(outcomes.size, at => outcomes[at].ln() - offsets[at])) - count.ln()
  }
}

fn log_one_plus_exp(x: F64) -> F64 { max(x, 0.0) + (-x.abs()).exp().log1p() }

fn exp_above_tangent(x: F64) -> F64 { x.expm1() - x }

fn log_sum_exp(logs: [F64]) -> F64 {
  largest = logs.max() else return -F64.infinity()
  largest + math.sum_of(logs, log => (log - largest).exp()).ln()
}
