// What each family makes of one row, whose outcome is the total of `size` cases. `linear` is one
// case's linear predictor, with its offset: the log odds for a logistic model, and the log of the
// mean for the others.
//
// The formulas work from `linear` and not from the mean, which would round to 0 or 1 too soon.

import math

import ./family { Family }

pub fn mean(family: Family, linear: F64) -> F64 {
  match family {
    // Neither exp can overflow, which would make a score 0 while its weight was still above 0.
    :logistic => min(linear, 0.0).exp() / (1.0 + (-linear.abs()).exp())
    :poisson | :gamma => linear.exp()
  }
}

// The row's share of the deviance, which is 0 if the model expects exactly its total.
pub fn deviance(family: Family, outcome: F64, size: F64, linear: F64) -> F64 {
  2.0 * match family {
    :logistic if outcome == 0.0 or outcome == size =>
      size * log_one_plus_exp(if outcome == size { -linear } else { linear })
    :logistic =>
      side_misfit(outcome, size - outcome, linear) + side_misfit(size - outcome, outcome, -linear)
    :poisson if outcome == 0.0 => size * linear.exp()
    :poisson => outcome * exp_above_tangent(linear - log_average(outcome, size))
    :gamma => size * exp_above_tangent(log_average(outcome, size) - linear)
  }
}

// Half the deviance of a row's yeses, or of its noes, taken as a count. Neither is ever negative,
// where the textbook's two terms nearly cancel, and leave an error that grows with the size.
fn side_misfit(count: F64, others: F64, log_odds: F64) -> F64 {
  count * exp_above_tangent((others / count).log1p() - log_one_plus_exp(-log_odds))
}

// The slope of the log likelihood along `linear`.
pub fn score(family: Family, outcome: F64, size: F64, linear: F64) -> F64 {
  match family {
    :logistic if outcome == size => size * mean(family, -linear)
    :logistic if outcome == 0.0 => -size * mean(family, linear)
    :logistic => outcome * mean(family, -linear) - (size - outcome) * mean(family, linear)
    :poisson => outcome - size * linear.exp()
    :gamma => size * (log_average(outcome, size) - linear).expm1()
  }
}

// How fast the score falls along `linear`, which is the row's weight in a step. For a gamma model
// the textbook weight is its expected value, the size, but that can need hundreds of steps on
// skewed data.
pub fn curvature(family: Family, outcome: F64, size: F64, linear: F64) -> F64 {
  match family {
    :logistic | :poisson => information(family, size, linear)
    :gamma => size * (log_average(outcome, size) - linear).exp()
  }
}

// The expected curvature, which is the row's weight in a standard error.
pub fn information(family: Family, size: F64, linear: F64) -> F64 {
  size * match family {
    :logistic => {
      odds = (-linear.abs()).exp()
      odds / ((1.0 + odds) * (1.0 + odds))
    }
    :poisson => linear.exp()
    :gamma => 1.0
  }
}

// The square of the total's distance from its mean, over the variance that the family expects.
pub fn pearson(family: Family, outcome: F64, size: F64, linear: F64) -> F64 {
  distance = score(family, outcome, size, linear)

  // The mean of a far outlier can round to exactly its outcome, and its variance to 0.
  if distance == 0.0 { 0.0 } else { distance * (distance / information(family, size, linear)) }
}

// The best intercept for a model with no predictors. For a logistic model whose exposures differ,
// it's only a place to start.
pub fn starting_intercept(family: Family, outcomes: [F64], sizes: [F64], offsets: [F64]) -> F64 {
  (rows, cases, total) = (outcomes.size, math.sum(sizes), math.sum(outcomes))
  match family {
    :logistic => {
      noes = math.sum_of_pairs(sizes, outcomes, (size, yeses) => size - yeses)
      (total / noes).ln() - math.sum(List.filled_by(rows, at => sizes[at] * offsets[at])) / cases
    }
    :poisson => total.ln() - log_sum_exp(List.filled_by(rows, at => sizes[at].ln() + offsets[at]))
    :gamma => log_sum_exp(List.filled_by(rows, at => outcomes[at].ln() - offsets[at])) - cases.ln()
  }
}

// Dividing first keeps more digits, unless the average is too small for a float to hold them.
inline fn log_average(total: F64, size: F64) -> F64 {
  average = total / size
  if average >= F64.smallest_normal() { average.ln() } else { total.ln() - size.ln() }
}

// As a call, this made a logistic fit about 40% slower.
inline fn log_one_plus_exp(x: F64) -> F64 { max(x, 0.0) + (-x.abs()).exp().log1p() }

fn exp_above_tangent(x: F64) -> F64 { x.expm1() - x }

fn log_sum_exp(logs: [F64]) -> F64 {
  largest = logs.max() else return -F64.infinity()
  largest + math.sum_of(logs, log => (log - largest).exp()).ln()
}
