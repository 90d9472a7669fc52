// Iteratively reweighted least squares, with steps that are halved until they do no harm.

import math

import ./least_squares { Triangle, add_multiple, axis }
import ./likelihood
import ./problem { Problem }
import ./separation { loses_by_falling, loses_by_rising }

// No deviance is above the one before it. A NaN after the first would make this false too.
pub spec fn never_rises(deviances: [F64]) -> Bool {
  every at in 1..deviances.size { deviances[at] <= deviances[at - 1] }
}

// The latest coefficients, and the deviance at the start and after each accepted step.
pub type Descent { pub readonly coefficients: List<F64>, pub readonly deviances: List<F64> }
  claim @deviances.size > 0, never_rises(@deviances)

pub fn Descent.deviance(self) -> F64 { @deviances[@deviances.size - 1] }

// The latest deviance really is that of the latest coefficients.
pub spec fn Descent.is_measured_on(self, problem: Problem) -> Bool {
  identical(@deviance(), problem.deviance(@coefficients))
}

// It started from a real number, and hasn't ended up worse.
pub spec fn Descent.is_sound(self) -> Bool {
  @deviances[0].is_finite() and @deviance() <= @deviances[0]
}

spec fn Descent.is_step_from(self, before: Descent, problem: Problem) -> Bool {
  @is_measured_on(problem)
    and identical(@deviances, before.deviances + [@deviance()])
    and @deviance() <= before.deviance()
}

// Moves by this fraction of `change`, unless the deviance would rise. Returns whether it moved.
fn Descent.try_step(edit self, problem: Problem, change: [F64], fraction: F64) -> Bool {
  // Every step that's taken is recorded, and one that's refused leaves no trace.
  claim if result { @is_step_from(old self, problem) } else { identical(self, old self) }

  var trial = copy @coefficients
  add_multiple(edit trial, fraction, change)
  deviance = problem.deviance(trial)
  if deviance <= @deviance() {
    self = Descent { coefficients: trial, deviances: @deviances + [deviance] }
    return true
  }

  false
}

// Halving 1 this many times gives the smallest float above 0.
const most_halvings = 1074

// Takes the longest of `change`, half of it, a quarter and so on that doesn't raise the deviance.
fn Descent.step_or_shorten(edit self, problem: Problem, change: [F64]) -> Bool {
  claim if result { @is_step_from(old self, problem) } else { identical(self, old self) }

  for halvings in 0..=most_halvings {
    if @try_step(problem, change, (1.0).ldexp(-halvings)) { return true }
  }

  false
}

// `step_limit` means that the steps ran out while the deviance was still falling. `precision` means
// that the numbers overflowed, or that rounding hid which way is better.
pub type StopReason = step_limit | precision
pub data NotConverged { reason: StopReason, deviances: List<F64> }

NotConverged is Shown {
  fn text(self) -> Text {
    match @reason {
      :step_limit => "the fit didn't converge within max_steps steps"
      :precision => "the fit didn't converge: the data is nearly separated, or too extreme"
    }
  }
}

// Most fits take fewer than 10 steps. One with a far outlier, or that's nearly separated, takes
// dozens.
pub const default_max_steps = 100

// Finds the coefficients with the least deviance, starting from the best model with no predictors.
pub fn solve(problem: Problem, max_steps: Size) -> Descent {
  claim if succeeds { result.is_measured_on(problem) and result.is_sound() }
  claim if fails NotConverged { deviances, .. } { deviances.size > 0 and never_rises(deviances) }

  Problem { family, columns, outcomes, sizes, offsets } = problem
  intercept = likelihood.starting_intercept(family, outcomes, sizes, offsets)
  baseline = descend(problem.with_columns([columns[0]]), [intercept], max_steps)
  descend(problem, baseline.coefficients + List.filled(columns.size - 1, 0.0), max_steps)
}

fn descend(problem: Problem, start: [F64], max_steps: Size) -> Descent {
  claim if succeeds { result.is_measured_on(problem) and result.is_sound() }
  claim if fails NotConverged { deviances, .. } { deviances.size > 0 and never_rises(deviances) }

  var descent = Descent { coefficients: start, deviances: [problem.deviance(start)] }
  for _ in 0..max_steps {
    // A step records the deviance of its own coefficients, and only a finite one is stepped from.
    invariant descent.is_measured_on(problem)
    invariant descent.deviances.size == 1 or descent.is_sound()

    step = next_step(problem, descent) else fail descent.stopped(:precision)
    if step.is_last {
      // The fit has converged with or without this step, which only sharpens the last digits.
      _ = descent.try_step(problem, step.change, 1.0)
      return descent
    }

    if not descent.step_or_shorten(problem, step.change) { fail descent.stopped(:precision) }
  }

  is_stuck = descent.deviances.last_items(2) is [before, after] and before == after
  fail descent.stopped(if is_stuck { :precision } else { :step_limit })
}

fn Descent.stopped(self, reason: StopReason) -> NotConverged {
  NotConverged { reason, deviances: @deviances }
}

data Step { change: List<F64>, is_last: Bool }

// Solves one weighted fit, which gives Newton's step, and keeps that within reach. Returns none if
// the numbers aren't finite.
fn next_step(problem: Problem, descent: Descent) -> Step? {
  claim if result is not none { descent.deviance().is_finite() }

  Problem { family, columns, outcomes, sizes, .. } = problem
  linear = problem.linear_predictors(descent.coefficients)
  scores =
    List.filled_by(linear.size, at => likelihood.score(family, outcomes[at], sizes[at], linear[at]))
  weights = List.filled_by(
    linear.size,
    at => likelihood.curvature(family, outcomes[at], sizes[at], linear[at]),
  )
  gradient = columns.map(column => math.dot(column, scores))
  triangle = Triangle(columns, weights)
  change = triangle.solve(gradient)
  if not (descent.deviance().is_finite() and change.all(each => each.is_finite())) { return none }

  // The moves take a pass over every column, so they're only worked out if something needs them.
  is_gain_hidden = math.dot(gradient, change) <= rounding_error(problem, descent, scores, weights)
  has_reach = family == :logistic
  if not (is_gain_hidden or has_reach) { return Step { change, is_last: false } }

  moves = problem.moves(change)
  fraction = if has_reach { fraction_within_reach(problem, linear, moves) } else { 1.0 }
  is_last =
    is_gain_hidden and is_short(moves, linear) and is_trustworthy(problem, scores, linear, triangle)
  Step { change: change.map(each => fraction * each), is_last }
}

// A row may move against one of its cases until it's `reach_past_even` on the wrong side of even
// odds, or by `least_reach` if that's more. From 1 on the wrong side, a row asks for a step of less
// than 4. From 2, it can ask for one that's shortened too, and a yes and a no then swing back and
// forth forever.
const reach_past_even = 1.0
const least_reach = 4.0

// Among yeses and noes, a large group can gain enough to pay for a step that throws a small one far
// to the wrong side. Its weight would vanish there, and no later step could bring it back. So this
// gives the fraction of the step by which no row loses more than its reach.
fn fraction_within_reach(problem: Problem, linear: [F64], moves: [F64]) -> F64 {
  Problem { family, outcomes, sizes, .. } = problem
  var fraction = 1.0
  for at, moved in moves {
    loses = if moved > 0.0 {
      loses_by_rising(family, outcomes[at], sizes[at])
    } else {
      loses_by_falling(outcomes[at])
    }

    reach = max(linear[at].abs() + reach_past_even, least_reach)
    if loses and moved.abs() > reach { fraction = min(fraction, reach / moved.abs()) }
  }

  fraction
}

// A row's deviance takes several operations, so the error of one is multiplied by this.
const rounding_margin = 16.0

// How far rounding may have moved the deviance, in its own sum and in the linear predictors. A gain
// below this can't be seen, so it takes the place of a tolerance that the caller would have to
// pick.
fn rounding_error(problem: Problem, descent: Descent, scores: [F64], weights: [F64]) -> F64 {
  // Each linear predictor is off by about epsilon times the magnitude of its terms.
  var magnitudes = problem.offsets.map(offset => 1.0 + offset.abs())
  for at, column in problem.columns {
    coefficient = descent.coefficients[at]
    for row, value in column { magnitudes[row] += (coefficient * value).abs() }
  }

  // A row that's fitted exactly has a score of 0, and still loses by the square of its error.
  squares = math.sum_of_pairs(magnitudes, weights, (magnitude, weight) => {
    F64.epsilon() * weight * magnitude * magnitude
  })

  total = descent.deviance() + weighted_magnitude(magnitudes, scores) + squares
  rounding_margin * F64.epsilon() * total
}

fn weighted_magnitude(values: [F64], weights: [F64]) -> F64 {
  math.sum_of_pairs(values, weights, (value, weight) => (value * weight).abs())
}

// A row's move is short if it's within `short_move`, plus `short_share` of its linear predictor.
// The share allows for an outlier whose linear predictor is too large to have such fine digits.
const short_move = 1e-3
const short_share = 1e-6

// A small gain isn't enough to stop on. While a coefficient runs off to infinity, or far toward it,
// the gains vanish, but each step still moves some row's linear predictor by 1 or more.
fn is_short(moves: [F64], linear: [F64]) -> Bool {
  for at, moved in moves {
    if not (moved.abs() <= short_move + short_share * linear[at].abs()) { return false }
  }

  true
}

// If a weighted column adds no more than this share of itself to the others, rounding has made the
// triangle singular.
const singular_tolerance = 1e-13

// A step can also be short because rounding has wiped out the rows with tiny weights, either from
// the triangle or from the gradient. So the gradient's worst rounding error has to give a short
// step too.
fn is_trustworthy(problem: Problem, scores: [F64], linear: [F64], triangle: Triangle) -> Bool {
  columns = problem.columns
  errors = List.filled_by(columns.size, at => {
    axis(columns.size, at, F64.epsilon() * weighted_magnitude(columns[at], scores))
  })

  worst = errors.max_by(error => triangle.spread(error)) else panic("the intercept has a column")
  triangle.first_dependent(singular_tolerance) is none
    and is_short(problem.moves(triangle.solve(worst)), linear)
}
