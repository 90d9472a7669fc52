import random

import ./family { Family }

// A problem with one predictor and no exposures.
fn line(family: Family, xs: [F64], outcomes: [F64]) -> Problem {
  Problem {
    family,
    columns: [List.filled(xs.size, 1.0), xs],
    outcomes,
    sizes: List.filled(xs.size, 1.0),
    offsets: List.filled(xs.size, 0.0),
  }
}

const groups = [0.0, 0.0, 0.0, 1.0, 1.0, 1.0]

test "two groups get the ratio of their odds or their means" {
  (problem, baseline, ratio) = each(
    (line(:logistic, groups, [1.0, 0.0, 0.0, 1.0, 1.0, 0.0]), 0.5, 4.0),
    (line(:poisson, groups, [0.0, 1.0, 5.0, 4.0, 6.0, 8.0]), 2.0, 3.0),
    (line(:gamma, groups, [1.0, 2.0, 9.0, 0.5, 1.0, 1.5]), 4.0, 0.25),
  )
  coefficients = solve(problem, 100).coefficients
  expect coefficients[0].exp().is_near(baseline, 1e-7)
  expect coefficients[1].exp().is_near(ratio, 1e-7)
}

test "two totals get the ratio of their cases' odds or means" {
  (family, baseline, ratio) =
    each((Family.logistic, 0.25, 6.0), (Family.poisson, 0.2, 3.0), (Family.gamma, 0.2, 3.0))
  problem = Problem { ..line(family, [0.0, 1.0], [2.0, 3.0]), sizes: [10.0, 5.0] }
  coefficients = solve(problem, 100).coefficients
  expect coefficients[0].exp().is_near(baseline, 1e-7)
  expect coefficients[1].exp().is_near(ratio, 1e-7)
}

test "a step that would raise the deviance is shortened" {
  // One row has nearly all the events, so the first full step overshoots by far.
  problem = line(:poisson, List.filled(49, 0.0) + [1.0], List.filled(49, 1.0) + [1000.0])
  start = [(1049.0 / 50.0).ln(), 0.0]
  var descent = Descent { coefficients: start, deviances: [problem.deviance(start)] }
  step = next_step(problem, descent) else panic("there's a first step")
  expect not descent.try_step(problem, step.change, 1.0)
  expect descent.coefficients == start and descent.deviances.size == 1

  solved = solve(problem, 100)
  expect solved.deviances[1] < solved.deviances[0] and solved.deviances.reversed().is_sorted()
  expect solved.coefficients[1].exp().is_near(1000.0, 1e-7)
}

test "a model that fits every row exactly converges" {
  family = each(Family.poisson, Family.gamma)
  solved = solve(line(family, [0.0, 1.0, 2.0, 3.0], [1.0, 2.0, 4.0, 8.0]), 100)
  expect solved.coefficients[1].exp().is_near(2.0, 1e-12) and 0.0 <= solved.deviance() < 1e-20
}

test "the solver doesn't mistake a coefficient that runs off to infinity for convergence" {
  problem = each(
    line(:logistic, groups, groups),
    line(:logistic, groups, [1.0, 0.0, 0.0, 1.0, 1.0, 1.0]),
    line(:poisson, groups, [1.0, 2.0, 3.0, 0.0, 0.0, 0.0]),
  )
  expect solve(problem, each(10, 100, 2000)) fails NotConverged { .. }
}

test "running out of steps or of precision is reported" {
  expect solve(line(:poisson, groups, [0.0, 1.0, 5.0, 4.0, 6.0, 8.0]), 2) fails NotConverged {
    reason: :step_limit,
    deviances: [_, _, _],
  }

  expect solve(line(:poisson, groups, [1e308; 6]), 100) fails NotConverged {
    reason: :precision,
    ..,
  }
}

test "the solver doesn't converge once rounding has hidden the separated rows" (seed: u32) {
  family = each(Family.logistic, Family.poisson)
  var rng = random.new(seed)

  // The rows at `tie` have both outcomes, and the ones above it are all 0.
  tie = rng.float()
  xs = [tie, tie] + List.filled_by(1 + rng.below(4), _ => tie + 0.1 + rng.float())
  outcomes = [1.0] + List.filled(xs.size - 1, 0.0)
  expect solve(line(family, xs, outcomes), 200) fails NotConverged { .. }
}

test "the solver doesn't converge once rounding has made its triangle singular" {
  // The counts of 0 are all on one side of the line through the other two rows. Their weights
  // vanish from the triangle while each step, and its worst rounding error, still looks short.
  problem = Problem {
    family: :poisson,
    columns: [[1.0, 1.0, 1.0, 1.0], [0.0, -1e16 - 5.0, -1.0, 2.0], [0.0, 1.0, -2.0, -1.0]],
    outcomes: [3.0, 1.0, 0.0, 0.0],
    sizes: [1.0, 1.0, 1.0, 1.0],
    offsets: [0.0006, 0.4, 0.09, 0.05].map(exposure => exposure.ln()),
  }

  expect solve(problem, 100) fails NotConverged { reason: :precision, .. }
}

test "a step isn't trusted if its triangle is singular to rounding, even with no gradient" {
  problem = line(:poisson, [1.0, 1.0, 2.0], [1.0; 3])
  (columns, scores, linear) = (problem.columns, [0.0; 3], [0.0; 3])

  // Only the last row tells the two columns apart.
  expect is_trustworthy(problem, scores, linear, Triangle(columns, [1.0, 1.0, 1e-24]))
  expect not is_trustworthy(problem, scores, linear, Triangle(columns, [1.0, 1.0, 1e-28]))
}

test "a step is the last only once its gain is lost in rounding, and is taken whole if it's safe" {
  problem = line(:poisson, groups, [0.0, 1.0, 5.0, 4.0, 6.0, 8.0])
  (distance, is_last) = each((1e-6, false), (1e-9, true))
  start = [(2.0).ln(), (3.0).ln() + distance]
  var descent = Descent { coefficients: start, deviances: [problem.deviance(start)] }
  step = next_step(problem, descent) else panic("there's a step")
  expect step.is_last == is_last
  if not is_last {
    expect descent.step_or_shorten(problem, step.change)
    expect descent.coefficients[1].is_near((3.0).ln(), 1e-11)
  }
}

// Whether a step is short if it moves a single row's linear predictor by this much.
fn is_short_move(moved: F64, linear: F64) -> Bool { is_short([moved], [linear]) }

test is_short_move {
  0.0009, 1.0    => true
  -0.002, 1.0    => false
  0.9, -1e6      => true
  2.0, 1e6       => false
  F64.nan(), 1.0 => false
}

// If the deviance were further off than this, the solver would wait for gains that it can't see.
test "a deviance is within its rounding error, however many rows are alike" (seed: u32) {
  family = each(Family.all)
  var rng = random.new(seed)
  outcomes = if family == :gamma { [1.0, 2.0] } else { [0.0, 1.0] }
  coefficients = [rng.normal(), rng.normal()]

  // Each cell of a two-by-two table is one row, many times over.
  var xs = List<F64>(), repeated = List<F64>(), expected = 0.0
  for x in [0.0, 1.0] {
    for outcome in outcomes {
      count = 1 + rng.below(20_000)
      xs.grow_by(count, x)
      repeated.grow_by(count, outcome)
      expected += F64(count) * line(family, [x], [outcome]).deviance(coefficients)
    }
  }

  problem = line(family, xs, repeated)
  descent = Descent { coefficients, deviances: [problem.deviance(coefficients)] }
  zeros = List.filled(xs.size, 0.0)
  allowed = rounding_error(problem, descent, scores: zeros, weights: zeros)
  expect descent.deviance().is_near(expected, allowed)
}
