// Names the predictors that separate the outcomes together, where none does alone. The modules in
// combination/ find a direction that separates them, and this narrows it down to what's needed.

import ./combination/rounded_rows { RoundedRows, balanced }
import ./combination/rows { pull }
import ./combination/search { search }
import ./combination/tolerances { clear_share, most_blur }
import ./design { Scaling, rounding_share }
import ./least_squares { Triangle }
import ./problem { Problem }
import ./separation { Separation }

// Fails if some predictors separate the outcomes, and names a set from which none can be left out.
pub fn check_combinations(problem: Problem, scalings: [Scaling]) {
  Problem { family, outcomes, sizes, .. } = problem
  pulls = List.filled_by(outcomes.size, at => pull(family, outcomes[at], sizes[at]))
  if scalings.size < 2 or pulls.all(each => each == 0.0) { return }

  roundings = [0.0] + scalings.map(scaling => rounding_share * scaling.center.abs())
  needed = separating_columns(balanced(problem.columns, roundings, pulls)) else return
  fail Separation.separated_by_combination(needed.map(column => scalings[column - 1].name))
}

// Some predictors' columns that separate the outcomes, or none if no columns do.
fn separating_columns(take rows: RoundedRows) -> List<Int>? {
  needed = needed_columns(rows, try rows.separating_direction())

  // One predictor by itself isn't a combination, so it gets no allowance for rounding.
  if needed is [only] and rows.roundings[only] > 0.0 {
    // allow(may-not-terminate): each call makes one more column exact, until none is left.
    return separating_columns(rows.with_exact_column(only))
  }

  needed
}

// Narrows the predictors' columns down to some that still separate the outcomes.
fn needed_columns(rows: RoundedRows, first: [F64]) -> List<Int> {
  // The cause is usually a few columns with large parts in the direction, and a search of a few is
  // far quicker than one of all.
  ranked = used_columns(first).sorted_by(column => -first[column].abs())
  var direction = copy first, count = 2
  while count < ranked.size {
    if rows.direction_among(ranked[..count]) is some(found) {
      direction = found
      break
    }

    count *= 2
  }

  var certain = surely_needed(rows, direction)
  for candidate in reverse ranked {
    if direction[candidate] == 0.0 or certain.has(candidate) { continue }
    others = used_columns(direction).filter(column => column != candidate)
    direction = rows.direction_among(others) else continue
    certain = surely_needed(rows, direction)
  }

  used_columns(direction)
}

// The predictors' columns that have a part in the direction.
fn used_columns(direction: [F64]) -> List<Int> {
  List.filled_by(direction.size - 1, at => at + 1).filter(column => direction[column] != 0.0)
}

// If no other direction on the same columns separates the outcomes, then each column with a part in
// this one is needed. That saves a search for each of them, of which there can be hundreds when a
// first group has no events. Returns no columns if there may be another direction.
fn surely_needed(rows: RoundedRows, direction: [F64]) -> List<Int> {
  used = used_columns(direction)
  largest = used.max_by(column => direction[column].abs()) else return []

  // Coarse rounding can give a clear part to a column that isn't needed.
  blur = most_blur(used.map(column => rows.roundings[column]))
  if blur > clear_share { return [] }

  // Any other direction, less some multiple of this one, would leave out the largest column and
  // still harm none of the rows that this one leaves tied. So it would either move none of them, or
  // separate them.
  tied = rows.values.tied_by(direction, [0] + used.filter(column => column != largest))
  triangle = Triangle(tied.columns, weights: tied.pulls.map(_ => 1.0))
  if triangle.first_dependent(clear_share) is not none { return [] }
  if search(tied) is some(other) and other.loss <= blur { return [] }

  used.filter(column => direction[column].abs() >= clear_share * direction[largest].abs())
}
