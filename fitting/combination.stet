// Finds predictors that separate the outcomes together, where none does alone.
//
// Each row is a wall that the coefficients mustn't cross, since that row would lose. The search
// starts toward the sum of the ways in which rows gain, and slides along each wall that it meets.
// Any separating direction has a part along that sum, so one is left if and only if one exists.

import math

import ./cone { Cone }
import ./design { Scaling, median }
import ./family { Family }
import ./least_squares { Column, Triangle, combine }
import ./separation { Separation, loses_by_falling, loses_by_rising }
import ./solver { Problem }

// The search takes a move this small for rounding error. Rows and directions have a size of
// about 1.
const search_tolerance = 1e-12

// Rows that overlap by less than this share of their terms count as tied, as 0.1 + 0.2 and 0.3 do.
const tie_tolerance = 1e-10

// In trials the search needed at most five walls for each column. This only stops one that rounding
// has sent in circles, and leaves its data to the solver, which won't converge if it's separated.
const walls_per_column = 100

// Fails if some predictors separate the outcomes, and names a set from which none can be left out.
pub fn check_combinations(problem: Problem, scalings: [Scaling]) {
  Problem { family, outcomes, sizes, .. } = problem
  pulls = List.filled_by(outcomes.size, at => pull(family, outcomes[at], sizes[at]))
  if scalings.size < 2 or pulls.all(each => each == 0.0) { return }

  columns = balanced(problem.columns)
  direction = separating_direction(columns, pulls) else return
  needed = needed_columns(columns, pulls, direction)
  fail Separation.separated_by_combination(needed.map(column => scalings[column - 1].name))
}

// Narrows the predictors' columns down to some that still separate the outcomes.
fn needed_columns(columns: [Column], pulls: [F64], first: [F64]) -> List<Int> {
  // The cause is usually a few columns with large parts in the direction, and a search of a few is
  // far quicker than one of all.
  ranked = used_columns(first).sorted_by(column => -first[column].abs())
  var direction = copy first, count = 2
  while count < ranked.size {
    if direction_among(columns, ranked[..count], pulls) is some(found) {
      direction = found
      break
    }

    count *= 2
  }

  var certain = surely_needed(columns, pulls, direction)
  for candidate in reverse ranked {
    if direction[candidate] == 0.0 or certain.has(candidate) { continue }
    others = used_columns(direction).filter(column => column != candidate)
    direction = direction_among(columns, others, pulls) else continue
    certain = surely_needed(columns, pulls, direction)
  }

  used_columns(direction)
}

// The predictors' columns that have a part in the direction.
fn used_columns(direction: [F64]) -> List<Int> {
  List.filled_by(direction.size - 1, at => at + 1).filter(column => direction[column] != 0.0)
}

// A separating direction that only uses the intercept and the chosen columns.
fn direction_among(columns: [Column], chosen: [Int], pulls: [F64]) -> List<F64>? {
  kept = [0] + chosen
  found = try separating_direction(kept.map(column => columns[column]), pulls)
  var direction = List.filled(columns.size, 0.0)
  for at, column in kept { direction[column] = found[at] }
  direction
}

// A part of a direction, or of a column, that's this large a share of it isn't rounding error.
const clear_share = 1e-4

// If no other direction on the same columns separates the outcomes, then each column with a part in
// this one is needed. That saves a search for each of them, of which there can be hundreds when a
// first group has no events. Returns no columns if there may be another direction.
fn surely_needed(columns: [Column], pulls: [F64], direction: [F64]) -> List<Int> {
  used = used_columns(direction)
  largest = used.max_by(column => direction[column].abs()) else return []

  // Any other direction, less some multiple of this one, would leave out the largest column and
  // still harm none of the rows that this one leaves tied. So it would either move none of them, or
  // separate them.
  tied = List.filled_by(pulls.size, row => row).filter(row => {
    (moved, margin) = row_move(columns, direction, row)
    moved.abs() <= margin
  })

  rest = ([0] + used.filter(column => column != largest)).map(
    column => tied.map(row => columns[column][row])
  )
  if Triangle(rest, List.filled(tied.size, 1.0)).first_dependent(clear_share) is not none
      or search(rest, tied.map(row => pulls[row])) is not none {
    return []
  }

  used.filter(column => direction[column].abs() >= clear_share * direction[largest].abs())
}

// 1 if the row gains from a higher linear predictor without end, -1 if from a lower one, or else 0.
fn pull(family: Family, outcome: F64, size: F64) -> F64 {
  if not loses_by_rising(family, outcome, size) {
    1.0
  } else if loses_by_falling(outcome) {
    0.0
  } else {
    -1.0
  }
}

// Scales each column by its typical value, and then each row by its largest. Neither changes
// whether the data is separated, and together they keep an outlier from making the other rows look
// alike.
fn balanced(columns: [Column]) -> List<Column> {
  with_level_rows(columns.map(column => {
    typical = median(column.filter(value => value != 0.0).map(value => value.abs()))
    column.map(value => value / max(typical, F64.smallest_normal()))
  }))
}

// Divides each row by its largest value.
fn with_level_rows(take columns: List<Column>) -> List<Column> {
  var scaled = columns
  var largest = List.filled(scaled[0].size, F64.smallest_normal())
  for column in scaled {
    for at, value in column { largest[at] = max(largest[at], value.abs()) }
  }

  for edit column in scaled {
    for at, edit value in column { value /= largest[at] }
  }

  scaled
}

fn separating_direction(columns: [Column], pulls: [F64]) -> List<F64>? {
  rough = try search(columns, pulls)
  if is_separating(columns, pulls, rough) { return rough }

  // Beside an outlier, some parts of a direction are tiny, and the search finds few of their
  // digits. So search again, in units in which every part has a size of about 1.
  units = rough.map(each => each.abs())
  rescaled = List.filled_by(columns.size, at => columns[at].map(value => value * units[at]))
  found = try search(with_level_rows(rescaled), pulls)
  sharp = List.filled_by(columns.size, at => found[at] * units[at])
  if is_separating(columns, pulls, sharp) { sharp } else { none }
}

// Returns a direction in which no row loses by more than rounding error, if one is left.
fn search(columns: [Column], pulls: [F64]) -> List<F64>? {
  var cone = Cone(columns.map(column => math.dot(column, pulls)))
  for _ in 0..walls_per_column * columns.size {
    direction = try cone.direction()
    moves = combine(columns, direction, List.filled(pulls.size, 0.0))
    worst =
      try List.filled_by(pulls.size, at => gain(pulls[at], moves[at])).find_min_by(each => each)
    if gain(pulls[worst], moves[worst]) >= -search_tolerance {
      return direction.map(each => if each.abs() <= search_tolerance { 0.0 } else { each })
    }

    cone.add_wall(columns.map(column => -moves[worst].sign() * column[worst]))
  }

  none
}

// Above 0 if the row gains by this move of its linear predictor, and below 0 if it loses.
fn gain(pull: F64, moved: F64) -> F64 {
  if pull == 0.0 { -moved.abs() } else { pull * moved }
}

// Checks the search's answer: some row gains and none loses, each judged by the size of its own
// terms.
fn is_separating(columns: [Column], pulls: [F64], direction: [F64]) -> Bool {
  var some_row_gains = false
  for row, row_pull in pulls {
    (moved, margin) = row_move(columns, direction, row)
    if gain(row_pull, moved) < -margin { return false }
    if gain(row_pull, moved) > margin { some_row_gains = true }
  }

  some_row_gains
}

// How far the direction moves a row's linear predictor, and the most that would count as a tie.
fn row_move(columns: [Column], direction: [F64], row: Int) -> (F64, F64) {
  moved = math.sum_of_pairs(columns, direction, (column, step) => column[row] * step)
  size = math.sum_of_pairs(columns, direction, (column, step) => (column[row] * step).abs())
  (moved, tie_tolerance * size)
}
