// Finds predictors that separate the outcomes together, where none does alone.
//
// Each row is a wall that the coefficients mustn't cross, since that row would lose. The search
// starts toward the sum of the ways in which rows gain, and slides along each wall that it meets.
// Any separating direction has a part along that sum, so one is left if and only if one exists.

import math

import ./cone { Cone }
import ./design { Scaling, median }
import ./family { Family }
import ./least_squares { Column, combine }
import ./separation { Separation, loses_by_falling, loses_by_rising }
import ./solver { Problem }

// The search takes a move this small for rounding error. Rows and directions have a size of
// about 1.
const search_tolerance = 1e-12

// Rows that overlap by less than this share of their terms count as tied, as 0.1 + 0.2 and 0.3 do.
const tie_tolerance = 1e-10

// In trials the search needed at most five walls for each column. This only stops one that rounding
// has sent in circles, and leaves its data to the solver, which won't converge if it's separated.
const walls_per_column = 100

// Fails if some predictors separate the outcomes, and names a set from which none can be left out.
pub fn check_combinations(problem: Problem, scalings: [Scaling]) {
  Problem { family, outcomes, .. } = problem
  if scalings.size < 2 or outcomes.all(outcome => pull(family, outcome) == 0.0) { return }

  columns = balanced(problem.columns)
  pulls = outcomes.map(outcome => pull(family, outcome))
  direction = separating_direction(columns, pulls) else return
  needed = needed_columns(columns, pulls, direction)
  fail Separation.separated_by_combination(needed.map(column => scalings[column - 1].name))
}

// Narrows the predictors' columns down to some that still separate the outcomes.
fn needed_columns(columns: [Column], pulls: [F64], direction: [F64]) -> List<Int> {
  // The cause is usually a few columns with large parts in the direction, and a search of a few is
  // far quicker than one of all.
  ranked =
    List.filled_by(columns.size - 1, at => at + 1).sorted_by(column => -direction[column].abs())
  var count = 2
  while count < ranked.size and not separate(columns, ranked[..count], pulls) { count *= 2 }

  var needed = copy ranked.first_items(count)
  for candidate in reverse ranked.first_items(count) {
    others = needed.filter(column => column != candidate)
    if separate(columns, others, pulls) { needed = others }
  }

  needed.sorted()
}

// Whether the intercept and the chosen columns separate the outcomes.
fn separate(columns: [Column], chosen: [Int], pulls: [F64]) -> Bool {
  separating_direction([columns[0]] + chosen.map(column => columns[column]), pulls) is not none
}

// 1 if the row gains from a higher linear predictor without end, -1 if from a lower one, or else 0.
fn pull(family: Family, outcome: F64) -> F64 {
  if not loses_by_rising(family, outcome) {
    1.0
  } else if loses_by_falling(outcome) {
    0.0
  } else {
    -1.0
  }
}

// Scales each column by its typical value, and then each row by its largest. Neither changes
// whether the data is separated, and together they keep an outlier from making the other rows look
// alike.
fn balanced(columns: [Column]) -> List<Column> {
  with_level_rows(columns.map(column => {
    typical = median(column.filter(value => value != 0.0).map(value => value.abs()))
    column.map(value => value / max(typical, F64.smallest_normal()))
  }))
}

// Divides each row by its largest value.
fn with_level_rows(take columns: List<Column>) -> List<Column> {
  var scaled = columns
  var largest = List.filled(scaled[0].size, F64.smallest_normal())
  for column in scaled {
    for at, value in column { largest[at] = max(largest[at], value.abs()) }
  }

  for edit column in scaled {
    for at, edit value in column { value /= largest[at] }
  }

  scaled
}

fn separating_direction(columns: [Column], pulls: [F64]) -> List<F64>? {
  rough = try search(columns, pulls)
  if is_separating(columns, pulls, rough) { return rough }

  // Beside an outlier, some parts of a direction are tiny, and the search finds few of their
  // digits. So search again, in units in which every part has a size of about 1.
  units = rough.map(each => each.abs())
  rescaled = List.filled_by(columns.size, at => columns[at].map(value => value * units[at]))
  found = try search(with_level_rows(rescaled), pulls)
  sharp = List.filled_by(columns.size, at => found[at] * units[at])
  if is_separating(columns, pulls, sharp) { sharp } else { none }
}

// Returns a direction in which no row loses by more than rounding error, if one is left.
fn search(columns: [Column], pulls: [F64]) -> List<F64>? {
  var cone = Cone(columns.map(column => math.dot(column, pulls)))
  for _ in 0..walls_per_column * columns.size {
    direction = try cone.direction()
    moves = combine(columns, direction, List.filled(pulls.size, 0.0))
    worst =
      try List.filled_by(pulls.size, at => gain(pulls[at], moves[at])).find_min_by(each => each)
    if gain(pulls[worst], moves[worst]) >= -search_tolerance {
      return direction.map(each => if each.abs() <= search_tolerance { 0.0 } else { each })
    }

    cone.add_wall(columns.map(column => -moves[worst].sign() * column[worst]))
  }

  none
}

// Above 0 if the row gains by this move of its linear predictor, and below 0 if it loses.
fn gain(pull: F64, moved: F64) -> F64 {
  if pull == 0.0 { -moved.abs() } else { pull * moved }
}

// Checks the search's answer: some row gains and none loses, each judged by the size of its own
// terms.
fn is_separating(columns: [Column], pulls: [F64], direction: [F64]) -> Bool {
  var some_row_gains = false
  for row, row_pull in pulls {
    moved = math.sum_of_pairs(columns, direction, (column, step) => column[row] * step)
    size = math.sum_of_pairs(columns, direction, (column, step) => (column[row] * step).abs())
    if gain(row_pull, moved) < -tie_tolerance * size { return false }
    if gain(row_pull, moved) > tie_tolerance * size { some_row_gains = true }
  }

  some_row_gains
}
