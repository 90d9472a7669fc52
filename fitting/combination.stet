// Finds predictors that separate the outcomes together, where none does alone.
//
// Each row is a wall that the coefficients mustn't cross, since that row would lose. The search
// starts toward the sum of the ways in which rows gain, and slides along each wall that it meets.
// Any separating direction has a part along that sum, so one is left if and only if one exists.
//
// Rounding can turn rows that were tied into ones that overlap slightly, which leaves no direction.
// So a search that comes close is tried again, with each wall moved back by its values' rounding.

import math

import ./cone { Cone }
import ./design { Scaling, median, rounding_share }
import ./family { Family }
import ./least_squares { Column, Triangle, add_multiple, combine }
import ./separation { Separation, loses_by_falling, loses_by_rising }
import ./solver { Problem }

// The search takes a move this small for rounding error. Rows and directions have a size of
// about 1.
const search_tolerance = 1e-12

// Rows that overlap by less than this share of their terms count as tied, as 0.1 + 0.2 and 0.3 do.
const tie_tolerance = 1e-10

// In trials the search needed at most five walls for each column. This only stops one that rounding
// has sent in circles, and leaves its data to the solver, which won't converge if it's separated.
const walls_per_column = 100

// A direction that rests on a few rounded rows can miss the others by many times their rounding.
const rounding_growth = 1e6

// What's searched. A value may be off by its column's entry in `roundings`, times its row's value
// in the intercept's column. That's the rounding of the center, and the tolerances cover the rest.
data Rows { columns: List<Column>, roundings: List<F64>, pulls: List<F64> }

// Fails if some predictors separate the outcomes, and names a set from which none can be left out.
pub fn check_combinations(problem: Problem, scalings: [Scaling]) {
  Problem { family, outcomes, sizes, .. } = problem
  pulls = List.filled_by(outcomes.size, at => pull(family, outcomes[at], sizes[at]))
  if scalings.size < 2 or pulls.all(each => each == 0.0) { return }

  roundings = [0.0] + scalings.map(scaling => rounding_share * scaling.center.abs())
  var rows = balanced(problem.columns, roundings, pulls)
  while separating_direction(rows) is some(direction) {
    needed = needed_columns(rows, direction)

    // One predictor by itself isn't a combination, so it gets no allowance for rounding.
    if needed is [only] and rows.roundings[only] > 0.0 {
      rows.roundings[only] = 0.0
    } else {
      fail Separation.separated_by_combination(needed.map(column => scalings[column - 1].name))
    }
  }
}

// Narrows the predictors' columns down to some that still separate the outcomes.
fn needed_columns(rows: Rows, first: [F64]) -> List<Int> {
  // The cause is usually a few columns with large parts in the direction, and a search of a few is
  // far quicker than one of all.
  ranked = used_columns(first).sorted_by(column => -first[column].abs())
  var direction = copy first, count = 2
  while count < ranked.size {
    if direction_among(rows, ranked[..count]) is some(found) {
      direction = found
      break
    }

    count *= 2
  }

  var certain = surely_needed(rows, direction)
  for candidate in reverse ranked {
    if direction[candidate] == 0.0 or certain.has(candidate) { continue }
    others = used_columns(direction).filter(column => column != candidate)
    direction = direction_among(rows, others) else continue
    certain = surely_needed(rows, direction)
  }

  used_columns(direction)
}

// The predictors' columns that have a part in the direction.
fn used_columns(direction: [F64]) -> List<Int> {
  List.filled_by(direction.size - 1, at => at + 1).filter(column => direction[column] != 0.0)
}

// A separating direction that only uses the intercept and the chosen columns.
fn direction_among(rows: Rows, chosen: [Int]) -> List<F64>? {
  kept = [0] + chosen
  found = try separating_direction(Rows {
    columns: kept.map(column => rows.columns[column]),
    roundings: kept.map(column => rows.roundings[column]),
    pulls: rows.pulls,
  })

  var direction = List.filled(rows.columns.size, 0.0)
  for at, column in kept { direction[column] = found[at] }
  direction
}

// A part of a direction, or of a column, that's this large a share of it isn't rounding error.
const clear_share = 1e-4

// If no other direction on the same columns separates the outcomes, then each column with a part in
// this one is needed. That saves a search for each of them, of which there can be hundreds when a
// first group has no events. Returns no columns if there may be another direction.
fn surely_needed(rows: Rows, direction: [F64]) -> List<Int> {
  Rows { columns, roundings, pulls } = rows
  used = used_columns(direction)
  largest = used.max_by(column => direction[column].abs()) else return []

  // Coarse rounding can give a clear part to a column that isn't needed.
  blur = most_blur(used.map(column => roundings[column]))
  if blur > clear_share { return [] }

  // Any other direction, less some multiple of this one, would leave out the largest column and
  // still harm none of the rows that this one leaves tied. So it would either move none of them, or
  // separate them.
  tied = List.filled_by(pulls.size, row => row).filter(row => {
    (moved, margin) = row_move(columns, direction, row)
    moved.abs() <= margin
  })

  rest = ([0] + used.filter(column => column != largest)).map(
    column => tied.map(row => columns[column][row])
  )
  if Triangle(rest, List.filled(tied.size, 1.0)).first_dependent(clear_share) is not none
      or (search(rest, tied.map(row => pulls[row])) is some(other) and other.loss <= blur) {
    return []
  }

  used.filter(column => direction[column].abs() >= clear_share * direction[largest].abs())
}

// 1 if the row gains from a higher linear predictor without end, -1 if from a lower one, or else 0.
fn pull(family: Family, outcome: F64, size: F64) -> F64 {
  if not loses_by_rising(family, outcome, size) {
    1.0
  } else if loses_by_falling(outcome) {
    0.0
  } else {
    -1.0
  }
}

// Scales each column by its typical value, and then each row by its largest. Neither changes
// whether the data is separated, and together they keep an outlier from making the other rows look
// alike.
fn balanced(columns: [Column], roundings: [F64], take pulls: List<F64>) -> Rows {
  units = List.filled_by(columns.size, at => typical_size(columns[at], roundings[at]))
  scaled = List.filled_by(columns.size, at => columns[at].map(value => value / units[at]))
  Rows {
    columns: with_level_rows(scaled),
    roundings: List.filled_by(columns.size, at => roundings[at] / units[at]),
    pulls,
  }
}

// The median size of the values that are more than rounding away from 0.
fn typical_size(column: Column, rounding: F64) -> F64 {
  sizes = column.filter(value => value.abs() > rounding).map(value => value.abs())
  max(if sizes.is_empty() { rounding } else { median(sizes) }, F64.smallest_normal())
}

// Divides each row by its largest value.
fn with_level_rows(take columns: List<Column>) -> List<Column> {
  var scaled = columns
  var largest = List.filled(scaled[0].size, F64.smallest_normal())
  for column in scaled {
    for at, value in column { largest[at] = max(largest[at], value.abs()) }
  }

  for edit column in scaled {
    for at, edit value in column { value /= largest[at] }
  }

  scaled
}

// A direction in which some row gains, and none loses by more than a tie or its values' rounding.
fn separating_direction(rows: Rows) -> List<F64>? {
  best = try search(rows.columns, rows.pulls)
  if confirmed(rows.columns, rows.pulls, best) is some(direction) { return direction }
  if best.loss > most_blur(rows.roundings) { return none }

  (columns, pulls) = rounded_in_favor(rows, best.direction)
  confirmed(columns, pulls, try search(columns, pulls))
}

// The largest loss that a search might be left with, if only rounding keeps it from an answer.
fn most_blur(roundings: [F64]) -> F64 { search_tolerance + rounding_growth * math.sum(roundings) }

// Returns new columns and pulls. Each value is moved by its rounding, the way that helps its row in
// any direction with the same signs as this one. A row that loses both ways becomes one for each.
fn rounded_in_favor(rows: Rows, direction: [F64]) -> (List<Column>, List<F64>) {
  both_ways = List.filled_by(rows.pulls.size, row => row).filter(row => rows.pulls[row] == 0.0)
  pulls = rows.pulls.map(each => if each == 0.0 { 1.0 } else { each }) + both_ways.map(_ => -1.0)
  var columns = rows.columns.map(column => column + both_ways.map(row => column[row]))
  helps = List.filled_by(pulls.size, row => pulls[row] * columns[0][row])
  for at, edit column in columns {
    add_multiple(edit column, direction[at].sign() * rows.roundings[at], helps)
  }

  (columns, pulls)
}

// Returns a direction that separates the rows as they stand, if the search found one.
fn confirmed(columns: [Column], pulls: [F64], best: Attempt) -> List<F64>? {
  rough = try best.answer()
  if is_separating(columns, pulls, rough) { return rough }

  // Beside an outlier, some parts of a direction are tiny, and the search finds few of their
  // digits. So search again, in units in which every part has a size of about 1.
  units = rough.map(each => each.abs())
  rescaled = List.filled_by(columns.size, at => columns[at].map(value => value * units[at]))
  found = try (try search(with_level_rows(rescaled), pulls)).answer()
  sharp = List.filled_by(columns.size, at => found[at] * units[at])
  if is_separating(columns, pulls, sharp) { sharp } else { none }
}

// A direction, and the most that any row loses by it.
data Attempt { direction: List<F64>, loss: F64 }

// The direction, if no row loses by more than the search's own rounding error.
fn Attempt.answer(self) -> List<F64>? {
  if @loss > search_tolerance { return none }
  @direction.map(each => if each.abs() <= search_tolerance { 0.0 } else { each })
}

// Returns the first attempt that's an answer, or else the one that came closest.
fn search(columns: [Column], pulls: [F64]) -> Attempt? {
  var cone = Cone(columns.map(column => math.dot(column, pulls)))
  var best: Attempt? = none
  for _ in 0..walls_per_column * columns.size {
    direction = cone.direction() else break
    moves = combine(columns, direction, List.filled(pulls.size, 0.0))
    worst =
      try List.filled_by(pulls.size, at => gain(pulls[at], moves[at])).find_min_by(each => each)
    loss = -gain(pulls[worst], moves[worst])
    if loss <= search_tolerance { return Attempt { direction, loss } }
    if loss < (best?.loss else F64.infinity()) { best = Attempt { direction, loss } }

    // The rounding of many tied rows can outweigh the gains of a few, and turn the goal around.
    var opposite = Attempt { direction: direction.map(each => -each), loss: 0.0 }
    for at, moved in moves { opposite.loss = max(opposite.loss, -gain(pulls[at], -moved)) }
    if opposite.loss < (best?.loss else F64.infinity()) { best = opposite }

    cone.add_wall(columns.map(column => -moves[worst].sign() * column[worst]))
  }

  best
}

// Above 0 if the row gains by this move of its linear predictor, and below 0 if it loses.
fn gain(pull: F64, moved: F64) -> F64 {
  if pull == 0.0 { -moved.abs() } else { pull * moved }
}

// Checks the search's answer: some row gains and none loses, each judged by the size of its own
// terms.
fn is_separating(columns: [Column], pulls: [F64], direction: [F64]) -> Bool {
  var some_row_gains = false
  for row, row_pull in pulls {
    (moved, margin) = row_move(columns, direction, row)
    if gain(row_pull, moved) < -margin { return false }
    if gain(row_pull, moved) > margin { some_row_gains = true }
  }

  some_row_gains
}

// How far the direction moves a row's linear predictor, and the most that would count as a tie.
fn row_move(columns: [Column], direction: [F64], row: Int) -> (F64, F64) {
  moved = math.sum_of_pairs(columns, direction, (column, step) => column[row] * step)
  size = math.sum_of_pairs(columns, direction, (column, step) => (column[row] * step).abs())
  (moved, tie_tolerance * size)
}
