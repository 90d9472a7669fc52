// Finds predictors that separate the outcomes together, where none does alone.
//
// Rounding can turn rows that were tied into ones that overlap slightly, which leaves no direction.
// So a search that comes close is tried again, with each wall moved back by its values' rounding.

import ./combination/rows { Rows, pull }
import ./combination/search { search }
import ./combination/tolerances { clear_share, most_blur }
import ./design { Scaling, median, rounding_share }
import ./least_squares { Column, Triangle, add_multiple }
import ./separation { Separation }
import ./solver { Problem }

// A value may be off by its column's entry in `roundings`, times its row's value in the intercept's
// column. That's the rounding of the center, and the tolerances cover the rest.
data RoundedRows { values: Rows, roundings: List<F64> }

// Fails if some predictors separate the outcomes, and names a set from which none can be left out.
pub fn check_combinations(problem: Problem, scalings: [Scaling]) {
  Problem { family, outcomes, sizes, .. } = problem
  pulls = List.filled_by(outcomes.size, at => pull(family, outcomes[at], sizes[at]))
  if scalings.size < 2 or pulls.all(each => each == 0.0) { return }

  roundings = [0.0] + scalings.map(scaling => rounding_share * scaling.center.abs())
  var rows = balanced(problem.columns, roundings, pulls)
  while separating_direction(rows) is some(direction) {
    needed = needed_columns(rows, direction)

    // One predictor by itself isn't a combination, so it gets no allowance for rounding.
    if needed is [only] and rows.roundings[only] > 0.0 {
      rows.roundings[only] = 0.0
    } else {
      fail Separation.separated_by_combination(needed.map(column => scalings[column - 1].name))
    }
  }
}

// Narrows the predictors' columns down to some that still separate the outcomes.
fn needed_columns(rows: RoundedRows, first: [F64]) -> List<Int> {
  // The cause is usually a few columns with large parts in the direction, and a search of a few is
  // far quicker than one of all.
  ranked = used_columns(first).sorted_by(column => -first[column].abs())
  var direction = copy first, count = 2
  while count < ranked.size {
    if direction_among(rows, ranked[..count]) is some(found) {
      direction = found
      break
    }

    count *= 2
  }

  var certain = surely_needed(rows, direction)
  for candidate in reverse ranked {
    if direction[candidate] == 0.0 or certain.has(candidate) { continue }
    others = used_columns(direction).filter(column => column != candidate)
    direction = direction_among(rows, others) else continue
    certain = surely_needed(rows, direction)
  }

  used_columns(direction)
}

// The predictors' columns that have a part in the direction.
fn used_columns(direction: [F64]) -> List<Int> {
  List.filled_by(direction.size - 1, at => at + 1).filter(column => direction[column] != 0.0)
}

// A separating direction that only uses the intercept and the chosen columns.
fn direction_among(rows: RoundedRows, chosen: [Int]) -> List<F64>? {
  kept = [0] + chosen
  found = try separating_direction(RoundedRows {
    values: Rows {
      columns: kept.map(column => rows.values.columns[column]),
      pulls: rows.values.pulls,
    },
    roundings: kept.map(column => rows.roundings[column]),
  })

  var direction = List.filled(rows.roundings.size, 0.0)
  for at, column in kept { direction[column] = found[at] }
  direction
}

// If no other direction on the same columns separates the outcomes, then each column with a part in
// this one is needed. That saves a search for each of them, of which there can be hundreds when a
// first group has no events. Returns no columns if there may be another direction.
fn surely_needed(rows: RoundedRows, direction: [F64]) -> List<Int> {
  used = used_columns(direction)
  largest = used.max_by(column => direction[column].abs()) else return []

  // Coarse rounding can give a clear part to a column that isn't needed.
  blur = most_blur(used.map(column => rows.roundings[column]))
  if blur > clear_share { return [] }

  // Any other direction, less some multiple of this one, would leave out the largest column and
  // still harm none of the rows that this one leaves tied. So it would either move none of them, or
  // separate them.
  tied = rows.values.tied_by(direction, [0] + used.filter(column => column != largest))
  triangle = Triangle(tied.columns, weights: tied.pulls.map(_ => 1.0))
  if triangle.first_dependent(clear_share) is not none { return [] }
  if search(tied) is some(other) and other.loss <= blur { return [] }

  used.filter(column => direction[column].abs() >= clear_share * direction[largest].abs())
}

// Scales each column by its typical value, and then each row by its largest. Neither changes
// whether the data is separated, and together they keep an outlier from making the other rows look
// alike.
fn balanced(columns: [Column], roundings: [F64], take pulls: List<F64>) -> RoundedRows {
  units = List.filled_by(columns.size, at => typical_magnitude(columns[at], roundings[at]))
  scaled = List.filled_by(columns.size, at => columns[at].map(value => value / units[at]))
  RoundedRows {
    values: Rows { columns: scaled, pulls }.leveled(),
    roundings: List.filled_by(columns.size, at => roundings[at] / units[at]),
  }
}

// The median magnitude of the values that are more than rounding away from 0.
fn typical_magnitude(column: Column, rounding: F64) -> F64 {
  magnitudes = column.filter(value => value.abs() > rounding).map(value => value.abs())
  max(if magnitudes.is_empty() { rounding } else { median(magnitudes) }, F64.smallest_normal())
}

// A direction in which some row gains, and none loses by more than a tie or its values' rounding.
fn separating_direction(rows: RoundedRows) -> List<F64>? {
  closest = try search(rows.values)
  if closest.confirmed(rows.values) is some(direction) { return direction }
  if closest.loss > most_blur(rows.roundings) { return none }

  favored = rounded_in_favor(rows, closest.direction)
  (try search(favored)).confirmed(favored)
}

// Moves each value by its rounding, the way that helps its row in any direction with the same signs
// as this one. A row that loses both ways becomes one for each.
fn rounded_in_favor(rows: RoundedRows, direction: [F64]) -> Rows {
  Rows { columns, pulls } = rows.values
  both_ways = List.filled_by(pulls.size, row => row).filter(row => pulls[row] == 0.0)
  var favored = Rows {
    columns: columns.map(column => column + both_ways.map(row => column[row])),
    pulls: pulls.map(each => if each == 0.0 { 1.0 } else { each }) + both_ways.map(_ => -1.0),
  }

  helps = List.filled_by(favored.pulls.size, row => favored.pulls[row] * favored.columns[0][row])
  for at, edit column in favored.columns {
    add_multiple(edit column, direction[at].sign() * rows.roundings[at], helps)
  }

  favored
}
