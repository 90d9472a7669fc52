// Rows whose values may have been rounded, and the search that allows for that.
//
// Rounding can turn rows that were tied into ones that overlap slightly, which leaves no direction.
// So a search that comes close is tried again, with each value moved by its rounding.

import ../design { median }
import ../least_squares { Column, add_multiple }
import ./rows { Rows }
import ./search { search }
import ./tolerances { most_blur }

// A value may be off by its column's entry in `roundings`, times its row's value in the intercept's
// column. That's the rounding of the center, and the tolerances cover the rest.
pub data RoundedRows { values: Rows, roundings: List<F64> }

// Scales each column by its typical value, and then each row by its largest. Neither changes
// whether the data is separated, and together they keep an outlier from making the other rows look
// alike.
pub fn balanced(columns: [Column], roundings: [F64], take pulls: List<F64>) -> RoundedRows {
  units = List.filled_by(columns.size, at => typical_magnitude(columns[at], roundings[at]))
  scaled = List.filled_by(columns.size, at => columns[at].map(value => value / units[at]))
  RoundedRows {
    values: Rows { columns: scaled, pulls }.leveled(),
    roundings: List.filled_by(columns.size, at => roundings[at] / units[at]),
  }
}

// The median magnitude of the values that are more than rounding away from 0.
fn typical_magnitude(column: Column, rounding: F64) -> F64 {
  magnitudes = column.filter(value => value.abs() > rounding).map(value => value.abs())
  max(if magnitudes.is_empty() { rounding } else { median(magnitudes) }, F64.smallest_normal())
}

// The same rows, with no allowance for rounding in this column.
pub fn RoundedRows.with_exact_column(take self, column: Int) -> RoundedRows {
  var rows = self
  rows.roundings[column] = 0.0
  rows
}

// A direction in which some row gains, and none loses by more than a tie or its values' rounding.
pub fn RoundedRows.separating_direction(self) -> List<F64>? {
  closest = try search(@values)
  if closest.confirmed(@values) is some(direction) { return direction }
  if closest.loss > most_blur(@roundings) { return none }

  favored = @rounded_in_favor(closest.direction)
  (try search(favored)).confirmed(favored)
}

// A separating direction that only uses the intercept and the chosen columns.
pub fn RoundedRows.direction_among(self, chosen: [Int]) -> List<F64>? {
  kept = [0] + chosen
  narrowed = RoundedRows {
    values: Rows { columns: kept.map(column => @values.columns[column]), pulls: @values.pulls },
    roundings: kept.map(column => @roundings[column]),
  }

  found = try narrowed.separating_direction()
  var direction = List.filled(@values.columns.size, 0.0)
  for at, column in kept { direction[column] = found[at] }
  direction
}

// Moves each value by its rounding, the way that helps its row in any direction with the same signs
// as this one. A row that loses both ways becomes one for each.
fn RoundedRows.rounded_in_favor(self, direction: [F64]) -> Rows {
  Rows { columns, pulls } = @values
  both_ways = List.filled_by(pulls.size, row => row).filter(row => pulls[row] == 0.0)
  var favored = Rows {
    columns: columns.map(column => column + both_ways.map(row => column[row])),
    pulls: pulls.map(each => if each == 0.0 { 1.0 } else { each }) + both_ways.map(_ => -1.0),
  }

  helps = List.filled_by(favored.pulls.size, row => favored.pulls[row] * favored.columns[0][row])
  for at, edit column in favored.columns {
    add_multiple(edit column, direction[at].sign() * @roundings[at], helps)
  }

  favored
}
