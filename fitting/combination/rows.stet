// The rows that are searched for a separating direction, and what a direction does to them.

import math

import ../family { Family }
import ../least_squares { Column, combine }
import ../separation { loses_by_falling, loses_by_rising }
import ./tolerances { tie_tolerance }

// The first column is the intercept's. `pulls` has each row's `pull`.
pub data Rows { columns: List<Column>, pulls: List<F64> }

// 1 if the row gains from a higher linear predictor without end, -1 if from a lower one, or else 0.
pub fn pull(family: Family, outcome: F64, size: F64) -> F64 {
  if not loses_by_rising(family, outcome, size) {
    1.0
  } else if loses_by_falling(outcome) {
    0.0
  } else {
    -1.0
  }
}

// Above 0 if the row gains by this move of its linear predictor, and below 0 if it loses.
pub fn Rows.gain(self, row: Int, moved: F64) -> F64 {
  if @pulls[row] == 0.0 { -moved.abs() } else { @pulls[row] * moved }
}

// How far the direction moves each row's linear predictor.
pub fn Rows.moves(self, direction: [F64]) -> List<F64> {
  combine(@columns, direction, List.filled(@pulls.size, 0.0))
}

// How far the direction moves one row's linear predictor, and the most that would count as a tie.
fn Rows.move_and_margin(self, direction: [F64], row: Int) -> (F64, F64) {
  moved = math.sum_of_pairs(@columns, direction, (column, step) => column[row] * step)
  magnitude = math.sum_of_pairs(@columns, direction, (column, step) => (column[row] * step).abs())
  (moved, tie_tolerance * magnitude)
}

// Whether some row gains and none loses, each judged by the magnitude of its own terms.
pub fn Rows.are_separated_by(self, direction: [F64]) -> Bool {
  var some_row_gains = false
  for row in 0..@pulls.size {
    (moved, margin) = @move_and_margin(direction, row)
    if @gain(row, moved) < -margin { return false }
    if @gain(row, moved) > margin { some_row_gains = true }
  }

  some_row_gains
}

// The rows that the direction leaves tied, with just the chosen columns.
pub fn Rows.tied_by(self, direction: [F64], chosen: [Int]) -> Rows {
  tied = List.filled_by(@pulls.size, row => row).filter(row => {
    (moved, margin) = @move_and_margin(direction, row)
    moved.abs() <= margin
  })

  Rows {
    columns: chosen.map(column => tied.map(row => @columns[column][row])),
    pulls: tied.map(row => @pulls[row]),
  }
}

// Divides each row by its largest value, which changes no direction's verdict on it.
pub fn Rows.leveled(take self) -> Rows {
  var rows = self
  var largest = List.filled(rows.pulls.size, F64.smallest_normal())
  for column in rows.columns {
    for at, value in column { largest[at] = max(largest[at], value.abs()) }
  }

  for edit column in rows.columns {
    for at, edit value in column { value /= largest[at] }
  }

  rows
}
