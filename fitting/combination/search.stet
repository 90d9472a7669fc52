// Searches for a direction that separates the rows as they stand.
//
// Each row is a wall that the coefficients mustn't cross, since that row would lose. The search
// starts toward the sum of the ways in which rows gain, and slides along each wall that it meets.
// Any separating direction has a part along that sum, so one is left if and only if one exists.

import math

import ./cone { Cone }
import ./rows { Rows }
import ./tolerances { search_tolerance }

// In trials the search needed at most five walls for each column. This only stops one that rounding
// has sent in circles, and leaves its data to the solver, which won't converge if it's separated.
const walls_per_column = 100

// A direction, and the most that any row loses by it.
pub data Attempt { direction: List<F64>, loss: F64 }

// Returns the first attempt that's an answer, or else the one that came closest.
pub fn search(rows: Rows) -> Attempt? {
  var cone = Cone(rows.columns.map(column => math.dot(column, rows.pulls)))
  var closest: Attempt? = none
  for _ in 0..walls_per_column * rows.columns.size {
    direction = cone.direction() else break
    moves = rows.moves(direction)
    gains = List.filled_by(moves.size, row => rows.gain(row, moves[row]))
    worst = try gains.find_min_by(gain => gain)
    attempt = Attempt { direction, loss: -gains[worst] }
    if attempt.is_answer() { return attempt }

    closest = attempt.or_opposite(rows, moves).or_earlier(closest)
    cone.add_wall(rows.columns.map(column => -moves[worst].sign() * column[worst]))
  }

  closest
}

// Whether no row loses by more than the search's own rounding error.
fn Attempt.is_answer(self) -> Bool { @loss <= search_tolerance }

// The rounding of many tied rows can outweigh the gains of a few, and turn the search's goal
// around. So this gives the opposite direction if that comes closer. `moves` are the attempt's own.
fn Attempt.or_opposite(take self, rows: Rows, moves: [F64]) -> Attempt {
  var loss = 0.0
  for row, moved in moves { loss = max(loss, -rows.gain(row, -moved)) }
  if loss < @loss { Attempt { direction: @direction.map(each => -each), loss } } else { self }
}

// Gives the earlier attempt, unless this one comes closer.
fn Attempt.or_earlier(take self, take earlier: Attempt?) -> Attempt? {
  if @loss < (earlier?.loss else F64.infinity()) { self } else { earlier }
}

// The direction without the parts that are only the search's error, if it's an answer.
fn Attempt.answer(self) -> List<F64>? {
  if not @is_answer() { return none }
  @direction.map(each => if each.abs() <= search_tolerance { 0.0 } else { each })
}

// Checks the search's answer, and returns a direction that does separate the rows.
pub fn Attempt.confirmed(self, rows: Rows) -> List<F64>? {
  rough = try @answer()
  if rows.are_separated_by(rough) { return rough }

  // Beside an outlier, some parts of a direction are tiny, and the search finds few of their
  // digits. So search again, in units in which every part has a magnitude of about 1.
  units = rough.map(each => each.abs())
  columns = List.filled_by(units.size, at => rows.columns[at].map(value => value * units[at]))
  found = try (try search(Rows { columns, pulls: rows.pulls }.leveled())).answer()
  sharp = List.filled_by(units.size, at => found[at] * units[at])
  if rows.are_separated_by(sharp) { sharp } else { none }
}
