// Weighted least squares, by a QR factorization that takes in a block of rows at a time.

import math

// A column of a matrix. All the columns of one matrix have the same size.
pub type Column = List<F64>

// Small enough that a block of every column stays in the processor's cache.
const block_rows = 256

// The upper triangular R for which R'R is X'WX, where X is the columns and W has the weights on its
// diagonal. X'WX itself is never formed, since that would lose twice as many digits.
pub type Triangle { rows: List<List<F64>> }

pub fn Triangle.new(columns: [Column], weights: [F64]) -> Triangle {
  var triangle = Triangle { rows: List.filled(columns.size, List.filled(columns.size, 0.0)) }
  var block = List.filled(columns.size, Column())
  for start in 0..weights.size by block_rows {
    end = min(start + block_rows, weights.size)
    roots = weights[start..end].map(weight => weight.sqrt())
    for at, column in columns {
      block[at].clear()
      block[at].extend(column[start..end])
      multiply(edit block[at], roots)
    }

    triangle.absorb(edit block)
  }

  triangle
}

// Folds more rows into the triangle, with one Householder reflection for each column. Each row of
// the triangle is then negated, which keeps the diagonal from being negative.
simd fn Triangle.absorb(edit self, edit block: [Column]) {
  for pivot, edit row in @rows {
    added = math.dot(block[pivot], block[pivot])
    if added == 0.0 { continue }
    length = (row[pivot] * row[pivot] + added).sqrt()
    head = row[pivot] + length
    row[pivot] = length
    for later in pivot + 1..block.size {
      share = (head * row[later] + math.dot(block[pivot], block[later])) / head / length
      row[later] = share * head - row[later]
      block.edit_two(pivot, later, (from, to) => add_multiple(edit to, -share, from))
    }
  }
}

// Returns the first column that's a combination of those before it, which is when the part of it
// that they can't explain is at most `tolerance` of its length.
pub fn Triangle.first_dependent(self, tolerance: F64) -> Int? {
  for at, row in @rows {
    length = math.sum_of(@rows, each => each[at] * each[at]).sqrt()
    if row[at] <= tolerance * length { return at }
  }

  none
}

// The length of the part of a column that those before it can't explain.
pub fn Triangle.unexplained(self, column: Int) -> F64 { @rows[column][column] }

// The coefficients, for a column and those before it, whose combination is that part of it.
pub fn Triangle.unexplained_combination(self, column: Int) -> List<F64> {
  var answer = axis(column + 1, column, 1.0)
  for at, row in reverse @rows[..column] {
    answer[at] = -math.dot(row[at + 1..column + 1], answer[at + 1..]) / row[at]
  }

  answer
}

// The triangle of just the first few columns.
pub fn Triangle.first_columns(self, count: Size) -> Triangle {
  Triangle { rows: @rows[..count].map(row => copy row[..count]) }
}

// Returns the b for which X'WX b is `target`.
pub fn Triangle.solve(self, target: [F64]) -> List<F64> {
  var answer = @solve_transposed(target)
  for at, row in reverse @rows {
    answer[at] = (answer[at] - math.dot(row[at + 1..], answer[at + 1..])) / row[at]
  }

  answer
}

// Returns the square root of v' inverse(X'WX) v. If each weight is 1 over its row's variance,
// that's the standard error of the combination v of the coefficients.
pub fn Triangle.spread(self, combination: [F64]) -> F64 { norm(@solve_transposed(combination)) }

fn Triangle.solve_transposed(self, target: [F64]) -> List<F64> {
  var answer = copy target
  for at, row in @rows {
    value = answer[at] / row[at]
    answer[at] = value
    add_multiple(edit answer[at + 1..], -value, row[at + 1..])
  }

  answer
}

// Adds each column, times its coefficient, to `start`.
pub fn combine(columns: [Column], coefficients: [F64], take start: List<F64>) -> List<F64> {
  var total = start
  for at, column in columns { add_multiple(edit total, coefficients[at], column) }
  total
}

// A vector that's all zeros, apart from one entry.
pub fn axis(size: Size, entry: Int, length: F64) -> List<F64> {
  List.filled_by(size, at => if at == entry { length } else { 0.0 })
}

pub fn norm(vector: [F64]) -> F64 { math.dot(vector, vector).sqrt() }

pub simd fn add_multiple(edit total: [F64], factor: F64, addend: [F64]) {
  require total.size == addend.size

  for at in 0..total.size { total[at] += factor * addend[at] }
}

simd fn multiply(edit values: [F64], factors: [F64]) {
  require values.size == factors.size

  for at in 0..values.size { values[at] *= factors[at] }
}
