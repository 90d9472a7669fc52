// Turns predictors into the columns that are fitted. Each is scaled and centered first, so that a
// year, a timestamp or a tiny unit costs no precision.

import math
import sorted

import ./errors { InputError }
import ./input { Predictor }
import ./least_squares { Column, Triangle, combine }

// A predictor's value may be off by this share of its magnitude, from being written in decimals or
// from a little arithmetic. Centering makes the value smaller, and leaves its error as it was.
pub const rounding_share = 1e-15

// How one predictor's values become its column. `largest` is the magnitude of the largest, once
// it's scaled and before it's centered.
pub data Scaling { name: Text, exponent: Int, center: F64, largest: F64 }

// Scaling by a power of two is exact. The center is a median, which an outlier can't drag away from
// the other rows.
pub fn Scaling.new(predictor: Predictor) -> Scaling {
  claim result.name == predictor.name

  var largest = 0.0
  for value in predictor.values { largest = max(largest, value.abs()) }
  (fraction, exponent) = largest.frexp()
  center = median(predictor.values).ldexp(-exponent)
  Scaling { name: predictor.name, exponent, center, largest: fraction }
}

pub fn Scaling.apply(self, value: F64) -> F64 { value.ldexp(-@exponent) - @center }

// How often a value has to be halved to be about as small as those that this was made from.
pub fn Scaling.halvings_to_range(self, value: F64) -> Int {
  (_, exponent) = value.frexp()
  if value == 0.0 { 0 } else { max(exponent - @exponent, 0) }
}

// What `apply` gives, halved this many times, even if `apply` itself would overflow.
pub fn Scaling.apply_halved(self, value: F64, halvings: Int) -> F64 {
  value.ldexp(-@exponent - halvings) - @center.ldexp(-halvings)
}

pub fn Scaling.column(self, predictor: Predictor) -> Column {
  predictor.values.map(value => @apply(value))
}

// Converts an amount per unit of the column to an amount per unit of the predictor.
pub fn Scaling.per_unit(self, amount: F64) -> F64 { amount.ldexp(-@exponent) }

// Of an even number of values, this is the higher of the middle two.
pub fn median(values: [F64]) -> F64 {
  var reordered = copy values
  sorted.select_nth(edit reordered, values.size / 2, (a, b) => a < b)
  reordered[values.size / 2]
}

// A predictor that differs from a combination of the others by less than this share of its spread
// would have a coefficient that's mostly rounding error.
const redundancy_tolerance = 1e-8

// Whether the columns are ones, and then each predictor's values by the scaling that has its name.
pub spec fn are_columns_of(
  columns: [Column],
  predictors: [Predictor],
  scalings: [Scaling],
  row_count: Int,
) -> Bool {
  columns.size == predictors.size + 1
    and scalings.size == predictors.size
    and columns[0].size == row_count
    and (every value in columns[0] { value == 1.0 })
    and every at, predictor in predictors {
      scalings[at].name == predictor.name
        and columns[at + 1].size == predictor.values.size
        and every row, value in predictor.values {
          identical(columns[at + 1][row], scalings[at].apply(value))
        }
    }
}

// Returns a column of ones for the intercept, and then a column for each predictor.
pub fn independent_columns(
  predictors: [Predictor],
  scalings: [Scaling],
  row_count: Size,
) -> List<Column> {
  proved require scalings.size == predictors.size
  proved require every at, predictor in predictors { scalings[at].name == predictor.name }

  claim if succeeds { are_columns_of(result, predictors, scalings, row_count) }

  ones = List.filled(row_count, 1.0)
  var columns: List<Column> = [ones]
  for at, scaling in scalings { columns.push(scaling.column(predictors[at])) }

  if first_redundant(columns, scalings) is some(column) {
    fail InputError.redundant_predictor(scalings[column - 1].name)
  }

  columns
}

fn first_redundant(columns: [Column], scalings: [Scaling]) -> Int? {
  triangle = Triangle(columns, weights: columns[0])
  dependent = triangle.first_dependent(redundancy_tolerance)
  for column in 1..(dependent else columns.size) {
    if adds_only_rounding(columns[..column + 1], scalings[..column], triangle) { return column }
  }

  dependent
}

// Whether rounding can account for all that the last column adds to the others.
fn adds_only_rounding(columns: [Column], scalings: [Scaling], triangle: Triangle) -> Bool {
  (last, row_count) = (columns.size - 1, columns[0].size)
  (length, combination) = (triangle.unexplained(last), triangle.unexplained_combination(last))
  rounding = rounding_share
    * math.sum_of_pairs(scalings, combination[1..], (each, part) => each.largest * part.abs())

  // Most columns add far too much to need a pass over the rows.
  if length > rounding * F64(row_count) { return false }

  // The triangle's own rounding grows with the rows, so a second fit takes out what it left in.
  rough = combine(columns, combination, List.filled(row_count, 0.0))
  others = columns[..last]
  correction = triangle.first_columns(last).solve(others.map(column => -math.dot(column, rough)))
  differences = combine(others, correction, rough)

  // If the differences come from errors in the values, their squares add up to their products with
  // those errors. So rows that differ by nothing can't make up for one that differs by a lot.
  math.dot(differences, differences) <= rounding * math.sum_of(differences, each => each.abs())
}
