// The rows that a model is fitted to, once they've been checked, scaled and centered.

import math

import ./family { Family }
import ./least_squares { Column, combine }
import ./likelihood

// The first column is the intercept's, and is all ones. Each outcome is the total of as many cases
// as its row's size.
pub data Problem {
  family: Family,
  columns: List<Column>,
  outcomes: List<F64>,
  sizes: List<F64>,
  offsets: List<F64>,
}

pub fn Problem.with_columns(self, take columns: List<Column>) -> Problem {
  Problem { family: @family, columns, outcomes: @outcomes, sizes: @sizes, offsets: @offsets }
}

pub fn Problem.linear_predictors(self, coefficients: [F64]) -> List<F64> {
  combine(@columns, coefficients, @offsets)
}

// How far this change in the coefficients moves each row's linear predictor.
pub fn Problem.moves(self, change: [F64]) -> List<F64> {
  combine(@columns, change, List.filled(@outcomes.size, 0.0))
}

// The sum is exact, since the error of a plain one grows with the number of rows that are alike,
// and would hide gains that the solver's `rounding_error` says can be seen.
pub fn Problem.deviance(self, coefficients: [F64]) -> F64 {
  var rows = @linear_predictors(coefficients)
  for at, edit row in rows {
    row = likelihood.deviance(@family, @outcomes[at], @sizes[at], row)
  }

  math.exact_sum(rows)
}
