// Leaves out the rows that have a missing value, which is a NaN.

import ./input { Predictor, line_up, rows_where }

// The caller's lists without their incomplete rows. `kept` has the number that each remaining row
// had, counting from 1, and `skipped` has the numbers of the others.
pub data CompleteRows {
  predictors: List<Predictor>,
  outcomes: List<F64>,
  exposures: List<F64>?,
  sizes: List<F64>?,
  kept: List<Int>,
  skipped: List<Int>,
}

spec fn is_missing(values: [F64]?, at: Int) -> Bool {
  values?.get(at) is some(value) and value.is_nan()
}

pub spec fn is_incomplete(
  predictors: [Predictor],
  outcomes: [F64],
  exposures: [F64]?,
  sizes: [F64]?,
  at: Int,
) -> Bool {
  is_missing(outcomes, at)
    or is_missing(exposures, at)
    or is_missing(sizes, at)
    or any predictor in predictors { is_missing(predictor.values, at) }
}

// Whether these are the numbers of some of the rows, in order, with none repeated.
pub spec fn are_row_numbers(rows: [Int], row_count: Int) -> Bool {
  (every row in rows { 1 <= row <= row_count })
    and every at in 1..rows.size { rows[at - 1] < rows[at] }
}

// Whether `picked` has just the values in these rows, or neither list was given.
spec fn is_picked(picked: [F64]?, values: [F64]?, rows: [Int]) -> Bool {
  given = values else return picked is none
  found = picked else return false
  found.size == rows.size
    and every at, row in rows { identical(some(found[at]), given.get(row - 1)) }
}

pub fn CompleteRows.new(
  predictors: [Predictor],
  outcomes: [F64],
  exposures: [F64]?,
  sizes: [F64]?,
) -> CompleteRows {
  proved require line_up(predictors, exposures, sizes, outcomes.size)

  claim are_row_numbers(result.kept, outcomes.size), are_row_numbers(result.skipped, outcomes.size)
  claim every at in 0..outcomes.size {
    result.skipped.has(at + 1) == is_incomplete(predictors, outcomes, exposures, sizes, at)
  }

  // No row is lost without being listed, and no value ends up beside another row's.
  claim every at in 0..outcomes.size { result.kept.has(at + 1) != result.skipped.has(at + 1) }
  claim is_picked(result.outcomes, outcomes, result.kept),
    is_picked(result.exposures, exposures, result.kept),
    is_picked(result.sizes, sizes, result.kept)
  claim result.predictors.size == predictors.size and every at, picked in result.predictors {
    picked.name == predictors[at].name
      and is_picked(picked.values, predictors[at].values, result.kept)
  }

  has_hole = List.filled_by(outcomes.size, at => {
    outcomes[at].is_nan()
      or (exposures is some(given) and given[at].is_nan())
      or (sizes is some(given) and given[at].is_nan())
      or predictors.any(predictor => predictor.values[at].is_nan())
  })

  kept = rows_where(outcomes.size, at => not has_hole[at])
  CompleteRows {
    predictors: predictors.map(each => Predictor {
      name: each.name,
      values: pick(each.values, kept),
    }),
    outcomes: pick(outcomes, kept),
    exposures: exposures.map(given => pick(given, kept)),
    sizes: sizes.map(given => pick(given, kept)),
    kept,
    skipped: rows_where(outcomes.size, at => has_hole[at]),
  }
}

fn pick(values: [F64], rows: [Int]) -> List<F64> { rows.map(row => values[row - 1]) }

// The rows that a fit goes by. Lists that don't line up are left whole, to be refused.
pub spec fn rows_to_fit(
  predictors: [Predictor],
  outcomes: [F64],
  exposures: [F64]?,
  sizes: [F64]?,
  skip_incomplete: Bool,
) -> Lists {
  if not (skip_incomplete and line_up(predictors, exposures, sizes, outcomes.size)) {
    return Lists { predictors, outcomes, exposures, sizes }
  }

  rows = CompleteRows(predictors, outcomes, exposures, sizes)
  Lists {
    predictors: rows.predictors,
    outcomes: rows.outcomes,
    exposures: rows.exposures,
    sizes: rows.sizes,
  }
}

pub spec data Lists {
  predictors: List<Predictor>,
  outcomes: List<F64>,
  exposures: List<F64>?,
  sizes: List<F64>?,
}
