// Leaves out the rows that have a missing value, which is a NaN.

import ./errors { InputError, Length }
import ./input { Predictor, rows_where }

// The caller's lists without their incomplete rows. `kept` has the number that each remaining row
// had, counting from 1, and `skipped` has the numbers of the others.
pub data CompleteRows {
  predictors: List<Predictor>,
  outcomes: List<F64>,
  exposures: List<F64>?,
  sizes: List<F64>?,
  kept: List<Int>,
  skipped: List<Int>,
}

// Until the lists line up, there's no telling which values belong to an incomplete row.
pub fn check_lengths(predictors: [Predictor], exposures: [F64]?, sizes: [F64]?, expected: Size) {
  for predictor in predictors {
    if mismatch(predictor.values, expected) is some(length) {
      fail InputError.wrong_predictor_length(predictor.name, length)
    }
  }

  if mismatch(exposures, expected) is some(length) { fail InputError.wrong_exposure_length(length) }
  if mismatch(sizes, expected) is some(length) { fail InputError.wrong_size_length(length) }
}

fn mismatch(values: [F64]?, expected: Size) -> Length? {
  found = try values?.size
  if found == expected { none } else { Length { expected, found } }
}

// The lists have to have passed `check_lengths`.
pub fn CompleteRows.new(
  predictors: [Predictor],
  outcomes: [F64],
  exposures: [F64]?,
  sizes: [F64]?,
) -> CompleteRows {
  has_hole = List.filled_by(outcomes.size, at => {
    outcomes[at].is_nan()
      or (exposures is some(given) and given[at].is_nan())
      or (sizes is some(given) and given[at].is_nan())
      or predictors.any(predictor => predictor.values[at].is_nan())
  })

  kept = rows_where(outcomes.size, at => not has_hole[at])
  CompleteRows {
    predictors: predictors.map(each => Predictor {
      name: each.name,
      values: pick(each.values, kept),
    }),
    outcomes: pick(outcomes, kept),
    exposures: exposures.map(given => pick(given, kept)),
    sizes: sizes.map(given => pick(given, kept)),
    kept,
    skipped: rows_where(outcomes.size, at => has_hole[at]),
  }
}

fn pick(values: [F64], rows: [Int]) -> List<F64> { rows.map(row => values[row - 1]) }
