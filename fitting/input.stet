// Checks the caller's data, so that the rest of the package only sees numbers that make sense.

import ./errors { InputError, Length }
import ./family { Family }

// A named column of numbers, with one value for each row.
pub data Predictor { name: Text, values: List<F64> }

// The outcomes that each family can produce, stated apart from the code that tests for them.
pub spec fn is_possible(family: Family, outcome: F64) -> Bool {
  match family {
    :logistic => outcome == 0.0 or outcome == 1.0
    :poisson => 0.0 <= outcome < F64.infinity() and outcome.floor() == outcome
    :gamma => 0.0 < outcome < F64.infinity()
  }
}

// Whether `rows` has the number of every impossible outcome, in order, and nothing else.
pub spec fn lists_impossible(rows: [Int], family: Family, outcomes: [F64]) -> Bool {
  (every row in rows {
    1 <= row <= outcomes.size and not is_possible(family, outcomes[row - 1])
  })
    and (every at, outcome in outcomes { is_possible(family, outcome) or rows.has(at + 1) })
    and (every at in 1..rows.size { rows[at - 1] < rows[at] })
}

pub spec fn are_valid_outcomes(family: Family, outcomes: [F64]) -> Bool {
  outcomes.size > 0 and every outcome in outcomes { is_possible(family, outcome) }
}

pub fn check_outcomes(family: Family, outcomes: [F64]) {
  claim succeeds == are_valid_outcomes(family, outcomes)
  claim if fails InputError.impossible_outcomes(_, rows) {
    lists_impossible(rows, family, outcomes)
  }

  if outcomes.is_empty() { fail InputError.no_rows }
  rows = rows_where(outcomes, outcome => not family.allows(outcome))
  if not rows.is_empty() { fail InputError.impossible_outcomes(family, rows) }
}

// Whether each predictor has its own name, and a finite value for each row.
pub spec fn are_well_formed(predictors: [Predictor], row_count: Int) -> Bool {
  every at, predictor in predictors {
    predictor.values.size == row_count
      and (every value in predictor.values { value.is_finite() })
      and (every earlier in predictors[..at] { earlier.name != predictor.name })
  }
}

pub fn check_predictors(predictors: [Predictor], row_count: Size) {
  claim succeeds == are_well_formed(predictors, row_count)

  for at, predictor in predictors {
    Predictor { name, values } = predictor
    if predictors[..at].any(earlier => earlier.name == name) { fail InputError.repeated_name(name) }
    if values.size != row_count {
      fail InputError.wrong_predictor_length(name, Length {
        expected: row_count,
        found: values.size,
      })
    }

    if not values.all(value => value.is_finite()) {
      fail InputError.predictor_not_finite(name, rows_where(values, value => not value.is_finite()))
    }
  }
}

// Each coefficient takes a row, and a gamma model takes one more to estimate its dispersion.
pub fn check_row_count(family: Family, predictor_count: Size, row_count: Size) {
  needed = predictor_count + if family == :gamma { 2 } else { 1 }
  if row_count < needed { fail InputError.too_few_rows(needed) }
}

pub spec fn are_valid_exposures(exposures: [F64]?, row_count: Int) -> Bool {
  given = exposures else return true
  given.size == row_count and every exposure in given { 0.0 < exposure < F64.infinity() }
}

pub spec fn are_offsets_of(offsets: [F64], exposures: [F64]?, row_count: Int) -> Bool {
  offsets.size == row_count and match exposures {
    some(given) => given.size == row_count
      and every row, exposure in given { identical(offsets[row], exposure.ln()) }
    none => every offset in offsets { offset == 0.0 }
  }
}

// Returns the logarithm of each row's exposure, which is 0 if there are no exposures.
pub fn checked_offsets(exposures: [F64]?, row_count: Size) -> List<F64> {
  claim succeeds == are_valid_exposures(exposures, row_count)
  claim if succeeds { are_offsets_of(result, exposures, row_count) }

  given = exposures else return List.filled(row_count, 0.0)
  if given.size != row_count {
    fail InputError.wrong_exposure_length(Length { expected: row_count, found: given.size })
  }

  rows = rows_where(given, exposure => not (exposure.is_finite() and exposure > 0.0))
  if not rows.is_empty() { fail InputError.impossible_exposures(rows) }
  given.map(exposure => exposure.ln())
}

// Returns the numbers, counting from 1, of the rows whose value matches.
fn rows_where(values: [F64], matches: pure fn(F64) -> Bool) -> List<Int> {
  var rows = List<Int>()
  for at, value in values {
    if matches(value) { rows.push(at + 1) }
  }

  rows
}
