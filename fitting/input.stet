// Checks the caller's data, so that the rest of the package only sees numbers that make sense.

import ./errors { InputError, Length }
import ./family { Family, is_count }

// A named column of numbers, with one value for each row.
pub data Predictor { name: Text, values: List<F64> }

pub spec fn is_whole(value: F64) -> Bool {
  0.0 <= value < F64.infinity() and value.floor() == value
}

pub spec fn is_valid_size(size: F64) -> Bool { is_whole(size) and size >= 1.0 }

// The outcomes that each family can produce, stated apart from the code that tests for them. Only a
// size that can be trusted limits a row's yeses.
pub spec fn is_possible(family: Family, outcomes: [F64], sizes: [F64]?, at: Int) -> Bool {
  outcome = outcomes.get(at) else return false
  match family {
    :logistic => match sizes {
      none => outcome == 0.0 or outcome == 1.0
      some(given) => is_whole(outcome)
        and if given.size == outcomes.size and is_valid_size(given[at]) { outcome <= given[at] }
    }
    :poisson => is_whole(outcome)
    :gamma => 0.0 < outcome < F64.infinity()
  }
}

// Where an outcome may be missing, a missing one isn't impossible.
pub spec fn is_impossible(
  family: Family,
  outcomes: [F64],
  sizes: [F64]?,
  may_be_missing: Bool,
  at: Int,
) -> Bool {
  outcome = outcomes.get(at) else return false
  not is_possible(family, outcomes, sizes, at) and not (may_be_missing and outcome.is_nan())
}

pub spec fn has_impossible(
  family: Family,
  outcomes: [F64],
  sizes: [F64]?,
  may_be_missing: Bool,
) -> Bool {
  any at in 0..outcomes.size { is_impossible(family, outcomes, sizes, may_be_missing, at) }
}

// Whether `rows` has the number of every impossible outcome, in order, and nothing else.
pub spec fn lists_impossible(
  rows: [Int],
  family: Family,
  outcomes: [F64],
  sizes: [F64]?,
  may_be_missing: Bool,
) -> Bool {
  (every row in rows {
    is_impossible(family, outcomes, sizes, may_be_missing, row - 1)
  })
    and (every at in 0..outcomes.size {
      if is_impossible(family, outcomes, sizes, may_be_missing, at) { rows.has(at + 1) }
    })
    and (every at in 1..rows.size { rows[at - 1] < rows[at] })
}

pub spec fn are_valid_outcomes(family: Family, outcomes: [F64], sizes: [F64]?) -> Bool {
  outcomes.size > 0 and every at in 0..outcomes.size { is_possible(family, outcomes, sizes, at) }
}

pub fn check_outcomes(
  family: Family,
  outcomes: [F64],
  sizes: [F64]? = none,
  may_be_missing: Bool = false,
) {
  claim if not may_be_missing { succeeds == are_valid_outcomes(family, outcomes, sizes) }
  claim (fails InputError.impossible_outcomes(_, _))
    == has_impossible(family, outcomes, sizes, may_be_missing)
  claim if fails InputError.impossible_outcomes(_, rows) {
    lists_impossible(rows, family, outcomes, sizes, may_be_missing)
  }

  if outcomes.is_empty() { fail InputError.no_rows }
  rows = rows_where(outcomes.size, at => {
    not (may_be_missing and outcomes[at].is_nan())
      and not family.allows(outcomes[at], most_cases(sizes, outcomes.size, at))
  })

  if not rows.is_empty() { fail InputError.impossible_outcomes(family, rows) }
}

// Outcomes are checked before sizes, and a bad size mustn't get its row's outcome blamed.
fn most_cases(sizes: [F64]?, row_count: Size, at: Int) -> F64 {
  given = sizes else return 1.0
  if given.size == row_count and is_size(given[at]) { given[at] } else { F64.infinity() }
}

fn is_size(value: F64) -> Bool { is_count(value) and value >= 1.0 }

pub spec fn line_up(
  predictors: [Predictor],
  exposures: [F64]?,
  sizes: [F64]?,
  row_count: Int,
) -> Bool {
  (every predictor in predictors { predictor.values.size == row_count })
    and (if exposures is some(given) { given.size == row_count })
    and (if sizes is some(given) { given.size == row_count })
}

// Checks only the lengths. Each list's own check begins with the same one.
pub fn check_lengths(predictors: [Predictor], exposures: [F64]?, sizes: [F64]?, row_count: Size) {
  claim succeeds == line_up(predictors, exposures, sizes, row_count)
  claim never fails InputError.impossible_outcomes(_, _)

  for predictor in predictors { check_predictor_length(predictor, row_count) }
  check_exposure_length(exposures, row_count)
  check_size_length(sizes, row_count)
}

fn check_predictor_length(predictor: Predictor, row_count: Size) {
  length = wrong_length(predictor.values, row_count) else return
  fail InputError.wrong_predictor_length(predictor.name, length)
}

fn check_exposure_length(exposures: [F64]?, row_count: Size) {
  length = wrong_length(exposures, row_count) else return
  fail InputError.wrong_exposure_length(length)
}

fn check_size_length(sizes: [F64]?, row_count: Size) {
  length = wrong_length(sizes, row_count) else return
  fail InputError.wrong_size_length(length)
}

// Returns none if the list has a value for each row, or wasn't given.
fn wrong_length(values: [F64]?, row_count: Size) -> Length? {
  found = try values?.size
  if found == row_count { none } else { Length { expected: row_count, found } }
}

pub spec fn are_valid_sizes(sizes: [F64]?, row_count: Int) -> Bool {
  given = sizes else return true
  given.size == row_count and every size in given { is_valid_size(size) }
}

// How many cases the row stands for.
pub spec fn size_of(sizes: [F64]?, at: Int) -> F64 { sizes?.get(at) else 1.0 }

pub spec fn are_sizes_of(each_size: [F64], sizes: [F64]?, row_count: Int) -> Bool {
  each_size.size == row_count and every at, size in each_size { size == size_of(sizes, at) }
}

// Returns each row's size, which is 1 if there are no sizes.
pub fn checked_sizes(sizes: [F64]?, row_count: Size) -> List<F64> {
  claim succeeds == are_valid_sizes(sizes, row_count)
  claim if succeeds { are_sizes_of(result, sizes, row_count) }

  check_size_length(sizes, row_count)
  given = sizes else return List.filled(row_count, 1.0)
  rows = rows_where(row_count, at => not is_size(given[at]))
  if not rows.is_empty() { fail InputError.impossible_sizes(rows) }
  given
}

// Whether each predictor has its own name, and a finite value for each row.
pub spec fn are_well_formed(predictors: [Predictor], row_count: Int) -> Bool {
  every at, predictor in predictors {
    predictor.values.size == row_count
      and (every value in predictor.values { value.is_finite() })
      and (every earlier in predictors[..at] { earlier.name != predictor.name })
  }
}

pub fn check_predictors(predictors: [Predictor], row_count: Size) {
  claim succeeds == are_well_formed(predictors, row_count)

  for at, predictor in predictors {
    Predictor { name, values } = predictor
    if predictors[..at].any(earlier => earlier.name == name) { fail InputError.repeated_name(name) }
    check_predictor_length(predictor, row_count)
    if not values.all(value => value.is_finite()) {
      fail InputError.predictor_not_finite(
        name,
        rows_where(row_count, row => not values[row].is_finite()),
      )
    }
  }
}

// Each coefficient takes a row, and a gamma model takes one more to estimate its dispersion.
pub fn check_row_count(family: Family, predictor_count: Size, row_count: Size) {
  needed = predictor_count + if family == :gamma { 2 } else { 1 }
  if row_count < needed { fail InputError.too_few_rows(needed) }
}

pub spec fn are_valid_exposures(exposures: [F64]?, row_count: Int) -> Bool {
  given = exposures else return true
  given.size == row_count and every exposure in given { 0.0 < exposure < F64.infinity() }
}

pub spec fn are_offsets_of(offsets: [F64], exposures: [F64]?, row_count: Int) -> Bool {
  offsets.size == row_count and match exposures {
    some(given) => given.size == row_count
      and every row, exposure in given { identical(offsets[row], exposure.ln()) }
    none => every offset in offsets { offset == 0.0 }
  }
}

// Returns the logarithm of each row's exposure, which is 0 if there are no exposures.
pub fn checked_offsets(exposures: [F64]?, row_count: Size) -> List<F64> {
  claim succeeds == are_valid_exposures(exposures, row_count)
  claim if succeeds { are_offsets_of(result, exposures, row_count) }

  check_exposure_length(exposures, row_count)
  given = exposures else return List.filled(row_count, 0.0)
  rows = rows_where(row_count, at => not (given[at].is_finite() and given[at] > 0.0))
  if not rows.is_empty() { fail InputError.impossible_exposures(rows) }
  given.map(exposure => exposure.ln())
}

// Returns the numbers, counting from 1, of the rows that match. `matches` is given an index.
internal fn rows_where(row_count: Size, matches: pure fn(Int) -> Bool) -> List<Int> {
  claim every at in 0..row_count { result.has(at + 1) == matches(at) }

  var rows = List<Int>()
  for at in 0..row_count {
    if matches(at) { rows.push(at + 1) }
  }

  rows
}
