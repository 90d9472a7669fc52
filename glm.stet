// Logistic, Poisson and gamma regressions, fitted by reweighted least squares.

pub module

import ./fitting/combination
import ./fitting/design { Scaling }
import ./fitting/errors
import ./fitting/family as families
import ./fitting/input {
  are_valid_exposures, are_valid_outcomes, are_valid_sizes, are_well_formed, has_impossible,
  lists_impossible,
}
import ./fitting/missing { CompleteRows, are_row_numbers, is_incomplete }
import ./fitting/model
import ./fitting/problem { Problem }
import ./fitting/separation { is_one_sided, lists_splitters, splits }
import ./fitting/solver { never_rises }

pub type Family = families.Family
pub type Predictor = input.Predictor
pub type Model = model.Model
pub type Level = model.Level
pub type Interval = model.Interval
pub type Estimate = model.Estimate
pub type DevianceTest = model.DevianceTest
pub type Overdispersion = model.Overdispersion

pub type InputError = errors.InputError
pub type Length = errors.Length
pub type Separation = separation.Separation
pub type NotConverged = solver.NotConverged
pub type StopReason = solver.StopReason

// Fits a model with an intercept and a coefficient for each predictor. A row's exposure, such as
// the hours that it was observed for, multiplies its mean, or its odds in a logistic model.
//
// A row's size is how many cases it stands for, each with the row's predictors and exposure. Its
// outcome is then their total, and never their average. With no sizes, each row is one case.
//
// With `skip_incomplete`, a row that has a NaN in any list is left out, and the model lists it. A
// failure still numbers the rows as they were given.
//
// A Model is only returned for a fit that converged.
pub fn fit(
  family: Family,
  predictors: [Predictor],
  outcomes: [F64],
  exposures: [F64]? = none,
  max_steps: Size = solver.default_max_steps,
  sizes: [F64]? = none,
  skip_incomplete: Bool = false,
) -> Model fails InputError | Separation | NotConverged {
  claim (fails InputError.impossible_outcomes(_, _))
    == has_impossible(family, outcomes, sizes, skip_incomplete)
  claim if fails InputError.impossible_outcomes(_, rows) {
    lists_impossible(rows, family, outcomes, sizes, skip_incomplete)
  }

  // The model lists the incomplete rows if it was asked to skip them, and no other.
  claim if succeeds {
    are_row_numbers(result.skipped_rows(), outcomes.size) and every at in 0..outcomes.size {
      result.skipped_rows().has(at + 1)
        == (skip_incomplete and is_incomplete(predictors, outcomes, exposures, sizes, at))
    }
  }

  // The other claims are about the rows that aren't skipped.
  spec used = missing.rows_to_fit(predictors, outcomes, exposures, sizes, skip_incomplete)
  spec row_count = used.outcomes.size

  // Outcomes that are all on one side, or that one predictor separates, never get a Model.
  spec is_same = is_one_sided(family, used.outcomes, used.sizes)
  spec is_split = any predictor in used.predictors {
    splits(family, predictor.values, used.outcomes, used.sizes)
  }

  claim if is_same or is_split { fails }

  // The cause is named unless the data is bad, and is never given for any other data.
  spec is_valid = not has_impossible(family, outcomes, sizes, skip_incomplete)
    and are_valid_outcomes(family, used.outcomes, used.sizes)
    and are_well_formed(used.predictors, row_count)
    and are_valid_exposures(used.exposures, row_count)
    and are_valid_sizes(used.sizes, row_count)
  claim (fails Separation.same_outcomes) == (is_valid and is_same)
  claim (fails Separation.separated_by(_)) == (is_valid and is_split and not is_same)
  claim if fails Separation.separated_by(names) {
    lists_splitters(names, family, used.predictors, used.outcomes, used.sizes)
  }

  // Bad data never gets a Model, and good data is only called bad if a predictor is redundant.
  spec has_enough_rows = row_count > predictors.size + if family == :gamma { 1 } else { 0 }
  claim if not (is_valid and has_enough_rows) { fails }
  claim if is_valid and has_enough_rows and fails InputError(error) {
    error is :redundant_predictor(_)
  }

  // A model's deviance is that of its own coefficients, on those very rows.
  claim if succeeds {
    result.is_measured_on(family, used.predictors, used.outcomes, used.exposures, used.sizes)
  }

  // A fit that's cut short hadn't made things worse either.
  claim if fails NotConverged { deviances, .. } { deviances.size > 0 and never_rises(deviances) }

  if not skip_incomplete {
    return fit_rows(family, predictors, outcomes, exposures, max_steps, sizes, skipped: [])
  }

  // Every impossible outcome is reported, even in a row that's about to be skipped.
  input.check_outcomes(family, outcomes, sizes, may_be_missing: true)

  // Until the lists line up, there's no telling which values belong to an incomplete row.
  input.check_lengths(predictors, exposures, sizes, outcomes.size)
  rows = CompleteRows(predictors, outcomes, exposures, sizes)
  fit_rows(
    family, rows.predictors, rows.outcomes, rows.exposures, max_steps, rows.sizes, rows.skipped,
  ) catch InputError(error) {
    fail errors.renumbered(error, rows.kept)
  }
}

// Fits every row that it's given. `skipped` is only for the model to list.
fn fit_rows(
  family: Family,
  predictors: [Predictor],
  outcomes: [F64],
  exposures: [F64]?,
  max_steps: Size,
  sizes: [F64]?,
  skipped: [Int],
) -> Model {
  input.check_outcomes(family, outcomes, sizes)
  input.check_predictors(predictors, outcomes.size)
  offsets = input.checked_offsets(exposures, outcomes.size)
  row_sizes = input.checked_sizes(sizes, outcomes.size)
  proof separation.same_with_row_sizes(family, predictors, outcomes, sizes, row_sizes)

  // This comes before the checks of the columns as a whole, so that they can't hide its names.
  separation.check_each_predictor(family, predictors, outcomes, row_sizes)
  input.check_row_count(family, predictors.size, outcomes.size)

  scalings = predictors.map(predictor => Scaling(predictor))
  columns = design.independent_columns(predictors, scalings, outcomes.size)
  problem = Problem { family, columns, outcomes, sizes: row_sizes, offsets }
  combination.check_combinations(problem, scalings)
  descent = solver.solve(problem, max_steps)
  model.assemble(scalings, problem, descent, skipped)
}
