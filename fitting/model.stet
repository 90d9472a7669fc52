// A fit that has converged, and what can be asked of it.

import math
import unicode

import ./design { Scaling, are_columns_of }
import ./distributions { Reference }
import ./errors { InputError }
import ./family { Family }
import ./input { Predictor, are_offsets_of, are_sizes_of, are_valid_exposures }
import ./least_squares { Column, Triangle, axis, combine }
import ./likelihood
import ./problem { Problem }
import ./solver { Descent, NotConverged, default_max_steps, never_rises }
import ./tally { Quotient, Tally, Term }

part deviance_tests, estimates, overdispersion, predictions, summary

// `information` gives the coefficients' variances for a dispersion of 1, and `pearson` is the sum
// of the squared Pearson residuals. `case_count` is the sum of the rows' sizes. `problem` has none
// of the `skipped` rows.
pub type Model {
  scalings: List<Scaling>,
  problem: Problem,
  descent: Descent,
  information: Triangle,
  pearson: F64,
  case_count: F64,
  skipped: List<Int>,
}
  claim @descent.is_measured_on(@problem), @descent.is_sound()

// Whether the model holds these rows, and its deviance is that of its own coefficients on them.
pub spec fn Model.is_measured_on(
  self,
  family: Family,
  predictors: [Predictor],
  outcomes: [F64],
  exposures: [F64]?,
  sizes: [F64]?,
) -> Bool {
  @problem.family == family
    and identical(@problem.outcomes, outcomes)
    and are_sizes_of(@problem.sizes, sizes, outcomes.size)
    and are_offsets_of(@problem.offsets, exposures, outcomes.size)
    and are_columns_of(@problem.columns, predictors, @scalings, outcomes.size)
    and identical(@deviance(), @problem.deviance(@descent.coefficients))
}

pub fn assemble(
  take scalings: List<Scaling>,
  take problem: Problem,
  take descent: Descent,
  take skipped: List<Int>,
) -> Model {
  proved require descent.is_measured_on(problem), descent.is_sound()

  Problem { family, outcomes, sizes, .. } = problem
  linears = problem.linear_predictors(descent.coefficients)
  weights =
    List.filled_by(linears.size, at => likelihood.information(family, sizes[at], linears[at]))
  information = Triangle(problem.columns, weights)
  pearson = math.sum(List.filled_by(linears.size, at => {
    likelihood.pearson(family, outcomes[at], sizes[at], linears[at])
  }))

  case_count = math.sum(sizes)
  Model { scalings, problem, descent, information, pearson, case_count, skipped }
}

pub fn Model.family(self) -> Family { @problem.family }

// The numbers of the rows that were skipped for a missing value, in order, counting from 1.
pub fn Model.skipped_rows(self) -> [Int] { @skipped }

fn Model.position(self, name: Str) -> Int? { @scalings.find_where(scaling => scaling.name == name) }

// The intercept and then each predictor's coefficient, as logs of odds, rates or means.
pub fn Model.coefficients(self) -> List<F64> {
  var coefficients: List<F64> = [math.dot(@origin(), @descent.coefficients)]
  for at, scaling in @scalings {
    coefficients.push(scaling.per_unit(@descent.coefficients[at + 1]))
  }

  coefficients
}

// The row of the fitted columns at which every predictor is 0.
fn Model.origin(self) -> List<F64> { [1.0] + @scalings.map(scaling => scaling.apply(0.0)) }

// The misfit that's left. It's 0 for a model that predicts every row's total exactly.
pub fn Model.deviance(self) -> F64 { @descent.deviance() }

// The deviance of the best model that has the same exposures and no predictors.
pub fn Model.null_deviance(self) -> F64 {
  claim result.is_finite() and @deviance() <= result

  @descent.deviances[0]
}

// The null deviance, which is where the fit starts, and then the deviance after each accepted step.
pub fn Model.deviances(self) -> [F64] {
  claim never_rises(result)
  claim identical(result.first(), some(@null_deviance())),
    identical(result.last(), some(@deviance()))

  @descent.deviances
}

// The number of rows that were fitted, less the number of coefficients.
pub fn Model.residual_degrees(self) -> Int { @problem.outcomes.size - @problem.columns.size }

// How many times as much the outcomes vary as a dispersion of 1 would allow, by Pearson's
// statistic. For a gamma model it's one case's squared coefficient of variation. It's none if no
// degrees are left.
pub fn Model.dispersion(self) -> F64? {
  if @residual_degrees() > 0 { @pearson / F64(@residual_degrees()) } else { none }
}

// The logarithm of an outcome or an exposure can be as large as 745, and so be off by about this.
const log_rounding = 1e-12

// The dispersion that intervals and tests go by. Only the gamma family leaves it to the data.
fn Model.assumed_dispersion(self) -> F64 {
  if @family() != :gamma { return 1.0 }
  found = @dispersion() else panic("a gamma model has more rows than coefficients")

  // An exact fit leaves only rounding error, which mustn't pass for an effect even if all of it
  // lines up with a predictor.
  max(found, @case_count * log_rounding * log_rounding)
}

fn Model.reference(self) -> Reference {
  if @family() == :gamma { :estimated_dispersion(@residual_degrees()) } else { :known_dispersion }
}

// The chance of so large a squared effect, or drop in deviance, if the true effect were none.
fn Model.p_value(self, statistic: F64, degrees: Int) -> F64 {
  @reference().tail(statistic / @assumed_dispersion(), degrees)
}
