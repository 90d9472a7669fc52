// A fit that has converged, and what can be asked of it.

import math

import ./design { Scaling }
import ./family { Family }
import ./solver { Descent, Problem, never_rises }

pub type Model { scalings: List<Scaling>, problem: Problem, descent: Descent }

pub fn assemble(
  take scalings: List<Scaling>,
  take problem: Problem,
  take descent: Descent,
) -> Model {
  Model { scalings, problem, descent }
}

pub fn Model.family(self) -> Family { @problem.family }

// The intercept and then each predictor's coefficient, as logs of odds, rates or means.
pub fn Model.coefficients(self) -> List<F64> {
  var coefficients: List<F64> = [math.dot(@origin(), @descent.coefficients)]
  for at, scaling in @scalings {
    coefficients.push(scaling.per_unit(@descent.coefficients[at + 1]))
  }

  coefficients
}

// The row of the fitted columns at which every predictor is 0.
fn Model.origin(self) -> List<F64> { [1.0] + @scalings.map(scaling => scaling.apply(0.0)) }

// The misfit that's left. It's 0 for a model that predicts every row exactly.
pub fn Model.deviance(self) -> F64 { @descent.deviance() }

// The deviance of the best model that has the same exposures and no predictors.
pub fn Model.null_deviance(self) -> F64 { @descent.deviances[0] }

// The null deviance, which is where the fit starts, and then the deviance after each accepted step.
pub fn Model.deviances(self) -> [F64] {
  claim never_rises(result)
  claim identical(result.first(), some(@null_deviance())),
    identical(result.last(), some(@deviance()))

  @descent.deviances
}

// The number of rows, less the number of coefficients.
pub fn Model.residual_degrees(self) -> Int { @problem.outcomes.size - @problem.columns.size }
