// The sentences that failures print as.

import glm { InputError, Length, NotConverged, Separation }

fn input_message(error: InputError) -> Text { "{error}" }

test input_message {
  :no_rows                               => "there are no rows to fit"
  :impossible_outcomes(:logistic, [4])   => "a logistic outcome must be a whole number from 0 to its row's size (1 by default), but isn't in row 4"
  :impossible_outcomes(:poisson, [2, 5]) => "a poisson outcome must be a whole number, 0 or more, but isn't in rows 2, 5"
  :impossible_outcomes(:gamma, [1])      => "a gamma outcome must be a finite number above 0, but isn't in row 1"
  :repeated_name("age")                  => "the predictor 'age' is given more than once"
  :wrong_predictor_length("age", Length { expected: 1, found: 2 }) => "the predictor 'age' has 2 values for 1 row"
  :wrong_exposure_length(Length { expected: 3, found: 1 }) => "the exposures have 1 value for 3 rows"
  :impossible_exposures([3])             => "an exposure must be a finite number above 0, but isn't in row 3"
  :wrong_size_length(Length { expected: 3, found: 2 }) => "the sizes have 2 values for 3 rows"
  :impossible_sizes([3, 5])              => "a size must be a whole number, 1 or more, but isn't in rows 3, 5"
  :redundant_predictor("age")            => "the predictor 'age' is constant, or a combination of the predictors before it"
  :too_few_rows(3)                       => "this model needs at least 3 rows"
  :missing_predictor("age")              => "the model needs values for the predictor 'age'"
  :unknown_predictor("age")              => "the model has no predictor named 'age'"
}

test "a message names the rows, and counts those past the tenth" {
  expect "{InputError.predictor_not_finite("age", List.filled_by(12, at => at + 1))}"
    == "the predictor 'age' isn't a finite number in rows 1, 2, 3, 4, 5, 6, 7, 8, 9, 10 and 2 more"
}

test "a fit with no answer says why" {
  expect "{Separation.separated_by(["a", "b"])}"
    == "no finite coefficients fit best, because the outcomes are separated by 'a' and also by 'b'"
  expect "{Separation.same_outcomes}".ends_with("because every outcome is the same")
  expect "{Separation.separated_by_combination(["a", "b"])}".ends_with(
    "a combination of 'a' and 'b'"
  )
  expect "{NotConverged { reason: :step_limit, deviances: [] }}".contains("max_steps")
  expect "{NotConverged { reason: :precision, deviances: [] }}".contains("nearly separated")
}
