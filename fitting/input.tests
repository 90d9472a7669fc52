const nan = F64.nan()
const infinity = F64.infinity()

test "each family refuses its impossible outcomes, by row number" {
  outcomes = [0.0, 1.0, 2.0, 0.5, -1.0, nan, infinity, -0.0]
  expect check_outcomes(:logistic, outcomes) fails :impossible_outcomes(:logistic, [3, 4, 5, 6, 7])
  expect check_outcomes(:poisson, outcomes) fails :impossible_outcomes(:poisson, [4, 5, 6, 7])
  expect check_outcomes(:gamma, outcomes) fails :impossible_outcomes(:gamma, [1, 5, 6, 7, 8])
}

test "outcomes at the edge of what's possible are accepted" {
  expect check_outcomes(:logistic, [0.0, 1.0]) succeeds
  expect check_outcomes(:poisson, [0.0, 1e300]) succeeds
  expect check_outcomes(:gamma, [5e-324, F64.max_value()]) succeeds
}

expect check_outcomes(:poisson, []) fails :no_rows

test "a number of yeses is whole, and from 0 to its row's size" {
  yeses = [0.0, 7.0, 10.0, 11.0, 2.5, -1.0, nan, infinity]
  expect check_outcomes(:logistic, yeses, [10.0; 8]) fails :impossible_outcomes(:logistic, [
    4, 5, 6, 7, 8,
  ])
  expect check_outcomes(each(Family.poisson, Family.gamma), [11.0], [10.0]) succeeds
}

test "yeses have no upper limit where a size is bad, or the sizes have the wrong length" {
  sizes = each<List<F64>>([], [1.0], [1.0, 1.0, 1.0], [0.0, 1.5], [nan, -3.0], [infinity, 0.0])
  expect check_outcomes(:logistic, [7.0, 1e300], sizes) succeeds
  expect check_outcomes(
    :logistic,
    [7.0, each(2.5, -1.0, nan, infinity)],
    sizes,
  ) fails :impossible_outcomes(:logistic, [2])
}

test "each list that's given needs a value for each row" {
  (right, wrong) = ([1.0, nan], each<List<F64>>([], [nan], [1, 2, nan]))
  x = Predictor { name: "x", values: right }
  length = Length { expected: 2, found: wrong.size }
  expect check_lengths([x], right, right, 2) succeeds
  expect check_lengths([], none, none, 2) succeeds
  expect check_lengths(
    [x, Predictor { name: "z", values: wrong }],
    none,
    none,
    2,
  ) fails :wrong_predictor_length("z", found) and found == length
  expect check_lengths([x], wrong, right, 2) fails :wrong_exposure_length(found) and found == length
  expect check_lengths([x], right, wrong, 2) fails :wrong_size_length(found) and found == length
}

test "a size is a whole number, 1 or more, and there's one for each row" {
  expect checked_sizes(none, 2) == [1.0, 1.0]
  expect checked_sizes([1.0, F64.max_value()], 2) == [1.0, F64.max_value()]
  expect checked_sizes([], 2) fails :wrong_size_length(Length { expected: 2, found: 0 })
  expect checked_sizes([0.0, 1.0, 1.5, -2.0, nan, infinity], 6) fails :impossible_sizes([
    1, 3, 4, 5, 6,
  ])
}

test "a predictor needs its own name, and a finite value for each row" {
  age = Predictor { name: "age", values: [30.0, 40.0, 50.0] }
  dose = Predictor { name: "dose", values: [nan, 1.0, -infinity] }
  expect check_predictors([age], 3) succeeds
  expect check_predictors([age, age], 3) fails :repeated_name("age")
  expect check_predictors([age], 2) fails :wrong_predictor_length("age", Length {
    expected: 2,
    found: 3,
  })

  expect check_predictors([age, dose], 3) fails :predictor_not_finite("dose", [1, 3])
}

test "exposures become offsets, and have to be above 0" {
  expect checked_offsets(none, 2) == [0.0, 0.0]
  expect checked_offsets([1.0, 8.0], 2) == [0.0, (8.0).ln()]
  expect checked_offsets([], 2) fails :wrong_exposure_length(Length { expected: 2, found: 0 })
  expect checked_offsets([0.0, 1.0, -2.0, nan, infinity], 5) fails :impossible_exposures([
    1, 3, 4, 5,
  ])
}
