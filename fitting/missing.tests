const nan = F64.nan()
const infinity = F64.infinity()

test "a hole in any list takes its row out of every list" {
  age = Predictor { name: "age", values: [nan, 32, 33, 34, 35, 36, 37] }
  dose = Predictor { name: "dose", values: [1, 2, nan, 4, 5, 6, 7] }
  rows = CompleteRows(
    [age, dose],
    [11, 12, 13, nan, 15, 16, 17],
    [21, 22, 23, 24, nan, 26, 27],
    [41, 42, 43, 44, 45, 46, nan],
  )

  expect rows == CompleteRows {
    predictors: [Predictor { ..age, values: [32, 36] }, Predictor { ..dose, values: [2, 6] }],
    outcomes: [12, 16],
    exposures: [22, 26],
    sizes: [42, 46],
    kept: [2, 6],
    skipped: [1, 3, 4, 5, 7],
  }
}

test "a NaN of either sign is missing, and nothing else is" {
  values = [infinity, -infinity, 0.0, -1.0, nan, -nan]
  expect CompleteRows([Predictor { name: "x", values }], values, values, values).skipped == [5, 6]
}
