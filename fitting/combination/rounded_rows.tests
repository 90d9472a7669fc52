test "balancing gives an ordinary value a magnitude of 1, and shrinks an outlier's row to match" {
  sign = each(1.0, -1.0)
  columns: List<Column> = [[1.0, 1.0, 1.0, 1.0], [0.0, 0.25, -0.25, sign * 256.0]]
  rows = balanced(columns, roundings: [0.0, 1e-9], pulls: [1.0, -1.0, 1.0, -1.0])
  expect rows.values.columns == [[1.0, 1.0, 1.0, 1.0 / 1024.0], [0.0, 1.0, -1.0, sign]]
  expect rows.roundings == [0.0, 4e-9]
}

test "values that are only rounding away from the center don't make the others outliers" {
  expect typical_magnitude([0.0, 1e-16, -1e-16, 1e-16, 0.25], rounding: 5e-16) == 0.25
}
