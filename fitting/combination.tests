// The search seldom proposes a wrong direction, so whole fits hardly test the check of its answer.
test "a direction is accepted if it overlaps by under 1 part in 10^10, and some row gains" {
  unit = each(1.0, 1e-9)
  pulls = [-1.0, 1.0, 1.0]
  (overlap, gap, expected) = each((1e-11, 1.0, true), (1e-9, 1.0, false), (0.0, 1e-11, false))
  columns: List<Column> = [[1.0, 1.0, 1.0], [1.0 + overlap, 1.0, 1.0 + gap]]
  expect is_separating(columns, pulls, [-unit, unit]) == expected
}

test "balancing gives an ordinary value a size of 1, and shrinks an outlier's row to match" {
  sign = each(1.0, -1.0)
  columns: List<Column> = [[1.0, 1.0, 1.0, 1.0], [0.0, 0.25, -0.25, sign * 256.0]]
  rows = balanced(columns, roundings: [0.0, 1e-9], pulls: [1.0, -1.0, 1.0, -1.0])
  expect rows.columns == [[1.0, 1.0, 1.0, 1.0 / 1024.0], [0.0, 1.0, -1.0, sign]]
  expect rows.roundings == [0.0, 4e-9]
}

test "values that are only rounding away from the center don't make the others outliers" {
  expect typical_size([0.0, 1e-16, -1e-16, 1e-16, 0.25], rounding: 5e-16) == 0.25
}
